test "each office's neighbors are those on the route" (drawn: List<DeskId>, other: DeskId) {
  var desks = List<u8>()
  for id in drawn + [7] { desks.push_unique(id) }
  route = Route { desks }
  offices = route.offices()
  for position, office in offices {
    expect route.after(office) == offices.get(position + 1)
    expect route.before(office) == offices.get(position - 1)
  }

  expect route.needs(:desk(other)) == desks.has(other)
  if not desks.has(other) {
    expect route.after(:desk(other)) is none and route.before(:desk(other)) is none
  }
}
