import ./names { clerk, finance, mayor, standard_route }
import ./node { Outcome }
import ./reachable { cheap, costly, open_records }

fn Hall.start(edit self, terms: Terms) -> Revision {
  @submit(0, terms, standard_route(terms), 0) else panic("the document can have a revision")
}

// Each of these offices in turn sends its message, and it arrives.
fn Hall.pass(edit self, revision: Revision, offices: [Office]) {
  for office in offices {
    message = @send(office, revision) else panic("{office} has something to say")
    @deliver(message, 0)
  }
}

// Each of these desks in turn is passed the folder, and approves it.
fn Hall.approve(edit self, revision: Revision, desks: [Office]) {
  for desk in desks {
    @pass(revision, [revision.route.before(desk) else panic("a desk comes after the author")])
    @decide(desk, revision, :approve, 0)
  }
}

fn Hall.offices_with(self, revision: Revision, outcome: Outcome) -> List<Office> {
  names.offices.filter(office => @node(office).outcome(revision) == outcome)
}

test "a folder travels to the last desk, and its outcome travels back" {
  var hall = Hall.new()
  revision = hall.start(costly)
  hall.approve(revision, [clerk, finance, mayor])
  approved = Outcome { verdict: :approved, by: mayor }
  expect hall.offices_with(revision, approved) == [mayor]

  hall.pass(revision, [mayor, finance, clerk])
  expect hall.offices_with(revision, approved) == [:author, clerk, finance, mayor]
  expect hall.submit(0, cheap, standard_route(cheap), 0) is none
}

test "a revision waits for the last one to come back, and starts with no stamps" {
  var hall = Hall.new()
  first = hall.start(costly)
  hall.approve(first, [clerk, finance])
  hall.pass(first, [finance])
  hall.decide(mayor, first, :send_back, 0)
  hall.pass(first, [mayor, finance])
  expect hall.submit(0, cheap, standard_route(cheap), 0) is none

  hall.pass(first, [clerk])
  second = hall.start(cheap)
  expect second
    == Revision { document: 0, number: 2, terms: cheap, route: Frozen.of(standard_route(cheap)) }
  expect names.offices.filter(office => hall.node(office).has_stamped(second)) == [:author]

  // The first revision's messages all arrive again, late.
  before = hall.nodes
  for message in copy hall.sent { hall.deliver(message, 1) }
  expect hall.nodes == before
}

test "a rejected document can't be revised" {
  var hall = Hall.new()
  revision = hall.start(cheap)
  hall.pass(revision, [:author])
  hall.decide(clerk, revision, :reject, 0)
  hall.pass(revision, [clerk])
  expect hall.submit(0, cheap, standard_route(cheap), 0) is none
}

test "a withdrawal that races the final approval ends the same way at every desk" {
  is_in_time = each(true, false)
  var hall = Hall.new()
  revision = hall.start(costly)
  hall.approve(revision, [clerk, finance])
  hall.pass(revision, [finance])
  expect hall.withdraw(0, 0) == revision
  hall.pass(revision, [:author, clerk])

  if is_in_time { hall.pass(revision, [finance]) }
  hall.decide(mayor, revision, :approve, 0)
  hall.pass(revision, [finance, mayor, finance, clerk])

  outcome = Outcome { verdict: if is_in_time { :withdrawn } else { :approved }, by: mayor }
  expect hall.offices_with(revision, outcome) == [:author, clerk, finance, mayor]
  expect hall.node(mayor).has_stamped(revision) == not is_in_time
}

test "a withdrawal that crosses a send-back still stops the next revision" {
  var hall = Hall.new()
  revision = hall.start(cheap)
  hall.pass(revision, [:author])
  hall.decide(clerk, revision, :send_back, 0)
  expect hall.withdraw(0, 0) == revision
  hall.pass(revision, [:author, clerk])
  expect hall.node(:author).outcome(revision) == Outcome { verdict: :sent_back, by: clerk }
  expect hall.submit(0, cheap, standard_route(cheap), 0) is none
}

test "the author signs nothing from the minute of the expiry" {
  route = Route { ..standard_route(cheap), expires_at: 5 }
  var hall = Hall.new()
  expect hall.submit(0, cheap, route, each(5, 6)) is none
  expect hall.node(:author).ledger.is_empty()
  expect hall.submit(0, cheap, route, 4)?.number == 1
}

// Whatever was on its way is lost, and from then on nothing is. Each open desk acts once.
fn Hall.recover(edit self) {
  for (office, revision) in open_records(self) {
    @decide(office, revision, :approve, 0)
    if not @node(office).ledger[revision].is_waiting() { continue }
    repeat = @send(office, revision) else panic("a waiting node has something to repeat")
    @deliver(repeat, 0)
    if @node(repeat.to).owes_answer(repeat) { @pass(revision, [repeat.to]) }
  }
}

test "from every state that two revisions can reach, every desk goes on to learn the outcome" {
  var endings = Set<Outcome>()
  for hall in reachable.halls() {
    var recovered = copy hall
    for _ in 0..7 { recovered.recover() }  // Three rounds out, one to decide, and three back.
    expect open_records(recovered).is_empty()
    for revision, _ in recovered.node(:author).ledger {
      endings.add(recovered.node(:author).outcome(revision) else panic("it's closed"))
    }
  }

  // Each of three desks can end it in three ways, and each revision's last desk can approve.
  expect endings.size == 3 * 3 + 2
}
