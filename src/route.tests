fn desks(kind: Kind, amount: Amount) -> Text {
  Terms { kind, amount }.route()[1..].map(office => office.name).join(" ")
}

test desks {
  :purchase, 0         => "clerk"
  :purchase, 499.99    => "clerk"
  :purchase, 500       => "clerk finance"
  :purchase, 9_999.99  => "clerk finance"
  :purchase, 10_000    => "clerk finance mayor"
  :purchase, 99_999.99 => "clerk finance mayor"
  :purchase, 100_000   => "clerk finance mayor council"
  :grant, 0            => "clerk finance"
  :grant, 4_999.99     => "clerk finance"
  :grant, 5_000        => "clerk legal finance"
  :grant, 100_000      => "clerk legal finance mayor council"
  :contract, 0         => "clerk legal finance"
  :contract, 10_000    => "clerk legal finance mayor"
  :permit, 499.99      => "clerk planning"
  :permit, 500         => "clerk planning finance"
  :permit, 100_000     => "clerk planning finance mayor council"
}

test "each office's neighbors are those on the route" (terms: Terms) {
  route = terms.route()
  for position, office in route {
    expect terms.after(office) == route.get(position + 1)
    expect terms.before(office) == route.get(position - 1)
  }
}
