fn desks(kind: Kind, amount: Amount) -> Text {
  town = standard_town()
  town.kinds[kind.name].policy_at(0).route_for(amount).desks.map(id => town.desks[id]).join(" ")
}

// More money is proved never to skip a desk, so each kind needs only both sides of its thresholds.
test desks {
  :purchase, 0         => "clerk"
  :purchase, 499.99    => "clerk"
  :purchase, 500       => "clerk finance"
  :purchase, 9_999.99  => "clerk finance"
  :purchase, 10_000    => "clerk finance mayor"
  :purchase, 99_999.99 => "clerk finance mayor"
  :purchase, 100_000   => "clerk finance mayor council"
  :grant, 0            => "clerk finance"
  :grant, 4_999.99     => "clerk finance"
  :grant, 5_000        => "clerk legal finance"
  :grant, 9_999.99     => "clerk legal finance"
  :grant, 10_000       => "clerk legal finance mayor"
  :grant, 99_999.99    => "clerk legal finance mayor"
  :grant, 100_000      => "clerk legal finance mayor council"
  :contract, 0         => "clerk legal finance"
  :contract, 9_999.99  => "clerk legal finance"
  :contract, 10_000    => "clerk legal finance mayor"
  :contract, 99_999.99 => "clerk legal finance mayor"
  :contract, 100_000   => "clerk legal finance mayor council"
  :permit, 0           => "clerk planning"
  :permit, 499.99      => "clerk planning"
  :permit, 500         => "clerk planning finance"
  :permit, 9_999.99    => "clerk planning finance"
  :permit, 10_000      => "clerk planning finance mayor"
  :permit, 99_999.99   => "clerk planning finance mayor"
  :permit, 100_000     => "clerk planning finance mayor council"
}
