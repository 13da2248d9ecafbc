// The desks and routes of a town that doesn't give its own.
import ./route { Amount, DeskId }
import ./town { Policy, Procedure, Town, Via }

// Every route visits its desks in this order.
type Desk = clerk | planning | legal | finance | mayor | council

type Kind = purchase | grant | contract | permit

// The least amount that needs a desk, or none if no amount does.
table threshold(desk: Desk, kind: Kind) -> Amount? {
  :clerk    | _                   => 0
  :planning | :permit             => 0
  :planning | _                   => none
  :legal    | :contract           => 0
  :legal    | :grant              => 5_000
  :legal    | _                   => none
  :finance  | :grant or :contract => 0
  :finance  | _                   => 500
  :mayor    | _                   => 10_000
  :council  | _                   => 100_000
}

fn policy_for(kind: Kind) -> Policy {
  vias =
    Desk.all.filter_map(desk => Via { desk: DeskId(Int(desk)), from: try threshold(desk, kind) })
  Policy { vias }
}

pub fn standard_town() -> Town {
  Town {
    desks: Desk.all.map(desk => Text(desk.name)),
    kinds: Map.of(Kind.all, kind => (Text(kind.name), Procedure.new(policy_for(kind)))),
  }
}
