// The standard town's desks and kinds, and one of its revisions, for tests to name.
import ./minutes { Time }
import ./node { Revision }
import ./route { KindId, Office, Route, Terms }
import ./standard { standard_town }

pub const clerk = Office.desk(0)
pub const legal = Office.desk(2)
pub const finance = Office.desk(3)
pub const mayor = Office.desk(4)
pub const offices = standard_town().offices()

pub const purchase: KindId = 0

pub fn standard_route(terms: Terms) -> Route { standard_town().route_for(terms, 0) }

// Its route is author, clerk, finance.
pub fn chairs(expires_at: Time? = none) -> Revision {
  terms = Terms { kind: purchase, amount: 900 }
  route = Route { ..standard_route(terms), expires_at }
  Revision { document: 0, number: 1, terms, route: Frozen.of(route) }
}
