// A town's desks, its kinds of document, and the policies that give each revision its route.
import ./route { Amount, DeskId, Office, Route, Terms, max_desks }

// A desk that has to approve this amount or more.
pub data Via { desk: DeskId, from: Amount = 0 }

// A kind's route as the town wrote it, before an amount has chosen among its desks.
pub data Policy { vias: List<Via> } where covers_every_amount(vias) and has_no_desk_twice(vias)

pub data Town { desks: List<Text> = [], kinds: Map<Text, Policy> = Map() }
  where desks.size <= max_desks

pub fn covers_every_amount(vias: [Via]) -> Bool { vias.any(via => via.from == 0) }

fn has_no_desk_twice(vias: [Via]) -> Bool {
  every later in 0..vias.size {
    every earlier in 0..later { vias[earlier].desk != vias[later].desk }
  }
}

pub fn Policy.route_for(self, amount: Amount) -> Route {
  Route { desks: @vias.filter(via => amount >= via.from).map(via => u8(via.desk)) }
}

// Asking for more money never lets a document skip a desk.
pub proof fn more_money_skips_no_desk(policy: Policy, less: Amount, more: Amount, office: Office) {
  require less <= more
  claim if policy.route_for(less).needs(office) { policy.route_for(more).needs(office) }
}

pub fn Town.route_for(self, terms: Terms) -> Route {
  @kinds.value_at(terms.kind).route_for(terms.amount)
}

// The author, and then the desks in the order that they were first named.
pub fn Town.offices(self) -> List<Office> {
  [Office.author] + List.filled_by(@desks.size, id => Office.desk(DeskId(id)))
}

pub fn Town.name_of(self, office: Office) -> Str {
  match office {
    :author => "author"
    :desk(id) => @desks[id]
  }
}

pub fn Town.office_named(self, name: Str) -> Office? {
  if name == "author" { return :author }
  :desk(DeskId(try @desks.find(name)))
}

// A desk is one node, however many routes name it. Returns none if there's no room for another.
pub fn Town.find_or_add_desk(edit self, name: Str) -> DeskId? {
  if @desks.find(name) is some(id) { return DeskId(id) }
  id = try DeskId.of(@desks.size)
  @desks.push(name)
  id
}
