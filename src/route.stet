// Which desks a revision has to visit, and in what order.
import ./minutes { Time }

pub const max_desks = 50

// These are positions in the town's lists, which have their names.
pub type DeskId = u8 where it < max_desks
pub type KindId = Size

// The nodes.
pub type Office = author | desk(DeskId)

pub const max_offices = max_desks + 1

// An office's place in an array that has something for each.
pub fn Office.index(self) -> Int {
  match self {
    :author => 0
    :desk(id) => Int(id) + 1
  }
}

pub type Money = Decimal(2)
pub type Amount = Money where it >= 0

// What a document asks for.
pub data Terms { kind: KindId, amount: Amount }

// The desks that one revision visits in turn, after it leaves the author, and how long it has.
pub data Route {
  // These are plain bytes, since a route is in every ledger's keys, and DeskIds are slower to hash.
  desks: List<u8>,
  since: Time = 0,  // when the policy that chose them came into force
  // This is here, and not in the Revision, so that its records and messages all share one copy.
  expires_at: Time? = none,
} where desks.size > 0 and desks.all(id => id < max_desks) and has_no_repeat(desks)

fn has_no_repeat(desks: [u8]) -> Bool {
  every later in 0..desks.size {
    every earlier in 0..later { desks[earlier] != desks[later] }
  }
}

// The minute of the expiry is already too late, so the expiry wins a tie.
pub fn Route.has_expired(self, now: Time) -> Bool { @expires_at is some(time) and time <= now }

// The author, and then each desk in turn.
pub fn Route.offices(self) -> List<Office> {
  [Office.author] + @desks.map(id => Office.desk(DeskId(id)))
}

// How many steps the folder takes to reach this office. That's none if it's not on the route.
fn Route.steps_to(self, office: Office) -> Int? {
  match office {
    :author => 0
    :desk(id) => try @desks.find(id) + 1
  }
}

fn Route.office_after(self, steps: Int) -> Office? {
  if steps == 0 { :author } else { :desk(DeskId(try @desks.get(steps - 1))) }
}

pub fn Route.needs(self, office: Office) -> Bool {
  claim result == (office is not :desk(id) or @desks.has(id))

  @steps_to(office) is not none
}

// Both offices are on this route, in this order.
pub spec fn Route.is_before(self, one: Office, other: Office) -> Bool {
  @steps_to(one) is some(first) and @steps_to(other) is some(second) and first < second
}

// Where the folder goes from this office. That's none for the last desk.
pub fn Route.after(self, office: Office) -> Office? {
  claim if result is some(next) { @needs(next) and @is_before(office, next) }
  claim every other: Office {
    if @is_before(office, other) { result is some(next) and not @is_before(other, next) }
  }

  @office_after(try @steps_to(office) + 1)
}

// Where the outcome goes from this office. That's none for the author.
pub fn Route.before(self, office: Office) -> Office? {
  claim if result is some(previous) { @needs(previous) and @is_before(previous, office) }
  claim every other: Office {
    if @is_before(other, office) { result is some(previous) and not @is_before(previous, other) }
  }

  @office_after(try @steps_to(office) - 1)
}
