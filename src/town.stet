// A town's desks, its kinds of document, and the policies that give each revision its route.
import ./minutes { Time }
import ./route { Amount, DeskId, Office, Route, Terms, max_desks }

// A desk that has to approve this amount or more.
pub data Via { desk: DeskId, from: Amount = 0 }

// A kind's route as the town wrote it, before an amount has chosen among its desks.
pub data Policy { vias: List<Via>, since: Time = 0 }
  where covers_every_amount(vias) and has_no_desk_twice(vias)

// The least amount that needs some desk, under the policy that starts at this time.
data Threshold { since: Time, from: Amount }

// All of one kind's policies. Each is in force until the next one starts.
pub type Procedure {
  pub readonly policies: List<Policy>,
  // An index of each desk's thresholds, in order of time. It leaves one out if a later one is as
  // low, so the first from any time on is the lowest from then on.
  thresholds: Map<DeskId, List<Threshold>> = Map(),
}
  claim every later in 0..@policies.size {
    every earlier in 0..later { @policies[earlier].since < @policies[later].since }
  }

pub data Town { desks: List<Text> = [], kinds: Map<Text, Procedure> = Map() }
  where desks.size <= max_desks

pub fn covers_every_amount(vias: [Via]) -> Bool { vias.any(via => via.from == 0) }

fn has_no_desk_twice(vias: [Via]) -> Bool {
  every later in 0..vias.size {
    every earlier in 0..later { vias[earlier].desk != vias[later].desk }
  }
}

// The route has the author and then just the desks that this amount needs, in the order written.
pub spec fn Policy.gives(self, amount: Amount, route: Route) -> Bool {
  route.since == @since
    and (every id: DeskId {
      route.needs(:desk(id)) == any via in @vias { via.desk == id and via.from <= amount }
    })
    and every later in 0..@vias.size {
      every earlier in 0..later {
        if @vias[earlier].from <= amount and @vias[later].from <= amount {
          route.is_before(:desk(@vias[earlier].desk), :desk(@vias[later].desk))
        }
      }
    }
}

pub fn Policy.route_for(self, amount: Amount, expires_at: Time? = none) -> Route {
  claim @gives(amount, result) and result.expires_at == expires_at

  Route {
    desks: @vias.filter(via => amount >= via.from).map(via => u8(via.desk)),
    since: @since,
    expires_at,
  }
}

// Asking for more money never lets a document skip a desk.
pub proof fn more_money_skips_no_desk(policy: Policy, less: Amount, more: Amount, office: Office) {
  require less <= more
  claim if policy.route_for(less).needs(office) { policy.route_for(more).needs(office) }
}

pub fn Procedure.new(take first: Policy) -> Procedure {
  claim result.policies == [first]

  var procedure = Procedure { policies: [] }
  procedure.add(first)
  procedure
}

pub fn Procedure.can_add_at(self, time: Time) -> Bool {
  if @policies.last() is some(latest) { latest.since < time } else { time == 0 }
}

pub fn Procedure.add(edit self, take policy: Policy) {
  require @can_add_at(policy.since)
  claim @policies == old @policies + [policy]

  for via in policy.vias {
    edit thresholds = @thresholds.get_or_insert(via.desk, [])
    thresholds.truncate(thresholds.partition_point(earlier => earlier.from < via.from))
    thresholds.push(Threshold { since: policy.since, from: via.from })
  }

  @policies.push(policy)
}

// It has started, and none has replaced it yet.
pub spec fn Procedure.is_in_force(self, policy: Policy, now: Time) -> Bool {
  policy.since <= now and every other in @policies { not (policy.since < other.since <= now) }
}

pub fn Procedure.policy_at(self, now: Time) -> read Policy {
  claim @policies.has(result) and @is_in_force(result, now)

  @policies[@policies.partition_point(policy => policy.since <= now) - 1]
}

// The policy that's in force for this kind in this minute gives this route for this amount.
pub spec fn Town.gives(self, terms: Terms, now: Time, route: Route) -> Bool {
  opaque

  terms.kind < @kinds.size and any policy in @kinds.value_at(terms.kind).policies {
    @kinds.value_at(terms.kind).is_in_force(policy, now) and policy.gives(terms.amount, route)
  }
}

// The route of a revision that's signed in this minute.
pub fn Town.route_for(self, terms: Terms, now: Time, expires_at: Time? = none) -> Route {
  claim @gives(terms, now, result) and result.expires_at == expires_at

  @kinds.value_at(terms.kind).policy_at(now).route_for(terms.amount, expires_at)
}

// Whether these terms need this desk under the policy that's in force in this minute, or a later
// one.
pub fn Town.may_need(self, terms: Terms, office: Office, now: Time) -> Bool {
  :desk(id) = office else return false
  procedure = @kinds.value_at(terms.kind)
  thresholds = procedure.thresholds.get(id) else return false
  since = procedure.policy_at(now).since
  replaced = thresholds.partition_point(threshold => threshold.since < since)
  thresholds.get(replaced) is some(lowest) and terms.amount >= lowest.from
}

// The author, and then the desks in the order that they were first named.
pub fn Town.offices(self) -> List<Office> {
  [Office.author] + List.filled_by(@desks.size, id => Office.desk(DeskId(id)))
}

pub fn Town.name_of(self, office: Office) -> Str {
  match office {
    :author => "author"
    :desk(id) => @desks[id]
  }
}

pub fn Town.office_named(self, name: Str) -> Office? {
  if name == "author" { return :author }
  :desk(DeskId(try @desks.find(name)))
}

// A desk is one node, however many routes name it. Returns none if there's no room for another.
pub fn Town.find_or_add_desk(edit self, name: Str) -> DeskId? {
  if @desks.find(name) is some(id) { return DeskId(id) }
  id = try DeskId.of(@desks.size)
  @desks.push(name)
  id
}
