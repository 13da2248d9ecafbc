// Random scenarios with every kind of fault. Each part is drawn after those that it depends on, so
// the whole is one that a user could have written.
import random
import ./minutes { Span, Time }
import ./network { Cut, Delay, Network, Period }
import ./paper { route_on_paper }
import ./route { Amount, Route, Terms }
import ./scenario { Document, Draft, Objection, Outage, Scenario }
import ./standard { standard_town }
import ./town { Policy, Procedure, Town, Via }

// What a scenario has besides its faults. The first two columns are chances. An absent author's
// node is down for most of the withdrawals, and may crash as it takes them up.
pub table Mix                  | routes: F64 | absence: F64 | has_expiries: Bool | has_long_reviews: Bool {
  standard_town                | 0           | 0            | false              | false
  absent_author                | 0           | 1            | false              | false
  own_routes                   | 1           | 0            | false              | false
  own_routes_and_absent_author | 1           | 1            | false              | false
  anything_with_expiries       | 0.5         | 0.25         | true               | false
  anything_with_long_reviews   | 0.5         | 0.25         | true               | true
}

pub const amounts: List<Amount> = [40, 900, 20_000, 250_000]

pub fn any_scenario(mix: Mix, edit rng: random.Rng) -> Scenario {
  town = if rng.chance(mix.routes) { any_town(edit rng) } else { standard_town() }
  absence = if rng.chance(mix.absence) { some(any_absence(edit rng)) } else { none }

  // The first never expires, so that something is always signed.
  documents = ["a", "b", "c", "d"].map(
    name => any_document(name, town, absence, mix.has_expiries and name != "a", edit rng)
  )

  Scenario {
    town,
    documents,
    review_times: Map.of(town.offices()[1..], desk => (desk, any_review_time(mix, edit rng))),
    network: Network {
      loss: any_risk(50, edit rng),
      repeats: rng.below(101),
      delay: any_delay(edit rng),
      cuts: List.filled_by(rng.below(6), _ => any_cut(documents, town, edit rng)),
    },
    outages: any_outages(mix, town, absence, edit rng),
    crashes: any_risk(if absence is none { 30 } else { 60 }, edit rng),
  }
}

fn any_of<T: Copy>(items: [T], edit rng: random.Rng) -> T {
  rng.choice(items) else panic("there's something to choose")
}

// Its routes change while the documents are out.
pub fn any_town(edit rng: random.Rng) -> Town {
  var town = Town {}
  for kind in ["hire", "purchase"] {
    var procedure = Procedure.new(any_policy(0, edit town, edit rng)), since = 0
    for _ in 0..rng.below(6) {
      since += 1 + rng.below(any_of([30, 300], edit rng))
      procedure.add(any_policy(since, edit town, edit rng))
    }

    town.kinds[kind] = procedure
  }

  town
}

// A few desks in any order, with thresholds at and around the amounts that documents have.
fn any_policy(since: Time, edit town: Town, edit rng: random.Rng) -> Policy {
  var names: List<Str> = ["head", "audit", "legal", "treasurer", "select-board", "x"]
  rng.shuffle(edit names)
  var vias = List<Via>()
  for name in names[..1 + rng.below(5)] {
    desk = town.find_or_add_desk(name) else panic("there's room for six desks")
    vias.push(Via { desk, from: any_of<Amount>([0, 40, 40.01, 899.99, 900, 20_000], edit rng) })
  }

  vias[rng.below(vias.size)].from = 0
  Policy { vias, since }
}

// The route that these terms get in some minute from this one on.
fn any_route(terms: Terms, town: Town, earliest: Time, edit rng: random.Rng) -> Route {
  policy = any_of(town.kinds.value_at(terms.kind).policies, edit rng)
  route_on_paper(town, terms, max(policy.since, earliest))
}

fn any_document(
  name: Str,
  town: Town,
  absence: Period?,
  has_expiry: Bool,
  edit rng: random.Rng,
) -> Document {
  kind = rng.below(town.kinds.size)
  start = any_start(town.kinds.value_at(kind), edit rng)
  var drafts = List<Draft>()
  loop {
    terms = Terms { kind, amount: any_of(amounts, edit rng) }
    objection = any_objection(any_route(terms, town, start, edit rng), edit rng)
    wait = if drafts.is_empty() { 0 } else { rng.below(60) }
    drafts.push(Draft { terms, wait, objection })
    if objection?.decision is not some(:send_back) or rng.chance(0.2) { break }
  }

  withdraw_at = any_withdrawal(start, absence, edit rng)
  if not has_expiry {
    return Document { name, submit_at: start, drafts, withdraw_at }
  }

  expires_at = start + 1 + rng.below(any_of([60, 400, 2000], edit rng))
  Document { name, submit_at: start, drafts, withdraw_at, expires_at }
}

// Some documents are due in the very minute that a route starts, or in the one before.
fn any_start(procedure: Procedure, edit rng: random.Rng) -> Time {
  time = any_of(procedure.policies, edit rng).since - rng.below(2)
  if time >= 0 and rng.chance(0.3) { time } else { rng.below(60) }
}

fn any_objection(route: Route, edit rng: random.Rng) -> Objection? {
  desk = any_of(route.offices()[1..], edit rng)
  match rng.below(6) {
    0 => Objection { desk, decision: :reject }
    1 | 2 => Objection { desk, decision: :send_back }
    else => none
  }
}

// An absent author withdraws more, and some of those come just as the node is back from its outage,
// or from a crash that follows it.
fn any_withdrawal(start: Time, absence: Period?, edit rng: random.Rng) -> Time? {
  if absence is some(period) {
    if rng.chance(0.2) { return max(period.to + 10 * rng.below(2), start) }
    if rng.chance(0.5) { return start + rng.below(300) }
  }

  if rng.chance(0.5) { start + rng.below(400) } else { none }
}

// Long reviews take up to ten hours, or close to 20 minutes.
fn any_review_time(mix: Mix, edit rng: random.Rng) -> Span {
  if not mix.has_long_reviews { return rng.below(40) }
  if rng.chance(0.3) { 19 + rng.below(3) } else { rng.below(600) }
}

fn any_absence(edit rng: random.Rng) -> Period {
  Period { from: rng.below(100), to: 300 + rng.below(100) }
}

// Desks with long reviews also have many short outages, to interrupt those.
fn any_outages(mix: Mix, town: Town, absence: Period?, edit rng: random.Rng) -> List<Outage> {
  var outages = List.filled_by(rng.below(5), _ => Outage {
    office: any_of(town.offices(), edit rng),
    period: any_period(edit rng),
  })

  if absence is some(period) { outages.push(Outage { office: :author, period }) }
  if not mix.has_long_reviews { return outages }
  for desk in town.offices()[1..] {
    for _ in 0..rng.below(4) {
      from = rng.below(1000)
      outages.push(Outage { office: desk, period: Period { from, to: from + 1 + rng.below(60) } })
    }
  }

  outages
}

// Most cuts are between neighbors on a document's route, where they get in its way.
fn any_cut(documents: [Document], town: Town, edit rng: random.Rng) -> Cut {
  stops = if rng.chance(0.8) {
    terms = any_of(any_of(documents, edit rng).drafts, edit rng).terms
    any_route(terms, town, 0, edit rng).offices()
  } else {
    var offices = town.offices()
    rng.shuffle(edit offices)
    offices
  }

  at = rng.below(stops.size - 1)
  (one, other) = if rng.chance(0.5) {
    (stops[at], stops[at + 1])
  } else {
    (stops[at + 1], stops[at])
  }

  Cut { one, other, period: any_period(edit rng) }
}

fn any_period(edit rng: random.Rng) -> Period {
  from = rng.below(300)
  Period { from, to: from + 1 + rng.below(600) }
}

fn any_delay(edit rng: random.Rng) -> Delay {
  most = rng.below(90)
  Delay { least: if rng.chance(0.5) { 0 } else { rng.below(most + 1) }, most }
}

// This is often 0, since the absence of a random fault lets a test expect more.
fn any_risk(limit: Int, edit rng: random.Rng) -> Int {
  if rng.chance(0.25) { 0 } else { rng.below(limit) }
}

// What's unusual about a document, of the things that the generators are meant to draw.
fn oddities_of_document(document: Document, plan: Scenario) -> List<(Str, Bool)> {
  Document { submit_at: start, drafts, withdraw_at, expires_at, .. } = document
  policies = plan.town.kinds.value_at(drafts[0].terms.kind).policies
  changes = policies[1..].map(policy => policy.since)
  objects_off_route = drafts.any(
    draft => draft.objection is some(objection)
      and not route_on_paper(plan.town, draft.terms, start).needs(objection.desk)
  )
  returns = plan.outages.filter(outage => outage.office is :author).map(outage => outage.period.to)
  [
    ("due in the minute of a change", changes.has(start)),
    ("due in the minute before a change", changes.has(start + 1)),
    ("due after a change", changes.any(time => time < start)),
    ("objected to by a desk on a later route", objects_off_route),
    ("revised twice", drafts.size > 2),
    ("sent back for good", drafts[drafts.size - 1].objection?.decision is some(:send_back)),
    ("withdrawn in its own minute", withdraw_at == start),
    ("withdrawn as the author's outage ends", returns.any(time => withdraw_at == time)),
    ("withdrawn as a crash after it would end", returns.any(time => withdraw_at == time + 10)),
    ("withdrawn after its expiry", withdraw_at is some(time) and (expires_at else time) < time),
    ("expires a minute after its own", expires_at == start + 1),
    ("expires a day later", expires_at is some(time) and time > start + 1440),
    ("never expires", expires_at is none),
  ]
}

fn oddities_of_faults(plan: Scenario) -> List<(Str, Bool)> {
  is_standard = plan.town == standard_town()
  times = plan.review_times.values()
  [
    ("no random faults", plan.crashes == 0 and plan.network.loss == 0),
    ("messages that take no time", plan.network.delay.most == 0),
    ("no cuts", plan.network.cuts.is_empty()),
    ("frequent crashes in the standard town", plan.crashes >= 30 and is_standard),
    ("frequent crashes on a town's own routes", plan.crashes >= 30 and not is_standard),
    ("a review that takes no time", times.has(0)),
    ("reviews on both sides of 20 minutes", times.has(20) and times.has(21)),
    ("a review of over nine hours", times.any(time => time > 540)),
  ]
}

test "the generated scenarios have every tie and extreme that they're meant to" {
  var counts = Map<Text, Int>()
  for seed in 0..3000 {
    var rng = random.new(seed)
    plan = any_scenario(:anything_with_long_reviews, edit rng)
    of_documents = plan.documents.flat_map(document => oddities_of_document(document, plan))
    for (oddity, is_there) in oddities_of_faults(plan) + of_documents {
      counts.get_or_insert(oddity, 0) += if is_there { 1 } else { 0 }
    }
  }

  expect counts.filter((_, count) => count < 10).keys() == []
}
