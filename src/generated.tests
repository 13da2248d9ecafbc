// Random scenarios with every kind of fault.
import random
import ./network { Cut, Delay, Network, Period }
import ./node { Minute }
import ./paper { route_on_paper }
import ./route { Amount, Route, Terms }
import ./scenario { Document, Draft, Objection, Outage, Scenario }
import ./standard { standard_town }
import ./town { Policy, Procedure, Town, Via }

fn any_of<T: Copy>(items: [T], edit rng: random.Rng) -> T {
  rng.choice(items) else panic("there's something to choose")
}

fn any_period(edit rng: random.Rng) -> Period {
  from = rng.below(300)
  Period { from, to: from + 1 + rng.below(600) }
}

fn any_delay(edit rng: random.Rng) -> Delay {
  most = rng.below(90)
  Delay { least: if rng.chance(0.5) { 0 } else { rng.below(most + 1) }, most }
}

pub const amounts: List<Amount> = [40, 900, 20_000, 250_000]

// A few desks in any order, with thresholds at and around the amounts that documents have.
fn any_policy(since: Minute, edit town: Town, edit rng: random.Rng) -> Policy {
  var names: List<Str> = ["head", "audit", "legal", "treasurer", "select-board", "x"]
  rng.shuffle(edit names)
  var vias = List<Via>()
  for name in names[..1 + rng.below(5)] {
    desk = town.find_or_add_desk(name) else panic("there's room for six desks")
    vias.push(Via { desk, from: any_of<Amount>([0, 40, 40.01, 899.99, 900, 20_000], edit rng) })
  }

  vias[rng.below(vias.size)].from = 0
  Policy { vias, since }
}

// Its routes change while the documents are out.
pub fn any_town(edit rng: random.Rng) -> Town {
  var town = Town {}
  for kind in ["hire", "purchase"] {
    var procedure = Procedure.new(any_policy(0, edit town, edit rng)), since = 0
    for _ in 0..rng.below(6) {
      since += 1 + rng.below(any_of([30, 300], edit rng))
      procedure.add(any_policy(since, edit town, edit rng))
    }

    town.kinds[kind] = procedure
  }

  town
}

// The route that these terms get at some time or other.
fn any_route(terms: Terms, town: Town, edit rng: random.Rng) -> Route {
  policies = town.kinds.value_at(terms.kind).policies
  route_on_paper(town, terms, if policies.size > 1 { any_of(policies, edit rng).since } else { 0 })
}

fn any_document(name: Str, town: Town, edit rng: random.Rng) -> Document {
  kind = rng.below(town.kinds.size)
  var drafts = List<Draft>()
  loop {
    terms = Terms { kind, amount: any_of(amounts, edit rng) }
    desk = any_of(any_route(terms, town, edit rng).offices()[1..], edit rng)
    objection: Objection? = match rng.below(6) {
      0 => Objection { desk, decision: :reject }
      1 | 2 => Objection { desk, decision: :send_back }
      else => none
    }

    drafts.push(Draft { terms, wait: rng.below(60), objection })
    if objection?.decision is not some(:send_back) or rng.chance(0.2) { break }
  }

  if rng.chance(0.5) { return Document { name, drafts } }
  Document { name, drafts, withdraw_at: drafts[0].wait + rng.below(400) }
}

// Most cuts are between neighbors on a document's route, where they get in its way.
fn any_cut(documents: [Document], town: Town, edit rng: random.Rng) -> Cut {
  stops = if rng.chance(0.8) {
    terms = any_of(any_of(documents, edit rng).drafts, edit rng).terms
    any_route(terms, town, edit rng).offices()
  } else {
    var offices = town.offices()
    rng.shuffle(edit offices)
    offices
  }

  at = rng.below(stops.size - 1)
  (one, other) = if rng.chance(0.5) {
    (stops[at], stops[at + 1])
  } else {
    (stops[at + 1], stops[at])
  }

  Cut { one, other, period: any_period(edit rng) }
}

// This is often 0, since the absence of a random fault lets a test expect more.
fn any_risk(limit: Int, edit rng: random.Rng) -> Int {
  if rng.chance(0.25) { 0 } else { rng.below(limit) }
}

// This has the standard town.
pub fn any_scenario(edit rng: random.Rng) -> Scenario { any_scenario_in(standard_town(), edit rng) }

// Some documents are due in the very minute of a change, or in the one before.
pub fn any_scenario_with_routes(edit rng: random.Rng) -> Scenario {
  town = any_town(edit rng)
  var plan = any_scenario_in(town, edit rng)
  for edit document in plan.documents {
    policy = any_of(town.kinds.value_at(document.drafts[0].terms.kind).policies, edit rng)
    time = policy.since - rng.below(2)
    if rng.chance(0.3) and 0 <= time <= (document.withdraw_at else time) {
      document.drafts[0].wait = time
    }

    replace_dropped_objectors(edit document, town, edit rng)
  }

  plan
}

// It's a mistake for a desk to object if the document comes too late ever to need it.
fn replace_dropped_objectors(edit document: Document, town: Town, edit rng: random.Rng) {
  start = document.drafts[0].wait
  for edit draft in document.drafts {
    edit objection = draft.objection else continue
    desks = town.kinds.value_at(draft.terms.kind).policies
      .flat_map(policy => route_on_paper(town, draft.terms, max(policy.since, start)).offices())
      .filter(office => office is not :author)
    if not desks.has(objection.desk) { objection.desk = any_of(desks, edit rng) }
  }
}

fn any_scenario_in(town: Town, edit rng: random.Rng) -> Scenario {
  documents = ["a", "b", "c", "d"].map(name => any_document(name, town, edit rng))
  Scenario {
    town,
    documents,
    review_times: Map.of(town.offices()[1..], desk => (desk, rng.below(40))),
    network: Network {
      loss: any_risk(50, edit rng),
      repeats: rng.below(101),
      delay: any_delay(edit rng),
      cuts: List.filled_by(rng.below(6), _ => any_cut(documents, town, edit rng)),
    },
    outages: List.filled_by(rng.below(5), _ => Outage {
      office: any_of(town.offices(), edit rng),
      period: any_period(edit rng),
    }),
    crashes: any_risk(30, edit rng),
  }
}

// The author's node is down for most of the withdrawals, and may crash as it takes them up.
pub fn any_scenario_with_absent_author(edit rng: random.Rng) -> Scenario {
  with_absent_author(any_scenario(edit rng), edit rng)
}

pub fn with_absent_author(take plan: Scenario, edit rng: random.Rng) -> Scenario {
  period = Period { from: rng.below(100), to: 300 + rng.below(100) }
  plan.outages.push(Outage { office: :author, period })
  plan.crashes = any_risk(60, edit rng)
  for edit document in plan.documents {
    if rng.chance(0.5) {
      document.withdraw_at = document.drafts[0].wait + rng.below(300)
    }

    if rng.chance(0.2) { document.withdraw_at = period.to + 10 * rng.below(2) }
  }

  plan
}

// This is any of the kinds above, in which every document but the first expires.
pub fn any_scenario_with_expiries(edit rng: random.Rng) -> Scenario {
  var plan = if rng.chance(0.5) {
    any_scenario(edit rng)
  } else {
    any_scenario_with_routes(edit rng)
  }

  if rng.chance(0.25) { plan = with_absent_author(plan, edit rng) }

  // A change of route may have put a document off past the withdrawal that the absent author makes.
  for edit document in plan.documents {
    if document.withdraw_at is some(time) and time < document.drafts[0].wait {
      document.withdraw_at = document.drafts[0].wait
    }
  }

  for edit document in plan.documents[1..] {
    document.expires_at = document.drafts[0].wait + 1 + rng.below(any_of([60, 400, 2000], edit rng))
  }

  plan
}

// Reviews take up to ten hours, or close to 20 minutes, and the desks have many short outages.
pub fn any_scenario_with_long_reviews(edit rng: random.Rng) -> Scenario {
  var plan = any_scenario_with_expiries(edit rng)
  for desk in plan.town.offices()[1..] {
    plan.review_times[desk] = if rng.chance(0.3) { 19 + rng.below(3) } else { rng.below(600) }
    for _ in 0..rng.below(4) {
      from = rng.below(1000)
      plan.outages.push(Outage {
        office: desk,
        period: Period { from, to: from + 1 + rng.below(60) },
      })
    }
  }

  plan
}

// What's unusual about a document, of the things that the generators are meant to draw.
fn oddities_of_document(document: Document, plan: Scenario) -> List<(Str, Bool)> {
  Document { drafts, withdraw_at, expires_at, .. } = document
  start = drafts[0].wait
  policies = plan.town.kinds.value_at(drafts[0].terms.kind).policies
  changes = policies[1..].map(policy => Int(policy.since))
  objects_off_route = drafts.any(
    draft => draft.objection is some(objection)
      and not route_on_paper(plan.town, draft.terms, start).needs(objection.desk)
  )
  returns = plan.outages.filter(outage => outage.office is :author).map(outage => outage.period.to)
  [
    ("due in the minute of a change", changes.has(start)),
    ("due in the minute before a change", changes.has(start + 1)),
    ("due after a change", changes.any(time => time < start)),
    ("objected to by a desk on a later route", objects_off_route),
    ("revised twice", drafts.size > 2),
    ("sent back for good", drafts[drafts.size - 1].objection?.decision is some(:send_back)),
    ("withdrawn in its own minute", withdraw_at == start),
    ("withdrawn as the author's outage ends", returns.any(time => withdraw_at == time)),
    ("withdrawn as a crash after it would end", returns.any(time => withdraw_at == time + 10)),
    ("withdrawn after its expiry", withdraw_at is some(time) and (expires_at else time) < time),
    ("expires a minute after its own", expires_at == start + 1),
    ("expires a day later", expires_at is some(time) and time > start + 1440),
    ("never expires", expires_at is none),
  ]
}

fn oddities_of_faults(plan: Scenario) -> List<(Str, Bool)> {
  is_standard = plan.town == standard_town()
  times = plan.review_times.values()
  [
    ("no random faults", plan.crashes == 0 and plan.network.loss == 0),
    ("messages that take no time", plan.network.delay.most == 0),
    ("no cuts", plan.network.cuts.is_empty()),
    ("frequent crashes in the standard town", plan.crashes >= 30 and is_standard),
    ("frequent crashes on a town's own routes", plan.crashes >= 30 and not is_standard),
    ("a review that takes no time", times.has(0)),
    ("reviews on both sides of 20 minutes", times.has(20) and times.has(21)),
    ("a review of over nine hours", times.any(time => time > 540)),
  ]
}

test "the generated scenarios have every tie and extreme that they're meant to" {
  var counts = Map<Text, Int>()
  for seed in 0..3000 {
    var rng = random.new(seed)
    plan = any_scenario_with_long_reviews(edit rng)
    of_documents = plan.documents.flat_map(document => oddities_of_document(document, plan))
    for (oddity, is_there) in oddities_of_faults(plan) + of_documents {
      counts.get_or_insert(oddity, 0) += if is_there { 1 } else { 0 }
    }
  }

  expect counts.filter((_, count) => count < 10).keys() == []
}
