// Random scenarios with every kind of fault, and what a paper folder would do in them.
import random
import ./network { Cut, Delay, Network, Period }
import ./node { Outcome }
import ./route { Route, Terms }
import ./scenario { Document, Draft, Objection, Outage, Scenario }
import ./standard { standard_town }
import ./town { Town }

fn any_of<T: Copy>(items: [T], edit rng: random.Rng) -> T {
  rng.choice(items) else panic("there's something to choose")
}

fn any_period(edit rng: random.Rng) -> Period {
  from = rng.below(300)
  Period { from, to: from + 1 + rng.below(600) }
}

fn any_delay(edit rng: random.Rng) -> Delay {
  most = rng.below(90)
  Delay { least: if rng.chance(0.5) { 0 } else { rng.below(most + 1) }, most }
}

fn any_document(name: Str, town: Town, edit rng: random.Rng) -> Document {
  kind = rng.below(town.kinds.size)
  var drafts = List<Draft>()
  loop {
    terms = Terms { kind, amount: any_of<route.Amount>([40, 900, 20_000, 250_000], edit rng) }
    desk = any_of(town.route_for(terms, 0).offices()[1..], edit rng)
    objection: Objection? = match rng.below(6) {
      0 => Objection { desk, decision: :reject }
      1 | 2 => Objection { desk, decision: :send_back }
      else => none
    }

    drafts.push(Draft { terms, wait: rng.below(60), objection })
    if objection?.decision is not some(:send_back) or rng.chance(0.2) { break }
  }

  if rng.chance(0.5) { return Document { name, drafts } }
  Document { name, drafts, withdraw_at: drafts[0].wait + rng.below(400) }
}

// Most cuts are between neighbors on a document's route, where they get in its way.
fn any_cut(documents: [Document], town: Town, edit rng: random.Rng) -> Cut {
  stops = if rng.chance(0.8) {
    town.route_for(any_of(any_of(documents, edit rng).drafts, edit rng).terms, 0).offices()
  } else {
    var offices = town.offices()
    rng.shuffle(edit offices)
    offices
  }

  at = rng.below(stops.size - 1)
  (one, other) = if rng.chance(0.5) {
    (stops[at], stops[at + 1])
  } else {
    (stops[at + 1], stops[at])
  }

  Cut { one, other, period: any_period(edit rng) }
}

// This is often 0, since the absence of a random fault lets a test expect more.
fn any_risk(limit: Int, edit rng: random.Rng) -> Int {
  if rng.chance(0.25) { 0 } else { rng.below(limit) }
}

pub fn any_scenario(edit rng: random.Rng) -> Scenario {
  town = standard_town()
  documents = ["a", "b", "c", "d"].map(name => any_document(name, town, edit rng))
  Scenario {
    town,
    documents,
    review_times: Map.of(town.offices()[1..], desk => (desk, rng.below(40))),
    network: Network {
      loss: any_risk(50, edit rng),
      repeats: rng.below(101),
      delay: any_delay(edit rng),
      cuts: List.filled_by(rng.below(6), _ => any_cut(documents, town, edit rng)),
    },
    outages: List.filled_by(rng.below(5), _ => Outage {
      office: any_of(town.offices(), edit rng),
      period: any_period(edit rng),
    }),
    crashes: any_risk(30, edit rng),
  }
}

// The author's node is down for most of the withdrawals, and may crash as it takes them up.
pub fn any_scenario_with_absent_author(edit rng: random.Rng) -> Scenario {
  var plan = any_scenario(edit rng)
  period = Period { from: rng.below(100), to: 300 + rng.below(100) }
  plan.outages.push(Outage { office: :author, period })
  plan.crashes = any_risk(60, edit rng)
  for edit document in plan.documents {
    if rng.chance(0.5) {
      document.withdraw_at = document.drafts[0].wait + rng.below(300)
    }

    if rng.chance(0.2) { document.withdraw_at = period.to + 10 * rng.below(2) }
  }

  plan
}

// What would become of a paper folder that nobody withdrew.
pub fn on_paper(draft: Draft, route: Route) -> Outcome {
  last = route.offices()[route.desks.size]
  objection = draft.objection else return Outcome { verdict: :approved, by: last }
  Outcome {
    verdict: if objection.decision is :reject { :rejected } else { :sent_back },
    by: objection.desk,
  }
}

// The scenario as a user would write it.
pub fn written(plan: Scenario) -> Text {
  Network { loss, repeats, delay, cuts } = plan.network
  town = plan.town
  var text = "loss {loss}%\nrepeats {repeats}%\ncrashes {plan.crashes}%\n"
  text.add("delay {delay.least}m to {delay.most}m\n")
  for desk, time in plan.review_times { text.add("review {town.name_of(desk)} {time}m\n") }
  for cut in cuts {
    text.add("cut {town.name_of(cut.one)} {town.name_of(cut.other)} {written_period(cut.period)}\n")
  }

  for outage in plan.outages {
    text.add("outage {town.name_of(outage.office)} {written_period(outage.period)}\n")
  }

  for document in plan.documents { text.add(written_document(document, town)) }
  text
}

fn written_period(period: Period) -> Text { "from {period.from}m to {period.to}m" }

fn written_document(document: Document, town: Town) -> Text {
  var text = ""
  for index, draft in document.drafts {
    Terms { kind, amount } = draft.terms
    text.add(
      if index == 0 {
        "document {document.name} {town.kinds.key_at(kind)} {amount} at {draft.wait}m\n"
      } else {
        "revise to {amount} after {draft.wait}m\n"
      }
    )

    if draft.objection is some(objection) {
      verb = if objection.decision is :reject { "reject" } else { "send-back" }
      text.add("{verb} by {town.name_of(objection.desk)}\n")
    }
  }

  if document.withdraw_at is some(time) { text.add("withdraw at {time}m\n") }
  text
}
