// Whole runs: of generated scenarios with every kind of fault at once, and from every small state.
import ./generated { Mix, any_scenario }
import ./names
import ./network { Cut, Delay, Network, Period }
import ./node { Outcome, Verdict }
import ./paper { on_paper, route_on_paper }
import ./reachable { cheap, costly }
import ./route { Route }
import ./scenario { Document, Draft }
import ./timeline
import ./town { Town }
import ./watcher { Watcher, is_cut, is_in_outage, saver }

// The office is on the revision's route, and no later than `last`.
fn comes_by(revision: Revision, office: Office, last: Office) -> Bool {
  offices = revision.route.offices()
  offices.find(last) is some(end) and offices[..=end].has(office)
}

// Every office up to the one that ended a revision knows how, and no later one ever saw it.
fn expect_settled(hall: Hall, town: Town, revision: Revision, outcome: Outcome) {
  for office in town.offices() {
    record = hall.node(office).ledger.get(revision)
    was_reached = comes_by(revision, office, outcome.by)
    expect record?.stage == if was_reached { some(Stage.closed(outcome)) } else { none }
    expect (record?.stamp is not none)
      == (was_reached and (office != outcome.by or outcome.verdict is :approved))
  }
}

// Returns how the document's last revision ended, or none if it never had one.
fn expect_like_paper(hall: Hall, town: Town, id: DocumentId, document: Document) -> Verdict? {
  revisions = hall.node(:author).ledger.keys().filter(revision => revision.document == id)
  var verdicts = List<Verdict>()
  for index, revision in revisions {
    terms = document.drafts[index].terms
    signed_at = hall.node(:author).ledger[revision].stamp else panic("the author signed it")
    route = Route { ..route_on_paper(town, terms, signed_at), expires_at: document.expires_at }
    expect revision == Revision { document: id, number: index + 1, terms, route: Frozen.of(route) }
    outcome = hall.node(:author).outcome(revision) else panic("the author never heard")
    expected = on_paper(document.drafts[index], route)
    if outcome.verdict is :withdrawn {
      expect document.withdraw_at is not none and comes_by(revision, outcome.by, expected.by)
    } else if outcome.verdict is :expired {
      expect document.expires_at is not none and comes_by(revision, outcome.by, expected.by)
    } else {
      expect outcome == expected
    }

    expect_settled(hall, town, revision, outcome)
    verdicts.push(outcome.verdict)
  }

  // An approval leaves drafts unused if its route left out the desk that would have sent it back.
  // The watcher knows which drafts were due before a withdrawal or an expiry.
  if document.withdraw_at is none and document.expires_at is none {
    expect revisions.size == document.drafts.size or verdicts.last() is some(:approved)
  }

  verdicts.last()
}

// Plays a scenario to its end, and returns how each document ended.
fn play(seed: Int, mix: Mix) -> List<Verdict?> {
  var rng = random.new(seed)
  play_out(any_scenario(mix, edit rng), seed)
}

fn play_out(plan: Scenario, seed: Int) -> List<Verdict?> {
  var simulation = Simulation.new(plan, seed), bystander = Watcher.new(plan)
  while simulation.step() {
    expect simulation.now < 100 * 24 * 60  // A run that never ends fails here, and doesn't hang.
    bystander.see_step(simulation.now, simulation.happenings)
  }

  bystander.see_end(simulation.hall)
  for outage in plan.outages {
    for _, record in simulation.hall.node(outage.office).ledger {
      for time in [record.since, record.stamp else record.since] {
        expect not (outage.period.from <= time < outage.period.to)
      }
    }
  }

  List.filled_by(
    plan.documents.size,
    id => expect_like_paper(simulation.hall, plan.town, id, plan.documents[id]),
  )
}

test "whatever fails, each document ends at every desk as it could have on paper" (seed: Int) {
  _ = play(seed, :standard_town)
}

test "documents end as they could on paper when withdrawals pile up at the author's node" (
  seed: Int,
) {
  _ = play(seed, :absent_author)
}

test "documents end as they could on paper on a town's own routes, as they change" (seed: Int) {
  _ = play(seed, :own_routes)
  _ = play(seed, :own_routes_and_absent_author)
}

// The reader refuses such a scenario, so the generators don't draw it.
test "a document that's withdrawn before its own time is never signed" (seed: Int) {
  var rng = random.new(seed)
  var plan = any_scenario(:own_routes_and_absent_author, edit rng)
  for id, document in copy plan.documents {
    start = document.submit_at
    if start > 0 and rng.chance(0.5) { plan.documents[id].withdraw_at = rng.below(start) }
  }

  for id, verdict in play_out(plan, seed) {
    document = plan.documents[id]
    if document.withdraw_at is some(time) and time < document.submit_at { expect verdict is none }
  }
}

test "documents end as they could on paper when some expire" (seed: Int) {
  _ = play(seed, :anything_with_expiries)
}

test "documents end as they could on paper when outages interrupt long reviews" (seed: Int) {
  _ = play(seed, :anything_with_long_reviews)
}

fn trace_of(plan: Scenario, seed: Int, until: Time) -> Text {
  var simulation = Simulation.new(plan, seed), trace = ""
  while simulation.step(until) { trace.add(timeline.format_step(simulation)) }
  trace
}

test "an expiry in the minute of any save wins the tie, and changes nothing before it" (seed: Int) {
  var rng = random.new(seed)
  plan = any_scenario(:own_routes, edit rng)
  var simulation = Simulation.new(plan, seed), ties = Set<(DocumentId, Time)>()
  while simulation.step() {
    for happening in simulation.happenings {
      if happening is :saved(_, revision, _)
          and simulation.now > plan.documents[revision.document].submit_at {
        ties.add((revision.document, simulation.now))
      }
    }
  }

  (id, minute) = rng.choice(ties.keys()) else return
  var tied = copy plan
  tied.documents[id].expires_at = minute
  expect trace_of(tied, seed, minute - 1) == trace_of(plan, seed, minute - 1)
  _ = play_out(tied, seed)
}

// When to look at a run.
type Watch = every_step(until: Time) | only_the_end

// Plays this many generated scenarios, and counts how often `look` sees each thing in them.
fn count_in_runs(
  mix: Mix,
  runs: Int,
  watch: Watch,
  look: fn(Simulation) -> List<Text>,
) -> Map<Text, Int> {
  var counts = Map<Text, Int>()
  for seed in 0..runs {
    var rng = random.new(seed)
    var simulation = Simulation.new(any_scenario(mix, edit rng), seed), seen = List<Text>()
    match watch {
      :every_step(until) => while simulation.step(until) { seen.append(look(simulation)) }
      :only_the_end => {
        while simulation.step() {}
        seen = look(simulation)
      }
    }

    for thing in seen { counts.increment(thing) }
  }

  counts
}

fn those_that_hold(facts: [(Str, Bool)]) -> List<Text> {
  facts.filter(fact => fact.1).map(fact => Text(fact.0))
}

// Just this many different things were seen, and none of them too seldom.
fn expect_each_seen(counts: Map<Text, Int>, kinds: Int, at_least: Int) {
  expect counts.size == kinds
  expect counts.filter((_, count) => count < at_least).keys() == []
}

// How far along each review is, if the latest step brought its desk back.
fn progress_of_reviews(simulation: Simulation) -> List<Text> {
  [:came_up(desk), ..] = simulation.happenings else return []
  time = simulation.scenario.review_time(desk)
  in_tray = simulation.hall.node(desk).ledger.values().filter(record => record.stage is :in_tray)
  in_tray.map(record => {
    left = record.since + time - simulation.now
    if time <= 20 { return Text("short") }
    if left <= 0 { "overdue" } else if left < 20 { "nearly done" } else { "far from done" }
  })
}

test "the generated outages interrupt reviews at every point" {
  counts = count_in_runs(:anything_with_long_reviews, 300, :every_step(2000), progress_of_reviews)
  expect_each_seen(counts, kinds: 4, at_least: 30)
}

// The ways in which an expiry has met a document, as they show at the end of a run.
fn effects_of_expiry(simulation: Simulation, id: DocumentId) -> List<Text> {
  Simulation { hall, scenario: plan, .. } = simulation
  expiry = plan.documents[id].expires_at else return []
  is_withdrawn = plan.documents[id].withdraw_at is some(time) and time <= expiry
  revision = hall.author.latest.get(id) else return if is_withdrawn { [] } else { ["unsigned"] }
  outcome = hall.outcome(revision) else panic("it has ended")
  ended_at = hall.node(outcome.by).ledger[revision].since
  is_expired = outcome.verdict is :expired
  has_more = revision.number < plan.documents[id].drafts.size
  those_that_hold([
    ("on the minute", is_expired and ended_at == expiry),
    ("later", is_expired and ended_at > expiry),
    ("a later revision", is_expired and revision.number > 1),
    ("beat a withdrawal", is_expired and is_withdrawn),
    ("unrevised", outcome.verdict is :sent_back and has_more and not is_withdrawn),
    (
      "approved, and heard later",
      outcome.verdict is :approved and hall.node(:author).ledger[revision].since >= expiry,
    ),
  ])
}

test "the generated expiries meet documents in every way" {
  counts = count_in_runs(:anything_with_expiries, 300, :only_the_end, simulation => {
    ids = List.filled_by(simulation.scenario.documents.size, id => id)
    ids.flat_map(id => effects_of_expiry(simulation, id))
  })

  expect_each_seen(counts, kinds: 7, at_least: 10)
}

// The ways in which a change of route has mattered to a revision that's ended.
fn effects_of_changes(plan: Scenario, revision: Revision, record: Record) -> List<Text> {
  document = plan.documents[revision.document]
  draft = document.drafts[revision.number - 1]
  offices = revision.route.offices()
  newer = route_on_paper(plan.town, revision.terms, record.since).offices()
  planned = route_on_paper(plan.town, revision.terms, document.submit_at)
  those_that_hold([
    ("dropped a desk", offices.any(office => not newer.has(office))),
    ("added a desk", newer.any(office => not offices.has(office))),
    ("signed in its minute", revision.route.since > 0 and record.stamp == revision.route.since),
    ("put off past it", revision.number == 1 and planned != revision.route.value),
    ("lost its objection", draft.objection is some(objection) and not offices.has(objection.desk)),
  ])
}

test "the generated changes of route meet revisions in every way" {
  counts = count_in_runs(:own_routes, 300, :only_the_end, simulation => {
    signed = simulation.hall.node(:author).ledger.entry_list()
    signed.flat_map(entry => effects_of_changes(simulation.scenario, entry.key, entry.value))
  })

  expect_each_seen(counts, kinds: 5, at_least: 10)
}

test "the generated crashes come between the withdrawals that waited" {
  counts = count_in_runs(:absent_author, 100, :every_step(1000), simulation => {
    has_begun = simulation.happenings is [:came_up(:author), :withdrew(_), ..]
    those_that_hold([("interrupted", has_begun and not simulation.withdrawals.is_empty())])
  })

  expect_each_seen(counts, kinds: 1, at_least: 10)
}

test "the generated scenarios with no expiry end in every other way" {
  endings = List.filled_by(100, seed => play(seed, :standard_town)).flat_map(verdicts => verdicts)
  for verdict in Verdict.all.filter(verdict => verdict is not :expired) {
    expect endings.count(ending => ending == verdict) >= 10
  }

  expect endings.count(ending => ending is none) >= 3
}

// The line and the kind of each message that the latest step sent into a cut, which has to stop it.
fn stopped_by_cuts(simulation: Simulation) -> List<Text> {
  plan = simulation.scenario
  simulation.happenings.filter_map(happening => {
    :sent(message, copies) = happening else return none
    if not is_cut(plan, message, simulation.now) { return none }
    expect copies == 0
    (from, to) = (plan.town.name_of(message.from), plan.town.name_of(message.to))
    match message.word {
      :outcome(_) => "{to}-{from} outcome"
      :folder | :withdrawal => "{from}-{to} {message.word}"
    }
  })
}

test "the generated cuts stop every kind of message, on every line that a route uses" {
  stopped = count_in_runs(:standard_town, 1000, :every_step(1000), stopped_by_cuts)
  lines: List<Text> = [
    "author-clerk", "clerk-planning", "clerk-legal", "clerk-finance",
    "planning-finance", "legal-finance", "finance-mayor", "mayor-council",
  ]
  wanted = lines.flat_map(line => ["{line} folder", "{line} withdrawal", "{line} outcome"])
  expect wanted.filter(kind => not stopped.has(kind)) == []
}

test "a crash can come just before a save, or between a save and its message" {
  plan = scenario.parse("crashes 50%\ndocument pens purchase 5 at 0m")
  var first_steps = Set<Text>()
  for seed in 0..30 {
    var simulation = Simulation.new(plan, seed)
    expect simulation.step()
    first_steps.add(match simulation.happenings {
      [:went_down(:author)] => "before"
      [:saved(:author, _, _), :went_down(:author)] => "between"
      [:saved(:author, _, _), :sent(_, 1)] => "neither"
      else => "something else"
    })
  }

  expect first_steps == Set.of<Text>(["before", "between", "neither"])
}

test "a desk can crash on either side of saving a folder, or its decision" {
  plan = scenario.parse("crashes 50%\ndocument pens purchase 5 at 0m")
  var crashes = Set<Text>()
  for seed in 0..30 {
    var simulation = Simulation.new(plan, seed)
    while simulation.step() {
      has_folder = simulation.hall.node(names.clerk).ledger.size > 0
      match simulation.happenings {
        [:went_down(names.clerk)] =>
          crashes.add(if has_folder { "before decision" } else { "before folder" })
        [:saved(names.clerk, _, record), :went_down(names.clerk)] =>
          crashes.add(if record.stage is :in_tray { "after folder" } else { "after decision" })
        else => {}
      }
    }
  }

  expect crashes
    == Set.of<Text>(["before folder", "after folder", "before decision", "after decision"])
}

// Draws the latest step's random numbers again, from where they stood before it: one on each side
// of a save, and the network's for each message. They have to give just the crashes that it had.
fn expect_chances_to_crash(simulation: Simulation, take rng: random.Rng) {
  Simulation { scenario: plan, happenings, now, .. } = simulation
  var has_crashed = false
  for at, happening in happenings {
    match happening {
      :sent(message, _) => _ = simulation.carrier.carry(message, now, edit rng)
      :went_down(office) if not has_crashed and not is_in_outage(plan, office, now) =>
        expect network.happens(plan.crashes, edit rng)
      else => {}
    }

    // A withdrawal is in one write with the record of its chase.
    office = saver(happening) else continue
    if happening is :withdrew(_)
        and happenings[at + 1..] is [:saved(_, _, record), ..]
        and record.stage is :chasing {
      continue
    }

    expect not network.happens(plan.crashes, edit rng)
    has_crashed = network.happens(plan.crashes, edit rng)
    if has_crashed { expect happenings[at + 1..] == [:went_down(office)] }
  }

  expect rng.stand_in() == simulation.rng.stand_in()
}

test "a node has one chance to crash on each side of every save, and no other" (seed: Int) {
  var rng = random.new(seed)
  var plan = any_scenario(:anything_with_expiries, edit rng)
  plan.crashes = 1 + rng.below(50)
  var simulation = Simulation.new(plan, seed)
  loop {
    before = copy simulation.rng
    if not simulation.step() { break }
    expect_chances_to_crash(simulation, before)
  }
}

// Every node comes up with these disks, at minute 0 or else as the document expires, and nothing is
// on its way. The lines are all cut until `mended_at`. Reviews and messages take no time, so only
// the nodes' repeats set the pace.
fn restarted(take hall: Hall, mended_at: Time, expires_at: Time? = none) -> Simulation {
  var cuts = List<Cut>()
  if mended_at > 0 {
    for one in names.offices {
      for other in names.offices {
        cuts.push(Cut { one, other, period: Period { from: 0, to: mended_at } })
      }
    }
  }

  drafts = [costly, cheap].map(terms => Draft { terms })
  plan = Scenario {
    documents: [Document { name: "a", submit_at: 0, drafts, expires_at }],
    review_times: Map.of(names.offices[1..], desk => (desk, 0)),
    network: Network { delay: Delay { least: 0, most: 0 }, cuts },
  }

  carrier = Carrier.new(plan.network)
  var simulation = Simulation { scenario: plan, hall, carrier, rng: random.new(1) }
  for office in names.offices {
    simulation.cut_power(office)
    simulation.schedule(expires_at else 0, :power_returns(office))
  }

  simulation
}

test "restarted in any state, every desk learns the outcome once a repeat gets through" {
  // That's the one at the restart, or the hourly one after it, or the one after that.
  for hall in reachable.halls() {
    for (mended_at, deadline) in [(0, 0), (1, 60), (61, 120)] {
      var simulation = restarted(hall, mended_at)
      while simulation.step(until: deadline) {}
      expect reachable.open_records(simulation.hall).is_empty()
    }
  }
}

fn count_stamps(hall: Hall) -> Int {
  names.offices.sum(
    office => hall.node(office).ledger.count((_, record) => record.stamp is not none)
  )
}

test "restarted in any state as it expires, a document gets no more stamps, and is settled at once" {
  for hall in reachable.halls(expires_at: 1) {
    var simulation = restarted(hall, 0, expires_at: 1)
    while simulation.step(until: 1) {}
    expect reachable.open_records(simulation.hall).is_empty()
    expect count_stamps(simulation.hall) == count_stamps(hall)
    for revision in hall.node(:author).ledger.keys() {
      outcome = simulation.hall.outcome(revision) else panic("it's settled")
      if hall.outcome(revision) is some(earlier) {
        expect outcome == earlier
      } else {
        expect outcome.verdict is :expired
      }
    }
  }
}
