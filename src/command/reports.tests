// The whole report on a generated scenario, compared with that run's trace.
import random
import server/scenarios { run_command }
import ../generated
import ../history
import ../main { with_tool }
import ../minutes { Time }
import ../paper
import ../scenario
import ../town { Town }
import ../writer

fn expect_true_reports(seed: Int, mix: generated.Mix) {
  var rng = random.new(seed)
  plan = generated.any_scenario(mix, edit rng)
  with_tool(() => {
    entries = history.read(run_command("--trace --seed={seed}", input: writer.written(plan)).stdout)
    expect_history(plan, seed, none, entries)

    // Stop on either side of some save, and of each minute in which a revision takes effect or a
    // document expires.
    chosen = rng.choice(entries) else panic("something is saved")
    var stops: List<Time> = [chosen.time]
    for _, approvals in entries
        .filter(entry => entry.state == "approved")
        .group_by(entry => entry.subject) {
      stops.push(approvals[0].time)
    }

    stops.append(plan.documents.filter_map(document => document.expires_at))
    for stop in stops {
      for until in [max(stop - 1, 0), stop] { expect_history(plan, seed, until, entries) }
    }
  })
}

// Runs the tool, and expects the report that follows from the whole run's entries.
fn expect_history(plan: scenario.Scenario, seed: Int, until: Time?, entries: [history.Entry]) {
  stop = until.map(time => " --until {time}m") else ""
  run = run_command("--seed={seed}{stop}", input: writer.written(plan))
  expect run.exit_code == 0
  lines = history.unpadded(run.stdout)
  expect lines
    == plan.documents.flat_map(document => history.report_on(document, plan.town, entries, until))
  for document in plan.documents { expect_no_false_effect(document, plan.town, lines) }
}

// A revision that's said to be in effect had no objection from a desk on the route that it was
// signed under, and its table has a stamp from each of them.
fn expect_no_false_effect(document: scenario.Document, town: Town, lines: [Text]) {
  for index, draft in document.drafts {
    headline = "{document.name}: revision {index + 1} is in effect"
    start = lines.find_where(line => line.starts_with(headline)) else continue
    title = lines[start..].find_where(line => line.starts_with("revision {index + 1}:"))
      else panic("the revision has a table")
    signed_at = minutes.parse(lines[start + title + 2].words().list()[1]) else panic("it's signed")
    for position, office in paper.route_on_paper(town, draft.terms, signed_at).offices() {
      expect draft.objection?.desk != office
      row = lines[start + title + 2 + position].words().list()
      expect row[0] == town.name_of(office) and minutes.parse(row[1]) is not none
    }
  }
}

test "the report says just what has happened, at the end or under --until" (seed: Int)
    with scenarios {
  expect_true_reports(seed, :standard_town)
}

test "the report says just what has happened in a town whose routes change" (seed: Int)
    with scenarios {
  expect_true_reports(seed, :own_routes)
}

test "the report says just what has happened to documents that expire" (seed: Int) with scenarios {
  expect_true_reports(seed, :anything_with_expiries)
}
