// Each document's stamps and outcome, as they stand on the nodes' disks.
import unicode
import ./hall { Hall, approval_has_every_stamp, is_latest_unless_sent_back }
import ./minutes { Time }
import ./node { DocumentId, Outcome, Record, Revision }
import ./route { Office, Route, Terms }
import ./simulation { Simulation }
import ./town { Town }

// The report is as of the minute `until`, or else as of the end of time.
pub fn format(simulation: Simulation, until: Time?) -> Text {
  hall = simulation.hall
  town = simulation.scenario.town
  revisions = hall.node(:author).ledger.keys().group_by(revision => revision.document)
  var sections = List<Text>()
  for id, document in simulation.scenario.documents {
    is_expired = document.expires_at is some(time) and (until is not some(end) or time <= end)
    var section = "{document.name}: {status(hall, id, is_expired, town)}\n"
    if revisions.get(id) is some(submitted) {
      for revision in submitted { section.add(format_revision(hall, revision, town)) }
    }

    sections.push(section)
  }

  sections.join("\n")
}

fn status(hall: Hall, document: DocumentId, is_expired: Bool, town: Town) -> Text {
  // It names a revision as in effect only if every desk on its route has stamped that revision.
  claim if result.starts_with("revision") {
    hall.author.latest.get(document) is some(revision)
      and revision.document == document
      and says_in_effect(result, hall, revision)
      and hall.outcome(revision)?.verdict is some(:approved)
      and every desk: Office {
        if revision.route.needs(desk) { hall.node(desk).has_stamped(revision) }
      }
  }

  // And it says so as soon as any office has one as approved.
  claim every revision: Revision {
    every office: Office {
      if revision.document == document
          and hall.node(office).outcome(revision)?.verdict is some(:approved) {
        says_in_effect(result, hall, revision)
      }
    }
  }

  // Only the latest revision can have been approved.
  prove every approved: Revision {
    every office: Office {
      if hall.node(office).outcome(approved)?.verdict is some(:approved) {
        hall.author.latest.get(approved.document) == approved
      }
    }
  } by {
    is_latest_unless_sent_back(hall, approved, office)
  }

  is_withdrawn = hall.author.withdrawn.has(document)
  remark = why_no_revision_follows(is_withdrawn, is_expired)
  revision = hall.author.latest.get(document) else return "not submitted{remark}"
  outcome = hall.outcome(revision) else return "undecided"
  prove every desk: Office {
    if outcome.verdict is :approved and revision.route.needs(desk) {
      hall.node(desk).has_stamped(revision)
    }
  } by {
    approval_has_every_stamp(hall, revision, outcome.by, desk)
  }

  match outcome.verdict {
    :approved if is_withdrawn =>
      "revision {revision.number} is in effect (the withdrawal came too late)"
    :approved => "revision {revision.number} is in effect"
    :sent_back => "{describe_outcome(outcome, town)}{remark}"
    :rejected | :withdrawn | :expired => describe_outcome(outcome, town)
  }
}

table why_no_revision_follows(is_withdrawn: Bool, is_expired: Bool) -> Str {
  true  | _     => ", and withdrawn"
  false | true  => ", and expired"
  false | false => ""
}

spec fn says_in_effect(words: Str, hall: Hall, revision: Revision) -> Bool {
  if hall.author.withdrawn.has(revision.document) {
    words == "revision {revision.number} is in effect (the withdrawal came too late)"
  } else {
    words == "revision {revision.number} is in effect"
  }
}

fn format_revision(hall: Hall, revision: Revision, town: Town) -> Text {
  var rows: List<List<Text>> = [["office", "stamp", "outcome", "since"]]
  for office in revision.route.offices() {
    rows.push(format_row(office, hall.node(office).ledger.get(revision), town))
  }

  terms = describe_terms(revision.terms, town)
  var text = "  revision {revision.number}: {terms}{describe_change(revision.route)}\n"
  for line in unicode.format_table(rows, [:left, :right, :left, :right]).lines() {
    text.add("    {line}\n")
  }

  text
}

fn format_row(office: Office, saved: Record?, town: Town) -> List<Text> {
  record = saved else return [town.name_of(office), "-", "not reached"]
  stamp = record.stamp.map(time => minutes.format(time)) else "-"
  [town.name_of(office), stamp, describe_record(record, town), minutes.format(record.since)]
}

fn describe_terms(terms: Terms, town: Town) -> Text {
  "{town.kinds.key_at(terms.kind)} of {terms.amount.text().with_commas()}"
}

// Only a kind's first route starts at 0m, and it has no `at`.
fn describe_change(route: Route) -> Text {
  if route.since == 0 { "" } else { " (route of {minutes.format(route.since)})" }
}

pub fn describe_record(record: Record, town: Town) -> Text {
  match record.stage {
    :in_tray => "in the tray"
    :forwarded => "pledged, waiting"
    :chasing => "pledged, passing on the withdrawal"
    :closed(outcome) => describe_outcome(outcome, town)
  }
}

pub fn describe_outcome(outcome: Outcome, town: Town) -> Text {
  match outcome.verdict {
    :approved => "approved"
    :sent_back => "sent back by {town.name_of(outcome.by)}"
    :rejected => "rejected by {town.name_of(outcome.by)}"
    :withdrawn => "withdrawn at {town.name_of(outcome.by)}"
    :expired => "expired at {town.name_of(outcome.by)}"
  }
}
