// Each document's stamps and outcome, as they stand on the nodes' disks.
import unicode
import ./hall { Hall }
import ./minutes
import ./node { DocumentId, Outcome, Record, Revision }
import ./route { Office, Terms }
import ./simulation { Simulation }

pub fn format(simulation: Simulation) -> Text {
  hall = simulation.hall
  revisions = hall.node(:author).ledger.keys().group_by(revision => revision.document)
  var sections = List<Text>()
  for id, document in simulation.scenario.documents {
    var section = "{document.name}: {status(hall, id)}\n"
    if revisions.get(id) is some(submitted) {
      for revision in submitted { section.add(format_revision(hall, revision)) }
    }

    sections.push(section)
  }

  sections.join("\n")
}

fn status(hall: Hall, document: DocumentId) -> Text {
  revision = hall.author.latest.get(document) else return "not submitted"
  outcome = hall.outcome(revision) else return "undecided"
  is_withdrawn = hall.author.withdrawn.has(document)
  match outcome.verdict {
    :approved if is_withdrawn =>
      "revision {revision.number} is in effect (the withdrawal came too late)"
    :approved => "revision {revision.number} is in effect"
    :sent_back if is_withdrawn => "{describe_outcome(outcome)}, and withdrawn"
    :sent_back | :rejected | :withdrawn => describe_outcome(outcome)
  }
}

fn format_revision(hall: Hall, revision: Revision) -> Text {
  var rows: List<List<Text>> = [["office", "stamp", "outcome", "since"]]
  for office in revision.terms.route() {
    rows.push(format_row(office, hall.node(office).ledger.get(revision)))
  }

  var text = "  revision {revision.number}: {describe_terms(revision.terms)}\n"
  for line in unicode.format_table(rows, [:left, :right, :left, :right]).lines() {
    text.add("    {line}\n")
  }

  text
}

fn format_row(office: Office, saved: Record?) -> List<Text> {
  record = saved else return [office.name, "-", "not reached"]
  stamp = record.stamp.map(time => minutes.format(time)) else "-"
  [office.name, stamp, describe_record(record), minutes.format(record.since)]
}

fn describe_terms(terms: Terms) -> Text { "{terms.kind} of {terms.amount.text().with_commas()}" }

pub fn describe_record(record: Record) -> Text {
  match record.stage {
    :in_tray => "in the tray"
    :forwarded => "pledged, waiting"
    :chasing => "pledged, passing on the withdrawal"
    :closed(outcome) => describe_outcome(outcome)
  }
}

pub fn describe_outcome(outcome: Outcome) -> Text {
  match outcome.verdict {
    :approved => "approved"
    :sent_back => "sent back by {outcome.by}"
    :rejected => "rejected by {outcome.by}"
    :withdrawn => "withdrawn at {outcome.by}"
  }
}
