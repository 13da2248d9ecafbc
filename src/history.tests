// Works out what the report should say at any minute, from nothing but the text of a run's trace.
import ./minutes { Time }
import ./paper { route_on_paper }
import ./scenario { Document }
import ./town { Town }

// One line of the trace. The subject is a revision such as roof/2, or a document that's withdrawn.
pub data Entry { time: Time, office: Text, subject: Text, state: Text }

// The trace's saves and withdrawals.
pub fn read(trace: Str) -> List<Entry> {
  trace.lines().filter_map(line => {
    [time_text, office, verb, subject, ..] = line.words().list() else return none
    if verb != "saves" and verb != "withdraws" { return none }
    time = minutes.parse(time_text) else panic("a line of the trace starts with its time")
    Entry { time, office, subject: subject.trim_suffix(":"), state: line.cut_text(": ").1 else "" }
  })
}

// Each line that isn't blank, with one space between its words.
pub fn unpadded(report: Str) -> List<Text> {
  report.lines().filter(line => not line.is_blank()).map(line => line.words().list().join(" "))
}

// The unpadded report on a document, at the minute `until` or else at the very end.
pub fn report_on(document: Document, town: Town, whole_run: [Entry], until: Time?) -> List<Text> {
  now = until else Int.max_value()
  entries = whole_run.filter(entry => entry.time <= now)
  is_withdrawn = entries.any(entry => entry.subject == document.name)
  var headline = if is_withdrawn { "not submitted, and withdrawn" } else { "not submitted" }
  var tables = List<Text>()
  for index, draft in document.drafts {
    number = index + 1
    saves = entries.filter(entry => entry.subject == "{document.name}/{number}")
    if saves.is_empty() { break }
    headline = headline_for(number, saves, is_withdrawn)
    route = route_on_paper(town, draft.terms, saves[0].time)
    terms = "{town.kinds.key_at(draft.terms.kind)} of {draft.terms.amount.text().with_commas()}"
    change = if route.since > 0 { " (route of {minutes.format(route.since)})" } else { "" }
    tables.push("revision {number}: {terms}{change}")
    tables.push("office stamp outcome since")
    for office in route.offices() { tables.push(row(town.name_of(office), saves)) }
  }

  if document.expires_at is some(time)
      and now >= time
      and not headline.ends_with(", and withdrawn")
      and (headline == "not submitted" or headline.starts_with("sent back by ")) {
    headline.add(", and expired")
  }

  ["{document.name}: {headline}"] + tables
}

fn headline_for(number: Int, saves: [Entry], is_withdrawn: Bool) -> Text {
  ending = saves.first_where(
    save => save.state != "in the tray" and not save.state.starts_with("pledged")
  ) else return "undecided"
  if ending.state == "approved" {
    return "revision {number} is in effect{if is_withdrawn { " (the withdrawal came too late)" } else { "" }}"
  }

  if is_withdrawn and ending.state.starts_with("sent back") {
    return "{ending.state}, and withdrawn"
  }

  ending.state
}

fn row(office: Str, saves: [Entry]) -> Text {
  own = saves.filter(save => save.office == office)
  latest = own.last() else return "{office} - not reached"
  stamped = own.first_where(save => save.state == "pledged, waiting" or save.state == "approved")
  "{office} {stamped.map(save => minutes.format(save.time)) else "-"} {latest.state} {minutes.format(latest.time)}"
}
