// Writes a scenario out as text, for the reader and the command to be tested on.
import ./network { Network, Period }
import ./route { Terms }
import ./scenario { Document, Scenario }
import ./standard { standard_town }
import ./town { Town }

// The scenario as a user would write it.
pub fn written(plan: Scenario) -> Text {
  Network { loss, repeats, delay, cuts } = plan.network
  town = plan.town
  var text = if town == standard_town() { "" } else { written_routes(town) }
  text.add("loss {loss}%\nrepeats {repeats}%\ncrashes {plan.crashes}%\n")
  text.add("delay {delay.least}m to {delay.most}m\n")
  for desk, time in plan.review_times { text.add("review {town.name_of(desk)} {time}m\n") }
  for cut in cuts {
    text.add("cut {town.name_of(cut.one)} {town.name_of(cut.other)} {written_period(cut.period)}\n")
  }

  for outage in plan.outages {
    text.add("outage {town.name_of(outage.office)} {written_period(outage.period)}\n")
  }

  for document in plan.documents { text.add(written_document(document, town)) }
  text
}

pub fn written_routes(town: Town) -> Text {
  var text = ""
  for kind, procedure in town.kinds {
    for index, policy in procedure.policies {
      text.add(if index == 0 { "route {kind}\n" } else { "route {kind} at {policy.since}m\n" })
      for via in policy.vias {
        text.add("via {town.desks[via.desk]}")
        text.add(if via.from == 0 { "\n" } else { " from {via.from}\n" })
      }
    }
  }

  text
}

fn written_period(period: Period) -> Text { "from {period.from}m to {period.to}m" }

fn written_document(document: Document, town: Town) -> Text {
  var text = ""
  for index, draft in document.drafts {
    Terms { kind, amount } = draft.terms
    text.add(
      if index == 0 {
        "document {document.name} {town.kinds.key_at(kind)} {amount} at {document.submit_at}m\n"
      } else {
        "revise to {amount} after {draft.wait}m\n"
      }
    )

    if draft.objection is some(objection) {
      verb = if objection.decision is :reject { "reject" } else { "send-back" }
      text.add("{verb} by {town.name_of(objection.desk)}\n")
    }
  }

  if document.withdraw_at is some(time) { text.add("withdraw at {time}m\n") }
  if document.expires_at is some(time) { text.add("expires at {time}m\n") }
  text
}
