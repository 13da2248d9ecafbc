// What holds in every state of a simulation, by the times that the scenario gives, and at the end
// of a run. The numbers are those in NOTES.md.
part of simulation

// Rule 7. Every office that saw a revision knows how it ended.
pub spec fn is_settled(hall: Hall) -> Bool {
  every office: Office {
    every revision: Revision {
      if hall.node(office).ledger.get(revision) is some(record) { record.stage is :closed(_) }
    }
  }
}

// The minute in which the desk that ended a revision did so, if this office knows that it has.
spec fn ended_at(hall: Hall, revision: Revision, office: Office) -> Time? {
  outcome = try hall.node(office).outcome(revision)
  hall.node(outcome.by).ledger.get(revision)?.since
}

// Rule 9. The author's signature is a stamp too.
pub proof fn nothing_is_stamped_late(simulation: Simulation, revision: Revision, office: Office) {
  claim if simulation.hall.node(office).ledger.get(revision)?.stamp is some(stamped_at)
      and simulation.scenario.documents[revision.document].expires_at is some(expiry) {
    stamped_at < expiry
  }
}

// Rule 9. Nor does a revision take effect from that minute on, or end in any other way.
pub proof fn late_ending_is_an_expiry(simulation: Simulation, revision: Revision, office: Office) {
  claim if simulation.hall.node(office).outcome(revision) is some(outcome)
      and outcome.verdict is not :expired
      and simulation.scenario.documents[revision.document].expires_at is some(expiry) {
    ended_at(simulation.hall, revision, office) is some(time) and time < expiry
  }
}

// Rule 9.
pub proof fn nothing_expires_early(simulation: Simulation, revision: Revision, office: Office) {
  require simulation.hall.node(office).outcome(revision)?.verdict is some(:expired)
  claim simulation.scenario.documents[revision.document].expires_at is some(expiry)
    and ended_at(simulation.hall, revision, office) is some(time)
    and expiry <= time
}
