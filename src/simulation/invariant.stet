// What every step keeps true across the other parts, and the simulation's promises follow from.
part of simulation

// Each revision has the route that was in force in the minute of the author's stamp.
spec fn signs_under_the_route_in_force(hall: Hall, town: Town) -> Bool {
  every revision: Revision {
    if hall.node(:author).ledger.get(revision)?.stamp is some(signed_at) {
      town.gives(revision.terms, signed_at, revision.route)
    }
  }
}

// Each revision carries its document's expiry, which is all that the nodes go by.
spec fn signs_with_the_expiry(hall: Hall, plan: Scenario) -> Bool {
  every revision: Revision {
    if hall.node(:author).has_stamped(revision) {
      revision.document < plan.documents.size
        and revision.route.expires_at == plan.documents[revision.document].expires_at
    }
  }
}

// If this record is open, a timer for its present stage and boot is running, or else its node is
// down.
spec fn is_tended(simulation: Simulation, office: Office, revision: Revision) -> Bool {
  power = simulation.power[office.index()]
  if simulation.hall.node(office).ledger.get(revision) is some(record)
      and record.stage is not :closed(_)
      and power.outages == 0 {
    timer = Timer { office, boot: power.boot, revision, stage: record.stage }
    pending(simulation.agenda, :timer(timer)) > 0
  }
}

// Rule 7, as far as it's up to the simulation. Open work is never forgotten, so a run can't end
// while a desk is still waiting.
pub spec fn all_is_tended(simulation: Simulation) -> Bool {
  is_caught_up(simulation) and every office: Office {
    endless_outages(simulation, office) == 0
      and every revision: Revision { is_tended(simulation, office, revision) }
  }
}

spec fn keeps_tending(was: Simulation, now: Simulation) -> Bool {
  every office: Office {
    every revision: Revision {
      if is_tended(was, office, revision) { is_tended(now, office, revision) }
    }
  }
}

// What each part of a step has to keep, for all to be tended after the whole step.
spec fn drops_nothing(was: Simulation, now: Simulation) -> Bool {
  keeps_tending(was, now)
    and every office: Office { endless_outages(now, office) == endless_outages(was, office) }
}
