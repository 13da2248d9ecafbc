// Rule 10: no review is cut short, whatever outages and crashes come between.
part of simulation

// By this time the folder has been in the desk's tray for its whole review time, or it has expired.
spec fn is_due(hall: Hall, plan: Scenario, desk: Office, revision: Revision, time: Int) -> Bool {
  hall.node(desk).ledger.get(revision) is some(record)
    and if record.stage is :in_tray {
      record.since + plan.review_time(desk) <= time
        or (revision.route.expires_at is some(expiry) and expiry <= time)
    }
}

// The event isn't a review's timer that would go off early at this time.
spec fn cuts_no_review_short(hall: Hall, plan: Scenario, event: Event, time: Int) -> Bool {
  if event is :timer(timer) and timer.stage is :in_tray {
    is_due(hall, plan, timer.office, timer.revision, time)
  }
}

spec fn waits_out_every_review(agenda: Heap<Appointment>, hall: Hall, plan: Scenario) -> Bool {
  opaque

  every appointment in agenda.items() {
    cuts_no_review_short(hall, plan, appointment.event, appointment.at)
  }
}
