// How long a folder stays in a desk's tray, and how it leaves. By rule 10, no review is cut short,
// whatever outages and crashes come between.
part of simulation

// How long a desk that has just come back waits to end a review, so that a withdrawal has its
// chance. A review that's shorter than this just starts again.
const grace_time = 20

// A folder stays until its review ends or it expires, which it may have while the desk was down.
fn Simulation.leaves_tray_at(self, desk: Office, revision: Revision, since: Time) -> Time {
  proved require @hall.node(desk).ledger.get(revision)?.since == since

  // Rule 10. The desk is up, so only what's left of the review may hold it for over 20 minutes.
  claim result <= max(since + @scenario.review_time(desk), @now + 20)

  review_time = @scenario.review_time(desk)
  reviewed_at = max(since + review_time, @now + min(review_time, grace_time))
  expiry = revision.route.expires_at else return reviewed_at
  min(reviewed_at, max(expiry, @now))
}

fn Simulation.end_review(edit self, desk: Office, revision: Revision) {
  proved require is_due(@hall, @scenario, desk, revision, @now)  // Rule 10.
  proved require not @is_down(desk)
  proved require is_caught_up(self)
  claim is_caught_up(self)
  claim is_tended(self, desk, revision)
  claim @is_down(desk) or has_just_sent(self, desk, revision)
  claim before Simulation.may_crash(_, crashing) { crashing == desk }
  claim before Hall.decide(_) { has_survived_one_chance() }
  claim before Hall.expire(_) { has_survived_one_chance() }
  claim had_just_its_chances()

  draft = @scenario.documents[revision.document].drafts[revision.number - 1]
  if @may_crash(desk) { return }
  if revision.route.has_expired(@now) {
    @hall.expire(desk, revision, @now)
  } else {
    @hall.decide(desk, revision, draft.decision_at(desk), @now)
  }

  @follow_up(desk, revision)
}

// By this time the folder has been in the desk's tray for its whole review time, or it has expired.
spec fn is_due(hall: Hall, plan: Scenario, desk: Office, revision: Revision, time: Time) -> Bool {
  hall.node(desk).ledger.get(revision) is some(record)
    and if record.stage is :in_tray {
      record.since + plan.review_time(desk) <= time
        or (revision.route.expires_at is some(expiry) and expiry <= time)
    }
}

// The event isn't a review's timer that would go off early at this time.
spec fn cuts_no_review_short(hall: Hall, plan: Scenario, event: Event, time: Time) -> Bool {
  if event is :timer(timer) and timer.stage is :in_tray {
    is_due(hall, plan, timer.office, timer.revision, time)
  }
}

spec fn waits_out_every_review(agenda: Heap<Appointment>, hall: Hall, plan: Scenario) -> Bool {
  opaque

  every appointment in agenda.items() {
    cuts_no_review_short(hall, plan, appointment.event, appointment.at)
  }
}
