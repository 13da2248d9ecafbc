// Plays a scenario on a hall, in simulated time. It chooses which step comes next, and the nodes
// decide what each step does.
part expiry, recovery, review
part simulation/agenda, simulation/power, simulation/crashes, simulation/timers, simulation/errands

import random
import ./hall { Hall, takes_nothing_back }
import ./network { Carrier }
import ./node { DocumentId, Message, Minute, Record, Revision, Stage }
import ./route { Office, max_offices }
import ./scenario { Outage, Scenario }
import ./town { Town }

// How long a desk that has just come back waits to end a review, so that a withdrawal has its
// chance. A review that's shorter than this just starts again.
const grace_time = 20

// What someone who watched the hall would see.
pub type Happening =
  | saved(Office, Revision, Record)
  | withdrew(DocumentId)
  | sent(Message, copies: Size)
  | missed(Message)
  | went_down(Office)
  | came_up(Office)

pub type Simulation {
  pub readonly scenario: Scenario,
  pub readonly hall: Hall = Hall.new(),
  pub readonly now: Minute = 0,
  pub readonly happenings: List<Happening> = [],  // These are the latest step's.
  carrier: Carrier,
  rng: random.Rng,
  agenda: Heap<Appointment> = Heap(),
  scheduled: Int = 0,
  power: [Power; max_offices] = [Power {}; max_offices],
  // These two wait for the author's node to be up.
  withdrawals: Deque<DocumentId> = Deque(),
  submissions: Deque<Submission> = Deque(),
}
  claim every method { takes_nothing_back(old @hall, @hall) }    // Rule 4, through any outage.
  claim every method { signs_nothing_unwanted(old self, self) }  // Rule 6.
  claim every method { identical(@scenario, old @scenario) }
  claim signs_under_the_route_in_force(@hall, @scenario.town)  // Rule 1.
  claim signs_with_the_expiry(@hall, @scenario)                // Rule 9.
  claim waits_out_every_review(@agenda, @hall, @scenario)      // Rule 10.
  claim every timer: Timer {
    if pending(@agenda, :timer(timer)) > 0 { was_started_while_up(@power, timer) }
  }
  claim every method except [step, take_next, schedule, cut_power, restore_power] {
    drops_nothing(old self, self)
  }

// Each revision has the route that was in force in the minute of the author's stamp.
spec fn signs_under_the_route_in_force(hall: Hall, town: Town) -> Bool {
  every revision: Revision {
    if hall.node(:author).ledger.get(revision)?.stamp is some(signed_at) {
      town.gives(revision.terms, signed_at, revision.route)
    }
  }
}

pub fn Simulation.new(take scenario: Scenario, seed: Int) -> Simulation {
  claim all_is_tended(result)

  carrier = Carrier.new(scenario.network)
  var simulation = Simulation { scenario, carrier, rng: random.new(seed) }

  // An outage comes before all else in its first minute, so two that touch leave no gap.
  for done, outage in scenario.outages {
    invariant every office: Office {
      endless_outages(simulation, office) == outages_at(scenario.outages[..done], office)
    }

    simulation.schedule(outage.period.from, :power_fails(outage.office))
  }

  for done, outage in scenario.outages {
    invariant every office: Office {
      endless_outages(simulation, office)
        == outages_at(scenario.outages, office) - outages_at(scenario.outages[..done], office)
    }

    simulation.schedule(outage.period.to, :power_returns(outage.office))
  }

  for id, document in scenario.documents {
    simulation.schedule(document.drafts[0].wait, :submission(Submission { document: id, draft: 0 }))
    if document.withdraw_at is some(time) { simulation.schedule(time, :withdrawal(id)) }
  }

  simulation
}

// Runs the next event. Returns false if there's none, or it's later than `until`.
pub fn Simulation.step(edit self, until: Minute? = none) -> Bool {
  proved require all_is_tended(self)
  claim all_is_tended(self)
  claim if until is none and not result { is_settled(@hall) }
  claim never uses Hall.send except [Simulation.send]  // So rule 6 covers every message.

  // So rule 10 covers every decision, and rule 11 every save and every chance to crash.
  claim never uses Hall.submit except [Simulation.take_up_next_submission]
  claim never uses Hall.withdraw except [Simulation.take_up_next_withdrawal]
  claim never uses Hall.deliver except [Simulation.receive]
  claim never uses Hall.decide except [Simulation.end_review]
  claim never uses Hall.expire except [Simulation.end_review]
  claim never uses Simulation.may_crash except [
    Simulation.take_up_next_submission,
    Simulation.take_up_next_withdrawal,
    Simulation.receive,
    Simulation.end_review,
  ]

  if until is some(end) and @agenda.peek() is some(first) and first.at > end { return false }
  next = @take_next() else return false
  @now = next.at
  @happenings.clear()
  match next.event {
    :submission(submission) => {
      @submissions.push_back(submission)
      @take_up_submissions()
    }
    :withdrawal(document) => {
      @withdrawals.push_back(document)
      _ = @take_up_withdrawals()
    }
    :arrival(message) => @receive(message)
    :timer(timer) => @ring(timer)
    :power_fails(office) => @cut_power(office)
    :power_returns(office) => @restore_power(office)
  }

  true
}

// A folder stays until its review ends or it expires, which it may have while the desk was down.
fn Simulation.time_in_tray(self, desk: Office, revision: Revision, since: Minute) -> Minute {
  proved require @hall.node(desk).ledger.get(revision)?.since == since

  // Rule 10. The desk is up, so only what's left of the review may hold it for over 20 minutes.
  claim @now + result <= max(since + @scenario.review_time(desk), @now + 20)

  review_time = @scenario.review_time(desk)
  time_left = max(since + review_time - @now, min(review_time, grace_time))
  expiry = revision.route.expires_at else return time_left
  if expiry <= @now { 0 } else { min(time_left, expiry - @now) }
}

fn Simulation.receive(edit self, message: Message) {
  proved require is_caught_up(self)
  claim is_caught_up(self)
  claim before Simulation.may_crash(_, crashing) { crashing == message.to }
  claim before Hall.deliver(_) { has_survived_one_chance() }
  claim had_just_its_chances()

  // A node that's up answers a repeat if it knows the outcome.
  claim if not (old self).is_down(message.to)
      and (old @hall).node(message.to).owes_answer(message) {
    has_just_sent(self, message.to, message.revision)
  }

  // Unless it's down or crashes, it saves what's new and passes that on.
  claim if (old @hall).node(message.to).next_record(message.revision, :heard(message.word), @now)
      is some(record) {
    @is_down(message.to)
      or (@hall.node(message.to).ledger.get(message.revision) == record
        and has_just_sent(self, message.to, message.revision))
  }

  Message { to: office, revision, word, .. } = message
  if @is_down(office) {
    @happenings.push(:missed(message))
    return
  }

  if @hall.node(office).next_record(revision, :heard(word), @now) is none {
    if @hall.node(office).owes_answer(message) { @send(office, revision) }
    return
  }

  if @may_crash(office) { return }
  @hall.deliver(message, @now)
  if office is :author { @plan_next_draft(revision) }
  @follow_up(office, revision)
}

fn Simulation.end_review(edit self, desk: Office, revision: Revision) {
  proved require is_due(@hall, @scenario, desk, revision, @now)  // Rule 10.
  proved require not @is_down(desk)
  proved require is_caught_up(self)
  claim is_caught_up(self)
  claim is_tended(self, desk, revision)
  claim @is_down(desk) or has_just_sent(self, desk, revision)
  claim before Simulation.may_crash(_, crashing) { crashing == desk }
  claim before Hall.decide(_) { has_survived_one_chance() }
  claim before Hall.expire(_) { has_survived_one_chance() }
  claim had_just_its_chances()

  draft = @scenario.documents[revision.document].drafts[revision.number - 1]
  if @may_crash(desk) { return }
  if revision.route.has_expired(@now) {
    @hall.expire(desk, revision, @now)
  } else {
    @hall.decide(desk, revision, draft.decision_at(desk), @now)
  }

  @follow_up(desk, revision)
}

// What an office does once it has saved a record.
fn Simulation.follow_up(edit self, office: Office, revision: Revision) {
  proved require not @is_down(office)
  proved require not is_unwanted_folder(self, office, revision)
  claim @is_down(office) or has_just_sent(self, office, revision)
  claim is_tended(self, office, revision)
  claim before Simulation.may_crash(_, crashing) { crashing == office }
  claim Simulation.may_crash.calls.size == 1

  @happenings.push(:saved(office, revision, @hall.node(office).ledger[revision]))
  if @may_crash(office) { return }
  @start_timer(office, revision)
  @send(office, revision)
}

fn Simulation.send(edit self, office: Office, revision: Revision) {
  proved require not is_unwanted_folder(self, office, revision)  // Rule 6.
  claim has_just_sent(self, office, revision)
  claim identical(@hall.node(office), (old @hall).node(office))

  message = @hall.send(office, revision) else return
  delays = @carrier.carry(message, @now, edit @rng)
  @happenings.push(:sent(message, delays.size))
  for copies, delay in delays {
    invariant pending(@agenda, :arrival(message)) >= copies

    @schedule(delay, :arrival(message))
  }
}
