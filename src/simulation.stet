// Plays a scenario on a hall, in simulated time. It chooses which step comes next, and the nodes
// decide what each step does.
part crashes, expiry, recovery, review, withdrawal

import random
import ./hall { Hall, takes_nothing_back }
import ./network { Carrier }
import ./node { DocumentId, Message, Minute, Record, Revision, Stage }
import ./route { Office, max_offices }
import ./scenario { Outage, Scenario }
import ./town { Town }

// How long a node waits for an outcome before it repeats itself. A withdrawal is more urgent, since
// it has to reach a desk that has just come back before that desk finishes its review.
const folder_interval = 60
const withdrawal_interval = 10

// How long a node is down after a crash.
const restart_time = 10

// How long a desk that has just come back waits to end a review, so that a withdrawal has its
// chance. A review that's shorter than this just starts again.
const grace_time = 20

// A revision that the author means to submit. The draft is an index into the document's drafts.
data Submission { document: DocumentId, draft: Size }

type Event =
  | submission(Submission)
  | withdrawal(DocumentId)
  | arrival(Message)
  | timer(Timer)
  | power_fails(Office)
  | power_returns(Office)

// A timer is only in memory, so it's lost if its node's power fails before it goes off. It's also
// dropped if its record has moved on to another stage.
data Timer { office: Office, boot: Int, revision: Revision, stage: Stage }

// Outages may overlap, and a node is up when none is going on. Each one starts a new boot.
data Power { outages: Size = 0, boot: Int = 0 }

// Events in the same minute happen in the order that they were scheduled.
data Appointment { at: Minute, order: Int, event: Event }

// What someone who watched the hall would see.
pub type Happening =
  | saved(Office, Revision, Record)
  | withdrew(DocumentId)
  | sent(Message, copies: Size)
  | missed(Message)
  | went_down(Office)
  | came_up(Office)

pub type Simulation {
  pub readonly scenario: Scenario,
  pub readonly hall: Hall = Hall.new(),
  pub readonly now: Minute = 0,
  pub readonly happenings: List<Happening> = [],  // These are the latest step's.
  carrier: Carrier,
  rng: random.Rng,
  agenda: Heap<Appointment> = Heap(),
  scheduled: Int = 0,
  power: [Power; max_offices] = [Power {}; max_offices],
  // These two wait for the author's node to be up.
  withdrawals: Deque<DocumentId> = Deque(),
  submissions: Deque<Submission> = Deque(),
}
  claim every method { takes_nothing_back(old @hall, @hall) }    // Rule 4, through any outage.
  claim every method { signs_nothing_unwanted(old self, self) }  // Rule 6.
  claim every method { identical(@scenario, old @scenario) }
  claim signs_under_the_route_in_force(@hall, @scenario.town)  // Rule 1.
  claim signs_with_the_expiry(@hall, @scenario)                // Rule 9.
  claim waits_out_every_review(@agenda, @hall, @scenario)      // Rule 10.
  claim every timer: Timer {
    if pending(@agenda, :timer(timer)) > 0 { was_started_while_up(@power, timer) }
  }
  claim every method except [step, take_next, schedule, cut_power, restore_power] {
    drops_nothing(old self, self)
  }

// Each revision has the route that was in force in the minute of the author's stamp.
spec fn signs_under_the_route_in_force(hall: Hall, town: Town) -> Bool {
  every revision: Revision {
    if hall.node(:author).ledger.get(revision)?.stamp is some(signed_at) {
      town.gives(revision.terms, signed_at, revision.route)
    }
  }
}

pub fn Simulation.new(take scenario: Scenario, seed: Int) -> Simulation {
  claim all_is_tended(result)

  carrier = Carrier.new(scenario.network)
  var simulation = Simulation { scenario, carrier, rng: random.new(seed) }

  // An outage comes before all else in its first minute, so two that touch leave no gap.
  for done, outage in scenario.outages {
    invariant every office: Office {
      endless_outages(simulation, office) == outages_at(scenario.outages[..done], office)
    }

    simulation.schedule(outage.period.from, :power_fails(outage.office))
  }

  for done, outage in scenario.outages {
    invariant every office: Office {
      endless_outages(simulation, office)
        == outages_at(scenario.outages, office) - outages_at(scenario.outages[..done], office)
    }

    simulation.schedule(outage.period.to, :power_returns(outage.office))
  }

  for id, document in scenario.documents {
    simulation.schedule(document.drafts[0].wait, :submission(Submission { document: id, draft: 0 }))
    if document.withdraw_at is some(time) { simulation.schedule(time, :withdrawal(id)) }
  }

  simulation
}

// Runs the next event. Returns false if there's none, or it's later than `until`.
pub fn Simulation.step(edit self, until: Minute? = none) -> Bool {
  proved require all_is_tended(self)
  claim all_is_tended(self)
  claim if until is none and not result { is_settled(@hall) }
  claim never uses Hall.send except [Simulation.send]  // So rule 6 covers every message.

  // So rule 10 covers every decision, and rule 11 every save and every chance to crash.
  claim never uses Hall.submit except [Simulation.take_up_next_submission]
  claim never uses Hall.withdraw except [Simulation.take_up_next_withdrawal]
  claim never uses Hall.deliver except [Simulation.receive]
  claim never uses Hall.decide except [Simulation.end_review]
  claim never uses Hall.expire except [Simulation.end_review]
  claim never uses Simulation.may_crash except [
    Simulation.take_up_next_submission,
    Simulation.take_up_next_withdrawal,
    Simulation.receive,
    Simulation.end_review,
  ]

  if until is some(end) and @agenda.peek() is some(first) and first.at > end { return false }
  next = @take_next() else return false
  @now = next.at
  @happenings.clear()
  match next.event {
    :submission(submission) => {
      @submissions.push_back(submission)
      @take_up_submissions()
    }
    :withdrawal(document) => {
      @withdrawals.push_back(document)
      _ = @take_up_withdrawals()
    }
    :arrival(message) => @receive(message)
    :timer(timer) => @ring(timer)
    :power_fails(office) => @cut_power(office)
    :power_returns(office) => @restore_power(office)
  }

  true
}

fn is_sooner(a: Appointment, b: Appointment) -> Bool { (a.at, a.order) < (b.at, b.order) }

fn Simulation.take_next(edit self) -> Appointment? {
  claim every event: Event {
    pending(@agenda, event) == match result {
      some(taken) => pending(old @agenda, event) - if event == taken.event { 1 } else { 0 }
      none => 0
    }
  }

  claim if result is some(taken) {
    cuts_no_review_short(@hall, @scenario, taken.event, taken.at)
  }

  @agenda.pop(is_sooner)
}

fn Simulation.schedule(edit self, wait: Minute, event: Event) {
  proved require if event is :timer(timer) { was_started_while_up(@power, timer) }
  proved require cuts_no_review_short(@hall, @scenario, event, @now + wait)
  claim every other: Event {
    pending(@agenda, other) == pending(old @agenda, other) + if other == event { 1 } else { 0 }
  }

  @agenda.push(Appointment { at: @now + wait, order: @scheduled, event }, is_sooner)
  @scheduled += 1
}

fn Simulation.is_down(self, office: Office) -> Bool { @power[office.index()].outages > 0 }

fn Simulation.cut_power(edit self, office: Office) {
  if not @is_down(office) { @happenings.push(:went_down(office)) }
  @power[office.index()].outages += 1
  @power[office.index()].boot += 1
}

// A node that restarts has only its ledger to go by. The author's first brings that up to date with
// the withdrawals that waited, so that it doesn't repeat or sign what's no longer wanted.
fn Simulation.restore_power(edit self, office: Office) {
  proved require is_caught_up(self)
  claim is_caught_up(self)
  claim keeps_tending(old self, self)
  claim every other: Office {
    endless_outages(self, other)
      == endless_outages(old self, other) - if other == office { 1 } else { 0 }
  }

  @power[office.index()].outages -= 1
  if @is_down(office) { return }
  @happenings.push(:came_up(office))
  chased = if office is :author { @take_up_withdrawals() } else { Set<Revision>() }
  if @is_down(office) { return }  // It has crashed again.

  spec restarted = self
  open = @hall.node(office).open.keys()
  for done, revision in open {
    invariant not @is_down(office) and is_caught_up(self)
    invariant drops_nothing(restarted, self)
    invariant takes_nothing_back(old @hall, @hall)
    invariant signs_nothing_unwanted(old self, self)
    invariant every earlier in open[..done] { is_tended(self, office, earlier) }

    if chased.has(revision) { continue }
    @start_timer(office, revision)
    @send(office, revision)
  }

  prove every revision: Revision { is_tended(self, office, revision) }
  prove keeps_tending(old self, self)
  if office is :author { @take_up_submissions() }
}

// Gives a node its chance to crash, and returns whether it did.
fn Simulation.may_crash(edit self, office: Office) -> Bool {
  if not network.happens(@scenario.crashes, edit @rng) { return false }
  @cut_power(office)
  @schedule(restart_time, :power_returns(office))
  true
}

// Starts the timer that a record needs in its present stage.
fn Simulation.start_timer(edit self, office: Office, revision: Revision) {
  proved require not @is_down(office)
  claim is_tended(self, office, revision)

  Record { stage, since, .. } = @hall.node(office).ledger[revision]
  wait = match stage {
    :in_tray => @time_in_tray(office, revision, since)
    :forwarded => folder_interval
    :chasing => withdrawal_interval
    :closed(_) => return
  }

  @schedule(wait, :timer(Timer { office, boot: @power[office.index()].boot, revision, stage }))
}

// A folder stays until its review ends or it expires, which it may have while the desk was down.
fn Simulation.time_in_tray(self, desk: Office, revision: Revision, since: Minute) -> Minute {
  proved require @hall.node(desk).ledger.get(revision)?.since == since

  // Rule 10. The desk is up, so only what's left of the review may hold it for over 20 minutes.
  claim @now + result <= max(since + @scenario.review_time(desk), @now + 20)

  review_time = @scenario.review_time(desk)
  time_left = max(since + review_time - @now, min(review_time, grace_time))
  expiry = revision.route.expires_at else return time_left
  if expiry <= @now { 0 } else { min(time_left, expiry - @now) }
}

fn Simulation.ring(edit self, timer: Timer) {
  proved require was_started_while_up(@power, timer)
  proved require cuts_no_review_short(@hall, @scenario, :timer(timer), @now)
  proved require is_caught_up(self)
  claim is_caught_up(self)
  claim if is_current(old self, timer) { is_tended(self, timer.office, timer.revision) }
  claim if is_current(old self, timer) {
    @is_down(timer.office) or has_just_sent(self, timer.office, timer.revision)
  }

  Timer { office, boot, revision, stage } = timer
  if boot != @power[office.index()].boot or stage != @hall.node(office).ledger[revision].stage {
    return
  }

  if stage is :in_tray { @end_review(office, revision) } else { @remind(office, revision) }
}

// Saves the withdrawals that are waiting, for as long as the author's node is up. Returns the
// revisions that it has begun to chase.
fn Simulation.take_up_withdrawals(edit self) -> Set<Revision> {
  claim is_caught_up(self)
  claim every revision in result { is_tended(self, :author, revision) }

  var chased = Set<Revision>()
  while not @withdrawals.is_empty() and not @is_down(:author) {
    invariant signs_nothing_unwanted(old self, self)
    invariant every revision in chased { is_tended(self, :author, revision) }

    if @take_up_next_withdrawal() is some(revision) { chased.add(revision) }
  }

  chased
}

// Returns the revision that it has begun to chase, if any.
fn Simulation.take_up_next_withdrawal(edit self) -> Revision? {
  proved require not @is_down(:author)
  claim if result is some(revision) { is_tended(self, :author, revision) }
  claim before Simulation.may_crash(_, crashing) { crashing is :author }
  claim before Hall.withdraw(_) { has_survived_one_chance() }
  claim if @scenario.crashes > 0 { had_just_its_chances() }

  if @may_crash(:author) { return none }
  document = @withdrawals.pop_front() else panic("there's a withdrawal")
  latest = @hall.withdraw(document, @now)
  @happenings.push(:withdrew(document))
  if latest is some(revision) and @hall.node(:author).ledger[revision].is_waiting() {
    @follow_up(:author, revision)
    return revision
  }

  // If nothing was signed, or it has already ended, there's nothing to chase, but it's still a
  // save. Without crashes, a draw here would change a seed's losses and delays.
  if @scenario.crashes > 0 { _ = @may_crash(:author) }
  none
}

fn Simulation.take_up_submissions(edit self) {
  proved require is_caught_up(self)
  claim is_caught_up(self)

  while not @submissions.is_empty() and not @is_down(:author) { @take_up_next_submission() }
}

fn Simulation.take_up_next_submission(edit self) {
  proved require not @is_down(:author)
  proved require is_caught_up(self)
  claim is_caught_up(self)
  claim before Simulation.may_crash(_, crashing) { crashing is :author }
  claim before Hall.submit(_) { has_survived_one_chance() }
  claim had_just_its_chances()

  Submission { document, draft } = @submissions.first() else panic("there's a submission")
  terms = @scenario.documents[document].drafts[draft].terms
  route = @scenario.town.route_for(terms, @now, @scenario.documents[document].expires_at)

  // There's nothing to save if the author has withdrawn the document meanwhile, or it has expired.
  if @hall.author.next_revision(@hall.node(:author), document, terms, route, @now) is none {
    _ = @submissions.pop_front()

    // Without crashes, a seed has to keep its losses and delays, and those count on a draw here.
    if @scenario.crashes == 0 { _ = network.happens(0, edit @rng) }
    return
  }

  if @may_crash(:author) { return }
  _ = @submissions.pop_front()
  revision = @hall.submit(document, terms, route, @now) else panic("there's a revision to sign")
  @follow_up(:author, revision)
}

fn Simulation.receive(edit self, message: Message) {
  proved require is_caught_up(self)
  claim is_caught_up(self)
  claim before Simulation.may_crash(_, crashing) { crashing == message.to }
  claim before Hall.deliver(_) { has_survived_one_chance() }
  claim had_just_its_chances()

  // A node that's up answers a repeat if it knows the outcome.
  claim if not (old self).is_down(message.to)
      and (old @hall).node(message.to).owes_answer(message) {
    has_just_sent(self, message.to, message.revision)
  }

  // Unless it's down or crashes, it saves what's new and passes that on.
  claim if (old @hall).node(message.to).next_record(message.revision, :heard(message.word), @now)
      is some(record) {
    @is_down(message.to)
      or (@hall.node(message.to).ledger.get(message.revision) == record
        and has_just_sent(self, message.to, message.revision))
  }

  Message { to: office, revision, word, .. } = message
  if @is_down(office) {
    @happenings.push(:missed(message))
    return
  }

  if @hall.node(office).next_record(revision, :heard(word), @now) is none {
    if @hall.node(office).owes_answer(message) { @send(office, revision) }
    return
  }

  if @may_crash(office) { return }
  @hall.deliver(message, @now)
  if office is :author { @plan_next_draft(revision) }
  @follow_up(office, revision)
}

fn Simulation.end_review(edit self, desk: Office, revision: Revision) {
  proved require is_due(@hall, @scenario, desk, revision, @now)  // Rule 10.
  proved require not @is_down(desk)
  proved require is_caught_up(self)
  claim is_caught_up(self)
  claim is_tended(self, desk, revision)
  claim @is_down(desk) or has_just_sent(self, desk, revision)
  claim before Simulation.may_crash(_, crashing) { crashing == desk }
  claim before Hall.decide(_) { has_survived_one_chance() }
  claim before Hall.expire(_) { has_survived_one_chance() }
  claim had_just_its_chances()

  draft = @scenario.documents[revision.document].drafts[revision.number - 1]
  if @may_crash(desk) { return }
  if revision.route.has_expired(@now) {
    @hall.expire(desk, revision, @now)
  } else {
    @hall.decide(desk, revision, draft.decision_at(desk), @now)
  }

  @follow_up(desk, revision)
}

// A pledged node has no timeout. All that it may do about silence is to ask again.
fn Simulation.remind(edit self, office: Office, revision: Revision) {
  proved require not @is_down(office)
  proved require is_caught_up(self)
  claim is_caught_up(self)
  claim is_tended(self, office, revision)
  claim has_just_sent(self, office, revision)

  @send(office, revision)
  @start_timer(office, revision)
}

// The author has heard how a revision ended, and starts on the next if there's to be one.
fn Simulation.plan_next_draft(edit self, ended: Revision) {
  number = @hall.author.next_number(@hall.node(:author), ended.document) else return
  draft = @scenario.documents[ended.document].drafts.get(number - 1) else return
  @schedule(draft.wait, :submission(Submission { document: ended.document, draft: number - 1 }))
}

// What an office does once it has saved a record.
fn Simulation.follow_up(edit self, office: Office, revision: Revision) {
  proved require not @is_down(office)
  proved require not is_unwanted_folder(self, office, revision)
  claim @is_down(office) or has_just_sent(self, office, revision)
  claim is_tended(self, office, revision)
  claim before Simulation.may_crash(_, crashing) { crashing == office }
  claim Simulation.may_crash.calls.size == 1

  @happenings.push(:saved(office, revision, @hall.node(office).ledger[revision]))
  if @may_crash(office) { return }
  @start_timer(office, revision)
  @send(office, revision)
}

fn Simulation.send(edit self, office: Office, revision: Revision) {
  proved require not is_unwanted_folder(self, office, revision)  // Rule 6.
  claim has_just_sent(self, office, revision)
  claim identical(@hall.node(office), (old @hall).node(office))

  message = @hall.send(office, revision) else return
  delays = @carrier.carry(message, @now, edit @rng)
  @happenings.push(:sent(message, delays.size))
  for copies, delay in delays {
    invariant pending(@agenda, :arrival(message)) >= copies

    @schedule(delay, :arrival(message))
  }
}
