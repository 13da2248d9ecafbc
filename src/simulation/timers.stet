// Each open record has a timer, which ends a review or repeats a message.
part of simulation

// How long a node waits for an outcome before it repeats itself. A withdrawal is more urgent, since
// it has to reach a desk that has just come back before that desk finishes its review.
const folder_interval = 60
const withdrawal_interval = 10

// A timer is only in memory, so it's lost if its node's power fails before it goes off. It's also
// dropped if its record has moved on to another stage.
data Timer { office: Office, boot: Int, revision: Revision, stage: Stage }

// Starts the timer that a record needs in its present stage.
fn Simulation.start_timer(edit self, office: Office, revision: Revision) {
  proved require not @is_down(office)
  claim is_tended(self, office, revision)

  Record { stage, since, .. } = @hall.node(office).ledger[revision]
  at = match stage {
    :in_tray => @leaves_tray_at(office, revision, since)
    :forwarded => @now + folder_interval
    :chasing => @now + withdrawal_interval
    :closed(_) => return
  }

  @schedule(at, :timer(Timer { office, boot: @power[office.index()].boot, revision, stage }))
}

fn Simulation.ring(edit self, timer: Timer) {
  proved require was_started_while_up(@power, timer)
  proved require cuts_no_review_short(@hall, @scenario, :timer(timer), @now)
  proved require is_caught_up(self)
  claim is_caught_up(self)
  claim if is_current(old self, timer) { is_tended(self, timer.office, timer.revision) }
  claim if is_current(old self, timer) {
    @is_down(timer.office) or has_just_sent(self, timer.office, timer.revision)
  }

  Timer { office, boot, revision, stage } = timer
  if boot != @power[office.index()].boot or stage != @hall.node(office).ledger[revision].stage {
    return
  }

  if stage is :in_tray { @end_review(office, revision) } else { @remind(office, revision) }
}

// A pledged node has no timeout. All that it may do about silence is to ask again.
fn Simulation.remind(edit self, office: Office, revision: Revision) {
  proved require not @is_down(office)
  proved require is_caught_up(self)
  claim is_caught_up(self)
  claim is_tended(self, office, revision)
  claim has_just_sent(self, office, revision)

  @send(office, revision)
  @start_timer(office, revision)
}

spec fn is_current(simulation: Simulation, timer: Timer) -> Bool {
  timer.boot == simulation.power[timer.office.index()].boot
    and simulation.hall.node(timer.office).ledger.get(timer.revision)?.stage == timer.stage
}

// The timer was started in an earlier boot, or else its node is still up. So none rings at a node
// that's down.
spec fn was_started_while_up(power: [Power], timer: Timer) -> Bool {
  own = power[timer.office.index()]
  timer.boot < own.boot or (timer.boot == own.boot and own.outages == 0)
}
