// What's going to happen, in order of time.
part of simulation

type Event =
  | submission(Submission)
  | withdrawal(DocumentId)
  | arrival(Message)
  | timer(Timer)
  | power_fails(Office)
  | power_returns(Office)

// Events in the same minute happen in the order that they were scheduled.
data Appointment { at: Time, order: Int, event: Event }

fn is_sooner(a: Appointment, b: Appointment) -> Bool { (a.at, a.order) < (b.at, b.order) }

fn Simulation.take_next(edit self) -> Appointment? {
  claim every event: Event {
    pending(@agenda, event) == match result {
      some(taken) => pending(old @agenda, event) - if event == taken.event { 1 } else { 0 }
      none => 0
    }
  }

  claim if result is some(taken) {
    cuts_no_review_short(@hall, @scenario, taken.event, taken.at)
  }

  @agenda.pop(is_sooner)
}

fn Simulation.schedule(edit self, at: Time, event: Event) {
  proved require if event is :timer(timer) { was_started_while_up(@power, timer) }
  proved require cuts_no_review_short(@hall, @scenario, event, at)
  claim every other: Event {
    pending(@agenda, other) == pending(old @agenda, other) + if other == event { 1 } else { 0 }
  }

  @agenda.push(Appointment { at, order: @scheduled, event }, is_sooner)
  @scheduled += 1
}

// How many times an event is on the agenda.
spec fn pending(agenda: Heap<Appointment>, event: Event) -> Int {
  opaque

  claim result >= 0

  agenda.items().count(appointment => appointment.event == event)
}
