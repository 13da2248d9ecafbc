// Plays a scenario on a hall, in simulated time. It chooses which step comes next, and the nodes
// decide what each step does.
//
// Each part has the code for one job, and below that the terms of its claims. The last two parts
// have no code, only the terms and proofs that are about the whole.
part simulation/agenda, simulation/power, simulation/crashes, simulation/timers
part simulation/errands, simulation/reviews, simulation/messages
part simulation/invariant, simulation/promises

import random
import ./hall { Hall, takes_nothing_back }
import ./minutes { Time }
import ./network { Carrier }
import ./node { DocumentId, Message, Record, Revision, Stage }
import ./route { Office, max_offices }
import ./scenario { Outage, Scenario }
import ./town { Town }

// What someone who watched the hall would see.
pub type Happening =
  | saved(Office, Revision, Record)
  | withdrew(DocumentId)
  | sent(Message, copies: Size)
  | missed(Message)
  | went_down(Office)
  | came_up(Office)

pub type Simulation {
  pub readonly scenario: Scenario,
  pub readonly hall: Hall = Hall.new(),
  pub readonly now: Time = 0,
  pub readonly happenings: List<Happening> = [],  // These are the latest step's.
  carrier: Carrier,
  rng: random.Rng,
  agenda: Heap<Appointment> = Heap(),
  scheduled: Int = 0,
  power: [Power; max_offices] = [Power {}; max_offices],
  // These two wait for the author's node to be up.
  withdrawals: Deque<DocumentId> = Deque(),
  submissions: Deque<Submission> = Deque(),
}
  claim every method { takes_nothing_back(old @hall, @hall) }    // Rule 4, through any outage.
  claim every method { signs_nothing_unwanted(old self, self) }  // Rule 6.
  claim every method { identical(@scenario, old @scenario) }
  claim signs_under_the_route_in_force(@hall, @scenario.town)  // Rule 1.
  claim signs_with_the_expiry(@hall, @scenario)                // Rule 9.
  claim waits_out_every_review(@agenda, @hall, @scenario)      // Rule 10.
  claim every timer: Timer {
    if pending(@agenda, :timer(timer)) > 0 { was_started_while_up(@power, timer) }
  }
  claim every method except [step, take_next, schedule, cut_power, restore_power] {
    drops_nothing(old self, self)
  }

pub fn Simulation.new(take scenario: Scenario, seed: Int) -> Simulation {
  claim all_is_tended(result)

  carrier = Carrier.new(scenario.network)
  var simulation = Simulation { scenario, carrier, rng: random.new(seed) }

  // An outage comes before all else in its first minute, so two that touch leave no gap.
  for done, outage in scenario.outages {
    invariant every office: Office {
      endless_outages(simulation, office) == outages_at(scenario.outages[..done], office)
    }

    simulation.schedule(outage.period.from, :power_fails(outage.office))
  }

  for done, outage in scenario.outages {
    invariant every office: Office {
      endless_outages(simulation, office)
        == outages_at(scenario.outages, office) - outages_at(scenario.outages[..done], office)
    }

    simulation.schedule(outage.period.to, :power_returns(outage.office))
  }

  for id, document in scenario.documents {
    simulation.schedule(document.submit_at, :submission(Submission { document: id, draft: 0 }))
    if document.withdraw_at is some(time) { simulation.schedule(time, :withdrawal(id)) }
  }

  simulation
}

// Runs the next event. Returns false if there's none, or it's later than `until`.
pub fn Simulation.step(edit self, until: Time? = none) -> Bool {
  proved require all_is_tended(self)
  claim all_is_tended(self)
  claim if until is none and not result { is_settled(@hall) }
  claim never uses Hall.send except [Simulation.send]  // So rule 6 covers every message.

  // So rule 10 covers every decision, and rule 11 every save and every chance to crash.
  claim never uses Hall.submit except [Simulation.take_up_next_submission]
  claim never uses Hall.withdraw except [Simulation.take_up_next_withdrawal]
  claim never uses Hall.deliver except [Simulation.receive]
  claim never uses Hall.decide except [Simulation.end_review]
  claim never uses Hall.expire except [Simulation.end_review]
  claim never uses Simulation.may_crash except [
    Simulation.take_up_next_submission,
    Simulation.take_up_next_withdrawal,
    Simulation.receive,
    Simulation.end_review,
  ]

  if until is some(end) and @agenda.peek() is some(first) and first.at > end { return false }
  next = @take_next() else return false
  @now = next.at
  @happenings.clear()
  match next.event {
    :submission(submission) => {
      @submissions.push_back(submission)
      @take_up_submissions()
    }
    :withdrawal(document) => {
      @withdrawals.push_back(document)
      _ = @take_up_withdrawals()
    }
    :arrival(message) => @receive(message)
    :timer(timer) => @ring(timer)
    :power_fails(office) => @cut_power(office)
    :power_returns(office) => @restore_power(office)
  }

  true
}
