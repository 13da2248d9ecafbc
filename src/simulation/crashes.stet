// Random crashes. By rule 11, a node has one chance to crash on each side of a save, and no other.
part of simulation

// How long a node is down after a crash.
const restart_time = 10

// Gives a node its chance to crash, and returns whether it did.
fn Simulation.may_crash(edit self, office: Office) -> Bool {
  if not network.happens(@scenario.crashes, edit @rng) { return false }
  @cut_power(office)
  @schedule(@now + restart_time, :power_returns(office))
  true
}

// An errand of the author's that leaves no new record to follow up.
type QuietErrand =
  | unchased_withdrawal  // It's saved, but nothing was signed, or the revision has ended.
  | unsigned_submission  // The document is withdrawn or expired, so nothing is saved.

// With crashes, a chance to crash follows a quiet errand only if that was a save.
//
// Without them, a seed has to keep its losses and delays from one release to the next. A chance
// draws one of the network's random numbers, even at 0%, so one draw more or less would shift all
// the rest. Such a run therefore draws just where the first releases gave a chance, which was for
// an unsigned submission, and not after an unchased withdrawal.
fn Simulation.end_quiet_errand(edit self, errand: QuietErrand) {
  if @scenario.crashes > 0 {
    if errand is :unchased_withdrawal { _ = @may_crash(:author) }
  } else if errand is :unsigned_submission {
    _ = network.happens(0, edit @rng)
  }
}

// This and the terms below are about the calls that one method has made so far, where that method
// makes one save at most.
spec fn saves() -> Int {
  Hall.submit.calls.size
    + Hall.withdraw.calls.size
    + Hall.deliver.calls.size
    + Hall.decide.calls.size
    + Hall.expire.calls.size
}

// What has to hold just before a save.
spec fn has_survived_one_chance() -> Bool {
  Simulation.may_crash.calls.size == 1 and Simulation.may_crash returned false
}

// What has to hold in the end. It saved between two chances, or crashed at the first, or had none.
spec fn had_just_its_chances() -> Bool {
  chances = Simulation.may_crash.calls.size
  (saves() == 1 and chances == 2)
    or (saves() == 0 and (chances == 0 or (chances == 1 and Simulation.may_crash returned true)))
}
