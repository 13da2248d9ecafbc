// Rule 11: a node has one chance to crash on each side of a save, and no other. These are about the
// calls that one method has made so far, where that method makes one save at most.
part of simulation

spec fn saves() -> Int {
  Hall.submit.calls.size
    + Hall.withdraw.calls.size
    + Hall.deliver.calls.size
    + Hall.decide.calls.size
    + Hall.expire.calls.size
}

// What has to hold just before a save.
spec fn has_survived_one_chance() -> Bool {
  Simulation.may_crash.calls.size == 1 and Simulation.may_crash returned false
}

// What has to hold in the end. It saved between two chances, or crashed at the first, or had none.
spec fn had_just_its_chances() -> Bool {
  chances = Simulation.may_crash.calls.size
  (saves() == 1 and chances == 2)
    or (saves() == 0 and (chances == 0 or (chances == 1 and Simulation.may_crash returned true)))
}
