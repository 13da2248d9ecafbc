// How a node goes down, and what it does as it comes back.
part of simulation

// Outages may overlap, and a node is up when none is going on. Each one starts a new boot.
data Power { outages: Size = 0, boot: Int = 0 }

fn Simulation.is_down(self, office: Office) -> Bool { @power[office.index()].outages > 0 }

fn Simulation.cut_power(edit self, office: Office) {
  if not @is_down(office) { @happenings.push(:went_down(office)) }
  @power[office.index()].outages += 1
  @power[office.index()].boot += 1
}

// A node that restarts has only its ledger to go by. The author's first brings that up to date with
// the withdrawals that waited, so that it doesn't repeat or sign what's no longer wanted.
fn Simulation.restore_power(edit self, office: Office) {
  proved require is_caught_up(self)
  claim is_caught_up(self)
  claim keeps_tending(old self, self)
  claim every other: Office {
    endless_outages(self, other)
      == endless_outages(old self, other) - if other == office { 1 } else { 0 }
  }

  @power[office.index()].outages -= 1
  if @is_down(office) { return }
  @happenings.push(:came_up(office))
  chased = if office is :author { @take_up_withdrawals() } else { Set<Revision>() }
  if @is_down(office) { return }  // It has crashed again.

  spec restarted = self
  open = @hall.node(office).open.keys()
  for done, revision in open {
    invariant not @is_down(office) and is_caught_up(self)
    invariant drops_nothing(restarted, self)
    invariant takes_nothing_back(old @hall, @hall)
    invariant signs_nothing_unwanted(old self, self)
    invariant every earlier in open[..done] { is_tended(self, office, earlier) }

    if chased.has(revision) { continue }
    @start_timer(office, revision)
    @send(office, revision)
  }

  prove every revision: Revision { is_tended(self, office, revision) }
  prove keeps_tending(old self, self)
  if office is :author { @take_up_submissions() }
}

// How many of a node's outages, present and to come, have no end on the agenda.
spec fn endless_outages(simulation: Simulation, office: Office) -> Int {
  simulation.power[office.index()].outages
    + pending(simulation.agenda, :power_fails(office))
    - pending(simulation.agenda, :power_returns(office))
}

spec fn outages_at(outages: [Outage], office: Office) -> Int {
  outages.count(outage => outage.office == office)
}
