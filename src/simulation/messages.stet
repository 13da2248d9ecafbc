// How a node takes in a message, and how it passes on what it has saved.
part of simulation

fn Simulation.receive(edit self, message: Message) {
  proved require is_caught_up(self)
  claim is_caught_up(self)
  claim before Simulation.may_crash(_, crashing) { crashing == message.to }
  claim before Hall.deliver(_) { has_survived_one_chance() }
  claim had_just_its_chances()

  // A node that's up answers a repeat if it knows the outcome.
  claim if not (old self).is_down(message.to)
      and (old @hall).node(message.to).owes_answer(message) {
    has_just_sent(self, message.to, message.revision)
  }

  // Unless it's down or crashes, it saves what's new and passes that on.
  claim if (old @hall).node(message.to).next_record(message.revision, :heard(message.word), @now)
      is some(record) {
    @is_down(message.to)
      or (@hall.node(message.to).ledger.get(message.revision) == record
        and has_just_sent(self, message.to, message.revision))
  }

  Message { to: office, revision, word, .. } = message
  if @is_down(office) {
    @happenings.push(:missed(message))
    return
  }

  if @hall.node(office).next_record(revision, :heard(word), @now) is none {
    if @hall.node(office).owes_answer(message) { @send(office, revision) }
    return
  }

  if @may_crash(office) { return }
  @hall.deliver(message, @now)
  if office is :author { @plan_next_draft(revision) }
  @follow_up(office, revision)
}

// What an office does once it has saved a record.
fn Simulation.follow_up(edit self, office: Office, revision: Revision) {
  proved require not @is_down(office)
  proved require not is_unwanted_folder(self, office, revision)
  claim @is_down(office) or has_just_sent(self, office, revision)
  claim is_tended(self, office, revision)
  claim before Simulation.may_crash(_, crashing) { crashing == office }
  claim Simulation.may_crash.calls.size == 1

  @happenings.push(:saved(office, revision, @hall.node(office).ledger[revision]))
  if @may_crash(office) { return }
  @start_timer(office, revision)
  @send(office, revision)
}

fn Simulation.send(edit self, office: Office, revision: Revision) {
  proved require not is_unwanted_folder(self, office, revision)  // Rule 6.
  claim has_just_sent(self, office, revision)
  claim identical(@hall.node(office), (old @hall).node(office))

  message = @hall.send(office, revision) else return
  delays = @carrier.carry(message, @now, edit @rng)
  @happenings.push(:sent(message, delays.size))
  for copies, delay in delays {
    invariant pending(@agenda, :arrival(message)) >= copies

    @schedule(@now + delay, :arrival(message))
  }
}

// If the office has anything to say about the revision, the last thing that it did was to send
// that, and each copy that the network didn't lose is on its way.
spec fn has_just_sent(simulation: Simulation, office: Office, revision: Revision) -> Bool {
  if simulation.hall.node(office).message_about(revision) is some(message) {
    simulation.happenings.last() is some(:sent(sent, copies))
      and sent == message
      and pending(simulation.agenda, :arrival(message)) >= copies
  }
}
