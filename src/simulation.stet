// Plays a scenario on a hall, in simulated time. It chooses which step comes next, and the nodes
// decide what each step does.
import random
import ./hall { Hall }
import ./node { DocumentId, Message, Minute, Revision }
import ./route { Office }
import ./scenario { Scenario }

// How long a node waits for an outcome before it repeats itself.
const reminder_interval = 60

// What the author means to do. A draft is an index into the document's drafts.
type Errand = submit(DocumentId, draft: Size) | withdraw(DocumentId)

type Event =
  | errand(Errand)
  | arrival(Message)
  | review_ends(Office, Revision)
  | reminder(Office, Revision)

// Events in the same minute happen in the order that they were scheduled.
data Appointment { at: Minute, order: Int, event: Event }

pub type Simulation {
  pub readonly scenario: Scenario,
  pub readonly hall: Hall = Hall.new(),
  pub readonly now: Minute = 0,
  rng: random.Rng,
  agenda: Heap<Appointment> = Heap(),
  scheduled: Int = 0,
}

pub fn Simulation.new(take scenario: Scenario, seed: Int) -> Simulation {
  var simulation = Simulation { scenario, rng: random.new(seed) }
  for id, document in scenario.documents {
    simulation.schedule(document.drafts[0].wait, :errand(:submit(id, 0)))
    if document.withdraw_at is some(time) { simulation.schedule(time, :errand(:withdraw(id))) }
  }

  simulation
}

// Runs the next event. Returns false if there's none.
pub fn Simulation.step(edit self) -> Bool {
  next = @agenda.pop(is_sooner) else return false
  @now = next.at
  match next.event {
    :errand(errand) => @run_errand(errand)
    :arrival(message) => @receive(message)
    :review_ends(desk, revision) => @decide(desk, revision)
    :reminder(office, revision) => @remind(office, revision)
  }

  true
}

fn is_sooner(a: Appointment, b: Appointment) -> Bool { (a.at, a.order) < (b.at, b.order) }

fn Simulation.schedule(edit self, wait: Minute, event: Event) {
  @agenda.push(Appointment { at: @now + wait, order: @scheduled, event }, is_sooner)
  @scheduled += 1
}

fn Simulation.run_errand(edit self, errand: Errand) {
  match errand {
    :submit(document, draft) => {
      terms = @scenario.documents[document].drafts[draft].terms

      // This is none if the author has withdrawn the document meanwhile.
      if @hall.submit(document, terms, @now) is some(revision) { @follow_up(:author, revision) }
    }
    :withdraw(document) => {
      revision = @hall.withdraw(document, @now) else panic("a document is submitted first")
      @follow_up(:author, revision)
    }
  }
}

fn Simulation.receive(edit self, message: Message) {
  Message { to: office, revision, word, .. } = message
  if @hall.node(office).next_record(revision, :heard(word), @now) is none {
    if @hall.node(office).owes_answer(message) { @send(office, revision) }
    return
  }

  @hall.deliver(message, @now)
  if office is :author { @plan_next_draft(revision) }
  @follow_up(office, revision)
}

fn Simulation.decide(edit self, desk: Office, revision: Revision) {
  if @hall.node(desk).ledger[revision].stage is not :in_tray { return }  // It was withdrawn.
  draft = @scenario.documents[revision.document].drafts[revision.number - 1]
  @hall.decide(desk, revision, draft.decision_at(desk), @now)
  @follow_up(desk, revision)
}

// A pledged node has no timeout. All that it may do about silence is to ask again.
fn Simulation.remind(edit self, office: Office, revision: Revision) {
  if not @hall.node(office).ledger[revision].is_waiting() { return }
  @send(office, revision)
  @schedule(reminder_interval, :reminder(office, revision))
}

// The author has heard how a revision ended, and starts on the next if there's to be one.
fn Simulation.plan_next_draft(edit self, ended: Revision) {
  number = @hall.author.next_number(@hall.node(:author), ended.document) else return
  draft = @scenario.documents[ended.document].drafts.get(number - 1) else return
  @schedule(draft.wait, :errand(:submit(ended.document, number - 1)))
}

// What an office does once it has saved a record.
fn Simulation.follow_up(edit self, office: Office, revision: Revision) {
  match @hall.node(office).ledger[revision].stage {
    :in_tray => @schedule(@scenario.review_time(office), :review_ends(office, revision))
    :forwarded => @schedule(reminder_interval, :reminder(office, revision))
    :chasing => {}  // The reminders for its folder carry on.
    :closed(_) => {}
  }

  @send(office, revision)
}

fn Simulation.send(edit self, office: Office, revision: Revision) {
  message = @hall.send(office, revision) else return
  for delay in @scenario.network.carry(message, @now, edit @rng) {
    @schedule(delay, :arrival(message))
  }
}
