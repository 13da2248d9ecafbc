// The rules that each office's node follows.
//
// Each revision is a commit of its own. Only the desk that holds its folder may end it, and a desk
// gives up that right for good when it stamps the folder and forwards it.
//
// A node is nothing but its ledger, which stands for its disk. `handle` writes to the ledger, and
// `message_about` reads from it, so a node can't say anything that an outage would make it forget.
import ./minutes { Time }
import ./route { Office, Route, Terms }

pub type DocumentId = Size

// The terms and the route are part of a revision's identity, so a stamp can't be carried over to
// others. Every record and message has the route with it, and no node looks one up.
pub data Revision { document: DocumentId, number: Int, terms: Terms, route: Frozen<Route> }

pub type Verdict = approved | sent_back | rejected | withdrawn | expired

// How a revision ended, and the desk that held its folder then.
pub data Outcome { verdict: Verdict, by: Office }

pub type Stage =
  | in_tray    // The desk holds the folder, and hasn't decided.
  | forwarded  // It has pledged its approval, and only a later desk can release it.
  | chasing    // It's still pledged, and is passing on the author's withdrawal.
  | closed(Outcome)

// What a node has saved about one revision. The stamp is the time at which it pledged its approval.
pub data Record { stage: Stage, since: Time, stamp: Time? = none }

// A folder and a withdrawal travel toward the last desk, and an outcome toward the author.
pub type Word = folder | withdrawal | outcome(Outcome)

pub data Message { from: Office, to: Office, revision: Revision, word: Word }

// What the person at a desk can do with a folder that's in the tray.
pub type Decision = approve | send_back | reject

pub type Input = signed | heard(Word) | decided(Decision) | checked_clock

pub type Node {
  pub readonly office: Office,
  pub readonly ledger: Map<Revision, Record> = Map(),
  // An index of what to take up again after an outage, so that a restart needn't read the ledger.
  pub readonly open: Set<Revision> = Set(),
}
  claim every revision: Revision {
    @open.has(revision)
      == (@ledger.get(revision) is some(record) and record.stage is not :closed(_))
  }

pub fn Node.new(office: Office) -> Node { Node { office } }

pub fn Record.is_waiting(self) -> Bool { @stage is :forwarded | :chasing }

pub fn Node.outcome(self, revision: Revision) -> Outcome? {
  if @ledger.get(revision)?.stage is some(:closed(outcome)) { outcome } else { none }
}

pub fn Node.has_stamped(self, revision: Revision) -> Bool {
  @ledger.get(revision)?.stamp is not none
}

// The stage that an input leads to, or none if it changes nothing, as a repeat doesn't.
fn next_stage(office: Office, route: Route, stage: Stage?, input: Input, now: Time) -> Stage? {
  match (stage, input) {
    // A pledged office can't expire a revision, since a later desk may have approved it in time.
    (none, :heard(:folder | :withdrawal)) | (some(:in_tray), _) if route.has_expired(now) =>
      closed(:expired, office)
    (none, :signed) => :forwarded
    (none, :heard(:folder)) => :in_tray
    (some(:in_tray), :decided(:approve)) => if route.after(office) is none {
      closed(:approved, office)
    } else {
      :forwarded
    }
    (some(:in_tray), :decided(:send_back)) => closed(:sent_back, office)
    (some(:in_tray), :decided(:reject)) => closed(:rejected, office)
    // A withdrawal may overtake its folder. The record then stops the folder when it comes.
    (none | some(:in_tray), :heard(:withdrawal)) => closed(:withdrawn, office)
    (some(:forwarded), :heard(:withdrawal)) => :chasing
    (some(:forwarded | :chasing), :heard(:outcome(outcome))) => :closed(outcome)
    else => none
  }
}

fn closed(verdict: Verdict, by: Office) -> Stage { :closed(Outcome { verdict, by }) }

// The record that an input would have this node save, or none if there's nothing to save.
pub fn Node.next_record(self, revision: Revision, input: Input, now: Time) -> Record? {
  record = @ledger.get(revision)
  stage = try next_stage(@office, revision.route, record?.stage, input, now)
  is_stamping = input is :signed | :decided(:approve) and stage != closed(:expired, @office)
  stamp = if is_stamping { some(now) } else { record?.stamp }
  Record { stage, since: now, stamp }
}

pub fn Node.handle(edit self, revision: Revision, input: Input, now: Time) {
  record = @next_record(revision, input, now) else return
  @ledger[revision] = record
  if record.stage is :closed(_) { @open.swap_remove(revision) } else { @open.add(revision) }
}

// What this node has to tell a neighbor about a revision. It's safe to send at any time, and often.
pub fn Node.message_about(self, revision: Revision) -> Message? {
  record = try @ledger.get(revision)
  (to, word) = match record.stage {
    :in_tray => return none
    :forwarded => (try revision.route.after(@office), Word.folder)
    :chasing => (try revision.route.after(@office), Word.withdrawal)
    :closed(outcome) => (try revision.route.before(@office), Word.outcome(outcome))
  }

  Message { from: @office, to, revision, word }
}

// There are no acknowledgments. A node that's waiting repeats itself until it hears the outcome,
// and one that knows the outcome answers each repeat with it.
pub fn Node.owes_answer(self, message: Message) -> Bool {
  message.word is not :outcome(_) and @outcome(message.revision) is not none
}
