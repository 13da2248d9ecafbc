// All of the nodes together, and everything that they've said to each other.
//
// Each method is one step at one node, and they may be called in any order. That covers every fault
// that the simulation has. A lost message is one that's never delivered, a repeated one is
// delivered twice, and a node that's down takes no steps. Saving and sending are separate steps, so
// the power can fail between them.
part invariant, promises

import ./author { Author }
import ./minutes { Time }
import ./node { Decision, DocumentId, Message, Node, Outcome, Record, Revision, Word }
import ./route { DeskId, Office, Route, Terms, max_desks, max_offices }

// There's a node for every office that a town could have, at its index.
type Nodes = [Node; max_offices]

pub type Hall { nodes: Nodes, pub readonly author: Author, pub readonly sent: Set<Message> }
  claim every office: Office { @nodes[office.index()].office == office }
  claim records_are_sound(@nodes)
  claim every message in @sent { is_sound_message(@nodes, message) }
  claim only_the_latest_is_open(@nodes, @author)
  claim signs_each_number_once(@nodes)
  claim withdrawals_are_the_authors(@nodes, @author, @sent)
  claim forwards_nothing_withdrawn(@nodes, @author)
  claim keeps_to_the_expiry(@nodes)
  claim every method { takes_nothing_back(old self, self) }
  claim every method { gives_up_no_chase(old self, self) }
  claim every method except [submit, decide] { adds_no_stamp(old self, self) }
  claim every method except [decide, expire, deliver] { ends_nothing(old self, self) }
  claim every method except [withdraw] { identical(@author.withdrawn, old @author.withdrawn) }

pub fn Hall.new() -> Hall {
  claim every office: Office { result.node(office).ledger.is_empty() }

  var nodes = [Node.new(:author); max_offices]
  for id in 0..max_desks {
    invariant every office: Office {
      identical(
        nodes[office.index()],
        Node.new(if office.index() <= id { office } else { :author }),
      )
    }

    desk = Office.desk(DeskId(id))
    nodes[desk.index()] = Node.new(desk)
  }

  Hall { nodes, author: Author.new(), sent: Set() }
}

pub fn Hall.node(self, office: Office) -> read Node { @nodes[office.index()] }

// How a revision has ended, even if only the desk that ended it knows so far.
pub fn Hall.outcome(self, revision: Revision) -> Outcome? {
  claim every office: Office {
    if @node(office).outcome(revision) is some(saved) { result == saved }
  }

  claim if result is some(outcome) { @node(outcome.by).outcome(revision) == outcome }

  knowing =
    try revision.route.offices().first_where(office => @node(office).outcome(revision) is not none)

  // It doesn't matter which office is asked.
  prove every office: Office { agree(self, revision, office, knowing) } by {
    offices_agree(self, revision, office, knowing)
  }

  @node(knowing).outcome(revision)
}

// The author signs a document's first or next revision. Returns none if it can't have one now.
pub fn Hall.submit(
  edit self,
  document: DocumentId,
  terms: Terms,
  take route: Route,
  now: Time,
) -> Revision? {
  claim if old @author.withdrawn.has(document) { result is none }
  claim (result is not none) == (may_have_a_revision(old self, document) and is_in_time(route, now))
  claim if result is some(revision) { revision.document == document and revision.terms == terms }
  claim if result is some(revision) { revision.route.value == route }
  claim if result is some(revision) { record_at(@nodes, :author, revision)?.stamp == now }
  claim if result is some(revision) { passes_on(self, :author, revision, :folder) }
  claim changes_only(old self, self, :author, result)
  claim every office: Office {
    every revision: Revision {
      if is_new_stamp(old self, self, office, revision) { office is :author and result == revision }
    }
  }

  @author.submit(edit @nodes[Office.author.index()], document, terms, route, now)
}

// The author asks for a document back. Returns its latest revision, if it has one.
pub fn Hall.withdraw(edit self, document: DocumentId, now: Time) -> Revision? {
  claim every other: DocumentId {
    @author.withdrawn.has(other) == (other == document or (old @author.withdrawn).has(other))
  }

  claim changes_only(old self, self, :author, result)

  // The author chases whichever revision is still out.
  claim every revision: Revision {
    if revision.document == document and is_pledged(old self, :author, revision) {
      result == revision and is_chasing(self, :author, revision)
    }
  }

  @author.withdraw(edit @nodes[Office.author.index()], document, now)
}

// Someone at a desk decides on a folder. Nothing happens unless it's in that desk's tray.
pub fn Hall.decide(edit self, office: Office, revision: Revision, decision: Decision, now: Time) {
  claim changes_only(old self, self, office, revision)
  claim every desk: Office {
    every stamped: Revision {
      if is_new_stamp(old self, self, desk, stamped) {
        desk == office and stamped == revision and decision is :approve
      }
    }
  }

  claim every desk: Office {
    every ended: Revision {
      if is_new_ending(old self, self, desk, ended) {
        desk == office and ended == revision and is_in_tray(old self, office, revision)
      }
    }
  }

  claim if is_in_tray(old self, office, revision) {
    if is_in_time(revision.route, now) {
      is_carried_out(self, office, revision, decision, now)
    } else {
      has_just_expired(self, office, revision, now)
    }
  }

  @nodes[office.index()].handle(revision, :decided(decision), now)
}

// A desk looks at the clock. Nothing happens unless the folder is in its tray, and has expired.
pub fn Hall.expire(edit self, office: Office, revision: Revision, now: Time) {
  claim changes_only(old self, self, office, revision)
  claim if is_in_tray(old self, office, revision) and not is_in_time(revision.route, now) {
    has_just_expired(self, office, revision, now)
  } else {
    identical(@nodes, old @nodes)
  }

  @nodes[office.index()].handle(revision, :checked_clock, now)
}

// A node says what it has to about a revision, if anything.
pub fn Hall.send(edit self, office: Office, revision: Revision) -> Message? {
  claim result == (old self).node(office).message_about(revision)
  claim if result is some(message) { @sent.has(message) }
  claim identical(@nodes, old @nodes)

  message = try @node(office).message_about(revision)
  @sent.add(message)
  message
}

pub fn Hall.deliver(edit self, message: Message, now: Time) {
  require @sent.has(message)  // A network may do anything but make up a message.

  claim changes_only(old self, self, message.to, message.revision)

  // No message makes a desk approve, send back or reject.
  claim every desk: Office {
    every ended: Revision {
      if is_new_ending(old self, self, desk, ended) {
        desk == message.to
          and ended == message.revision
          and if is_in_time(ended.route, now) {
            message.word is :withdrawal
              and @node(desk).outcome(ended) == Outcome { verdict: :withdrawn, by: desk }
          } else {
            has_just_expired(self, desk, ended, now)
          }
      }
    }
  }

  // From the expiry on, a folder or a withdrawal ends a revision at any desk that hasn't decided.
  claim if message.word is :folder | :withdrawal
      and is_undecided(old self, message.to, message.revision)
      and not is_in_time(message.revision.route, now) {
    has_just_expired(self, message.to, message.revision, now)
  }

  // Until then, a withdrawal catches it there.
  claim if message.word is :withdrawal
      and is_undecided(old self, message.to, message.revision)
      and is_in_time(message.revision.route, now) {
    @node(message.to).outcome(message.revision) == Outcome { verdict: :withdrawn, by: message.to }
  }

  // A desk that has forwarded the folder passes the withdrawal on.
  claim if message.word is :withdrawal and is_pledged(old self, message.to, message.revision) {
    is_chasing(self, message.to, message.revision)
  }

  // A new folder lands in the tray, and an office that's waiting takes the outcome that it's told.
  claim if message.word is :folder
      and is_undecided(old self, message.to, message.revision)
      and is_in_time(message.revision.route, now) {
    is_in_tray(self, message.to, message.revision)
  }

  claim if message.word is :outcome(outcome)
      and is_pledged(old self, message.to, message.revision) {
    @node(message.to).outcome(message.revision) == outcome
  }

  @nodes[message.to.index()].handle(message.revision, :heard(message.word), now)
}
