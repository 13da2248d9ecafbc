// The town hall's rules, for every state that the hall can reach. The numbers are those in
// NOTES.md.
part of hall

// Rule 1.
pub proof fn approval_has_every_stamp(
  hall: Hall,
  revision: Revision,
  office: Office,
  desk: Office,
) {
  require hall.node(office).outcome(revision)?.verdict is some(:approved)
  require revision.route.needs(desk)
  claim hall.node(desk).has_stamped(revision)
}

// Rule 2.
pub proof fn offices_agree(hall: Hall, revision: Revision, one: Office, other: Office) {
  claim agree(hall, revision, one, other)
}

spec fn agree(hall: Hall, revision: Revision, one: Office, other: Office) -> Bool {
  ours = hall.node(one).outcome(revision)
  theirs = hall.node(other).outcome(revision)
  ours is none or theirs is none or ours == theirs
}

// Rule 8. Any outcome is that of the desk that it names, where it began as a new ending.
pub proof fn outcome_is_the_named_desks(hall: Hall, revision: Revision, office: Office) {
  claim if hall.node(office).outcome(revision) is some(outcome) {
    hall.node(outcome.by).outcome(revision) == outcome
  }
}

// Rule 3. Whatever cancels a revision that a desk has stamped, a later desk decided it.
pub proof fn no_desk_cancels_its_pledge(
  hall: Hall,
  revision: Revision,
  desk: Office,
  office: Office,
) {
  require hall.node(desk).has_stamped(revision)
  claim if hall.node(office).outcome(revision) is some(outcome)
      and outcome.verdict is not :approved {
    revision.route.is_before(desk, outcome.by)
      and hall.node(outcome.by).outcome(revision) == outcome
  }
}

// Rule 4. A desk forwards only what it has saved a stamp for.
pub proof fn forwarding_follows_the_stamp(hall: Hall, message: Message) {
  require hall.sent.has(message), message.word is :folder
  claim hall.node(message.from).has_stamped(message.revision)
}

// Rules 5 and 6. An approval is the end of a document, and any other revision of it was sent back.
// So none of those was approved too, or rejected, or caught by a withdrawal.
pub proof fn other_revisions_were_sent_back(
  hall: Hall,
  approved: Revision,
  approved_at: Office,
  other: Revision,
  other_at: Office,
) {
  require hall.node(approved_at).outcome(approved)?.verdict is some(:approved)
  require other.document == approved.document, other != approved
  claim if hall.node(other_at).outcome(other) is some(outcome) { outcome.verdict is :sent_back }

  // If neither was sent back, both would be the latest.
  is_latest_unless_sent_back(hall, approved, approved_at)
  is_latest_unless_sent_back(hall, other, other_at)
}

pub proof fn is_latest_unless_sent_back(hall: Hall, revision: Revision, office: Office) {
  claim if hall.node(office).outcome(revision) is some(outcome)
      and outcome.verdict is not :sent_back {
    hall.author.latest.get(revision.document) == revision
  }

  // The author signed it, and can't have heard of any other outcome.
  prove if hall.node(office).outcome(revision) is not none {
    record_at(hall.nodes, :author, revision) is not none
  }

  offices_agree(hall, revision, office, :author)
}

// Rule 6.
pub proof fn only_the_author_withdraws(hall: Hall, revision: Revision, office: Office) {
  require hall.node(office).outcome(revision)?.verdict is some(:withdrawn)
  claim hall.author.withdrawn.has(revision.document)
}

// Rule 7. An office that's waiting always has something to repeat to the next desk.
pub proof fn waiting_office_asks(hall: Hall, revision: Revision, office: Office) {
  require is_pledged(hall, office, revision)
  claim passes_on(hall, office, revision, :folder) or is_chasing(hall, office, revision)
}

// Rule 7. If that desk knows the outcome, it owes an answer, and that's the outcome, for the asker.
pub proof fn repeat_is_answered(hall: Hall, revision: Revision, asker: Office, repeat: Message) {
  require is_pledged(hall, asker, revision), hall.node(asker).message_about(revision) == repeat
  claim if hall.node(repeat.to).outcome(revision) is some(outcome) {
    hall.node(repeat.to).owes_answer(repeat)
      and hall.node(repeat.to).message_about(revision)
        == Message { from: repeat.to, to: asker, revision, word: :outcome(outcome) }
  }
}

// Rule 1. Whatever any office has under a document's name and a revision's number is the very
// revision that the author signed, and so has its route. No step takes back that signature.
pub proof fn revision_keeps_its_route(
  hall: Hall,
  signed: Revision,
  held: Revision,
  office: Office,
) {
  require hall.node(office).ledger.has(held)
  claim hall.node(:author).has_stamped(held)
  claim if hall.node(:author).has_stamped(signed)
      and signed.document == held.document
      and signed.number == held.number {
    held == signed
  }
}

// Rule 1. No other desk ever has a record of it, or is even sent word of it.
pub proof fn stays_on_its_route(hall: Hall, revision: Revision, office: Office) {
  require not revision.route.needs(office)
  claim not hall.node(office).ledger.has(revision)
  claim every message in hall.sent { message.revision != revision or message.to != office }
}

// A desk gets a revision only after every office before it on the route has stamped it.
pub proof fn desks_come_in_order(hall: Hall, revision: Revision, earlier: Office, later: Office) {
  require revision.route.is_before(earlier, later), hall.node(later).ledger.has(revision)
  claim hall.node(earlier).has_stamped(revision)
}

// The author hasn't withdrawn the document, and has heard that every revision so far was sent back.
spec fn may_have_a_revision(hall: Hall, document: DocumentId) -> Bool {
  not hall.author.withdrawn.has(document) and every revision: Revision {
    if revision.document == document and record_at(hall.nodes, :author, revision) is some(record) {
      was_sent_back(record)
    }
  }
}

// This minute is before the route's expiry, if it has one.
spec fn is_in_time(route: Route, time: Time) -> Bool {
  if route.expires_at is some(expiry) { time < expiry }
}

spec fn has_just_expired(hall: Hall, desk: Office, revision: Revision, now: Time) -> Bool {
  record_at(hall.nodes, desk, revision)
    == Record { stage: :closed(Outcome { verdict: :expired, by: desk }), since: now, stamp: none }
}

spec fn is_undecided(hall: Hall, desk: Office, revision: Revision) -> Bool {
  not hall.node(desk).has_stamped(revision) and hall.node(desk).outcome(revision) is none
}

spec fn is_pledged(hall: Hall, office: Office, revision: Revision) -> Bool {
  hall.node(office).has_stamped(revision) and hall.node(office).outcome(revision) is none
}

spec fn is_in_tray(hall: Hall, desk: Office, revision: Revision) -> Bool {
  record_at(hall.nodes, desk, revision)?.stage is some(:in_tray)
}

// This word is what the office has to say about the revision, to the next desk on its route.
spec fn passes_on(hall: Hall, office: Office, revision: Revision, word: Word) -> Bool {
  revision.route.after(office) is some(next)
    and hall.node(office).message_about(revision)
      == Message { from: office, to: next, revision, word }
}

spec fn is_chasing(hall: Hall, office: Office, revision: Revision) -> Bool {
  passes_on(hall, office, revision, :withdrawal)
}

// Rule 6. Only an outcome ends a chase, and a late copy of the folder doesn't. Every step claims
// this.
spec fn gives_up_no_chase(was: Hall, now: Hall) -> Bool {
  every office: Office {
    every revision: Revision {
      if is_chasing(was, office, revision) {
        is_chasing(now, office, revision) or now.node(office).outcome(revision) is not none
      }
    }
  }
}

// Rule 4. Every step claims this.
pub spec fn takes_nothing_back(was: Hall, now: Hall) -> Bool {
  every office: Office {
    every revision: Revision {
      if record_at(was.nodes, office, revision) is some(before) {
        record_at(now.nodes, office, revision) is some(after)
          and (before.stamp is none or after.stamp == before.stamp)
          and (before.stage is not :closed(_) or after == before)
      }
    }
  }
}

// Rule 1 would mean little if a stamp could appear without anyone's approval.
spec fn is_new_stamp(was: Hall, now: Hall, office: Office, revision: Revision) -> Bool {
  now.node(office).has_stamped(revision) and not was.node(office).has_stamped(revision)
}

spec fn adds_no_stamp(was: Hall, now: Hall) -> Bool {
  every office: Office {
    every revision: Revision { not is_new_stamp(was, now, office, revision) }
  }
}

// Rule 8. The desk has just ended the revision in its own name, and not merely heard how it ended.
spec fn is_new_ending(was: Hall, now: Hall, desk: Office, revision: Revision) -> Bool {
  was.node(desk).outcome(revision) is none and now.node(desk).outcome(revision)?.by == desk
}

spec fn ends_nothing(was: Hall, now: Hall) -> Bool {
  every desk: Office {
    every revision: Revision { not is_new_ending(was, now, desk, revision) }
  }
}

spec fn is_carried_out(
  hall: Hall,
  desk: Office,
  revision: Revision,
  decision: Decision,
  now: Time,
) -> Bool {
  outcome = hall.node(desk).outcome(revision)
  stamp = record_at(hall.nodes, desk, revision)?.stamp
  match decision {
    :approve if revision.route.after(desk) is none => stamp == now
      and outcome == Outcome { verdict: :approved, by: desk }
    :approve => stamp == now and passes_on(hall, desk, revision, :folder)
    :send_back => stamp is none and outcome == Outcome { verdict: :sent_back, by: desk }
    :reject => stamp is none and outcome == Outcome { verdict: :rejected, by: desk }
  }
}

// A step touches one record at most, which is at the node that takes it.
spec fn changes_only(was: Hall, now: Hall, actor: Office, changed: Revision?) -> Bool {
  every office: Office {
    every revision: Revision {
      (office == actor and changed == revision)
        or record_at(now.nodes, office, revision) == record_at(was.nodes, office, revision)
    }
  }
}
