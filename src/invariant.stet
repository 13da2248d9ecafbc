// What every step of the hall keeps true, and the town hall's rules follow from.
part of hall

spec fn record_at(nodes: Nodes, office: Office, revision: Revision) -> Record? {
  nodes[office.index()].ledger.get(revision)
}

// The folder has got as far as this office, so every office before it has stamped it.
spec fn has_reached(nodes: Nodes, office: Office, revision: Revision) -> Bool {
  revision.route.needs(office) and every earlier: Office {
    if revision.route.is_before(earlier, office) { nodes[earlier.index()].has_stamped(revision) }
  }
}

// The desk that the outcome names has saved that outcome.
spec fn was_decided(nodes: Nodes, revision: Revision, outcome: Outcome) -> Bool {
  nodes[outcome.by.index()].outcome(revision) == outcome
}

spec fn is_sound_record(nodes: Nodes, office: Office, revision: Revision, record: Record) -> Bool {
  is_stamped = record.stamp is not none
  is_last = revision.route.after(office) is none
  has_reached(nodes, office, revision)
    and (is_stamped or office is not :author)
    and match record.stage {
      :in_tray => not is_stamped
      :forwarded | :chasing => is_stamped and not is_last
      :closed(outcome) => if outcome.by == office {
        is_stamped == (outcome.verdict is :approved) and (is_last or not is_stamped)
      } else {
        is_stamped
          and revision.route.is_before(office, outcome.by)
          and was_decided(nodes, revision, outcome)
      }
    }
}

spec fn records_are_sound(nodes: Nodes) -> Bool {
  every office: Office {
    every revision: Revision {
      if record_at(nodes, office, revision) is some(record) {
        is_sound_record(nodes, office, revision, record)
      }
    }
  }
}

// What a message says is on some disk, so it's still true however late it arrives.
spec fn is_sound_message(nodes: Nodes, message: Message) -> Bool {
  route = message.revision.route
  match message.word {
    :folder | :withdrawal =>
      route.is_before(message.from, message.to) and has_reached(nodes, message.to, message.revision)
    :outcome(outcome) =>
      route.is_before(message.to, outcome.by) and was_decided(nodes, message.revision, outcome)
  }
}

spec fn only_the_latest_is_open(nodes: Nodes, author: Author) -> Bool {
  (every document, latest in author.latest {
    latest.document == document and record_at(nodes, :author, latest) is not none
  })
    and every revision: Revision {
      if record_at(nodes, :author, revision) is some(record) {
        author.latest.get(revision.document) is some(latest)
          and (revision == latest or (revision.number < latest.number and was_sent_back(record)))
      }
    }
}

spec fn signs_each_number_once(nodes: Nodes) -> Bool {
  every one: Revision {
    every other: Revision {
      if record_at(nodes, :author, one) is not none
          and record_at(nodes, :author, other) is not none
          and one.document == other.document
          and one.number == other.number {
        one == other
      }
    }
  }
}

spec fn was_sent_back(record: Record) -> Bool {
  record.stage is :closed(outcome) and outcome.verdict is :sent_back
}

spec fn withdrawals_are_the_authors(nodes: Nodes, author: Author, sent: Set<Message>) -> Bool {
  (every message in sent {
    if message.word is :withdrawal { author.withdrawn.has(message.revision.document) }
  })
    and every office: Office {
      every revision: Revision {
        if record_at(nodes, office, revision) is some(record) and shows_withdrawal(record) {
          author.withdrawn.has(revision.document)
        }
      }
    }
}

spec fn shows_withdrawal(record: Record) -> Bool {
  record.stage is :chasing or (record.stage is :closed(outcome) and outcome.verdict is :withdrawn)
}

spec fn forwards_nothing_withdrawn(nodes: Nodes, author: Author) -> Bool {
  every revision: Revision {
    if author.withdrawn.has(revision.document) {
      record_at(nodes, :author, revision)?.stage is not some(:forwarded)
    }
  }
}

// Every stamp was in time. A desk ends a revision as expired exactly when it's too late for the
// rest.
spec fn keeps_to_the_expiry(nodes: Nodes) -> Bool {
  every office: Office {
    every revision: Revision {
      if record_at(nodes, office, revision) is some(record) {
        (if record.stamp is some(time) { is_in_time(revision.route, time) })
          and if record.stage is :closed(outcome) and outcome.by == office {
            (outcome.verdict is :expired) == not is_in_time(revision.route, record.since)
          }
      }
    }
  }
}
