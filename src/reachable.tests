// Every state that one document can reach, with a costly revision and then a cheap one.
import ./hall { Hall }
import ./minutes { Time }
import ./names { purchase, standard_route }
import ./node { Decision, Revision }
import ./route { Office, Route, Terms }

pub const cheap = Terms { kind: purchase, amount: 900 }      // author, clerk, finance
pub const costly = Terms { kind: purchase, amount: 20_000 }  // author, clerk, finance, mayor

// Every step is taken at minute 0.
pub fn halls(expires_at: Time? = none) -> List<Hall> {
  var found: List<Hall> = [Hall.new()], seen = Set.of([fingerprint(Hall.new())]), explored = 0
  while explored < found.size {
    for next in take successors(found[explored], expires_at) {
      state = fingerprint(next)
      if not seen.has(state) {
        seen.add(state)
        found.push(next)
      }
    }

    explored += 1
  }

  found
}

// Every state that's one step away. A message that has been sent may arrive again at any time, or
// never, so sending everything at once leaves out no order of events.
fn successors(from: Hall, expires_at: Time?) -> List<Hall> {
  var next = List<Hall>()
  latest = from.author.latest.get(0)
  if (latest?.number else 0) < 2 {
    next.push(changed(from, (edit hall) => {
      terms = if latest is none { costly } else { cheap }
      _ = hall.submit(0, terms, Route { ..standard_route(terms), expires_at }, 0)
    }))
  }

  next.push(changed(from, (edit hall) => { _ = hall.withdraw(0, 0) }))
  for message in from.sent {
    next.push(changed(from, (edit hall) => hall.deliver(message, 0)))
  }

  for (office, revision) in open_records(from) {
    for decision in Decision.all {
      next.push(changed(from, (edit hall) => hall.decide(office, revision, decision, 0)))
    }
  }

  next
}

fn changed(take hall: Hall, step: fn(edit Hall)) -> Hall {
  step(edit hall)
  for office in names.offices {
    for revision in hall.node(office).ledger.keys() { _ = hall.send(office, revision) }
  }

  hall
}

pub fn open_records(hall: Hall) -> List<(Office, Revision)> {
  var open = List<(Office, Revision)>()
  for office in names.offices {
    for revision, record in hall.node(office).ledger {
      if record.stage is not :closed(_) { open.push((office, revision)) }
    }
  }

  open
}

fn fingerprint(hall: Hall) -> Text {
  ledgers = names.offices.map(
    office => hall.node(office).ledger.map((revision, record) => "{revision.number} {record}")
  )
  messages = hall.sent.map(message => "{message.revision.number} {message.to} {message.word}")
  "{ledgers.map(ledger => ledger.sorted())} {messages.sorted()} {hall.author.withdrawn.size}"
}
