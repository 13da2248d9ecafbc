# The Traveling Approval

A town hall's documents collect their stamps by a linear commit protocol. Each office's node saves
its approval and then forwards the folder. The last desk decides for all, and the outcome travels
back. The command plays a scenario on a simulated network with simulated disks and outages, and
prints each document's stamps and outcome.

    stet build
    tmp/main examples/monday.txt

Here a withdrawal chases a document that's stuck behind an outage:

    tmp/main <<END
    outage finance from 30m to 3h
    document van purchase 24000 at 0m
      withdraw at 1h
    END

It prints when each office stamped the revision, and since when it has known the outcome:

    van: withdrawn at finance
      revision 1: purchase of 24,000.00
        office   stamp  outcome               since
        author      0m  withdrawn at finance  3h04m
        clerk      21m  withdrawn at finance  3h03m
        finance      -  withdrawn at finance  3h02m
        mayor        -  not reached

`--trace` first prints every save, message and outage. `--until 2h` stops there, to show who's still
waiting. `--seed 7` chooses other random faults. The exit code is 1 for a mistake in the scenario, 2
for a wrong option or a file that can't be read, and 3 if output was lost.

Every repeated message is simulated, so a long wait or a large backlog takes time. 100,000 documents
that keep moving take seconds, but so do 1,000 behind a year's outage, or 10,000 that are submitted
at once with `crashes 2%`. 100,000 that each visit 50 desks take most of a minute, and 2 GB. To see a
node that never comes back, use `--until`.

## Routes
A folder starts at the `author`, and visits the desks that it needs in order. The last of those
decides. Unless a scenario gives its own, the kinds are `purchase`, `grant`, `contract` and `permit`,
and the desks are these.

| Desk | Has to approve |
|-|-|
| `clerk` | everything |
| `planning` | a permit |
| `legal` | a contract, or a grant of 5,000 or more |
| `finance` | a grant, a contract, or anything of 500 or more |
| `mayor` | anything of 10,000 or more |
| `council` | anything of 100,000 or more |

A scenario may begin with a town's own routes instead. It then has only the kinds and desks that they
name, and the author.

    route purchase
      via head
      via treasurer from 500
    route purchase at 2h
      via audit from 250
      via head

| Line | Meaning |
|-|-|
| `route KIND` | Starts a kind's first route |
| `route KIND at TIME` | Replaces its whole route from that minute on, which has to be later than the last change |
| `via DESK` | The next desk on the route above |
| `via DESK from AMOUNT` | The same, but only that amount or more needs it |

Every amount has to need some desk, and a route names a desk only once. A desk is one node, however
many routes name it, and there may be 50. A kind's or a desk's name is 1 to 24 characters from `a-z`,
`0-9` and `-`, and starts with a letter.

A revision gets the route in force in the minute that the author's node signs it, even if an outage
made that later than planned, and keeps it to the end. If that route has an `at`, the report says so,
as in `revision 2: purchase of 900.00 (route of 2h00m)`.

A revision's kind and amount alone choose its desks from that route, even if that leaves out the desk
that sent it back. A desk that wants to stop a document rejects it.

A `send-back` or a `reject` has to name a desk that the revision's amount needs on the route in force at
the document's own time, or on a later one. That goes for every revision, and any other desk is a mistake.

## Scenarios
A time looks like `45m`, `2h` or `1d2h30m`, and `#` starts a comment.

| Line | Meaning |
|-|-|
| `document NAME KIND AMOUNT at TIME` | The author submits a document of that kind |
| `send-back by DESK`, `reject by DESK` | That desk objects to the revision above. Otherwise every desk approves |
| `revise to AMOUNT after TIME` | The author submits a new revision, that long after hearing of the send-back |
| `withdraw at TIME` | The author withdraws the document above |
| `expires at TIME` | The document above expires, with all of its revisions. That has to be later than its own time |
| `review DESK TIME` | How long that desk takes to decide (20m by default) |
| `outage OFFICE from TIME to TIME` | That node is down, and keeps only what it had saved |
| `crashes N%` | The chance that a node crashes just before a save, and again just after it |
| `cut OFFICE OFFICE from TIME to TIME` | What those two send each other is lost |
| `loss N%`, `repeats N%` | The chance that a message is lost, or arrives twice |
| `delay TIME to TIME` | How long a message takes (1m by default), so one may overtake another |

No two documents may have the same name. Names are the same when they're equal in Unicode's form NFC, so
`café` is one name whether its accent is a character of its own or not. That's the limit: `van`, `Van` and
`ván` are distinct, and so are names that merely look alike, such as with a Latin and a Cyrillic `a`. A
name prints as it was written.

## The protocol
Only the desk that holds the folder may end a revision, and it gives up that right when it forwards
the folder. A withdrawal is passed along until it reaches that desk, so a race with the final approval
is settled in one place. A node that's waiting repeats itself until it hears the outcome. The price is
that while a node is down, the desks before it can only wait.

A document takes effect when the last desk saves its approval, and that desk doesn't ask the author
first. So a desk that comes back from an outage and decides quickly can beat a withdrawal that was
made long before. A withdrawal is repeated every 10 minutes, and a last desk with a 5-minute review
may approve before it hears of one that's a year old.

A review that an outage or a crash interrupts ends when it would have anyway, but no sooner than 20
minutes after the desk is back, so that a waiting withdrawal has its chance. A review of 20 minutes or
less starts again.

When the author's node comes back, it first takes up the withdrawals that were made while it was
down. So it never signs or sends a document that's been withdrawn, and one that it hadn't signed yet
is reported as `not submitted, and withdrawn`.

From the minute that a document expires, no office stamps it, and a review or a withdrawal that would
end it in that minute is too late. A revision that's still out ends as `expired at DESK`, and that
outcome travels back like any other. A folder in a tray expires there on the minute, or as soon as
that desk is up. One that's between two offices expires at the second, once it or its withdrawal gets
there. An expiry doesn't end the wait behind an outage or a cut: an office that has forwarded the folder
can't know whether a later desk approved it in time. The author signs no more revisions, so a status of
`not submitted` or `sent back by DESK` gains `, and expired`, unless it has `, and withdrawn`.

src/node.stet has each node's rules, and src/author.stet the author's own. src/hall.stet joins them,
and src/simulation.stet drives the hall. src/town.stet chooses a route, which the revision then
carries with it, along with its expiry.

## What's proved
The proofs are about calls that return, so they don't rule out a panic. They assume that a save is
whole and lasts, and that nobody forges a message.

They don't say that a run follows your scenario. Reading it is only tested, and so is that each revision
has the kind and amount that you wrote, each desk decides as you wrote, and the author withdraws just
what you wrote. Most timing is only tested too: that things happen when they're due, that the time on a
folder's arrival, a stamp or an outcome is the clock's, and that a run ends.

**The nodes.** These hold of the nodes' own code, for any number of documents and revisions, on any
routes, and in any order of lost, repeated and late messages and outages. The claims are in
src/promises.stet and src/hall.stet. An office is *pledged* from its stamp until it learns the outcome.

- If any office has a revision as approved, every desk on its route has stamped that same revision.
- A desk's stamp comes only from its own decision to approve, and a send-back or a rejection only
  from that decision by the desk that it names. A decision on a folder in the tray is always carried
  out, if it comes before the expiry.
- No two offices have different outcomes for a revision, whatever a withdrawal races.
- A revision that a desk has stamped can only be cancelled by a later desk.
- A folder is forwarded only after its stamp is saved, and no stamp or outcome is ever changed.
- At most one revision of a document is approved, and none if another was rejected, withdrawn or
  expired.
- A revision ends as withdrawn only if the author withdrew it, and no revision follows a withdrawal.
- Once a pledged office has the withdrawal, it sends that in place of the folder until it hears the
  outcome. A withdrawal that reaches a desk that hasn't decided always ends the revision.
- The author can submit whenever the document isn't withdrawn or expired, and every revision so far
  has come back for revising. A new folder lands in the tray, unless it has expired.
- A pledged office always has a message to repeat to the next desk. If that desk knows the outcome,
  that's its answer, and the pledged office accepts it.
- From the minute of the expiry, a desk that hasn't decided ends the revision as expired when it gets
  the folder or the withdrawal, or when it has the folder and decides or looks at the clock.
- Every office that has a revision has it with the route that the author signed. It reaches that
  route's desks in order, and no other desk has it or is sent word of it.

**The routes.** These claims are in src/town.stet and src/simulation.stet. They go by the routes as
they were read, and by the kind and amount that the author's node signed.

- Each revision has the route that was in force for its kind in the minute of the author's stamp,
  with just the desks that its amount needs, in the order written.
- On any one route, a larger amount never skips a desk.

**The simulation.** These hold for any scenario and seed. The claims are in src/simulation.stet and
its parts in src/simulation/, and in src/main.stet.

- No office has a stamp from the minute of the document's expiry or later, and that includes the
  author's signature. A revision that takes effect, or ends in any way but by expiring, does so
  before that minute.
- A revision ends as expired only if its document has an expiry, and not before that minute.
- No step, outage or restart takes back a stamp or an outcome.
- Once a withdrawal is waiting for the author's node, or is saved there, it's never forgotten. That
  node signs no more revisions of the document, and never sends its folder. A withdrawal only waits
  while the node is down.
- No office forgets an unfinished revision: it has a timer running for it, or it's down and will restart.
  So without `--until`, the report is only printed once every desk that saw a revision knows how it ended.
- A node that's up answers each repeated message, if it knows the outcome. Unless it crashes, it saves
  any news that it gets and passes it on, and it sends its own message when its timer rings.
- No desk decides before the folder has been in its tray for its whole review time, whatever outages
  and crashes come between.
- When a desk gets a folder or comes back to one, the wait that it works out ends by the end of that
  review time, or else within 20 minutes. That the folder then leaves the tray is only tested.
- With `crashes`, a node has one chance to crash just before it signs, withdraws, takes in a message or
  ends a review, one just after, and no other. That it does those only when there's something to save
  is only tested.

**The report.** The status of a document is "revision N is in effect" exactly when some office has
revision N as approved, and then every desk on its route has stamped it. It adds that the withdrawal
came too late exactly when the author's node has saved a withdrawal of the document. That holds in any
state, so also under `--until`. The claims are in src/report.stet. That the status is printed beside
the right name is only tested, as are the other statuses and the tables.

## What's checked as it runs
- That each delivered message was really sent.
- That a node's power never returns more often than it has failed.
- That a route has a desk for every amount and none twice, and starts later than the one it replaces.

## What's only tested
- That runs end. From every state of a document with three desks and two revisions, the real
  simulation restarts every node, and has to finish as soon as a repeat gets through. Generated
  scenarios, with every kind of fault and cuts on every line, have to end as a paper folder could.
  They're played on the standard routes, and on generated ones that change while folders are out,
  with and without expiries.
- That a folder in a tray expires in the very minute, or in the one that its desk comes back, and
  that an expiry changes nothing in the trace before its minute.
- That the simulation follows the scenario and keeps time: it hands each node its messages, the
  desks' decisions and the author's errands when they're due, a node that's down does nothing, and a
  node repeats itself at a restart and at the right intervals. Every step of the generated scenarios
  is checked.
- That an interrupted review ends in just the minute that it should, whether it's long or short.
- That a node crashes only beside a save. Every chance to crash in the generated scenarios is counted.
- That the author's node comes back to its withdrawals, its repeats and its submissions in that
  order, each in its turn and once, even if it crashes among them.
- The rest of the printed text, including `, and expired`. The whole report on a generated scenario is
  compared with that run's trace, at the end, and under `--until` on either side of each approval and
  each expiry.
- That the standard routes are those in the table, for each kind on both sides of every threshold.
- Reading scenarios, including their routes and expiries, which desks may object, repeated names,
  oddly written amounts and every kind of line break.
- When the cuts and the random faults strike, and the exit codes.
- That a route of 50 desks works, and that 100,000 lines of any one kind don't slow a run to minutes.
  A backlog still can: 100,000 documents, one each minute, with `crashes 2%`, take over 9 minutes.
