# The Traveling Approval

This program simulates a town hall that has replaced its paper folders with a computer in each office.
A document, such as a purchase or a permit, still has to collect a stamp at one desk after another, but
now a computer can go down and a message can be lost.

It's for anyone who's planning such a system, or learning how one works, and wants to know what would
become of the documents on a bad day. You write a *scenario*, which says what's submitted, who objects and
what goes wrong. The program plays it in simulated time, and prints each document's stamps and outcome.

## Running it
From this folder, build the program and play the sample scenario:

    stet build
    tmp/main examples/monday.txt

If you name no file, it reads the scenario from standard input. In this one, the author asks to buy a
van, and thinks better of it an hour later, while the finance desk's computer is down:

    tmp/main <<END
    outage finance from 30m to 3h
    document van purchase 24000 at 0m
      withdraw at 1h
    END

It prints this report:

    van: withdrawn at finance
      revision 1: purchase of 24,000.00
        office   stamp  outcome               since
        author      0m  withdrawn at finance  3h04m
        clerk      21m  withdrawn at finance  3h03m
        finance      -  withdrawn at finance  3h02m
        mayor        -  not reached

The first line is the document's status. The table says when each office stamped the document, and since
when it has known the outcome. The clerk approved the van at 21 minutes. The withdrawal caught it at
finance soon after that desk came back, so the mayor never heard of it.

| Option | What it does |
|-|-|
| `--trace` | It first prints every save, message and outage. |
| `--until 2h` | It stops at that time, to show who's still waiting, or a computer that never comes back. |
| `--seed 7` | It chooses other random faults. The same seed gives the same run, and if there are no crashes, it keeps its losses, repeats and delays from one release to the next. |

The exit code is 1 for a mistake in the scenario, 2 for a wrong option or a file that can't be read, and
3 if the report or the trace couldn't be written.

## Words that the report and this page use
- A *node* is one office's computer. It keeps only what it has saved when it goes down.
- The *author* is the one office that submits every document. Its stamp is the author's signature.
- A *revision* is one version of a document, and its *folder* is the message that carries it to a desk.
  It waits in that desk's *tray* while the desk reviews it.
- An office is *pledged* from the time that it stamps a revision and forwards it, until it learns the
  outcome. It has promised its approval, and can't take that back however long it waits.

## Scenarios
A scenario has one instruction on each line. A time looks like `45m`, `2h` or `1d2h30m`, and `#` starts
a comment. An office is the `author` or a desk. The first five rows below say what the people do, and
the rest are settings.

| Line | Meaning |
|-|-|
| `document NAME KIND AMOUNT at TIME` | The author submits a document of that kind |
| `send-back by DESK`, `reject by DESK` | That desk sends the revision above back for revising, or rejects the document for good. Otherwise every desk approves |
| `revise to AMOUNT after TIME` | That long after hearing of the send-back, the author submits a new revision. It changes only the amount, and needs every stamp again |
| `withdraw at TIME` | The author withdraws the document above |
| `expires at TIME` | The document above expires, with all of its revisions. That has to be later than its own time |
| `review DESK TIME` | How long that desk takes to decide (20m by default) |
| `outage OFFICE from TIME to TIME` | That node is down, and keeps only what it had saved |
| `crashes N%` | The chance that a node crashes just before a save, and again just after it. A crash keeps it down for 10 minutes |
| `cut OFFICE OFFICE from TIME to TIME` | What those two send each other is lost |
| `loss N%`, `repeats N%` | The chance that a message is lost, or arrives twice |
| `delay TIME to TIME` | How long a message takes (1m by default), so one may overtake another |

No two documents may have the same name. Names are the same when they're equal in Unicode's form NFC, so
`café` is one name whether its accent is a character of its own or not. That's the limit: `van`, `Van` and
`ván` are distinct, and so are names that merely look alike, such as with a Latin and a Cyrillic `a`. A
name prints as it was written.

## Routes
A folder starts at the `author`, and visits the desks that it needs in order. The last of those
decides. Unless a scenario gives its own, the kinds are `purchase`, `grant`, `contract` and `permit`,
and the desks are these.

| Desk | Has to approve |
|-|-|
| `clerk` | everything |
| `planning` | a permit |
| `legal` | a contract, or a grant of 5,000 or more |
| `finance` | a grant, a contract, or anything of 500 or more |
| `mayor` | anything of 10,000 or more |
| `council` | anything of 100,000 or more |

A scenario may begin with a town's own routes instead. It then has only the kinds and desks that they
name, and the author.

    route purchase
      via head
      via treasurer from 500
    route purchase at 2h
      via audit from 250
      via head

| Line | Meaning |
|-|-|
| `route KIND` | Starts a kind's first route |
| `route KIND at TIME` | Replaces its whole route from that minute on, which has to be later than the last change |
| `via DESK` | The next desk on the route above |
| `via DESK from AMOUNT` | The same, but only that amount or more needs it |

Every amount has to need some desk, and a route names a desk only once. A desk is one node, however
many routes name it, and there may be 50. A kind's or a desk's name is 1 to 24 characters from `a-z`,
`0-9` and `-`, and starts with a letter.

A revision gets the route in force in the minute that the author's node signs it, even if an outage
made that later than planned, and keeps it to the end. If that route has an `at`, the report says so,
as in `revision 2: purchase of 900.00 (route of 2h00m)`.

A revision's kind and amount alone choose its desks from that route, even if that leaves out the desk
that sent it back. A desk that wants to stop a document rejects it.

A `send-back` or a `reject` has to name a desk that the revision's amount needs on the route in force at
the document's own time, or on a later one. That goes for every revision, and any other desk is a mistake.

## How the nodes agree
The nodes follow a linear commit protocol. Each saves its approval and then forwards the folder. The last
desk decides for all, and the outcome travels back.

Only the desk that holds the folder may end a revision, and it gives up that right when it forwards
the folder. A withdrawal is passed along until it reaches that desk, so a race with the final approval
is settled in one place. A pledged node repeats the folder every hour, or the withdrawal every 10 minutes,
and either one when it restarts, until it hears the outcome. The price is that while a node is down, the
desks before it can only wait.

A document takes effect when the last desk saves its approval, even if the author hears of it much later.
That desk doesn't ask the author first. So a desk that comes back from an outage and decides quickly can
beat a withdrawal that was made long before. A last desk with a 5-minute review may approve between two
repeats of a withdrawal that's a year old.

A review that an outage or a crash interrupts ends when it would have anyway, but no sooner than 20
minutes after the desk is back, so that a waiting withdrawal has its chance. A review of 20 minutes or
less starts again.

When the author's node comes back, it first takes up the withdrawals that were made while it was
down. So it never signs or sends a document that's been withdrawn, and one that it hadn't signed yet
is reported as `not submitted, and withdrawn`.

From the minute that a document expires, no office stamps it, and a review or a withdrawal that would
end it in that minute is too late. A revision that's still out ends as `expired at DESK`, and that
outcome travels back like any other. A folder in a tray expires there on the minute. If that desk is down,
the status is `undecided` until it comes back, and the folder expires then. One that's between two offices,
or was lost there, expires at the second without entering its tray, once it or its withdrawal gets there.
Nothing expires at the author, who just signs no more revisions. So a status of `not submitted` or
`sent back by DESK` gains `, and expired`, unless it has `, and withdrawn`.

## Limits
- A setting applies to the whole run, even if it's indented under a document, and the later of two wins.
  Outages and cuts all count, however many there are.
- A missed folder is repeated only after an hour, even if it will have expired by then.
- An expiry doesn't end the wait behind an outage or a cut. An office that has forwarded the folder can't
  know whether a later desk approved it in time.
- `--help` to an output that can't be written exits with 101.

Every repeated message is simulated, so a long wait or a large backlog makes a run slow.

- 100,000 documents that keep moving take seconds. If each visits 50 desks, they take most of a minute,
  and 2 GB.
- Reviews that take days make a large run slow, even with no faults. With two weeks at the council and two
  days at each other desk, 10,000 large purchases take about 5 seconds.
- 1,000 documents behind a year's outage take seconds.
- With `crashes 2%`, 10,000 documents that are submitted at once take seconds, and 100,000 that come a
  minute apart take over 9 minutes.

## What's proved
The compiler proves the statements in this section for every input. They're about calls that return, so
they don't rule out a panic. They assume that a save is whole and lasts, and that nobody forges a message.
They don't say that a run follows your scenario, keeps time or ends, which is under "What's only tested".

**The nodes.** These hold of the nodes' own code, for any number of documents and revisions, on any
routes, and in any order of lost, repeated and late messages and outages. The claims are in
src/promises.stet and src/hall.stet.

- If any office has a revision as approved, every desk on its route has stamped that same revision.
- A desk's stamp comes only from its own decision to approve, and a send-back or a rejection only
  from that decision by the desk that it names. A decision on a folder in the tray is always carried
  out, if it comes before the expiry.
- No two offices have different outcomes for a revision, whatever a withdrawal races.
- A revision that a desk has stamped can only be cancelled by a later desk.
- A folder is forwarded only after its stamp is saved, and no stamp or outcome is ever changed.
- At most one revision of a document is approved, and none if another was rejected, withdrawn or
  expired.
- A revision ends as withdrawn only if the author withdrew it, and no revision follows a withdrawal.
- Once a pledged office has the withdrawal, it sends that in place of the folder until it hears the
  outcome. A withdrawal that reaches a desk that hasn't decided always ends the revision.
- The author can submit whenever the document isn't withdrawn or expired, and every revision so far
  has come back for revising. A new folder lands in the tray, unless it has expired.
- A pledged office always has a message to repeat to the next desk. If that desk knows the outcome,
  that's its answer, and the pledged office accepts it.
- From the minute of the expiry, a desk that hasn't decided ends the revision as expired when it gets
  the folder or the withdrawal, or when it has the folder and decides or looks at the clock.
- Every office that has a revision has it with the route that the author signed. It reaches that
  route's desks in order, and no other desk has it or is sent word of it.

**The routes.** These claims are in src/town.stet and src/simulation.stet. They go by the routes as
they were read, and by the kind and amount that the author's node signed.

- Each revision has the route that was in force for its kind in the minute of the author's stamp,
  with just the desks that its amount needs, in the order written.
- On any one route, a larger amount never skips a desk.

**The simulation.** These hold for any scenario and seed. The claims are in src/simulation.stet, its
parts in src/simulation/, and src/main.stet.

- No office has a stamp from the minute of the document's expiry or later, and that includes the
  author's signature. A revision that takes effect, or ends in any way but by expiring, does so
  before that minute.
- A revision ends as expired only if its document has an expiry, and not before that minute.
- No step, outage or restart takes back a stamp or an outcome.
- Once a withdrawal is waiting for the author's node, or is saved there, it's never forgotten. That
  node signs no more revisions of the document, and never sends its folder. A withdrawal only waits
  while the node is down.
- No office forgets an unfinished revision: it has a timer running for it, or it's down and will restart.
  So without `--until`, the report is only printed once every desk that saw a revision knows how it ended.
- A node that's up answers each repeated message, if it knows the outcome. Unless it crashes, it saves
  any news that it gets and passes it on, and it sends its own message when its timer rings.
- No desk decides before the folder has been in its tray for its whole review time, whatever outages
  and crashes come between.
- When a desk gets a folder or comes back to one, the wait that it works out ends by the end of that
  review time, or else within 20 minutes.
- With `crashes`, a node has one chance to crash just before it signs, withdraws, takes in a message or
  ends a review, one just after, and no other.

**The report.** The status of a document is "revision N is in effect" exactly when some office has
revision N as approved, and then every desk on its route has stamped it. It adds that the withdrawal
came too late exactly when the author's node has saved a withdrawal of the document. That holds in any
state, so also under `--until`. The claims are in src/report.stet.

## What's checked as it runs
The program stops with a panic if one of these is ever false.

- Each delivered message was really sent.
- A node's power never returns more often than it has failed.
- A route has a desk for every amount and none twice, and starts later than the one it replaces.

## What's only tested
Tests try these on examples and on generated scenarios, but nothing proves them.

- A scenario is read as it's written. That covers its routes and expiries, which desks may object,
  repeated names, oddly written amounts and every kind of line break.
- The standard routes are those in the table. Each kind is tried on both sides of every threshold.
- A run follows the scenario. Each revision has the kind and amount that you wrote, each desk decides as
  you wrote, and the author withdraws just what you wrote. The cuts and the random faults strike when
  they should.
- A run keeps time. Each node gets its messages, its desk's decisions and the author's errands when
  they're due, and the time on a folder's arrival, a stamp or an outcome is the clock's. A node that's
  down does nothing, and a node repeats itself at a restart and at the right intervals. Every step of
  the generated scenarios is checked.
- A run ends. From every state of a document with three desks and two revisions, the real simulation
  restarts every node, and has to finish as soon as a repeat gets through. Generated scenarios, with
  every kind of fault and cuts on every line, have to end as a paper folder could. They're played on the
  standard routes, and on generated ones that change while folders are out, with and without expiries.
- A folder leaves the tray when its wait is over, and an interrupted review ends in just the minute that
  it should, whether it's long or short.
- A folder in a tray expires in the very minute, or in the one that its desk comes back. An expiry
  changes nothing in the trace before its minute.
- A node signs, withdraws, takes in a message or ends a review only when there's something to save, so it
  crashes only beside a save. Every chance to crash in the generated scenarios is counted.
- The author's node comes back to its withdrawals, its repeats and its submissions in that order, each
  in its turn and once, even if it crashes among them.
- Each status is printed beside the right name, and the other statuses, the tables and the trace are
  right. The whole report on a generated scenario is compared with that run's trace, at the end, and
  under `--until` on either side of each approval and each expiry.
- A seed repeats its run, and the exit codes are those above.
- A route of 50 desks works, and 100,000 lines of any one kind don't by themselves slow a run to minutes.

## Finding your way in the code
src/scenario.stet reads a scenario, and src/town.stet chooses the route that a revision carries with it.
src/node.stet has each node's rules, and src/author.stet has the author's own. src/hall.stet joins the
nodes, and src/simulation.stet drives the hall. src/report.stet and src/timeline.stet write the report
and the trace. NOTES.md has the rules that must always hold, and the finer points that this page leaves out.

Each module's tests are beside it, and those of the whole command are in src/command/. To check a change,
run `stet prove --thorough` and then `stet test --thorough --scripts`.
