# Notes

## Rules that must always hold
The code's comments refer to these by number.

1. A document takes effect only when every desk on its route has approved the same revision. A revision
   keeps the route that it was signed under, through every change, outage and crash, and no other desk
   ever gets it.
2. A revision ends the same way at every desk, even if a withdrawal races the final approval.
3. A desk that has forwarded a document never cancels it on its own, however long it waits. Nor does
   an author who has signed a revision.
4. No outage takes back a stamp or an outcome, and a desk forwards only what it has saved a stamp for.
5. At most one revision of a document takes effect.
6. Only the author can withdraw a document. From then on, the author's node never signs another revision
   of it and never sends its folder, whatever outages and crashes come between. The withdrawal chases
   the document down the line, and once it has caught it, the document never takes effect.
7. Once the outages are over, every desk that saw a revision learns how it ended.
8. A desk's decision on a folder in its tray is carried out if it comes before the document expires,
   and nothing else sends back or rejects one.
9. Nothing expires before its time. From the minute that a document expires, no office stamps it, so it
   never takes effect then or later. That includes the author's signature on a revision.
10. No desk decides before the folder has been in its tray for its whole review time. Once that's over
    and the desk has been up for the last 20 minutes, the folder waits no longer.
11. A node has one chance to crash just before each save and one just after it, and none at any other time.

## Other rules that a user would notice
- One node, `author`, submits every document. Its stamp is the author's signature.
- The author isn't one of a scenario's 50 desks, and no `via` may name it. A desk that only a later
  route names is there from the start. A kind's first route counts as starting at `0m`.
- The trace's office column is as wide as the longest desk name on any route, and at least 8.
- A desk that a change drops still reviews the revisions that were out, passes on their withdrawals
  and learns their outcomes. A change of route has no line in the trace.
- If a revision's own route leaves out the desk that a `send-back` or a `reject` names, the objection
  has no effect, and the `revise` lines after it aren't used.
- A route ends at the next line that doesn't start with `via`. If it lets some amount pass with no
  desk, that's reported before any mistake in that next line, but after one in its own `via` lines.
- The message for an unknown first word lists every word, with `route` and `via` first.
- Any desk that holds the folder may reject it for good, which allows no revision.
- A document takes effect when the last desk saves its approval, even if the author hears of it much
  later. That desk doesn't ask the author first, so a withdrawal that hasn't reached it is too late.
- A revision changes only the amount, and needs every stamp again. Its kind, its amount and the minute
  that it's signed alone choose its desks, even if that leaves out the desk that sent it back. A desk
  that wants to stop a document rejects it.
- A stamp stays on its own desk's disk. Getting a folder is how a desk knows that the earlier ones stamped it.
- Desks after the one that ended a revision are never told of it.
- If a withdrawal crosses a send-back or a rejection, that outcome stands, and no revision follows.
- A waiting node repeats a folder every hour, a withdrawal every 10 minutes, and either when it restarts.
- A crash keeps a node down for 10 minutes.
- A withdrawal is one save, whether or not it has a revision to chase. A document that the author's node
  won't sign needs no save.
- A scenario with no `crashes`, or with `crashes 0%`, keeps the losses, repeats and delays that its seed
  gave in earlier releases.
- A desk reviews all the folders in its tray at once.
- What the author does while that node is down waits until it's up. The node then takes up the
  withdrawals in the order they were made, repeats its other messages, and submits what waited, in
  order. If it crashes meanwhile, the remaining withdrawals still come first.
- A revision that's withdrawn before it's signed is never signed, and isn't listed. The status is
  `not submitted, and withdrawn`, or for a later revision `sent back by DESK, and withdrawn`.
- A signed revision that's withdrawn while the author's node is down is chased like any other. On
  coming back, the node sends the withdrawal once, and it can still come too late.
- The report shows a withdrawal only once the author's node has saved it.
- A withdrawal in the minute that a scenario's outage ends didn't wait, and comes after all that did.
  One in the minute that the node restarts from a crash is made before the restart, so it waited.
- A `withdraw` earlier than its document's own time is a mistake in the scenario.
- A folder that's in a tray expires there in the very minute. If that desk is down, it expires in the
  minute that the desk comes back, with no new review. The status is `undecided` until then.
- A folder that's between two offices, or was lost there, expires at the second, as soon as the folder
  or its withdrawal arrives. It never lands in that tray, and nothing expires at the author.
- The expiry wins a tie with any decision, and with a withdrawal's catch. From then on a withdrawal
  is still saved and passed on, but the revision that it finds ends as expired.
- A status of `not submitted` or `sent back by DESK` gains `, and expired` by the clock alone, even if
  the author's node is down or no revision was planned. Without `--until`, that minute always comes.
  `, and withdrawn` takes its place, even if the withdrawal came later. The trace has no line for it.
- An `expires` may come anywhere among its document's lines, once, and has to be later than the
  document's own time. It may be earlier than the `withdraw`.
- An outage or a cut includes its first minute and not its last. In any one minute, the scenario's
  outages start and end first, and the rest happens in the order that it was scheduled.
- `--until` includes its own minute. Without it, a run goes on until every desk knows its outcomes, so
  `loss` and `crashes` may be at most 99%.
- A time is under 2^32 minutes. An amount is plain digits, with at most two after a point, so
  `120.000`, `1,200` and `1e5` are refused.
- If a setting such as `loss` is given twice, the later line wins, for the whole run.
- A scenario's line, and so a comment, ends at LF, CR LF, CR or any other of Unicode's line breaks.
  A byte-order mark at its start is skipped.
