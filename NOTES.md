# Notes

## Rules that must always hold
The code's comments refer to these by number.

1. A document takes effect only when every desk on its route has approved the same revision. A revision
   keeps the route that it was signed under, through every change, outage and crash, and no other desk
   ever gets it.
2. A revision ends the same way at every desk, even if a withdrawal races the final approval.
3. A desk that has forwarded a document never cancels it on its own, however long it waits. Nor does
   an author who has signed a revision.
4. No outage takes back a stamp or an outcome, and a desk forwards only what it has saved a stamp for.
5. At most one revision of a document takes effect.
6. Only the author can withdraw a document. From then on, the author's node never signs another revision
   of it and never sends its folder, whatever outages and crashes come between. The withdrawal chases
   the document down the line, and once it has caught it, the document never takes effect.
7. Once the outages are over, every desk that saw a revision learns how it ended.
8. A desk's decision on a folder in its tray is carried out if it comes before the document expires,
   and nothing else sends back or rejects one.
9. Nothing expires before its time. From the minute that a document expires, no office stamps it, so it
   never takes effect then or later. That includes the author's signature on a revision.
10. No desk decides before the folder has been in its tray for its whole review time. Once that's over
    and the desk has been up for the last 20 minutes, the folder waits no longer.
11. A node has one chance to crash just before each save and one just after it, and none at any other time.

## Other rules that a user would notice
Neither SPEC.md nor README.md gives these.

**Reading a scenario**
- A line, and so a comment, ends at LF, CR LF, CR or any other of Unicode's line breaks. A byte-order
  mark at its start is skipped.
- A time is under 2^32 minutes. An amount is plain digits, with at most two after a point, so
  `120.000`, `1,200` and `1e5` are refused.
- `loss` and `crashes` may be at most 99%, since a run without `--until` goes on until every desk knows
  its outcomes.
- A `withdraw` earlier than its document's own time is a mistake.
- An `expires` may come anywhere among its document's lines, once. It may be earlier than the `withdraw`.
- A route ends at the next line that doesn't start with `via`. If it lets some amount pass with no
  desk, that's reported before any mistake in that next line, but after one in its own `via` lines.
- The message for an unknown first word lists every word, with `route` and `via` first.

**Routes**
- The author isn't one of a scenario's 50 desks, and no `via` may name it. A desk that only a later
  route names is there from the start. A kind's first route counts as starting at `0m`.
- If a revision's own route leaves out the desk that a `send-back` or a `reject` names, the objection
  has no effect, and the `revise` lines after it aren't used.

**Desks**
- A desk reviews all the folders in its tray at once.
- A stamp stays on its own desk's disk. Getting a folder is how a desk knows that the earlier ones stamped it.
- Desks after the one that ended a revision are never told of it.

**Withdrawals and the author's node**
- If a withdrawal crosses a send-back or a rejection, that outcome stands, and no revision follows.
- A withdrawal is one save, whether or not it has a revision to chase. A document that the author's node
  won't sign needs no save.
- The withdrawals and submissions that waited for that node are each taken up in the order they were
  made. The node sends each of those withdrawals once as it comes back. If it crashes meanwhile, the
  remaining withdrawals still come first.
- A withdrawal after the expiry is still saved and passed on, but the revision that it finds ends as expired.

**Things in the same minute**
- An outage or a cut includes its first minute and not its last, and `--until` includes its own.
- In any one minute, the scenario's outages start and end first, and the rest happens in the order that
  it was scheduled. So a withdrawal in the minute that an outage ends comes after all that waited, while
  one in the minute that the node restarts from a crash has waited.

**The report and the trace**
- The report shows a withdrawal only once the author's node has saved it.
- A revision that's withdrawn before it's signed isn't listed. If it's a later one, the status is
  `sent back by DESK, and withdrawn`.
- A status gains `, and expired` by the clock alone, even if the author's node is down or no revision was
  planned. Without `--until`, that minute always comes. `, and withdrawn` takes its place even if the
  withdrawal came later. The trace has no line for that expiry, or for a change of route.
- The trace's office column is as wide as the longest desk name on any route, and at least 8.
