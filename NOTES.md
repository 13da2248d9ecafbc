# Notes

## Open questions about the spec
- **Which desks does a document need?** The spec names no offices, kinds or amounts. The routes in
  src/route.stet are made up, and the town hall should replace them with its own.
- **May a desk refuse a document for good?** The spec has the last desk "deciding", and any desk
  sending it back. Here any desk that holds the folder may also reject it, which allows no revision.
- **When does a document take effect?** Here, at the moment that the last desk saves its approval,
  even if the author hears of it much later. So a withdrawal that was made before that moment, but
  hadn't reached the last desk, is too late. That can be long after: a last desk with a 5-minute
  review may come back from a year's outage and approve before it hears of a year-old withdrawal.
  It could ask the author first, but then it couldn't decide while the author was out of reach.
- **Should the author's node still send a folder that was withdrawn while the node was down?** Here,
  when it restarts, it sends the folder and then the withdrawal. If the withdrawal is lost, the
  document may take effect, though no desk had seen it when the author withdrew it. The node could
  hold that folder back.
- **Must a desk that sent a document back see the revision?** Here only the new amount chooses the
  route, so 100,000 that the council sent back can take effect as 99,999.99 without the council.

## Rules that must always hold
1. A document takes effect only when every desk on its route has approved the same revision.
2. A revision ends the same way at every desk, even if a withdrawal races the final approval.
3. A desk that has forwarded a document never cancels it on its own, however long it waits.
4. No outage takes back a stamp or an outcome, and a desk forwards only what it has saved a stamp for.
5. At most one revision of a document takes effect.
6. Only the author can withdraw a document. The withdrawal chases it down the line, and once it has
   caught the document, that never takes effect.
7. Once the outages are over, every desk that saw a revision learns how it ended.
8. A desk's decision on a folder in its tray is carried out, and nothing else sends back or rejects one.

## Other rules that a user would notice
- One node, `author`, submits every document. Its stamp is the author's signature.
- A revision changes only the amount. It takes the route for that amount, and needs every stamp again.
- A stamp stays on its own desk's disk. Getting a folder is how a desk knows that the earlier ones stamped it.
- Desks after the one that ended a revision are never told of it.
- If a withdrawal crosses a send-back or a rejection, that outcome stands, and no revision follows.
- A waiting node repeats a folder every hour, a withdrawal every 10 minutes, and either when it restarts.
- A crash keeps a node down for 10 minutes. After any outage, its reviews start again from the beginning.
- A desk reviews all the folders in its tray at once.
- What the author does while that node is down waits, in order, until it's up.
- An outage or a cut includes its first minute and not its last. In any one minute, the scenario's
  outages start and end first, and the rest happens in the order that it was scheduled.
- `--until` includes its own minute. Without it, a run goes on until every desk knows its outcomes, so
  `loss` and `crashes` may be at most 99%.
- A time is under 2^32 minutes. An amount is plain digits, with at most two after a point, so
  `120.000`, `1,200` and `1e5` are refused.
- If a setting such as `loss` is given twice, the later line wins, for the whole run.
- A scenario's line, and so a comment, ends at LF, CR LF, CR or any other of Unicode's line breaks.
  A byte-order mark at its start is skipped.
