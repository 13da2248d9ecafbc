# Notes

## Open questions about the spec
- **Which desks does a document need?** The spec names no offices, kinds or amounts. The routes in
  src/route.stet are made up, and the town hall should replace them with its own.
- **May a desk refuse a document for good?** The spec has the last desk "deciding", and any desk
  sending it back. Here any desk that holds the folder may also reject it, which allows no revision.
- **When does a document take effect?** Here, at the moment that the last desk saves its approval,
  even if the author hears of it much later. So a withdrawal that was made before that moment, but
  hadn't reached the last desk, is too late.

## Rules that must always hold
1. A document takes effect only when every desk on its route has approved the same revision.
2. A revision ends the same way at every desk, even if a withdrawal races the final approval.
3. A desk that has forwarded a document never cancels it on its own, however long it waits.
4. No outage takes back a stamp or an outcome, and a desk forwards only what it has saved a stamp for.
5. At most one revision of a document takes effect.
6. Only the author can withdraw a document, and once a withdrawal has caught it, it never takes effect.
7. Once the outages are over, every desk that saw a revision learns how it ended.
