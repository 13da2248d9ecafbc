# Reviews

## 2027-01-07, at 84f2196
One small bug was found. Nothing broke the rules in SPEC.md, or the ticket's two rules on expiry.

### What was tried
- 10,000 scenarios with outages, cuts, changes of route, revisions, withdrawals, expiries and many ties,
  half of them under `--until`. Every status, stamp and time matched a separate model of the rules.
- 10,000 more with loss, repeats, reordering and crashes. The desks always agreed, each revision had the
  right route, nothing was stamped late or expired early, and no node saved during an outage.
- Odd and largest amounts, times and chances, odd names, UTF-16, a byte-order mark, wrong `expires` lines,
  wrong options, a folder as the file, closed input, and the report piped back in.
- 100,000 expiring documents, at once and traced, an outage of 8,000 years, and 99% loss with 99% crashes.

### Bug: the author's node crashes over documents that it won't sign, and a live one can expire for it
With `--trace --seed 2`:

    crashes 50%
    outage author from 0m to 2h
    document salt purchase 40 at 10m
      expires at 1h

**Right:** the node comes up at 2h and stays up. README.md says that a node crashes just before a save or
just after it, and there's nothing to save, since `salt` has expired.

**Seen:** `2h00m author goes down` and `2h10m author is up again`, in a run with no save at all. With
`withdraw at 1h` in place of the expiry, and `--seed 10`, it crashes five times after its only save.

It can change another document's outcome. With `--seed 4`:

    awk 'BEGIN {
      print "crashes 10%\noutage author from 0m to 2h"
      for (i = 0; i < 100; i++) print "document d" i " purchase 40 at 10m\nexpires at 1h"
      print "document sand purchase 40 at 20m\nexpires at 4h"
    }'

The 100 dead documents need no save, so they shouldn't hold `sand` up. But the node crashes 15 times and
saves nothing, and the report says `sand: not submitted, and expired`. Over seeds 1 to 200, `sand` takes
effect 50 times. Without the dead documents, it does 199 times.

### For the owner to decide
README.md or NOTES.md names each of these, so none is counted as a bug. Each was run, and could hurt a user.

1. **An expiry doesn't end the wait behind an outage,** though the ticket complains of that wait. With
   `outage finance from 30m to 5d`, `document van purchase 24000 at 0m` and `expires at 50m`, `--until 4d`
   says `undecided`, with no word of the expiry. The mayor never had the folder, so it can't take effect.
   Should the status at least say that its time has passed?
2. **`expired at DESK` can name a desk that the folder hadn't reached in time.** With
   `cut clerk finance from 0m to 5d` in place of that outage, the clerk goes on sending the dead folder,
   and it's `expired at finance` after five days. The ticket says that it "goes no further", and names
   the desk "where the folder stopped", which a reader may take to be the clerk.
3. **A withdrawal that's a year old can lose.** With `review finance 5m`, `outage finance from 23m to 365d`,
   `document van purchase 900 at 0m` and `withdraw at 1h5m`, the van takes effect at 365d00h05m.
4. **A `reject` can be ignored with no warning.** Let `route purchase` go `via treasurer`, and
   `route purchase at 2h` go `via head`. Then `document van purchase 900 at 3h` with `reject by treasurer`
   takes effect, though it could never have reached the treasurer. Should that line be a mistake?
5. **A revision can dodge the desk that sent it back.** `document van purchase 24000 at 0m`,
   `send-back by mayor` and `revise to 9999.99 after 1m` takes effect without the mayor.
6. **A small chance of crashes can make a run take minutes,** since each crash starts all of a desk's
   reviews again. With `crashes 2%`, 100,000 purchases of 24,000 take 1 s if they're five minutes apart.
   One minute apart, they hadn't finished after 9 minutes. With `review council 14d`, 3,000 purchases of
   200,000, three hours apart, take 1 s without crashes and 85 s with `crashes 2%`. Should a review
   survive a crash?

## 2027-01-07, again, at d33a572
Two very small bugs were found, and neither gives a wrong outcome. Nothing broke the rules in SPEC.md or
the ticket. The code hasn't changed since the review above, so its bug and its questions still stand.

### What was tried
- The tickets' promise that older scenarios print just what they did. 5,000 with no `expires` matched a
  build of 10b4aee, and 5,000 with no routes either matched one of 6043939, byte for byte. They had every
  kind of fault, `--trace`, and negative and extreme seeds, and a third had `--until`.
- The trace's timing under random faults. In 5,000 scenarios, each save and each repeat had its cause, and
  no review, repeat, signature or withdrawal was overdue at a node that was up. `--until` gave exactly the
  start of the whole trace, and `--trace` never changed the report.
- 5,000 scenarios with no random faults. Each document ended just as it does when it's played alone.
- How often the faults strike. Over 20,000 documents, loss, repeats, crashes and delays were as written.
- Desks and kinds named like the format's own words, a Windows-1252 comment, no-break spaces, NULs, terminal
  escapes, a route cut short, a 10 MB name, links, a named pipe, odd file names, and closed or full output.
- Ten years of nightly outages, reviews and delays of days, and traces of 100,000 kinds or revisions.

### Bug: a node never crashes just after it saves a withdrawal that has nothing to chase
With `--trace` and any seed from 1 to 200:

    crashes 99%
    document van purchase 40 at 0m
      withdraw at 300d

**Right:** `author goes down` nearly always follows `author withdraws van`. README.md gives that chance
just before a save "and again just after it", and NOTES.md says that the node saves a withdrawal.

**Seen:** it follows on none of the 200 seeds, though it follows the author's save of `approved` on all
200. So a few crashes go unsimulated. A fix will change some seeds' output, as one for the bug above will.

### Bug: help that can't be written exits with 101
`tmp/main --help > /dev/full`

**Right:** exit code 3, which README.md gives for lost output, and which a lost report gets.

**Seen:** `The program couldn't write its standard output.`, and exit code 101.

### For the owner to decide
These follow from what README.md or NOTES.md says, so they aren't counted as bugs. Each was run.

7. **A crash or a short outage can make a document expire, by restarting a long review.** Question 6 is
   about the running time, but the outcomes change too. Take `review council 14d` and 1,000 purchases of
   200,000, six hours apart, each of which expires after 21 days. All take effect, but with `crashes 2%`
   only 21 do, since a crash over one folder restarts the review of all the others. For the first of them
   alone, `outage council from 14d to 14d1m` is enough. Should a review survive an outage?
8. **One missed folder costs an hour, and so may cost the offer.** With `outage clerk from 1m to 2m`,
   `document van purchase 120 at 0m` and `expires at 1h`, it's `expired at clerk`, though the clerk was
   up for the last 58 minutes and needs 20. Should a folder be repeated sooner as its expiry nears?
9. **A setting that looks like one document's applies to all, with no warning.**
   `document van purchase 900 at 0m` with `expires at 2h` takes effect at 42m. Add
   `document roof contract 8000 at 30d`, with `review finance 3d` indented under it, and the van is
   `expired at finance`. Should an indented setting, or a second one of a kind, be a mistake?
10. **Slow reviews make a large run take minutes, with no faults at all,** since each office that waits
    repeats its folder every hour. With `review council 14d` and `2d` at the other desks, 10,000 purchases
    of 200,000, an hour apart, take 10 s, and 100,000 take 87 s. 10,000 that expire behind a year's outage
    of finance take about 2 minutes. Is that fast enough?
