#!/bin/sh
# Plays 100,000 documents on a long route, with faults. Every one has to take effect at every desk.
set -e

awk 'BEGIN {
  print "loss 10%\nrepeats 10%\ndelay 1m to 5m\ncrashes 2%"
  for (i = 0; i < 100000; i++) print "document d" i " contract 200000 at " i * 30 "m"
}' > scenario

"$PROGRAM" scenario > out
test "$(grep -c 'revision 1 is in effect$' out)" = 100000
test "$(grep -c ' approved ' out)" = 600000

# And 5,000 on the longest route that there can be, which is turned around while they're out.
awk 'BEGIN {
  print "route hire"
  for (i = 0; i < 50; i++) print "via desk-" i
  print "route hire at " 2500 * 30 "m"
  for (i = 49; i >= 0; i--) print "via desk-" i
  print "loss 10%\nrepeats 10%\ndelay 1m to 5m"
  for (i = 0; i < 5000; i++) print "document d" i " hire 200000 at " i * 30 "m"
}' > scenario

"$PROGRAM" scenario > out
test "$(grep -c 'revision 1 is in effect$' out)" = 5000
test "$(grep -c '(route of 52d02h00m)$' out)" = 2500
test "$(grep -c ' approved ' out)" = 255000

# And 3,000 whose reviews take two weeks, so that each is interrupted by crashes over the others.
# That mustn't make any of them expire.
awk 'BEGIN {
  print "review council 14d\ncrashes 2%"
  for (i = 0; i < 3000; i++) {
    print "document d" i " purchase 200000 at " i * 3 "h\nexpires at " i * 3 + 21 * 24 "h"
  }
}' > scenario

"$PROGRAM" scenario > out
test "$(grep -c 'revision 1 is in effect$' out)" = 3000

# Nor may it slow the run to minutes, when there's no expiry to end them.
grep -v '^expires' scenario | timeout 40 "$PROGRAM" > out
test "$(grep -c 'revision 1 is in effect$' out)" = 3000
