#!/bin/sh
# Plays 100,000 documents on a long route, with faults. Every one has to take effect at every desk.
set -e

awk 'BEGIN {
  print "loss 10%\nrepeats 10%\ndelay 1m to 5m\ncrashes 2%"
  for (i = 0; i < 100000; i++) print "document d" i " contract 200000 at " i * 30 "m"
}' > scenario

"$PROGRAM" scenario > out
test "$(grep -c 'revision 1 is in effect$' out)" = 100000
test "$(grep -c ' approved ' out)" = 600000
