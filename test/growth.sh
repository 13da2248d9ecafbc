#!/bin/sh
# A scenario with 100,000 cuts takes a few seconds. It would take minutes if each message had to
# look through them all.
set -e

awk 'BEGIN {
  for (i = 0; i < 100000; i++) {
    print "document d" i " contract 200000 at " i * 300 "m"
    print "cut clerk legal from " i * 300 "m to " i * 300 + 30 "m"
  }
}' > scenario

timeout 40 "$PROGRAM" scenario > out || { echo "exit code $?, where 124 is too slow"; exit 1; }
test "$(grep -c 'revision 1 is in effect$' out)" = 100000
