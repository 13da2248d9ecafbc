#!/bin/sh
# Plays 100,000 of each kind of line that a scenario can repeat. Each run takes a few seconds, and
# would take minutes if a step had to look through all the lines of its kind.
set -eu

# Prints the first lines, and then repeats the others, with @N@ as a count, @FROM@ as a time five
# hours later in each round, and @TO@ as half an hour after that.
repeat() {
  awk -v first="$1" -v repeated="$2" 'BEGIN {
    print first
    count = split(repeated, parts, "@")
    for (i = 0; i < 100000; i++) {
      value["N"] = i; value["FROM"] = i * 300 "m"; value["TO"] = i * 300 + 30 "m"
      for (p = 1; p <= count; p++) printf "%s", (p % 2 ? parts[p] : value[parts[p]])
      print ""
    }
  }'
}

# Plays one or more pairs of first and repeated lines. The report has to have the expected text once
# for each round.
play() {
  name=$1 expected=$2
  shift 2
  while [ $# -gt 0 ]; do
    repeat "$1" "$2"
    shift 2
  done > scenario

  timeout 40 "$PROGRAM" scenario > out || { echo "$name: exit code $? (124 is too slow)"; exit 1; }
  test "$(grep -c "$expected" out)" = 100000 || { echo "$name: the report is wrong"; exit 1; }
}

document='document d@N@ contract 900 at @FROM@'

play revisions '^    author .* sent back by legal' 'document d contract 900 at 0m' \
  'send-back by legal\nrevise to 900 after 1h'
play rejections '^d.*: rejected by legal' '' "$document\nreject by legal"
play withdrawals '^d.*: withdrawn at legal' '' "$document\nwithdraw at @TO@"
play 'withdrawals of unsigned documents' '^d.*: not submitted, and withdrawn' \
  'crashes 50%\noutage author from 0m to 30000d' "$document\nwithdraw at @TO@"
play 'withdrawals of signed documents' '^d.*: withdrawn at clerk' \
  'outage author from 1m to 2h\noutage clerk from 0m to 2h' \
  'document d@N@ contract 900 at 0m\nwithdraw at 1h'
play expiries '^d.*: expired at legal' '' "$document\nexpires at @TO@"
play 'expiries behind an outage' '^d.*: expired at clerk' \
  'outage clerk from 10m to 2h' 'document d@N@ contract 900 at 0m\nexpires at 1h'
play 'expiries of unsigned documents' '^d.*: not submitted, and expired' \
  'crashes 50%\noutage author from 0m to 30000d' "$document\nexpires at @TO@"
play settings 'is in effect$' '' "$document\nreview legal 5m\nloss 1%\ndelay 1m to 2m"
play outages 'is in effect$' '' "$document\noutage clerk from @FROM@ to @TO@"
play 'overlapping outages' 'is in effect$' '' "$document\noutage mayor from 0m to @TO@"
play cuts 'is in effect$' '' "$document\ncut clerk legal from @FROM@ to @TO@"
play 'overlapping cuts' 'is in effect$' '' "$document\ncut clerk mayor from 0m to @TO@"
play kinds '^d.*: rejected by legal' '' 'route k@N@\nvia head\nvia legal from 500' \
  '' 'document d@N@ k@N@ 900 at @FROM@\nreject by legal'
play 'changes of route' '^  revision 1: .*(route of ' \
  'route contract\nvia head' 'route contract at @TO@\nvia legal\nvia head from 500' \
  'route contract at 30000d\nvia audit' 'document d@N@ contract 900 at @TO@\nreject by audit'
play 'rising thresholds' '^d.*: rejected by legal' \
  'route contract\nvia head' 'route contract at @TO@\nvia head\nvia legal from @N@' \
  '' 'document d@N@ contract @N@ at @TO@\nreject by legal'
