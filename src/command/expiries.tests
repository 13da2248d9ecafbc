// Documents that expire.
import server/scenarios { run_command }
import ../history
import ../main { expect_refusal, expect_report, status, with_tool }

test "a folder expires at the desk that holds it" with scenarios {
  input = """
    document van purchase 24000 at 0m
      expires at 50m
    """
  expect_report("", input, """
    van: expired at mayor
      revision 1: purchase of 24,000.00
        office   stamp  outcome           since
        author      0m  expired at mayor    53m
        clerk      21m  expired at mayor    52m
        finance    42m  expired at mayor    51m
        mayor        -  expired at mayor    50m
    """)
}

test "the expiry wins a tie with a review, and leaves an earlier ending alone" with scenarios {
  input = """
    delay 0m to 0m
    document desks purchase 900 at 0m
      expires at 40m
    document chairs purchase 900 at 0m
      expires at 41m
    document piano purchase 900 at 0m
      reject by clerk
      expires at 30m
    """
  expect_report("", input, """
    desks: expired at finance
      revision 1: purchase of 900.00
        office   stamp  outcome             since
        author      0m  expired at finance    40m
        clerk      20m  expired at finance    40m
        finance      -  expired at finance    40m

    chairs: revision 1 is in effect
      revision 1: purchase of 900.00
        office   stamp  outcome   since
        author      0m  approved    40m
        clerk      20m  approved    40m
        finance    40m  approved    40m

    piano: rejected by clerk
      revision 1: purchase of 900.00
        office   stamp  outcome            since
        author      0m  rejected by clerk    20m
        clerk        -  rejected by clerk    20m
        finance      -  not reached
    """)
}

test "a review that an outage started again doesn't outlast the expiry" with scenarios {
  input = """
    outage finance from 30m to 50m
    document van purchase 24000 at 0m
      expires at 1h
    """
  expect_report("", input, """
    van: expired at finance
      revision 1: purchase of 24,000.00
        office   stamp  outcome             since
        author      0m  expired at finance  1h02m
        clerk      21m  expired at finance  1h01m
        finance      -  expired at finance  1h00m
        mayor        -  not reached
    """)
}

test "the expiry wins a tie with a withdrawal" with scenarios {
  input = """
    document mower purchase 900 at 0m
      withdraw at 28m
      expires at 30m
    document plow purchase 900 at 0m
      withdraw at 28m
      expires at 2h
    """
  expect_report("", input, """
    mower: expired at finance
      revision 1: purchase of 900.00
        office   stamp  outcome             since
        author      0m  expired at finance    32m
        clerk      21m  expired at finance    31m
        finance      -  expired at finance    30m

    plow: withdrawn at finance
      revision 1: purchase of 900.00
        office   stamp  outcome               since
        author      0m  withdrawn at finance    32m
        clerk      21m  withdrawn at finance    31m
        finance      -  withdrawn at finance    30m
    """)
}

test "a trace shows the expiry travel back" with scenarios {
  input = """
    route hire
      via head
      via board
    review board 3d
    document librarian hire 52000 at 0m
      expires at 45m
    """
  expect_report("--trace", input, """
             0m  author    saves librarian/1: pledged, waiting
             0m  author    sends librarian/1 to head: folder
             1m  head      saves librarian/1: in the tray
            21m  head      saves librarian/1: pledged, waiting
            21m  head      sends librarian/1 to board: folder
            22m  board     saves librarian/1: in the tray
            45m  board     saves librarian/1: expired at board
            45m  board     sends librarian/1 to head: expired at board
            46m  head      saves librarian/1: expired at board
            46m  head      sends librarian/1 to author: expired at board
            47m  author    saves librarian/1: expired at board

    librarian: expired at board
      revision 1: hire of 52,000.00
        office  stamp  outcome           since
        author     0m  expired at board    47m
        head      21m  expired at board    46m
        board       -  expired at board    45m
    """)
}

test "a folder that isn't in a running desk's tray expires as soon as one has it" with scenarios {
  (lines, row) = each(
    ("expires at 22m", "finance - expired at finance 22m"),
    ("expires at 30m\ncut clerk finance from 0m to 1h", "finance - expired at finance 1h22m"),
    (
      "expires at 30m\ncut clerk finance from 0m to 1h\nwithdraw at 1h",
      "finance - expired at finance 1h02m",
    ),
    ("expires at 30m\noutage finance from 25m to 3d", "finance - expired at finance 3d00h00m"),
    ("expires at 30m\noutage finance from 30m to 31m", "finance - expired at finance 31m"),
  )
  with_tool(() => {
    report = history.unpadded(run_command("", input: "document a grant 1 at 0m\n{lines}").stdout)
    expect report[0] == "a: expired at finance" and report.last() == row
  })
}

test "an expiry doesn't end the wait behind a cut" with scenarios {
  input = """
    cut clerk finance from 30m to 5d
    document desks purchase 900 at 0m
      expires at 50m
    document chairs purchase 900 at 10m
      expires at 2h
    """
  expect_report("", input, """
    desks: revision 1 is in effect
      revision 1: purchase of 900.00
        office   stamp  outcome      since
        author      0m  approved  5d00h24m
        clerk      21m  approved  5d00h23m
        finance    42m  approved       42m

    chairs: expired at finance
      revision 1: purchase of 900.00
        office   stamp  outcome                since
        author     10m  expired at finance  5d00h34m
        clerk      31m  expired at finance  5d00h33m
        finance      -  expired at finance  5d00h32m
    """)
}

test "a missed folder waits an hour though it expires, and an indented setting is for the whole run"
    with scenarios {
  input = """
    outage clerk from 1m to 2m
    review finance 5m
    document salt purchase 120 at 0m
      expires at 1h
    document van purchase 900 at 5m
      expires at 2h
    document roof contract 8000 at 30d
      review finance 3d
    """
  expect_report("", input, """
    salt: expired at clerk
      revision 1: purchase of 120.00
        office  stamp  outcome           since
        author     0m  expired at clerk  1h02m
        clerk       -  expired at clerk  1h01m

    van: expired at finance
      revision 1: purchase of 900.00
        office   stamp  outcome             since
        author      5m  expired at finance  2h02m
        clerk      26m  expired at finance  2h01m
        finance      -  expired at finance  2h00m

    roof: revision 1 is in effect
      revision 1: contract of 8,000.00
        office       stamp  outcome       since
        author   30d00h00m  approved  33d00h46m
        clerk    30d00h21m  approved  33d00h45m
        legal    30d00h42m  approved  33d00h44m
        finance  33d00h43m  approved  33d00h43m
    """)
}

test "an approval stands, even if the other offices only hear of it after the expiry"
    with scenarios {
  expect status("expires at 43m\ncut clerk finance from 30m to 1d") == "a: revision 1 is in effect"
}

test "no revision is signed from the minute of the expiry, and one that's out expires"
    with scenarios {
  input = """
    document roof purchase 900 at 0m
      expires at 1h
      send-back by finance
      revise to 800 after 16m
    document fence purchase 900 at 0m
      send-back by finance
      revise to 800 after 5m
      send-back by clerk
      revise to 700 after 5m
      expires at 1h
    """
  expect_report("", input, """
    roof: sent back by finance, and expired
      revision 1: purchase of 900.00
        office   stamp  outcome               since
        author      0m  sent back by finance    44m
        clerk      21m  sent back by finance    43m
        finance      -  sent back by finance    42m

    fence: expired at clerk
      revision 1: purchase of 900.00
        office   stamp  outcome               since
        author      0m  sent back by finance    44m
        clerk      21m  sent back by finance    43m
        finance      -  sent back by finance    42m
      revision 2: purchase of 800.00
        office   stamp  outcome           since
        author     49m  expired at clerk  1h01m
        clerk        -  expired at clerk  1h00m
        finance      -  not reached
    """)
}

test "a document that expires while the author's node is down is never submitted" with scenarios {
  input = """
    outage author from 0m to 2h
    document salt purchase 40 at 10m
      expires at 1h
    document sand purchase 40 at 10m
      expires at 1h
      withdraw at 90m
    """
  expect_report("", input, """
    salt: not submitted, and expired

    sand: not submitted, and withdrawn
    """)
}

test "a status gains its expiry in that minute, even if nothing happens in it" with scenarios {
  unsigned = "outage author from 0m to 2h\ndocument a grant 1 at 0m\nexpires at 1h\nwithdraw at 90m"
  sent_back = "document a grant 1 at 0m\nsend-back by clerk\nexpires at 4294967295m"
  (input, arguments, expected) = each(
    (unsigned, "--until 59m", "not submitted"),
    (unsigned, "--until 1h", "not submitted, and expired"),
    (unsigned, "--until 119m", "not submitted, and expired"),
    (unsigned, "--until 2h", "not submitted, and withdrawn"),
    (sent_back, "--until 4294967294m", "sent back by clerk"),
    (sent_back, "--until 4294967295m", "sent back by clerk, and expired"),
    (sent_back, "", "sent back by clerk, and expired"),
  )
  with_tool(() => {
    expect run_command(arguments, input: input).stdout.cut('\n').0 == "a: {expected}"
  })
}

test "a document can't expire in the minute that it's submitted" with scenarios {
  expect_refusal(
    "document van purchase 24000 at 1h\n  expires at 60m\n",
    "line 2: a document has to expire later than it's submitted",
  )
}
