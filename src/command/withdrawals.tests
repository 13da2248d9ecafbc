// Withdrawals, including those that wait for the author's node.
import server/scenarios { run_command }
import ../main { expect_report, status, with_tool }

test "a minute decides the race between a withdrawal and the final approval" with scenarios {
  input = """
    document early purchase 900 at 0m
      withdraw at 39m
    document late purchase 900 at 0m
      withdraw at 40m
    """
  expect_report("", input, """
    early: withdrawn at finance
      revision 1: purchase of 900.00
        office   stamp  outcome               since
        author      0m  withdrawn at finance    43m
        clerk      21m  withdrawn at finance    42m
        finance      -  withdrawn at finance    41m

    late: revision 1 is in effect (the withdrawal came too late)
      revision 1: purchase of 900.00
        office   stamp  outcome   since
        author      0m  approved    44m
        clerk      21m  approved    43m
        finance    42m  approved    42m
    """)
}

test "a withdrawal catches a folder at a desk that has just come back" with scenarios {
  expect status("outage finance from 30m to 3h\nwithdraw at 1h") == "a: withdrawn at finance"
}

test "the example in README.md prints what it shows" with scenarios {
  input = """
    outage finance from 30m to 3h
    document van purchase 24000 at 0m
      withdraw at 1h
    """
  expect_report("", input, """
    van: withdrawn at finance
      revision 1: purchase of 24,000.00
        office   stamp  outcome               since
        author      0m  withdrawn at finance  3h04m
        clerk      21m  withdrawn at finance  3h03m
        finance      -  withdrawn at finance  3h02m
        mayor        -  not reached
    """)
}

test "a last desk that comes back and decides quickly beats a withdrawal from long before"
    with scenarios {
  // The repeats arrive at 2 and 12 minutes past, and the review fits between them.
  expect status("review finance 5m\noutage finance from 25m to 365d3m\nwithdraw at 1h")
    == "a: revision 1 is in effect (the withdrawal came too late)"
}

test "the author's errands wait through outages that touch" with scenarios {
  input = """
    outage author from 0m to 1h
    outage author from 1h to 2h
    document pens purchase 5 at 0m
      withdraw at 10m
    document ink purchase 5 at 0m
    """
  expect_report("", input, """
    pens: not submitted, and withdrawn

    ink: revision 1 is in effect
      revision 1: purchase of 5.00
        office  stamp  outcome   since
        author  2h00m  approved  2h22m
        clerk   2h21m  approved  2h21m
    """)
}

test "a document that's withdrawn before the author's node could sign it is never submitted"
    with scenarios {
  (faults, seed) = each(("loss 30%", 35), ("crashes 50%", 4))
  input = """
    {faults}
    outage author from 0m to 3h
    document van purchase 120 at 30m
      withdraw at 1h
    """
  expect_report("--seed {seed}", input, "van: not submitted, and withdrawn")
}

test "a folder that was signed before an outage isn't sent again after its withdrawal"
    with scenarios {
  input = """
    loss 30%
    outage clerk from 0m to 2h
    outage author from 30m to 3h
    document van purchase 120 at 10m
      withdraw at 1h
    """
  with_tool(() => {
    expect run_command("--seed 17", input: input).stdout.cut('\n').0 == "van: withdrawn at clerk"
  })
}

test "on coming back, the author's node sends a withdrawal once, and not its folder"
    with scenarios {
  input = """
    outage clerk from 0m to 2h
    outage author from 30m to 3h
    document van purchase 120 at 10m
      withdraw at 1h
    """
  expect_report("--trace", input, """
             0m  clerk     goes down
            10m  author    saves van/1: pledged, waiting
            10m  author    sends van/1 to clerk: folder
            11m  clerk     is down, and misses van/1 from author: folder
            30m  author    goes down
          2h00m  clerk     is up again
          3h00m  author    is up again
          3h00m  author    withdraws van
          3h00m  author    saves van/1: pledged, passing on the withdrawal
          3h00m  author    sends van/1 to clerk: withdrawal
          3h01m  clerk     saves van/1: withdrawn at clerk
          3h01m  clerk     sends van/1 to author: withdrawn at clerk
          3h02m  author    saves van/1: withdrawn at clerk

    van: withdrawn at clerk
      revision 1: purchase of 120.00
        office  stamp  outcome             since
        author    10m  withdrawn at clerk  3h02m
        clerk       -  withdrawn at clerk  3h01m
    """)
}

test "a revision that waited for the author's node isn't signed after a withdrawal" with scenarios {
  input = """
    outage author from 1h to 5h
    document roof contract 8000 at 0m
      send-back by legal
      revise to 7500 after 1h
      withdraw at 2h
    """
  expect_report("", input, """
    roof: sent back by legal, and withdrawn
      revision 1: contract of 8,000.00
        office   stamp  outcome             since
        author      0m  sent back by legal    44m
        clerk      21m  sent back by legal    43m
        legal        -  sent back by legal    42m
        finance      -  not reached
    """)
}

test "a withdrawal in the minute that an outage ends comes after what waited" with scenarios {
  input = """
    outage author from 0m to 3h
    document desks purchase 400 at 20m
    document van purchase 24000 at 30m
      withdraw at 2h59m
    document fence permit 90 at 40m
      withdraw at 3h
    """
  expect_report("", input, """
    desks: revision 1 is in effect
      revision 1: purchase of 400.00
        office  stamp  outcome   since
        author  3h00m  approved  3h22m
        clerk   3h21m  approved  3h21m

    van: not submitted, and withdrawn

    fence: withdrawn at clerk
      revision 1: permit of 90.00
        office    stamp  outcome             since
        author    3h00m  withdrawn at clerk  3h02m
        clerk         -  withdrawn at clerk  3h01m
        planning      -  not reached
    """)
}

test "a withdrawal in the minute that a crash ends has waited" with scenarios {
  input = "crashes 50%\ndocument van purchase 120 at 0m\nwithdraw at 10m"
  expect_report("--trace --seed 5", input, """
             0m  author    goes down
            10m  author    is up again
            10m  author    withdraws van

    van: not submitted, and withdrawn
    """)
}

test "a withdrawal that waited can still come too late" with scenarios {
  input = """
    outage author from 10m to 3h
    document van purchase 900 at 0m
      withdraw at 15m
    """
  expect_report("", input, """
    van: revision 1 is in effect (the withdrawal came too late)
      revision 1: purchase of 900.00
        office   stamp  outcome   since
        author      0m  approved  3h02m
        clerk      21m  approved    43m
        finance    42m  approved    42m
    """)
}

test "the report doesn't show a withdrawal until the author's node has saved it" with scenarios {
  input = """
    outage author from 0m to 3h
    document van purchase 120 at 30m
      withdraw at 1h
    """
  expect_report("--until 2h", input, "van: not submitted")
}
