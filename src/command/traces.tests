// What --trace prints.
import server/scenarios { run_command }
import ../main { expect_report, with_tool }

test "a trace shows each save, message and outage" with scenarios {
  input = """
    outage clerk from 0m to 30m
    cut author clerk from 40m to 41m
    document pens purchase 5 at 0m
      withdraw at 40m
    """
  expect_report("--trace", input, """
             0m  clerk     goes down
             0m  author    saves pens/1: pledged, waiting
             0m  author    sends pens/1 to clerk: folder
             1m  clerk     is down, and misses pens/1 from author: folder
            30m  clerk     is up again
            40m  author    withdraws pens
            40m  author    saves pens/1: pledged, passing on the withdrawal
            40m  author    sends pens/1 to clerk: withdrawal (lost)
            50m  author    sends pens/1 to clerk: withdrawal
            51m  clerk     saves pens/1: withdrawn at clerk
            51m  clerk     sends pens/1 to author: withdrawn at clerk
            52m  author    saves pens/1: withdrawn at clerk

    pens: withdrawn at clerk
      revision 1: purchase of 5.00
        office  stamp  outcome             since
        author     0m  withdrawn at clerk    52m
        clerk       -  withdrawn at clerk    51m
    """)
}

test "a trace marks a message that arrives twice" with scenarios {
  with_tool(() => {
    run = run_command("--trace --until 0m", input: "repeats 100%\ndocument pens purchase 5 at 0m")
    expect run.stdout.lines()[1]
      == "         0m  author    sends pens/1 to clerk: folder (repeated)"
  })
}

test "a trace shows each copy of a repeated folder being answered" with scenarios {
  input = """
    repeats 100%
    cut author clerk from 21m to 22m
    document pens purchase 5 at 0m
    """
  expect_report("--trace", input, """
             0m  author    saves pens/1: pledged, waiting
             0m  author    sends pens/1 to clerk: folder (repeated)
             1m  clerk     saves pens/1: in the tray
            21m  clerk     saves pens/1: approved
            21m  clerk     sends pens/1 to author: approved (lost)
          1h00m  author    sends pens/1 to clerk: folder (repeated)
          1h01m  clerk     sends pens/1 to author: approved (repeated)
          1h01m  clerk     sends pens/1 to author: approved (repeated)
          1h02m  author    saves pens/1: approved

    pens: revision 1 is in effect
      revision 1: purchase of 5.00
        office  stamp  outcome   since
        author     0m  approved  1h02m
        clerk     21m  approved    21m
    """)
}

test "the trace makes room for the longest name, even of a desk that does nothing" with scenarios {
  input = """
    route hire
      via head
      via select-board from 60000
    document intern hire 9000 at 0m
    """
  expect_report("--trace", input, """
             0m  author        saves intern/1: pledged, waiting
             0m  author        sends intern/1 to head: folder
             1m  head          saves intern/1: in the tray
            21m  head          saves intern/1: approved
            21m  head          sends intern/1 to author: approved
            22m  author        saves intern/1: approved

    intern: revision 1 is in effect
      revision 1: hire of 9,000.00
        office  stamp  outcome   since
        author     0m  approved    22m
        head      21m  approved    21m
    """)
}
