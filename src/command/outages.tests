// Outages and cuts, and the reviews that they interrupt.
import server/scenarios
import ../main { expect_report }

test "a reminder makes up for an outcome that was lost" with scenarios {
  input = """
    cut clerk finance from 30m to 2h
    document chairs purchase 900 at 0m
      withdraw at 1h
    """
  expect_report("", input, """
    chairs: revision 1 is in effect (the withdrawal came too late)
      revision 1: purchase of 900.00
        office   stamp  outcome   since
        author      0m  approved  2h04m
        clerk      21m  approved  2h03m
        finance    42m  approved    42m
    """)
}

test "a pledged desk is still waiting after a year of silence" with scenarios {
  input = """
    outage finance from 30m to 400d
    document van purchase 20000 at 0m
      withdraw at 1h
    document pens purchase 5 at 365d
    document ink purchase 5 at 365d1m
    """
  expect_report("--until 365d", input, """
    van: undecided
      revision 1: purchase of 20,000.00
        office   stamp  outcome                             since
        author      0m  pledged, passing on the withdrawal  1h00m
        clerk      21m  pledged, passing on the withdrawal  1h01m
        finance      -  in the tray                           22m
        mayor        -  not reached

    pens: undecided
      revision 1: purchase of 5.00
        office       stamp  outcome                since
        author  365d00h00m  pledged, waiting  365d00h00m
        clerk            -  not reached

    ink: not submitted
    """)
}

test "--until shows who's still waiting behind a cut, even past an expiry" with scenarios {
  input = """
    cut finance mayor from 50m to 1d
    review mayor 2h
    document van purchase 24000 at 0m
      withdraw at 1h
    document truck purchase 30000 at 20m
      expires at 90m
    """
  expect_report("--until 2h", input, """
    van: undecided
      revision 1: purchase of 24,000.00
        office   stamp  outcome                             since
        author      0m  pledged, passing on the withdrawal  1h00m
        clerk      21m  pledged, passing on the withdrawal  1h01m
        finance    42m  pledged, passing on the withdrawal  1h02m
        mayor        -  in the tray                           43m

    truck: undecided
      revision 1: purchase of 30,000.00
        office   stamp  outcome           since
        author     20m  pledged, waiting    20m
        clerk      41m  pledged, waiting    41m
        finance  1h02m  pledged, waiting  1h02m
        mayor        -  not reached
    """)
}

test "an outage keeps a stamp, and starts a review again" with scenarios {
  input = """
    outage clerk from 30m to 3h
    outage finance from 30m to 1h
    outage finance from 40m to 2h
    document chairs purchase 900 at 0m
    """
  expect_report("", input, """
    chairs: revision 1 is in effect
      revision 1: purchase of 900.00
        office   stamp  outcome   since
        author      0m  approved  3h03m
        clerk      21m  approved  3h02m
        finance  2h20m  approved  2h20m
    """)
}

test "a long review that an outage interrupts ends when it would have anyway" with scenarios {
  input = """
    review council 14d
    outage council from 14d to 14d1m
    document hall purchase 200000 at 0m
      expires at 21d
    """
  expect_report("", input, """
    hall: revision 1 is in effect
      revision 1: purchase of 200,000.00
        office       stamp  outcome       since
        author          0m  approved  14d01h08m
        clerk          21m  approved  14d01h07m
        finance        42m  approved  14d01h06m
        mayor        1h03m  approved  14d01h05m
        council  14d01h04m  approved  14d01h04m
    """)
}

test "a long review ends no sooner than 20 minutes after its desk is back" with scenarios {
  input = """
    review clerk 2h
    outage clerk from 90m to 3h
    document salt purchase 40 at 0m
    document sand purchase 40 at 85m
    document grit purchase 40 at 5m
      withdraw at 95m
    document rope purchase 40 at 10m
      expires at 3h20m
    """
  expect_report("", input, """
    salt: revision 1 is in effect
      revision 1: purchase of 40.00
        office  stamp  outcome   since
        author     0m  approved  3h21m
        clerk   3h20m  approved  3h20m

    sand: revision 1 is in effect
      revision 1: purchase of 40.00
        office  stamp  outcome   since
        author  1h25m  approved  3h27m
        clerk   3h26m  approved  3h26m

    grit: withdrawn at clerk
      revision 1: purchase of 40.00
        office  stamp  outcome             since
        author     5m  withdrawn at clerk  3h07m
        clerk       -  withdrawn at clerk  3h06m

    rope: expired at clerk
      revision 1: purchase of 40.00
        office  stamp  outcome           since
        author    10m  expired at clerk  3h21m
        clerk       -  expired at clerk  3h20m
    """)
}

test "a short review starts again, and a long one that's overdue takes 20 minutes" with scenarios {
  input = """
    review clerk 5m
    review legal 10h
    outage clerk from 3m to 30m
    outage legal from 8h to 1d
    outage legal from 1d8h to 2d
    document roof contract 8000 at 0m
    """
  expect_report("", input, """
    roof: revision 1 is in effect
      revision 1: contract of 8,000.00
        office      stamp  outcome      since
        author         0m  approved  1d00h44m
        clerk         35m  approved  1d00h43m
        legal    1d00h20m  approved  1d00h42m
        finance  1d00h41m  approved  1d00h41m
    """)
}
