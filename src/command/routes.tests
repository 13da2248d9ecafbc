// A town's own routes, their changes, and which desks may object.
import server/scenarios
import ../main { expect_refusal, expect_report }

test "a town's own routes choose the desks" with scenarios {
  input = """
    route purchase
      via head
      via treasurer from 500
      via select-board from 25000
    route hire
      via personnel from 0
      via town-manager
    review treasurer 1h
    document toner purchase 499.99 at 0m
    document desks purchase 500 at 0m
    document librarian hire 52000 at 10m
      reject by town-manager
    """
  expect_report("", input, """
    toner: revision 1 is in effect
      revision 1: purchase of 499.99
        office  stamp  outcome   since
        author     0m  approved    22m
        head      21m  approved    21m

    desks: revision 1 is in effect
      revision 1: purchase of 500.00
        office     stamp  outcome   since
        author        0m  approved  1h24m
        head         21m  approved  1h23m
        treasurer  1h22m  approved  1h22m

    librarian: rejected by town-manager
      revision 1: hire of 52,000.00
        office        stamp  outcome                   since
        author          10m  rejected by town-manager    54m
        personnel       31m  rejected by town-manager    53m
        town-manager      -  rejected by town-manager    52m
    """)
}

test "two routes may visit the same desks in opposite orders" with scenarios {
  input = """
    route contract
      via legal
      via treasurer
    route grant
      via treasurer
      via legal
    outage treasurer from 30m to 2h
    document roof contract 8000 at 0m
    document choir grant 900 at 0m
    document paving contract 30000 at 15m
      withdraw at 1h
    """
  expect_report("", input, """
    roof: revision 1 is in effect
      revision 1: contract of 8,000.00
        office     stamp  outcome   since
        author        0m  approved  2h22m
        legal        21m  approved  2h21m
        treasurer  2h20m  approved  2h20m

    choir: revision 1 is in effect
      revision 1: grant of 900.00
        office     stamp  outcome   since
        author        0m  approved  2h03m
        treasurer    21m  approved  2h02m
        legal        42m  approved    42m

    paving: withdrawn at treasurer
      revision 1: contract of 30,000.00
        office     stamp  outcome                 since
        author       15m  withdrawn at treasurer  2h04m
        legal        36m  withdrawn at treasurer  2h03m
        treasurer      -  withdrawn at treasurer  2h02m
    """)
}

test "a route that lets a cent pass with no desk is refused" with scenarios {
  input = """
    route purchase
      via head
    route grant
      via treasurer from 0.01
      via mayor from 10000
    document toner purchase 80 at 0m
    """
  expect_refusal(input, "line 3: this route lets a small amount pass with no desk")
}

test "a revision that's out keeps its route, and one in the minute of a change gets the new one"
    with scenarios {
  input = """
    route purchase
      via head
      via treasurer from 500
    route purchase at 2h
      via audit from 250
      via head
    outage treasurer from 0m to 5h
    document van purchase 900 at 1h59m
    document mower purchase 900 at 2h
    document ladder purchase 600 at 1h
      withdraw at 3h
    """
  expect_report("", input, """
    van: revision 1 is in effect
      revision 1: purchase of 900.00
        office     stamp  outcome   since
        author     1h59m  approved  5h43m
        head       2h20m  approved  5h42m
        treasurer  5h41m  approved  5h41m

    mower: revision 1 is in effect
      revision 1: purchase of 900.00 (route of 2h00m)
        office  stamp  outcome   since
        author  2h00m  approved  2h44m
        audit   2h21m  approved  2h43m
        head    2h42m  approved  2h42m

    ladder: withdrawn at treasurer
      revision 1: purchase of 600.00
        office     stamp  outcome                 since
        author     1h00m  withdrawn at treasurer  5h04m
        head       1h21m  withdrawn at treasurer  5h03m
        treasurer      -  withdrawn at treasurer  5h02m
    """)
}

test "after a send-back, the next revision gets the route in force" with scenarios {
  input = """
    route purchase
      via head
      via treasurer from 500
    route purchase at 2h
      via audit from 250
      via head
    document van purchase 1200 at 0m
      send-back by treasurer
      revise to 900 after 2h
      send-back by audit
      revise to 249.99 after 10m
    """
  expect_report("", input, """
    van: revision 3 is in effect
      revision 1: purchase of 1,200.00
        office     stamp  outcome                 since
        author        0m  sent back by treasurer    44m
        head         21m  sent back by treasurer    43m
        treasurer      -  sent back by treasurer    42m
      revision 2: purchase of 900.00 (route of 2h00m)
        office  stamp  outcome             since
        author  2h44m  sent back by audit  3h06m
        audit       -  sent back by audit  3h05m
        head        -  not reached
      revision 3: purchase of 249.99 (route of 2h00m)
        office  stamp  outcome   since
        author  3h16m  approved  3h38m
        head    3h37m  approved  3h37m
    """)
}

test "an outage can put off signing until a route that leaves out the objector" with scenarios {
  input = """
    route purchase
      via head
      via treasurer from 500
    route purchase at 2h
      via audit from 250
      via head
    outage author from 1h to 3h
    document van purchase 900 at 1h30m
      send-back by treasurer
      revise to 700 after 10m
    """
  expect_report("", input, """
    van: revision 1 is in effect
      revision 1: purchase of 900.00 (route of 2h00m)
        office  stamp  outcome   since
        author  3h00m  approved  3h44m
        audit   3h21m  approved  3h43m
        head    3h42m  approved  3h42m
    """)
}

test "a crash can put off signing until the next route" with scenarios {
  input = "route a\nvia old\nroute a at 10m\nvia new\ncrashes 50%\ndocument van a 120 at 0m"
  expect_report("--trace --seed 5 --until 10m", input, """
             0m  author    goes down
            10m  author    is up again
            10m  author    saves van/1: pledged, waiting
            10m  author    sends van/1 to new: folder

    van: undecided
      revision 1: a of 120.00 (route of 10m)
        office  stamp  outcome           since
        author    10m  pledged, waiting    10m
        new         -  not reached
    """)
}

test "a desk can't object to an amount for which no route needs it" with scenarios {
  input = """
    route purchase
      via head
      via treasurer from 500
    route purchase at 2h
      via head
      via treasurer from 250
    document toner purchase 249.99 at 0m
      reject by treasurer
    """
  expect_refusal(input, "line 8: treasurer isn't on this revision's route")
}

test "a desk can't object if it was dropped by the document's own time" with scenarios {
  input = """
    route purchase
      via treasurer
    route purchase at 2h
      via head
    document van purchase 900 at {each("2h", "3h")}
      {each("reject", "send-back")} by treasurer
    """
  expect_refusal(input, "line 6: treasurer isn't on this revision's route")
}

test "a desk on the route at the document's own time may object, as may one on a later route"
    with scenarios {
  input = """
    route purchase
      via treasurer
    route purchase at 2h
      via head
    document van purchase 900 at 1h59m
      reject by treasurer
    document mower purchase 900 at 1h
      send-back by treasurer
      revise to 800 after 1h
      reject by treasurer
    document plow purchase 900 at 0m
      reject by head
    """
  expect_report("", input, """
    van: rejected by treasurer
      revision 1: purchase of 900.00
        office     stamp  outcome                since
        author     1h59m  rejected by treasurer  2h21m
        treasurer      -  rejected by treasurer  2h20m

    mower: revision 2 is in effect
      revision 1: purchase of 900.00
        office     stamp  outcome                 since
        author     1h00m  sent back by treasurer  1h22m
        treasurer      -  sent back by treasurer  1h21m
      revision 2: purchase of 800.00 (route of 2h00m)
        office  stamp  outcome   since
        author  2h22m  approved  2h44m
        head    2h43m  approved  2h43m

    plow: revision 1 is in effect
      revision 1: purchase of 900.00
        office     stamp  outcome   since
        author        0m  approved    22m
        treasurer    21m  approved    21m
    """)
}
