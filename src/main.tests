// These helpers run the real main on a simulated machine. The tests that use them are in command/,
// with a file for each subject.
import server/scenarios { CommandResult, run_command }
import ./history

pub fn with_tool(scene: fn()) { scenarios.run(main, autostart: false, scene) }

pub fn expect_report(arguments: Str, input: Str, expected: Str) {
  with_tool(() => {
    expect run_command(arguments, input: input) == CommandResult { stdout: "{expected}\n" }
  })
}

// The scenario is refused with exit code 1 and this mistake, and nothing else is printed.
pub fn expect_refusal(input: Str, mistake: Str) {
  with_tool(() => {
    expect run_command("", input: input)
      == CommandResult { exit_code: 1, stderr: "approval: {mistake}\n" }
  })
}

// The report's first line, when these lines follow a grant that needs the clerk and finance.
pub fn status(lines: Str) -> Text {
  var first_line = ""
  with_tool(() => {
    first_line = run_command("", input: "document a grant 1 at 0m\n{lines}").stdout.cut('\n').0
  })

  first_line
}

test "a minute decides the race between a withdrawal and the final approval" with scenarios {
  input = """
    document early purchase 900 at 0m
      withdraw at 39m
    document late purchase 900 at 0m
      withdraw at 40m
    """
  expect_report("", input, """
    early: withdrawn at finance
      revision 1: purchase of 900.00
        office   stamp  outcome               since
        author      0m  withdrawn at finance    43m
        clerk      21m  withdrawn at finance    42m
        finance      -  withdrawn at finance    41m

    late: revision 1 is in effect (the withdrawal came too late)
      revision 1: purchase of 900.00
        office   stamp  outcome   since
        author      0m  approved    44m
        clerk      21m  approved    43m
        finance    42m  approved    42m
    """)
}

test "the author's errands wait through outages that touch" with scenarios {
  input = """
    outage author from 0m to 1h
    outage author from 1h to 2h
    document pens purchase 5 at 0m
      withdraw at 10m
    document ink purchase 5 at 0m
    """
  expect_report("", input, """
    pens: not submitted, and withdrawn

    ink: revision 1 is in effect
      revision 1: purchase of 5.00
        office  stamp  outcome   since
        author  2h00m  approved  2h22m
        clerk   2h21m  approved  2h21m
    """)
}

test "a document that's withdrawn before the author's node could sign it is never submitted"
    with scenarios {
  (faults, seed) = each(("loss 30%", 35), ("crashes 50%", 4))
  input = """
    {faults}
    outage author from 0m to 3h
    document van purchase 120 at 30m
      withdraw at 1h
    """
  expect_report("--seed {seed}", input, "van: not submitted, and withdrawn")
}

test "a folder that was signed before an outage isn't sent again after its withdrawal"
    with scenarios {
  input = """
    loss 30%
    outage clerk from 0m to 2h
    outage author from 30m to 3h
    document van purchase 120 at 10m
      withdraw at 1h
    """
  with_tool(() => {
    expect run_command("--seed 17", input: input).stdout.cut('\n').0 == "van: withdrawn at clerk"
  })
}

test "on coming back, the author's node sends a withdrawal once, and not its folder"
    with scenarios {
  input = """
    outage clerk from 0m to 2h
    outage author from 30m to 3h
    document van purchase 120 at 10m
      withdraw at 1h
    """
  expect_report("--trace", input, """
             0m  clerk     goes down
            10m  author    saves van/1: pledged, waiting
            10m  author    sends van/1 to clerk: folder
            11m  clerk     is down, and misses van/1 from author: folder
            30m  author    goes down
          2h00m  clerk     is up again
          3h00m  author    is up again
          3h00m  author    withdraws van
          3h00m  author    saves van/1: pledged, passing on the withdrawal
          3h00m  author    sends van/1 to clerk: withdrawal
          3h01m  clerk     saves van/1: withdrawn at clerk
          3h01m  clerk     sends van/1 to author: withdrawn at clerk
          3h02m  author    saves van/1: withdrawn at clerk

    van: withdrawn at clerk
      revision 1: purchase of 120.00
        office  stamp  outcome             since
        author    10m  withdrawn at clerk  3h02m
        clerk       -  withdrawn at clerk  3h01m
    """)
}

test "a revision that waited for the author's node isn't signed after a withdrawal" with scenarios {
  input = """
    outage author from 1h to 5h
    document roof contract 8000 at 0m
      send-back by legal
      revise to 7500 after 1h
      withdraw at 2h
    """
  expect_report("", input, """
    roof: sent back by legal, and withdrawn
      revision 1: contract of 8,000.00
        office   stamp  outcome             since
        author      0m  sent back by legal    44m
        clerk      21m  sent back by legal    43m
        legal        -  sent back by legal    42m
        finance      -  not reached
    """)
}

test "a withdrawal in the minute that an outage ends comes after what waited" with scenarios {
  input = """
    outage author from 0m to 3h
    document desks purchase 400 at 20m
    document van purchase 24000 at 30m
      withdraw at 2h59m
    document fence permit 90 at 40m
      withdraw at 3h
    """
  expect_report("", input, """
    desks: revision 1 is in effect
      revision 1: purchase of 400.00
        office  stamp  outcome   since
        author  3h00m  approved  3h22m
        clerk   3h21m  approved  3h21m

    van: not submitted, and withdrawn

    fence: withdrawn at clerk
      revision 1: permit of 90.00
        office    stamp  outcome             since
        author    3h00m  withdrawn at clerk  3h02m
        clerk         -  withdrawn at clerk  3h01m
        planning      -  not reached
    """)
}

test "a withdrawal in the minute that a crash ends has waited" with scenarios {
  input = "crashes 50%\ndocument van purchase 120 at 0m\nwithdraw at 10m"
  expect_report("--trace --seed 5", input, """
             0m  author    goes down
            10m  author    is up again
            10m  author    withdraws van

    van: not submitted, and withdrawn
    """)
}

test "a crash can follow the save of a withdrawal that has nothing to chase" with scenarios {
  // The document has long been in effect, or else it was never signed.
  outage = each("", "outage author from 0m to 301d")
  input = """
    crashes 99%
    {outage}
    document van purchase 40 at 0m
      withdraw at 300d
    """
  with_tool(() => {
    var crashes = 0
    for seed in 1..=10 {
      trace = history.unpadded(run_command("--trace --seed {seed}", input: input).stdout)
      at = trace.find_where(line => line.ends_with("author withdraws van")) else panic("it's saved")
      if trace[at + 1].ends_with("author goes down") { crashes += 1 }
    }

    expect crashes >= 9
  })
}

test "a withdrawal that waited can still come too late" with scenarios {
  input = """
    outage author from 10m to 3h
    document van purchase 900 at 0m
      withdraw at 15m
    """
  expect_report("", input, """
    van: revision 1 is in effect (the withdrawal came too late)
      revision 1: purchase of 900.00
        office   stamp  outcome   since
        author      0m  approved  3h02m
        clerk      21m  approved    43m
        finance    42m  approved    42m
    """)
}

test "the report doesn't show a withdrawal until the author's node has saved it" with scenarios {
  input = """
    outage author from 0m to 3h
    document van purchase 120 at 30m
      withdraw at 1h
    """
  expect_report("--until 2h", input, "van: not submitted")
}

test "a withdrawal catches a folder at a desk that has just come back" with scenarios {
  expect status("outage finance from 30m to 3h\nwithdraw at 1h") == "a: withdrawn at finance"
}

test "a last desk that comes back and decides quickly beats a withdrawal from long before"
    with scenarios {
  // The repeats arrive at 2 and 12 minutes past, and the review fits between them.
  expect status("review finance 5m\noutage finance from 25m to 365d3m\nwithdraw at 1h")
    == "a: revision 1 is in effect (the withdrawal came too late)"
}

test "the seed chooses the faults" with scenarios {
  input = "loss 50%\ndelay 1m to 1h\ndocument a grant 100000 at 0m"
  with_tool(() => {
    first = run_command("--seed 7", input: input)
    expect first.stdout.starts_with("a: revision 1 is in effect")
    expect run_command("--seed 7", input: input) == first
    expect run_command("--seed 8", input: input) != first
  })
}

// The network shares its random numbers with the crashes, so a change to those can shift its own.
test "without crashes, a seed keeps its losses and delays from one release to the next"
    with scenarios {
  (ending, seed, last_row) = each(
    ("expires", 1, "clerk 2h25m approved 2h25m"),
    ("expires", 2, "clerk 2h28m approved 2h28m"),
    ("withdraw", 1, "clerk 2h23m approved 2h23m"),
    ("withdraw", 2, "clerk 2h40m approved 2h40m"),
  )
  input = """
    loss 30%
    delay 1m to 30m
    outage author from 0m to 2h
    document salt purchase 40 at 10m
      {ending} at 1h
    document sand purchase 40 at 20m
    """
  with_tool(() => {
    expect history.unpadded(run_command("--seed {seed}", input: input).stdout).last() == last_row
  })
}

test "each way of failing has its exit code" with scenarios {
  expect_refusal("\nreview clerk", "line 2: expected `review DESK TIME`")
  with_tool(() => {
    expect run_command("x")
      == CommandResult { exit_code: 2, stderr: "approval: \"x\": no such file or folder\n" }
    expect run_command("--until noon").exit_code == 2
    expect run_command("", input: "") == CommandResult {}
  })
}

test "a town's own routes choose the desks" with scenarios {
  input = """
    route purchase
      via head
      via treasurer from 500
      via select-board from 25000
    route hire
      via personnel from 0
      via town-manager
    review treasurer 1h
    document toner purchase 499.99 at 0m
    document desks purchase 500 at 0m
    document librarian hire 52000 at 10m
      reject by town-manager
    """
  expect_report("", input, """
    toner: revision 1 is in effect
      revision 1: purchase of 499.99
        office  stamp  outcome   since
        author     0m  approved    22m
        head      21m  approved    21m

    desks: revision 1 is in effect
      revision 1: purchase of 500.00
        office     stamp  outcome   since
        author        0m  approved  1h24m
        head         21m  approved  1h23m
        treasurer  1h22m  approved  1h22m

    librarian: rejected by town-manager
      revision 1: hire of 52,000.00
        office        stamp  outcome                   since
        author          10m  rejected by town-manager    54m
        personnel       31m  rejected by town-manager    53m
        town-manager      -  rejected by town-manager    52m
    """)
}

test "two routes may visit the same desks in opposite orders" with scenarios {
  input = """
    route contract
      via legal
      via treasurer
    route grant
      via treasurer
      via legal
    outage treasurer from 30m to 2h
    document roof contract 8000 at 0m
    document choir grant 900 at 0m
    document paving contract 30000 at 15m
      withdraw at 1h
    """
  expect_report("", input, """
    roof: revision 1 is in effect
      revision 1: contract of 8,000.00
        office     stamp  outcome   since
        author        0m  approved  2h22m
        legal        21m  approved  2h21m
        treasurer  2h20m  approved  2h20m

    choir: revision 1 is in effect
      revision 1: grant of 900.00
        office     stamp  outcome   since
        author        0m  approved  2h03m
        treasurer    21m  approved  2h02m
        legal        42m  approved    42m

    paving: withdrawn at treasurer
      revision 1: contract of 30,000.00
        office     stamp  outcome                 since
        author       15m  withdrawn at treasurer  2h04m
        legal        36m  withdrawn at treasurer  2h03m
        treasurer      -  withdrawn at treasurer  2h02m
    """)
}

test "a route that lets a cent pass with no desk is refused" with scenarios {
  input = """
    route purchase
      via head
    route grant
      via treasurer from 0.01
      via mayor from 10000
    document toner purchase 80 at 0m
    """
  expect_refusal(input, "line 3: this route lets a small amount pass with no desk")
}

test "a revision that's out keeps its route, and one in the minute of a change gets the new one"
    with scenarios {
  input = """
    route purchase
      via head
      via treasurer from 500
    route purchase at 2h
      via audit from 250
      via head
    outage treasurer from 0m to 5h
    document van purchase 900 at 1h59m
    document mower purchase 900 at 2h
    document ladder purchase 600 at 1h
      withdraw at 3h
    """
  expect_report("", input, """
    van: revision 1 is in effect
      revision 1: purchase of 900.00
        office     stamp  outcome   since
        author     1h59m  approved  5h43m
        head       2h20m  approved  5h42m
        treasurer  5h41m  approved  5h41m

    mower: revision 1 is in effect
      revision 1: purchase of 900.00 (route of 2h00m)
        office  stamp  outcome   since
        author  2h00m  approved  2h44m
        audit   2h21m  approved  2h43m
        head    2h42m  approved  2h42m

    ladder: withdrawn at treasurer
      revision 1: purchase of 600.00
        office     stamp  outcome                 since
        author     1h00m  withdrawn at treasurer  5h04m
        head       1h21m  withdrawn at treasurer  5h03m
        treasurer      -  withdrawn at treasurer  5h02m
    """)
}

test "after a send-back, the next revision gets the route in force" with scenarios {
  input = """
    route purchase
      via head
      via treasurer from 500
    route purchase at 2h
      via audit from 250
      via head
    document van purchase 1200 at 0m
      send-back by treasurer
      revise to 900 after 2h
      send-back by audit
      revise to 249.99 after 10m
    """
  expect_report("", input, """
    van: revision 3 is in effect
      revision 1: purchase of 1,200.00
        office     stamp  outcome                 since
        author        0m  sent back by treasurer    44m
        head         21m  sent back by treasurer    43m
        treasurer      -  sent back by treasurer    42m
      revision 2: purchase of 900.00 (route of 2h00m)
        office  stamp  outcome             since
        author  2h44m  sent back by audit  3h06m
        audit       -  sent back by audit  3h05m
        head        -  not reached
      revision 3: purchase of 249.99 (route of 2h00m)
        office  stamp  outcome   since
        author  3h16m  approved  3h38m
        head    3h37m  approved  3h37m
    """)
}

test "an outage can put off signing until a route that leaves out the objector" with scenarios {
  input = """
    route purchase
      via head
      via treasurer from 500
    route purchase at 2h
      via audit from 250
      via head
    outage author from 1h to 3h
    document van purchase 900 at 1h30m
      send-back by treasurer
      revise to 700 after 10m
    """
  expect_report("", input, """
    van: revision 1 is in effect
      revision 1: purchase of 900.00 (route of 2h00m)
        office  stamp  outcome   since
        author  3h00m  approved  3h44m
        audit   3h21m  approved  3h43m
        head    3h42m  approved  3h42m
    """)
}

test "a desk can't object to an amount for which no route needs it" with scenarios {
  input = """
    route purchase
      via head
      via treasurer from 500
    route purchase at 2h
      via head
      via treasurer from 250
    document toner purchase 249.99 at 0m
      reject by treasurer
    """
  expect_refusal(input, "line 8: treasurer isn't on this revision's route")
}

test "a desk can't object if it was dropped by the document's own time" with scenarios {
  input = """
    route purchase
      via treasurer
    route purchase at 2h
      via head
    document van purchase 900 at {each("2h", "3h")}
      {each("reject", "send-back")} by treasurer
    """
  expect_refusal(input, "line 6: treasurer isn't on this revision's route")
}

test "a desk on the route at the document's own time may object, as may one on a later route"
    with scenarios {
  input = """
    route purchase
      via treasurer
    route purchase at 2h
      via head
    document van purchase 900 at 1h59m
      reject by treasurer
    document mower purchase 900 at 1h
      send-back by treasurer
      revise to 800 after 1h
      reject by treasurer
    document plow purchase 900 at 0m
      reject by head
    """
  expect_report("", input, """
    van: rejected by treasurer
      revision 1: purchase of 900.00
        office     stamp  outcome                since
        author     1h59m  rejected by treasurer  2h21m
        treasurer      -  rejected by treasurer  2h20m

    mower: revision 2 is in effect
      revision 1: purchase of 900.00
        office     stamp  outcome                 since
        author     1h00m  sent back by treasurer  1h22m
        treasurer      -  sent back by treasurer  1h21m
      revision 2: purchase of 800.00 (route of 2h00m)
        office  stamp  outcome   since
        author  2h22m  approved  2h44m
        head    2h43m  approved  2h43m

    plow: revision 1 is in effect
      revision 1: purchase of 900.00
        office     stamp  outcome   since
        author        0m  approved    22m
        treasurer    21m  approved    21m
    """)
}

test "a crash can put off signing until the next route" with scenarios {
  input = "route a\nvia old\nroute a at 10m\nvia new\ncrashes 50%\ndocument van a 120 at 0m"
  expect_report("--trace --seed 5 --until 10m", input, """
             0m  author    goes down
            10m  author    is up again
            10m  author    saves van/1: pledged, waiting
            10m  author    sends van/1 to new: folder

    van: undecided
      revision 1: a of 120.00 (route of 10m)
        office  stamp  outcome           since
        author    10m  pledged, waiting    10m
        new         -  not reached
    """)
}

test "a folder expires at the desk that holds it" with scenarios {
  input = """
    document van purchase 24000 at 0m
      expires at 50m
    """
  expect_report("", input, """
    van: expired at mayor
      revision 1: purchase of 24,000.00
        office   stamp  outcome           since
        author      0m  expired at mayor    53m
        clerk      21m  expired at mayor    52m
        finance    42m  expired at mayor    51m
        mayor        -  expired at mayor    50m
    """)
}

test "the expiry wins a tie with a review, and leaves an earlier ending alone" with scenarios {
  input = """
    delay 0m to 0m
    document desks purchase 900 at 0m
      expires at 40m
    document chairs purchase 900 at 0m
      expires at 41m
    document piano purchase 900 at 0m
      reject by clerk
      expires at 30m
    """
  expect_report("", input, """
    desks: expired at finance
      revision 1: purchase of 900.00
        office   stamp  outcome             since
        author      0m  expired at finance    40m
        clerk      20m  expired at finance    40m
        finance      -  expired at finance    40m

    chairs: revision 1 is in effect
      revision 1: purchase of 900.00
        office   stamp  outcome   since
        author      0m  approved    40m
        clerk      20m  approved    40m
        finance    40m  approved    40m

    piano: rejected by clerk
      revision 1: purchase of 900.00
        office   stamp  outcome            since
        author      0m  rejected by clerk    20m
        clerk        -  rejected by clerk    20m
        finance      -  not reached
    """)
}

test "a review that an outage started again doesn't outlast the expiry" with scenarios {
  input = """
    outage finance from 30m to 50m
    document van purchase 24000 at 0m
      expires at 1h
    """
  expect_report("", input, """
    van: expired at finance
      revision 1: purchase of 24,000.00
        office   stamp  outcome             since
        author      0m  expired at finance  1h02m
        clerk      21m  expired at finance  1h01m
        finance      -  expired at finance  1h00m
        mayor        -  not reached
    """)
}

test "the expiry wins a tie with a withdrawal" with scenarios {
  input = """
    document mower purchase 900 at 0m
      withdraw at 28m
      expires at 30m
    document plow purchase 900 at 0m
      withdraw at 28m
      expires at 2h
    """
  expect_report("", input, """
    mower: expired at finance
      revision 1: purchase of 900.00
        office   stamp  outcome             since
        author      0m  expired at finance    32m
        clerk      21m  expired at finance    31m
        finance      -  expired at finance    30m

    plow: withdrawn at finance
      revision 1: purchase of 900.00
        office   stamp  outcome               since
        author      0m  withdrawn at finance    32m
        clerk      21m  withdrawn at finance    31m
        finance      -  withdrawn at finance    30m
    """)
}

test "a trace shows the expiry travel back" with scenarios {
  input = """
    route hire
      via head
      via board
    review board 3d
    document librarian hire 52000 at 0m
      expires at 45m
    """
  expect_report("--trace", input, """
             0m  author    saves librarian/1: pledged, waiting
             0m  author    sends librarian/1 to head: folder
             1m  head      saves librarian/1: in the tray
            21m  head      saves librarian/1: pledged, waiting
            21m  head      sends librarian/1 to board: folder
            22m  board     saves librarian/1: in the tray
            45m  board     saves librarian/1: expired at board
            45m  board     sends librarian/1 to head: expired at board
            46m  head      saves librarian/1: expired at board
            46m  head      sends librarian/1 to author: expired at board
            47m  author    saves librarian/1: expired at board

    librarian: expired at board
      revision 1: hire of 52,000.00
        office  stamp  outcome           since
        author     0m  expired at board    47m
        head      21m  expired at board    46m
        board       -  expired at board    45m
    """)
}

test "a folder that isn't in a running desk's tray expires as soon as one has it" with scenarios {
  (lines, row) = each(
    ("expires at 22m", "finance - expired at finance 22m"),
    ("expires at 30m\ncut clerk finance from 0m to 1h", "finance - expired at finance 1h22m"),
    (
      "expires at 30m\ncut clerk finance from 0m to 1h\nwithdraw at 1h",
      "finance - expired at finance 1h02m",
    ),
    ("expires at 30m\noutage finance from 25m to 3d", "finance - expired at finance 3d00h00m"),
    ("expires at 30m\noutage finance from 30m to 31m", "finance - expired at finance 31m"),
  )
  with_tool(() => {
    report = history.unpadded(run_command("", input: "document a grant 1 at 0m\n{lines}").stdout)
    expect report[0] == "a: expired at finance" and report.last() == row
  })
}

test "an approval stands, even if the other offices only hear of it after the expiry"
    with scenarios {
  expect status("expires at 43m\ncut clerk finance from 30m to 1d") == "a: revision 1 is in effect"
}

test "no revision is signed from the minute of the expiry, and one that's out expires"
    with scenarios {
  input = """
    document roof purchase 900 at 0m
      expires at 1h
      send-back by finance
      revise to 800 after 16m
    document fence purchase 900 at 0m
      send-back by finance
      revise to 800 after 5m
      send-back by clerk
      revise to 700 after 5m
      expires at 1h
    """
  expect_report("", input, """
    roof: sent back by finance, and expired
      revision 1: purchase of 900.00
        office   stamp  outcome               since
        author      0m  sent back by finance    44m
        clerk      21m  sent back by finance    43m
        finance      -  sent back by finance    42m

    fence: expired at clerk
      revision 1: purchase of 900.00
        office   stamp  outcome               since
        author      0m  sent back by finance    44m
        clerk      21m  sent back by finance    43m
        finance      -  sent back by finance    42m
      revision 2: purchase of 800.00
        office   stamp  outcome           since
        author     49m  expired at clerk  1h01m
        clerk        -  expired at clerk  1h00m
        finance      -  not reached
    """)
}

test "a document that expires while the author's node is down is never submitted" with scenarios {
  input = """
    outage author from 0m to 2h
    document salt purchase 40 at 10m
      expires at 1h
    document sand purchase 40 at 10m
      expires at 1h
      withdraw at 90m
    """
  expect_report("", input, """
    salt: not submitted, and expired

    sand: not submitted, and withdrawn
    """)
}

test "the author's node doesn't crash over a document that has expired" with scenarios {
  input = """
    crashes 99%
    outage author from 0m to 2h
    document salt purchase 40 at 10m
      expires at 1h
    """
  expect_report("--trace --seed 2", input, """
             0m  author    goes down
          2h00m  author    is up again

    salt: not submitted, and expired
    """)
}

test "the author's node doesn't crash over a submission that's been withdrawn" with scenarios {
  input = """
    crashes 50%
    outage author from 0m to 2h
    document salt purchase 40 at 10m
      withdraw at 1h
    """
  with_tool(() => {
    // A crash may follow the save of the withdrawal, but then there's nothing more to save.
    for seed in 1..=20 {
      trace = run_command("--trace --seed {seed}", input: input).stdout
      expect trace.cut_text("withdraws salt").1 is some(rest) and rest.count("goes down") <= 1
    }
  })
}

test "documents that have expired don't hold up one that hasn't" with scenarios {
  faults = "crashes 10%\noutage author from 0m to 2h\n"
  expired = List.filled_by(100, id => "document d{id} purchase 40 at 10m\nexpires at 1h\n").join("")
  live = "document sand purchase 40 at 20m\nexpires at 4h\n"
  with_tool(() => {
    for seed in 1..=10 {
      alone = run_command("--seed {seed}", input: faults + live).stdout
      behind = run_command("--seed {seed}", input: faults + expired + live).stdout
      expect alone.starts_with("sand: ") and behind.ends_with(alone)
    }
  })
}

test "a status gains its expiry in that minute, even if nothing happens in it" with scenarios {
  unsigned = "outage author from 0m to 2h\ndocument a grant 1 at 0m\nexpires at 1h\nwithdraw at 90m"
  sent_back = "document a grant 1 at 0m\nsend-back by clerk\nexpires at 4294967295m"
  (input, arguments, expected) = each(
    (unsigned, "--until 59m", "not submitted"),
    (unsigned, "--until 1h", "not submitted, and expired"),
    (unsigned, "--until 119m", "not submitted, and expired"),
    (unsigned, "--until 2h", "not submitted, and withdrawn"),
    (sent_back, "--until 4294967294m", "sent back by clerk"),
    (sent_back, "--until 4294967295m", "sent back by clerk, and expired"),
    (sent_back, "", "sent back by clerk, and expired"),
  )
  with_tool(() => {
    expect run_command(arguments, input: input).stdout.cut('\n').0 == "a: {expected}"
  })
}

test "a document can't expire in the minute that it's submitted" with scenarios {
  expect_refusal(
    "document van purchase 24000 at 1h\n  expires at 60m\n",
    "line 2: a document has to expire later than it's submitted",
  )
}

test "an expiry doesn't end the wait behind a cut" with scenarios {
  input = """
    cut clerk finance from 30m to 5d
    document desks purchase 900 at 0m
      expires at 50m
    document chairs purchase 900 at 10m
      expires at 2h
    """
  expect_report("", input, """
    desks: revision 1 is in effect
      revision 1: purchase of 900.00
        office   stamp  outcome      since
        author      0m  approved  5d00h24m
        clerk      21m  approved  5d00h23m
        finance    42m  approved       42m

    chairs: expired at finance
      revision 1: purchase of 900.00
        office   stamp  outcome                since
        author     10m  expired at finance  5d00h34m
        clerk      31m  expired at finance  5d00h33m
        finance      -  expired at finance  5d00h32m
    """)
}

test "a missed folder waits an hour though it expires, and an indented setting is for the whole run"
    with scenarios {
  input = """
    outage clerk from 1m to 2m
    review finance 5m
    document salt purchase 120 at 0m
      expires at 1h
    document van purchase 900 at 5m
      expires at 2h
    document roof contract 8000 at 30d
      review finance 3d
    """
  expect_report("", input, """
    salt: expired at clerk
      revision 1: purchase of 120.00
        office  stamp  outcome           since
        author     0m  expired at clerk  1h02m
        clerk       -  expired at clerk  1h01m

    van: expired at finance
      revision 1: purchase of 900.00
        office   stamp  outcome             since
        author      5m  expired at finance  2h02m
        clerk      26m  expired at finance  2h01m
        finance      -  expired at finance  2h00m

    roof: revision 1 is in effect
      revision 1: contract of 8,000.00
        office       stamp  outcome       since
        author   30d00h00m  approved  33d00h46m
        clerk    30d00h21m  approved  33d00h45m
        legal    30d00h42m  approved  33d00h44m
        finance  33d00h43m  approved  33d00h43m
    """)
}

test "a seed gives the same trace as ever when the author's node drops two documents"
    with scenarios {
  input = """
    loss 30%
    delay 1m to 30m
    outage author from 0m to 2h
    document salt purchase 40 at 10m
      expires at 1h
    document grit purchase 40 at 15m
      withdraw at 1h
    document sand purchase 900 at 20m
    """
  expect_report("--trace --seed 3", input, """
             0m  author    goes down
          2h00m  author    is up again
          2h00m  author    withdraws grit
          2h00m  author    saves sand/1: pledged, waiting
          2h00m  author    sends sand/1 to clerk: folder
          2h22m  clerk     saves sand/1: in the tray
          2h42m  clerk     saves sand/1: pledged, waiting
          2h42m  clerk     sends sand/1 to finance: folder
          3h00m  author    sends sand/1 to clerk: folder (lost)
          3h03m  finance   saves sand/1: in the tray
          3h23m  finance   saves sand/1: approved
          3h23m  finance   sends sand/1 to clerk: approved
          3h39m  clerk     saves sand/1: approved
          3h39m  clerk     sends sand/1 to author: approved
          4h00m  author    sends sand/1 to clerk: folder (lost)
          4h07m  author    saves sand/1: approved

    salt: not submitted, and expired

    grit: not submitted, and withdrawn

    sand: revision 1 is in effect
      revision 1: purchase of 900.00
        office   stamp  outcome   since
        author   2h00m  approved  4h07m
        clerk    2h42m  approved  3h39m
        finance  3h23m  approved  3h23m
    """)
}

test "a seed gives the same trace as ever when crashes come among the losses" with scenarios {
  input = """
    crashes 20%
    loss 30%
    delay 1m to 30m
    outage author from 0m to 2h
    document salt purchase 40 at 10m
      expires at 1h
    document grit purchase 40 at 15m
      withdraw at 1h
    document sand purchase 900 at 20m
    """
  expect_report("--trace --seed 3", input, """
             0m  author    goes down
          2h00m  author    is up again
          2h00m  author    withdraws grit
          2h00m  author    saves sand/1: pledged, waiting
          2h00m  author    sends sand/1 to clerk: folder
          2h07m  clerk     saves sand/1: in the tray
          2h27m  clerk     goes down
          2h37m  clerk     is up again
          2h57m  clerk     saves sand/1: pledged, waiting
          2h57m  clerk     sends sand/1 to finance: folder
          3h00m  author    sends sand/1 to clerk: folder (lost)
          3h18m  finance   goes down
          3h28m  finance   is up again
          3h57m  clerk     sends sand/1 to finance: folder (lost)
          4h00m  author    sends sand/1 to clerk: folder
          4h57m  clerk     sends sand/1 to finance: folder
          4h59m  finance   saves sand/1: in the tray
          5h00m  author    sends sand/1 to clerk: folder
          5h19m  finance   saves sand/1: approved
          5h19m  finance   goes down
          5h29m  finance   is up again
          5h57m  clerk     sends sand/1 to finance: folder
          6h00m  author    sends sand/1 to clerk: folder
          6h04m  finance   sends sand/1 to clerk: approved
          6h15m  clerk     saves sand/1: approved
          6h15m  clerk     sends sand/1 to author: approved
          6h34m  author    saves sand/1: approved

    salt: not submitted, and expired

    grit: not submitted, and withdrawn

    sand: revision 1 is in effect
      revision 1: purchase of 900.00
        office   stamp  outcome   since
        author   2h00m  approved  6h34m
        clerk    2h57m  approved  6h15m
        finance  5h19m  approved  5h19m
    """)
}
