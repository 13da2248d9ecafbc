// The random faults that a seed chooses, and where a node may crash.
import server/scenarios { run_command }
import ../history
import ../main { expect_report, with_tool }

test "the seed chooses the faults" with scenarios {
  input = "loss 50%\ndelay 1m to 1h\ndocument a grant 100000 at 0m"
  with_tool(() => {
    first = run_command("--seed 7", input: input)
    expect first.stdout.starts_with("a: revision 1 is in effect")
    expect run_command("--seed 7", input: input) == first
    expect run_command("--seed 8", input: input) != first
  })
}

// The network shares its random numbers with the crashes, so a change to those can shift its own.
test "without crashes, a seed keeps its losses and delays from one release to the next"
    with scenarios {
  (ending, seed, last_row) = each(
    ("expires", 1, "clerk 2h25m approved 2h25m"),
    ("expires", 2, "clerk 2h28m approved 2h28m"),
    ("withdraw", 1, "clerk 2h23m approved 2h23m"),
    ("withdraw", 2, "clerk 2h40m approved 2h40m"),
  )
  input = """
    loss 30%
    delay 1m to 30m
    outage author from 0m to 2h
    document salt purchase 40 at 10m
      {ending} at 1h
    document sand purchase 40 at 20m
    """
  with_tool(() => {
    expect history.unpadded(run_command("--seed {seed}", input: input).stdout).last() == last_row
  })
}

test "a seed gives the same trace as ever when the author's node drops two documents"
    with scenarios {
  input = """
    loss 30%
    delay 1m to 30m
    outage author from 0m to 2h
    document salt purchase 40 at 10m
      expires at 1h
    document grit purchase 40 at 15m
      withdraw at 1h
    document sand purchase 900 at 20m
    """
  expect_report("--trace --seed 3", input, """
             0m  author    goes down
          2h00m  author    is up again
          2h00m  author    withdraws grit
          2h00m  author    saves sand/1: pledged, waiting
          2h00m  author    sends sand/1 to clerk: folder
          2h22m  clerk     saves sand/1: in the tray
          2h42m  clerk     saves sand/1: pledged, waiting
          2h42m  clerk     sends sand/1 to finance: folder
          3h00m  author    sends sand/1 to clerk: folder (lost)
          3h03m  finance   saves sand/1: in the tray
          3h23m  finance   saves sand/1: approved
          3h23m  finance   sends sand/1 to clerk: approved
          3h39m  clerk     saves sand/1: approved
          3h39m  clerk     sends sand/1 to author: approved
          4h00m  author    sends sand/1 to clerk: folder (lost)
          4h07m  author    saves sand/1: approved

    salt: not submitted, and expired

    grit: not submitted, and withdrawn

    sand: revision 1 is in effect
      revision 1: purchase of 900.00
        office   stamp  outcome   since
        author   2h00m  approved  4h07m
        clerk    2h42m  approved  3h39m
        finance  3h23m  approved  3h23m
    """)
}

test "a seed gives the same trace as ever when crashes come among the losses" with scenarios {
  input = """
    crashes 20%
    loss 30%
    delay 1m to 30m
    outage author from 0m to 2h
    document salt purchase 40 at 10m
      expires at 1h
    document grit purchase 40 at 15m
      withdraw at 1h
    document sand purchase 900 at 20m
    """
  expect_report("--trace --seed 3", input, """
             0m  author    goes down
          2h00m  author    is up again
          2h00m  author    withdraws grit
          2h00m  author    saves sand/1: pledged, waiting
          2h00m  author    sends sand/1 to clerk: folder
          2h07m  clerk     saves sand/1: in the tray
          2h27m  clerk     goes down
          2h37m  clerk     is up again
          2h57m  clerk     saves sand/1: pledged, waiting
          2h57m  clerk     sends sand/1 to finance: folder
          3h00m  author    sends sand/1 to clerk: folder (lost)
          3h18m  finance   goes down
          3h28m  finance   is up again
          3h57m  clerk     sends sand/1 to finance: folder (lost)
          4h00m  author    sends sand/1 to clerk: folder
          4h57m  clerk     sends sand/1 to finance: folder
          4h59m  finance   saves sand/1: in the tray
          5h00m  author    sends sand/1 to clerk: folder
          5h19m  finance   saves sand/1: approved
          5h19m  finance   goes down
          5h29m  finance   is up again
          5h57m  clerk     sends sand/1 to finance: folder
          6h00m  author    sends sand/1 to clerk: folder
          6h04m  finance   sends sand/1 to clerk: approved
          6h15m  clerk     saves sand/1: approved
          6h15m  clerk     sends sand/1 to author: approved
          6h34m  author    saves sand/1: approved

    salt: not submitted, and expired

    grit: not submitted, and withdrawn

    sand: revision 1 is in effect
      revision 1: purchase of 900.00
        office   stamp  outcome   since
        author   2h00m  approved  6h34m
        clerk    2h57m  approved  6h15m
        finance  5h19m  approved  5h19m
    """)
}

test "a crash can follow the save of a withdrawal that has nothing to chase" with scenarios {
  // The document has long been in effect, or else it was never signed.
  outage = each("", "outage author from 0m to 301d")
  input = """
    crashes 99%
    {outage}
    document van purchase 40 at 0m
      withdraw at 300d
    """
  with_tool(() => {
    var crashes = 0
    for seed in 1..=10 {
      trace = history.unpadded(run_command("--trace --seed {seed}", input: input).stdout)
      at = trace.find_where(line => line.ends_with("author withdraws van")) else panic("it's saved")
      if trace[at + 1].ends_with("author goes down") { crashes += 1 }
    }

    expect crashes >= 9
  })
}

test "the author's node doesn't crash over a document that has expired" with scenarios {
  input = """
    crashes 99%
    outage author from 0m to 2h
    document salt purchase 40 at 10m
      expires at 1h
    """
  expect_report("--trace --seed 2", input, """
             0m  author    goes down
          2h00m  author    is up again

    salt: not submitted, and expired
    """)
}

test "the author's node doesn't crash over a submission that's been withdrawn" with scenarios {
  input = """
    crashes 50%
    outage author from 0m to 2h
    document salt purchase 40 at 10m
      withdraw at 1h
    """
  with_tool(() => {
    // A crash may follow the save of the withdrawal, but then there's nothing more to save.
    for seed in 1..=20 {
      trace = run_command("--trace --seed {seed}", input: input).stdout
      expect trace.cut_text("withdraws salt").1 is some(rest) and rest.count("goes down") <= 1
    }
  })
}

test "documents that have expired don't hold up one that hasn't" with scenarios {
  faults = "crashes 10%\noutage author from 0m to 2h\n"
  expired = List.filled_by(100, id => "document d{id} purchase 40 at 10m\nexpires at 1h\n").join("")
  live = "document sand purchase 40 at 20m\nexpires at 4h\n"
  with_tool(() => {
    for seed in 1..=10 {
      alone = run_command("--seed {seed}", input: faults + live).stdout
      behind = run_command("--seed {seed}", input: faults + expired + live).stdout
      expect alone.starts_with("sand: ") and behind.ends_with(alone)
    }
  })
}
