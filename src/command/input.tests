// How the command reads a scenario's text, and the names in it.
import server/scenarios { CommandResult, run_command }
import ../main { expect_refusal, expect_report, status, with_tool }

test "a file that was saved on Windows is read, and each amount chooses its desks" with scenarios {
  lines: List<Str> = [
    "\u{feff}# Saved on Windows.",
    "document choir grant 4999.99 at 0m",
    "document library grant 5000 at 0m  # This one needs legal.",
    "document pool permit 100000 at 10m",
    "  send-back by council",
    "  revise to 99999.99 after 1d",
  ]
  report = """
    choir: revision 1 is in effect
      revision 1: grant of 4,999.99
        office   stamp  outcome   since
        author      0m  approved    44m
        clerk      21m  approved    43m
        finance    42m  approved    42m

    library: revision 1 is in effect
      revision 1: grant of 5,000.00
        office   stamp  outcome   since
        author      0m  approved  1h06m
        clerk      21m  approved  1h05m
        legal      42m  approved  1h04m
        finance  1h03m  approved  1h03m

    pool: revision 2 is in effect
      revision 1: permit of 100,000.00
        office    stamp  outcome               since
        author      10m  sent back by council  2h00m
        clerk       31m  sent back by council  1h59m
        planning    52m  sent back by council  1h58m
        finance   1h13m  sent back by council  1h57m
        mayor     1h34m  sent back by council  1h56m
        council       -  sent back by council  1h55m
      revision 2: permit of 99,999.99
        office       stamp  outcome      since
        author    1d02h00m  approved  1d03h28m
        clerk     1d02h21m  approved  1d03h27m
        planning  1d02h42m  approved  1d03h26m
        finance   1d03h03m  approved  1d03h25m
        mayor     1d03h24m  approved  1d03h24m
    """
  with_tool(() => {
    scenarios.write_file("week.txt", lines.map(line => "{line}\r\n").join(""))
    expect run_command("week.txt") == CommandResult { stdout: "{report}\n" }
  })
}

test "a comment ends with its line, even if that's a lone carriage return" with scenarios {
  expect status("# Finance won't have it.\rreject by finance\r") == "a: rejected by finance"
}

test "a scenario may begin with a byte-order mark" with scenarios {
  with_tool(() => {
    run = run_command("--until 0m", input: "\u{feff}document pens purchase 5 at 1h\r\n")
    expect run == CommandResult { stdout: "pens: not submitted\n" }
  })
}

test "a name is a repeat if it's the same as an earlier one in NFC" with scenarios {
  (first, second) = each(
    ("caf\u{e9}", "cafe\u{301}"),
    ("cafe\u{301}", "caf\u{e9}"),
    ("\u{c5}", "\u{212b}"),  // the angstrom sign
    ("q\u{307}\u{323}", "q\u{323}\u{307}"),
    ("\u{d55c}", "\u{1112}\u{1161}\u{11ab}"),
  )
  input = "document {first} purchase 9 at 0m\ndocument {second} purchase 9 at 0m\n"
  expect_refusal(input, "line 2: there's already a document named {second}")
}

test "names that differ in NFC are distinct, and each prints as it was written" with scenarios {
  names: List<Str> = ["van", "Van", "va\u{301}n", "\u{ff56}an", "v\u{430}n"]
  rows = """
      revision 1: purchase of 9.00
        office  stamp  outcome   since
        author     0m  approved    22m
        clerk     21m  approved    21m
    """
  expect_report(
    "",
    names.map(name => "document {name} purchase 9 at 0m\n").join(""),
    names.map(name => "{name}: revision 1 is in effect\n{rows}").join("\n\n"),
  )
}

test "a line that starts with an unknown word is refused, with a list of the known ones"
    with scenarios {
  words = "route, via, document, send-back, reject, revise, withdraw, expires, review, loss, "
    + "repeats, delay, cut, outage, crashes"
  expect_refusal(
    "document van purchase 900 at 0m\n  approve by clerk\n",
    "line 2: a line starts with one of {words}, not approve",
  )
}
