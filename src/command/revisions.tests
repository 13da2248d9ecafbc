// How a document goes from desk to desk, is revised, and ends.
import server/scenarios { run_command }
import ../main { expect_report, status, with_tool }

test "a revision takes the route for its new amount, and collects every stamp again"
    with scenarios {
  input = """
    document roof purchase 48000 at 0m
      send-back by finance
      revise to 9500 after 1h
    """
  expect_report("", input, """
    roof: revision 2 is in effect
      revision 1: purchase of 48,000.00
        office   stamp  outcome               since
        author      0m  sent back by finance    44m
        clerk      21m  sent back by finance    43m
        finance      -  sent back by finance    42m
        mayor        -  not reached
      revision 2: purchase of 9,500.00
        office   stamp  outcome   since
        author   1h44m  approved  2h28m
        clerk    2h05m  approved  2h27m
        finance  2h26m  approved  2h26m
    """)
}

test "a revision's route may leave out the desk that sent it back" with scenarios {
  input = "document a purchase 100000 at 0m\nsend-back by council\nrevise to 99999.99 after 1h"
  with_tool(() => {
    report = run_command("", input: input).stdout
    expect report.starts_with("a: revision 2 is in effect")
    expect report.cut_text("revision 2:").1 is some(rows) and not rows.contains("council")
  })
}

test "a document that never takes effect says why" with scenarios {
  (lines, expected) = each(
    ("reject by finance", "rejected by finance"),
    ("send-back by clerk", "sent back by clerk"),
    (
      "send-back by clerk\nrevise to 2 after 2h\nwithdraw at 1h",
      "sent back by clerk, and withdrawn",
    ),
    ("withdraw at 0m", "withdrawn at clerk"),
    ("withdraw at 0m\nexpires at 2m", "withdrawn at clerk"),
    ("send-back by clerk\nexpires at 1h\nwithdraw at 2h", "sent back by clerk, and withdrawn"),
  )
  expect status(lines) == "a: {expected}"
}
