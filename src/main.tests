// These helpers run the real main on a simulated machine. The tests that use them are in command/,
// with a file for each subject.
import server/scenarios { CommandResult, run_command }

pub fn with_tool(scene: fn()) { scenarios.run(main, autostart: false, scene) }

pub fn expect_report(arguments: Str, input: Str, expected: Str) {
  with_tool(() => {
    expect run_command(arguments, input: input) == CommandResult { stdout: "{expected}\n" }
  })
}

// The scenario is refused with exit code 1 and this mistake, and nothing else is printed.
pub fn expect_refusal(input: Str, mistake: Str) {
  with_tool(() => {
    expect run_command("", input: input)
      == CommandResult { exit_code: 1, stderr: "approval: {mistake}\n" }
  })
}

// The report's first line, when these lines follow a grant that needs the clerk and finance.
pub fn status(lines: Str) -> Text {
  var first_line = ""
  with_tool(() => {
    first_line = run_command("", input: "document a grant 1 at 0m\n{lines}").stdout.cut('\n').0
  })

  first_line
}

test "each way of failing has its exit code" with scenarios {
  expect_refusal("\nreview clerk", "line 2: expected `review DESK TIME`")
  with_tool(() => {
    expect run_command("x")
      == CommandResult { exit_code: 2, stderr: "approval: \"x\": no such file or folder\n" }
    expect run_command("--until noon").exit_code == 2
    expect run_command("", input: "") == CommandResult {}
  })
}
