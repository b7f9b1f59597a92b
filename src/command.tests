// Starts the real main on a simulated machine, for the tests that go through the command.
import server/scenarios { CommandResult, run_command }
import ./logs
import ./main

// Inside `steps`, a test may write files and run the command as often as it likes.
pub fn with_tool(steps: fn()) { scenarios.run(main.main, autostart: false, steps) }

// Runs the command once, with a script in the form of logs.tests as its standard input.
pub fn expect_result(options: Str, script: Str, expected: CommandResult) {
  with_tool(() => {
    expect run_command(options, input: logs.json_lines(script)) == expected
  })
}
