// Runs the real main on one file, on a simulated machine.
import server/scenarios { CommandResult, run_command }
import ./main

fn result_for(source: Str, options: Str) -> CommandResult {
  var result: CommandResult? = none
  scenarios.run(main.main, autostart: false, () => {
    scenarios.write_file("day.json", source)
    result = run_command("day.json {options}")
  })

  result else panic("the command was run")
}

// Checks the exit code, and returns what's printed.
pub fn printed_for(source: Str, options: Str, exit_code: Int) -> Text {
  result = result_for(source, options)
  expect result.exit_code == exit_code
  result.stdout
}

// The command prints nothing but this message, and exits with 2.
pub fn expect_refusal(source: Str, options: Str, message: Str) {
  expect result_for(source, options)
    == CommandResult { exit_code: 2, stderr: "busplan: {message}\n" }
}
