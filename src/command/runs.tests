// Runs the real main on a simulated machine, for the tests in this folder. Each run has a machine
// of its own.
import server/scenarios { CommandResult, run_command, write_file }
import /src/examples
import /src/main

// Runs the command on these rows of lots. They have the required columns, and then `more_columns`.
pub fn check(
  rows: [Str],
  isolation: Str = examples.isolation,
  more_columns: [Str] = [],
  options: Str = "",
) -> CommandResult {
  check_files(examples.lots_file(rows, more_columns), isolation, "lots.csv isolation.csv {options}")
}

// Runs the command with lots.csv and isolation.csv holding just these bytes.
pub fn check_files(
  lots: [u8] = examples.header,
  isolation: [u8] = examples.isolation,
  arguments: Str = "lots.csv isolation.csv",
) -> CommandResult {
  var outcome: CommandResult? = none
  scenarios.run(main.main, autostart: false, () => {
    write_file("lots.csv", lots)
    write_file("isolation.csv", isolation)
    outcome = run_command(arguments)
  })

  outcome else panic("the command was run")
}

// A run that prints this report, and no message.
pub fn reported(exit_code: Int, stdout: Str) -> CommandResult {
  CommandResult { exit_code, stdout }
}

// A run that prints this message, and no report.
pub fn refused(message: Str) -> CommandResult { refused_for_each([message]) }

pub fn refused_for_each(messages: [Str]) -> CommandResult {
  CommandResult { exit_code: 2, stderr: messages.map(message => "seedcheck: {message}\n").join("") }
}
