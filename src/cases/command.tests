// Runs the real main for the owner's own examples. Each of the other files here has one topic.
import server/scenarios { CommandResult, run_command, write_file }
import /src/main

pub fn expect_report(trades: Str, quotes: Str, expected: Str, options: Str = "--index IDX") {
  expect_result(trades, quotes, options, CommandResult { stdout: expected })
}

pub fn expect_mistake(trades: Str, quotes: Str, message: Str) {
  refusal = CommandResult { exit_code: 1, stderr: "returns: {message}\n" }
  expect_result(trades, quotes, "--index IDX", refusal)
}

fn expect_result(trades: Str, quotes: Str, options: Str, expected: CommandResult) {
  scenarios.run(main.main, autostart: false, () => {
    write_file("ledger.csv", trades)
    write_file("prices.csv", quotes)
    expect run_command("ledger.csv prices.csv {options}") == expected
  })
}
