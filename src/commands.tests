// Runs the real main on a simulated machine. A test that calls these needs `with scenarios`.
import server/scenarios { CommandResult }
import ./fixtures
import ./main

// Each of `files` is a path and what it holds.
pub fn with_tool(files: [(Str, [u8])] = [], scene: fn()) {
  scenarios.run(main.main, autostart: false, files: files, scene)
}

// Runs one command on a machine of its own.
pub fn run(arguments: Str, input: Str = "", files: [(Str, [u8])] = []) -> CommandResult {
  var ended = CommandResult {}
  with_tool(files, () => { ended = scenarios.run_command(arguments, input: input) })
  ended
}

// `lines` are those of fixtures.zone_file, and the file that they make is standard input.
pub fn expect_run(arguments: Str, lines: [Text], expected: CommandResult) {
  expect run(arguments.trim(), fixtures.zone_file(lines)) == expected
}
