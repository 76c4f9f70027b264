// How the tests in this folder run the real main, on a simulated machine.
import server/scenarios { CommandResult, run_command, write_file }
import /src/main

// Options that keep a test quick.
pub const short_run = "--from 200ms --duration 1s"

// Each file is a name and its contents.
pub fn run(arguments: Str, files: [(Str, Str)] = []) -> CommandResult {
  var result = CommandResult {}
  scenarios.run(main.main, autostart: false, () => {
    for (name, contents) in files { write_file(name, contents) }
    result = run_command(arguments)
  })

  result
}

pub fn run_at_site(arguments: Str, site: Str) -> CommandResult {
  run("{arguments} --site site.txt", [("site.txt", site)])
}

// The output of a run that has to succeed.
pub fn output_of(arguments: Str) -> Text {
  result = run(arguments)
  expect result.exit_code == 0 and result.stderr == ""
  result.stdout
}
