// These tests run the real main on a simulated machine.
import server/scenarios { CommandResult, run_command }

fn full_output_of(arguments: Str) -> Text {
  var output = ""
  scenarios.run(main, autostart: false, () => {
    result = run_command(arguments)
    expect result.exit_code == 0 and result.stderr == ""
    output = result.stdout
  })

  output
}

// A short run, to keep the tests quick.
fn output_of(arguments: Str) -> Text { full_output_of("{arguments} --from 200ms --duration 1s") }

test "a stall is shown with its votes and measurements, beside a timeout's result" with scenarios {
  output = output_of("stall")
  expect output.starts_with("From 0.200s, A holds back its proposals and pongs for 900ms")
  expect output.contains("B replaces A") and output.count("voted at") == 3
  expect output.contains("3600000.0ms") and output.contains("B leads to the end.")
  expect output.contains("With measured limits: 1 replacement\n")
  expect output.contains("With only a timeout of 1s: 0 replacements\n")
}

test "a tighter timeout catches the stall too" with scenarios {
  expect output_of("stall --timeout 500ms").contains("timeout of 500ms: 1 replacement\n")
}

test "a delay within the limit is put up with" with scenarios {
  expect output_of("stall --hold 10ms").contains("With measured limits: 0 replacements\n")
}

test "favoritism is traced to the neglected station" with scenarios {
  expect output_of("favor --station harbor").count("ms  harbor #") >= 3
}

test "the framer's lie is shown, and the leader stays" with scenarios {
  output = output_of("frame")
  expect output.starts_with("From 0.200s, D accuses") and output.contains("3600000.0ms")
  expect output.contains("A leads to the end.") and not output.contains("voted")
}

test "a fork is given as the reason for a vote" with scenarios {
  expect output_of("fork").count("two conflicting proposals") == 3
}

test "the options choose who is faulty, distant or cut off" with scenarios {
  expect output_of("crash").contains("B replaces A")
  expect output_of("crash --faulty c").contains("A leads to the end.")
  expect output_of("honest --far A 100ms").contains("B replaces A")
  expect output_of("honest --cut A 200ms 1s --log").contains("  (B replaces A)\n")
}

test "a ceiling is named in the first summary, and leaves the second alone" with scenarios {
  (capped, timed) = output_of("stall --ceiling 1ms").cut_text("With only a timeout")
  expect capped.contains("With measured limits and a ceiling of 1ms: ")
  expect timed is some(summary) and output_of("stall").ends_with(summary)
}

test "a vote that's cast while the ceiling is aside gives the measured limit" with scenarios {
  network = "--delay 300ms --jitter 0 --duration 1s"
  output = full_output_of("stall --from 0s --hold 1h --ceiling 1ms {network}")
  sections = output.split_text("\nAt ").list()
  expect sections[1..=4].all(section => section.contains("The limit is the ceiling: 1.0ms."))
  expect sections[5].count("and the limit 1220.0ms.") == 3
  expect sections[5].contains("The limit is the second-highest fair turnaround: 1220.0ms.")
}

test "orders that are never committed are reported" with scenarios {
  expect output_of("honest --loss 100").contains("still uncommitted 60s after the stations stopped")
}

table Mistake  | arguments: Str              | message: Str {
  name         | "stall --faulty E"          | "--faulty must be A, B, C or D"
  backward_cut | "stall --cut A 2s 1s"       | "--cut has to end after it starts"
  no_interval  | "stall --order-interval 0s" | "--order-interval: has to be more than zero"
  no_ceiling   | "stall --ceiling 0s"        | "--ceiling: has to be more than zero"
}

test "a wrong option is refused" with scenarios {
  mistake = each(Mistake.all)
  scenarios.run(main, autostart: false, () => {
    expect run_command(mistake.arguments)
      == CommandResult { exit_code: 2, stderr: "stallwatch: {mistake.message} (see --help)\n" }
  })
}
