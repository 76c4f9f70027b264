// How the options are read, and what's refused.
import server/scenarios { CommandResult }
import ./command { output_of, run, short_run }

test "the options choose who is faulty, distant or cut off" with scenarios {
  expect output_of("crash {short_run}").contains("B replaces A")
  expect output_of("crash --faulty c {short_run}").contains("A leads to the end.")
  expect output_of("honest --far A 100ms {short_run}").contains("B replaces A")
  expect output_of("honest --cut A 200ms 1s --log {short_run}").contains("  (B replaces A)\n")
}

test "other options still repeat: the last value wins, and distances add up" with scenarios {
  expect output_of("stall --seed 7 --seed 2 --far C 5ms --far C 15ms {short_run}")
    == output_of("stall --seed 2 --far C 20ms {short_run}")
}

table Mistake  | arguments: Str              | message: Str {
  name         | "stall --faulty E"          | "--faulty must be A, B, C or D"
  backward_cut | "stall --cut A 2s 1s"       | "--cut has to end after it starts"
  no_interval  | "stall --order-interval 0s" | "--order-interval: has to be more than zero"
  no_ceiling   | "stall --ceiling 0s"        | "--ceiling: has to be more than zero"
}

test "a wrong option is refused" with scenarios {
  mistake = each(Mistake.all)
  expect run(mistake.arguments)
    == CommandResult { exit_code: 2, stderr: "stallwatch: {mistake.message} (see --help)\n" }
}
