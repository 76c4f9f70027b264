// How the options are read, and what's refused.
import server/scenarios { CommandResult }
import ./command { output_of, run, short_run }

test "the options choose who is faulty, distant or cut off" with scenarios {
  expect output_of("crash {short_run}").contains("B replaces A")
  expect output_of("crash --faulty c {short_run}").contains("A leads to the end.")
  expect output_of("honest --far A 100ms {short_run}").contains("B replaces A")
  expect output_of("honest --cut A 200ms 1s --log {short_run}").contains("  (B replaces A)\n")
}

test "other options still repeat: the last value wins, and distances add up" with scenarios {
  expect output_of("stall --seed 7 --seed 2 --far C 5ms --far C 15ms {short_run}")
    == output_of("stall --seed 2 --far C 20ms {short_run}")
}

test "a run with loss and repeated options uses the last seed and both distances" with scenarios {
  arguments = "stall --duration 3s --loss 5 --seed 7 --seed 2 --far C 5ms --far C 15ms"
  expect output_of(arguments) == """
    From 2.000s, A holds back its proposals and pongs for 900ms while it leads.

    At 2.269s, B replaces A, with 83 orders committed.
      D voted at 2.234s: the turnaround was 210.0ms, and the limit 157.7ms.
      C voted at 2.235s: the turnaround was 210.0ms, and the limit 157.7ms.
      B voted at 2.240s: the turnaround was 210.0ms, and the limit 157.7ms.

      The reports that D held when it voted:
        from  ping A  ping B  ping C  ping D         fair  longest wait  for
        A          -  14.7ms  70.0ms  14.4ms  3600000.0ms         0.0ms
        B     14.2ms       -  71.8ms  14.1ms       48.5ms       210.0ms  hilltop #23 (stop pump)
        C     73.5ms  68.2ms       -  68.8ms      157.7ms       218.9ms  hilltop #23 (stop pump)
        D     14.4ms  14.5ms  70.0ms       -       49.1ms       221.4ms  hilltop #23 (stop pump)
      The limit is the second-highest fair turnaround: 157.7ms.
      The turnaround is the second-lowest wait: 210.0ms.

    B leads to the end.

    With measured limits: 1 replacement
        station    issued  committed  mean delay  worst delay
        intake         25         25      38.9ms      249.9ms
        reservoir      35         35      44.8ms      221.8ms
        hilltop        32         32      55.1ms      316.3ms
        harbor         31         31      54.8ms      256.6ms

    With only a timeout of 1s: 0 replacements
        station    issued  committed  mean delay  worst delay
        intake         25         25     351.8ms      952.0ms
        reservoir      35         35     318.1ms      939.0ms
        hilltop        32         32     289.9ms      960.6ms
        harbor         31         31     351.1ms      956.4ms

    """
}

table Mistake  | arguments: Str              | message: Str {
  name         | "stall --faulty E"          | "--faulty must be A, B, C or D"
  backward_cut | "stall --cut A 2s 1s"       | "--cut has to end after it starts"
  empty_cut    | "stall --cut A 2s 2s"       | "--cut has to end after it starts"
  no_interval  | "stall --order-interval 0s" | "--order-interval: has to be more than zero"
  no_ceiling   | "stall --ceiling 0s"        | "--ceiling: has to be more than zero"
}

test "a wrong option is refused" with scenarios {
  mistake = each(Mistake.all)
  expect run(mistake.arguments)
    == CommandResult { exit_code: 2, stderr: "stallwatch: {mistake.message} (see --help)\n" }
}
