// What's printed for each fault, and whether the leader keeps its place.
import server/scenarios
import ./command { output_of, short_run }

test "a stall is shown with its votes and measurements, beside a timeout's result" with scenarios {
  output = output_of("stall {short_run}")
  expect output.starts_with("From 0.200s, A holds back its proposals and pongs for 900ms")
  expect output.contains("B replaces A") and output.count("voted at") == 3
  expect output.contains("3600000.0ms") and output.contains("B leads to the end.")
  expect output.contains("With measured limits: 1 replacement\n")
  expect output.contains("With only a timeout of 1s: 0 replacements\n")
}

test "a tighter timeout catches the stall too" with scenarios {
  expect output_of("stall --timeout 500ms {short_run}")
    .contains("timeout of 500ms: 1 replacement\n")
}

test "a delay within the limit is put up with" with scenarios {
  expect output_of("stall --hold 10ms {short_run}")
    .contains("With measured limits: 0 replacements\n")
}

test "favoritism is traced to the neglected station" with scenarios {
  expect output_of("favor --station harbor {short_run}").count("ms  harbor #") >= 3
}

test "the framer's lie is shown, and the leader stays" with scenarios {
  output = output_of("frame {short_run}")
  expect output.starts_with("From 0.200s, D accuses") and output.contains("3600000.0ms")
  expect output.contains("A leads to the end.") and not output.contains("voted")
}

test "a silent replica's last report still counts against the leader" with scenarios {
  later = "--cut C 8s 8.2s"
  expect output_of("frame --cut B 3s 3.2s --cut B 3.4s 9s {later}").contains("B replaces A")
  expect output_of("frame --cut B 3s 9s {later}").count(": 0 replacements") == 2
}

test "a framer that leads doesn't help to remove itself" with scenarios {
  options = "--from 0s --ceiling 5ms --cut C 0s 1h --duration 1s"
  expect output_of("honest {options}").contains("B replaces A")
  expect output_of("frame --faulty A {options}").count(": 0 replacements") == 2
}

test "a fork is given as the reason for a vote" with scenarios {
  expect output_of("fork {short_run}").count("two conflicting proposals") == 3
}
