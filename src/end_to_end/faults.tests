// What's printed for each fault, and whether the leader keeps its place.
import server/scenarios { CommandResult }
import ./command { output_of, run_at_site, short_run }

test "a stall is shown with its votes and measurements, beside a timeout's result" with scenarios {
  output = output_of("stall {short_run}")
  expect output.starts_with("From 0.200s, A holds back its proposals and pongs for 900ms")
  expect output.contains("B replaces A") and output.count("voted at") == 3
  expect output.contains("3600000.0ms") and output.contains("B leads to the end.")
  expect output.contains("With measured limits: 1 replacement\n")
  expect output.contains("With only a timeout of 1s: 0 replacements\n")
}

test "a tighter timeout catches the stall too" with scenarios {
  expect output_of("stall --timeout 500ms {short_run}")
    .contains("timeout of 500ms: 1 replacement\n")
}

test "a timeout that catches a stall is still slower than the measurements" with scenarios {
  site = """
    order 3.001s hilltop stop
    deadline hilltop 200ms

    """

  stdout = """
    From 2.000s, A holds back its proposals and pongs for 900ms while it leads.

    At 3.118s, B replaces A, with 0 orders committed.
      D voted at 3.110s: the turnaround was 96.5ms, and the limit 40.0ms.
      B voted at 3.112s: the turnaround was 96.5ms, and the limit 40.0ms.
      C voted at 3.112s: the turnaround was 96.5ms, and the limit 40.0ms.

      The reports that D held when it voted:
        from   ping A  ping B  ping C  ping D         fair  longest wait  for
        A           -  10.0ms  10.0ms  10.0ms  3600000.0ms         0.0ms
        B     912.5ms       -  10.0ms  10.0ms       40.0ms        96.5ms  hilltop #0 (stop pump)
        C     910.0ms  10.0ms       -  10.0ms       40.0ms       104.0ms  hilltop #0 (stop pump)
        D     917.5ms  10.0ms  10.0ms       -       40.0ms       106.5ms  hilltop #0 (stop pump)
      The limit is the second-highest fair turnaround: 40.0ms.
      The turnaround is the second-lowest wait: 96.5ms.

    B leads to the end.

    With measured limits: 1 replacement
        station    issued  committed  mean delay  worst delay
        intake          0          0           -            -
        reservoir       0          0           -            -
        hilltop         1          1     146.5ms      146.5ms
        harbor          0          0           -            -
      Late at hilltop, with a deadline of 200ms: 0 of 1.

    With only a timeout of 500ms: 1 replacement
        station    issued  committed  mean delay  worst delay
        intake          0          0           -            -
        reservoir       0          0           -            -
        hilltop         1          1     636.5ms      636.5ms
        harbor          0          0           -            -
      Late at hilltop, with a deadline of 200ms: 1 of 1.
        hilltop #0 (stop pump), issued at 3.001s, took 636.5ms.

    """

  expect run_at_site("stall --jitter 0 --duration 4s --timeout 500ms", site)
    == CommandResult { stdout }
}

test "a delay within the limit is put up with" with scenarios {
  expect output_of("stall --hold 10ms {short_run}")
    .contains("With measured limits: 0 replacements\n")
}

test "favoritism is traced to the neglected station" with scenarios {
  expect output_of("favor --station harbor {short_run}").count("ms  harbor #") >= 3
}

test "neglected orders that reach the leader late are held from when they arrive" with scenarios {
  site = """
    order 3.001s hilltop stop
    order 3.021s hilltop start
    order 3.061s intake start
    deadline hilltop 200ms

    """

  stdout = """
    From 2.000s, A holds back hilltop's orders for 300ms while it leads.

    At 3.118s, B replaces A, with 1 order committed.
      D voted at 3.110s: the turnaround was 96.5ms, and the limit 40.0ms.
      B voted at 3.112s: the turnaround was 96.5ms, and the limit 40.0ms.
      C voted at 3.112s: the turnaround was 96.5ms, and the limit 40.0ms.

      The reports that D held when it voted:
        from  ping A  ping B  ping C  ping D    fair  longest wait  for
        A          -  10.0ms  10.0ms  10.0ms  40.0ms         9.0ms  intake #0 (start pump)
        B     10.0ms       -  10.0ms  10.0ms  40.0ms        96.5ms  hilltop #0 (stop pump)
        C     10.0ms  10.0ms       -  10.0ms  40.0ms       104.0ms  hilltop #0 (stop pump)
        D     10.0ms  10.0ms  10.0ms       -  40.0ms       106.5ms  hilltop #0 (stop pump)
      The limit is the second-highest fair turnaround: 40.0ms.
      The turnaround is the second-lowest wait: 96.5ms.

    B leads to the end.

    With measured limits: 1 replacement
        station    issued  committed  mean delay  worst delay
        intake          1          1      24.0ms       24.0ms
        reservoir       0          0           -            -
        hilltop         2          2     136.5ms      146.5ms
        harbor          0          0           -            -
      Late at hilltop, with a deadline of 200ms: 0 of 2.

    With only a timeout of 1s: 0 replacements
        station    issued  committed  mean delay  worst delay
        intake          1          1      24.0ms       24.0ms
        reservoir       0          0           -            -
        hilltop         2          2     414.0ms      424.0ms
        harbor          0          0           -            -
      Late at hilltop, with a deadline of 200ms: 2 of 2.
        hilltop #0 (stop pump), issued at 3.001s, took 424.0ms.
        hilltop #1 (start pump), issued at 3.021s, took 404.0ms.

    Committed orders
      1. intake #0 (start pump)
      (B replaces A)
      2. hilltop #0 (stop pump)
      3. hilltop #1 (start pump)

    """

  expect run_at_site("favor --jitter 0 --duration 4s --hold 300ms --cut A 3s 3.05s --log", site)
    == CommandResult { stdout }
}

test "a station that's starved under a long timeout is served with measured limits" with scenarios {
  site = """
    order 3.001s hilltop stop
    order 3.021s harbor start
    order 3.501s hilltop start urgent
    deadline hilltop 1s

    """

  stdout = """
    From 2.000s, A holds back hilltop's orders for 86400s while it leads.

    At 3.118s, B replaces A, with 1 order committed.
      D voted at 3.110s: the turnaround was 96.5ms, and the limit 40.0ms.
      B voted at 3.112s: the turnaround was 96.5ms, and the limit 40.0ms.
      C voted at 3.112s: the turnaround was 96.5ms, and the limit 40.0ms.

      The reports that D held when it voted:
        from  ping A  ping B  ping C  ping D    fair  longest wait  for
        A          -  10.0ms  10.0ms  10.0ms  40.0ms         9.0ms  harbor #0 (start pump)
        B     10.0ms       -  10.0ms  10.0ms  40.0ms        96.5ms  hilltop #0 (stop pump)
        C     10.0ms  10.0ms       -  10.0ms  40.0ms       104.0ms  hilltop #0 (stop pump)
        D     10.0ms  10.0ms  10.0ms       -  40.0ms       106.5ms  hilltop #0 (stop pump)
      The limit is the second-highest fair turnaround: 40.0ms.
      The turnaround is the second-lowest wait: 96.5ms.

    B leads to the end.

    With measured limits: 1 replacement
        station    issued  committed  mean delay  worst delay
        intake          0          0           -            -
        reservoir       0          0           -            -
        hilltop         2          2      86.5ms      146.5ms
        harbor          1          1      24.0ms       24.0ms
      Late at hilltop, with a deadline of 1s: 0 of 2.

    With only a timeout of 86400s: 0 replacements
        station    issued  committed  mean delay  worst delay
        intake          0          0           -            -
        reservoir       0          0           -            -
        hilltop         2          0           -            -
        harbor          1          1      24.0ms       24.0ms
      2 orders were still uncommitted 60s after the stations stopped.
      Late at hilltop, with a deadline of 1s: 2 of 2.
        hilltop #0 (stop pump), issued at 3.001s, was never committed.
        hilltop #1 (start pump, urgent), issued at 3.501s, was never committed.

    Committed orders
      1. harbor #0 (start pump)
      (B replaces A)
      2. hilltop #0 (stop pump)
      3. hilltop #1 (start pump, urgent)

    """

  expect run_at_site("favor --jitter 0 --duration 4s --hold 24h --timeout 24h --log", site)
    == CommandResult { stdout }
}

test "the framer's lie is shown, and the leader stays" with scenarios {
  output = output_of("frame {short_run}")
  expect output.starts_with("From 0.200s, D accuses") and output.contains("3600000.0ms")
  expect output.contains("A leads to the end.") and not output.contains("voted")
}

test "a silent replica's last report still counts against the leader" with scenarios {
  later = "--cut C 8s 8.2s"
  expect output_of("frame --cut B 3s 3.2s --cut B 3.4s 9s {later}").contains("B replaces A")
  expect output_of("frame --cut B 3s 9s {later}").count(": 0 replacements") == 2
}

test "a framer that leads doesn't help to remove itself" with scenarios {
  options = "--from 0s --ceiling 5ms --cut C 0s 1h --duration 1s"
  expect output_of("honest {options}").contains("B replaces A")
  expect output_of("frame --faulty A {options}").count(": 0 replacements") == 2
}

test "a fork is given as the reason for a vote" with scenarios {
  expect output_of("fork {short_run}").count("two conflicting proposals") == 3
}

test "a leader that forks is replaced in both runs, however prompt it is" with scenarios {
  site = """
    order 1.001s intake start
    order 3.001s hilltop stop
    order 3.001s harbor stop
    order 3.501s hilltop start

    """

  stdout = """
    From 2.000s, A gives one follower a chain without hilltop's orders while it leads.

    At 3.025s, B replaces A, with 3 orders committed.
      D voted at 3.020s: the leader had signed two conflicting proposals.
      B voted at 3.020s: the leader had signed two conflicting proposals.
      C voted at 3.020s: the leader had signed two conflicting proposals.

      The reports that D held when it voted:
        from  ping A  ping B  ping C  ping D    fair  longest wait  for
        A          -  10.0ms  10.0ms  10.0ms  40.0ms         0.0ms
        B     10.0ms       -  10.0ms  10.0ms  40.0ms         0.0ms
        C     10.0ms  10.0ms       -  10.0ms  40.0ms         4.0ms  hilltop #0 (stop pump)
        D     10.0ms  10.0ms  10.0ms       -  40.0ms         6.5ms  hilltop #0 (stop pump)
      The limit is the second-highest fair turnaround: 40.0ms.
      The turnaround is the second-lowest wait: 0.0ms.

    B leads to the end.

    With measured limits: 1 replacement
        station    issued  committed  mean delay  worst delay
        intake          1          1      24.0ms       24.0ms
        reservoir       0          0           -            -
        hilltop         2          2      25.3ms       26.5ms
        harbor          1          1      24.0ms       24.0ms

    With only a timeout of 1s: 1 replacement
        station    issued  committed  mean delay  worst delay
        intake          1          1      24.0ms       24.0ms
        reservoir       0          0           -            -
        hilltop         2          2      25.3ms       26.5ms
        harbor          1          1      24.0ms       24.0ms

    Committed orders
      1. intake #0 (start pump)
      2. hilltop #0 (stop pump)
      3. harbor #0 (stop pump)
      (B replaces A)
      4. hilltop #1 (start pump)

    """

  expect run_at_site("fork --jitter 0 --duration 4s --log", site) == CommandResult { stdout }
}
