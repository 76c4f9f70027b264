// The minute that a run goes on for after the stations stop.
import server/scenarios { CommandResult }
import ./command { output_of, run_at_site, short_run }

test "orders that are never committed are reported" with scenarios {
  expect output_of("honest --loss 100 {short_run}")
    .contains("still uncommitted 60s after the stations stopped")
}

test "an outage that outlasts the run leaves its order uncommitted" with scenarios {
  site = "\u{feff}order 1s harbor stop\ndeadline harbor 5m\n"  // The byte-order mark is ignored.
  stdout = """
    All four replicas are honest.

    A leads to the end.

      The reports that A held at the end:
        from   ping A   ping B   ping C   ping D     fair  longest wait  for
        A           -  unknown  unknown  unknown  unknown         0.0ms
        B     unknown        -  unknown  unknown  unknown         0.0ms
        C     unknown  unknown        -  unknown  unknown         0.0ms
        D     unknown  unknown  unknown        -  unknown         0.0ms
      The limit is the second-highest fair turnaround: unknown.
      The turnaround is the second-lowest wait: 0.0ms.

    With measured limits: 0 replacements
        station    issued  committed  mean delay  worst delay
        intake          0          0           -            -
        reservoir       0          0           -            -
        hilltop         0          0           -            -
        harbor          1          0           -            -
      1 order was still uncommitted 60s after the stations stopped.
      Late at harbor, with a deadline of 300s: 1 of 1.
        harbor #0 (stop pump), issued at 1.000s, was never committed.

    With only a timeout of 1s: 0 replacements
        station    issued  committed  mean delay  worst delay
        intake          0          0           -            -
        reservoir       0          0           -            -
        hilltop         0          0           -            -
        harbor          1          0           -            -
      1 order was still uncommitted 60s after the stations stopped.
      Late at harbor, with a deadline of 300s: 1 of 1.
        harbor #0 (stop pump), issued at 1.000s, was never committed.

    Committed orders

    """

  expect run_at_site("honest --jitter 0 --cut A 0s 80s --cut B 0s 80s --log", site)
    == CommandResult { exit_code: 4, stdout }
}

test "votes that are on their way at the last commit still replace the leader" with scenarios {
  (_, closing) = output_of("honest --delay 100ms --ceiling 100ms").cut_text(" leads to the end.")
  expect closing is some(rest) and rest.count("voted at") < 3
}

test "a stall of the last order is judged after that order is committed" with scenarios {
  site = "order 10.001s hilltop stop\n"
  stdout = """
    From 2.000s, A holds back its proposals and pongs for 60ms while it leads.

    At 10.117s, B replaces A, with 1 order committed.
      D voted at 10.110s: the turnaround was 69.0ms, and the limit 30.0ms.
      B voted at 10.113s: the turnaround was 69.0ms, and the limit 30.0ms.
      C voted at 10.113s: the turnaround was 69.0ms, and the limit 30.0ms.

      The reports that D held when it voted:
        from  ping A  ping B  ping C  ping D         fair  longest wait  for
        A          -  10.0ms  10.0ms  10.0ms  3600000.0ms         0.0ms
        B     72.5ms       -  10.0ms  10.0ms       40.0ms        69.0ms  hilltop #0 (stop pump)
        C     70.0ms  10.0ms       -  10.0ms       40.0ms        74.0ms  hilltop #0 (stop pump)
        D     77.5ms  10.0ms  10.0ms       -       40.0ms        74.0ms  hilltop #0 (stop pump)
      The limit is the ceiling: 30.0ms. The second-highest fair turnaround is 40.0ms.
      The turnaround is the second-lowest wait: 69.0ms.

    B leads to the end.

    With measured limits and a ceiling of 30ms: 1 replacement
        station    issued  committed  mean delay  worst delay
        intake          0          0           -            -
        reservoir       0          0           -            -
        hilltop         1          1      84.0ms       84.0ms
        harbor          0          0           -            -

    With only a timeout of 1s: 0 replacements
        station    issued  committed  mean delay  worst delay
        intake          0          0           -            -
        reservoir       0          0           -            -
        hilltop         1          1      84.0ms       84.0ms
        harbor          0          0           -            -

    Committed orders
      1. hilltop #0 (stop pump)
      (B replaces A)

    """

  expect run_at_site("stall --hold 60ms --ceiling 30ms --jitter 0 --log", site)
    == CommandResult { stdout }
}

test "a replacement after the last commit changes no delay, and a late order still exits with 4"
    with scenarios {
  site = """
    order 1.001s intake start
    order 3.001s hilltop stop
    deadline hilltop 50ms

    """

  stdout = """
    From 2.000s, A holds back hilltop's orders for 60ms while it leads.

    At 3.118s, B replaces A, with 2 orders committed.
      D voted at 3.110s: the turnaround was 69.0ms, and the limit 40.0ms.
      B voted at 3.112s: the turnaround was 69.0ms, and the limit 40.0ms.
      C voted at 3.112s: the turnaround was 69.0ms, and the limit 40.0ms.

      The reports that D held when it voted:
        from  ping A  ping B  ping C  ping D    fair  longest wait  for
        A          -  10.0ms  10.0ms  10.0ms  40.0ms         0.0ms  hilltop #0 (stop pump)
        B     10.0ms       -  10.0ms  10.0ms  40.0ms        69.0ms  hilltop #0 (stop pump)
        C     10.0ms  10.0ms       -  10.0ms  40.0ms        74.0ms  hilltop #0 (stop pump)
        D     10.0ms  10.0ms  10.0ms       -  40.0ms        74.0ms  hilltop #0 (stop pump)
      The limit is the second-highest fair turnaround: 40.0ms.
      The turnaround is the second-lowest wait: 69.0ms.

    B leads to the end.

    With measured limits: 1 replacement
        station    issued  committed  mean delay  worst delay
        intake          1          1      24.0ms       24.0ms
        reservoir       0          0           -            -
        hilltop         1          1      84.0ms       84.0ms
        harbor          0          0           -            -
      Late at hilltop, with a deadline of 50ms: 1 of 1.
        hilltop #0 (stop pump), issued at 3.001s, took 84.0ms.

    With only a timeout of 1s: 0 replacements
        station    issued  committed  mean delay  worst delay
        intake          1          1      24.0ms       24.0ms
        reservoir       0          0           -            -
        hilltop         1          1      84.0ms       84.0ms
        harbor          0          0           -            -
      Late at hilltop, with a deadline of 50ms: 1 of 1.
        hilltop #0 (stop pump), issued at 3.001s, took 84.0ms.

    Committed orders
      1. intake #0 (start pump)
      2. hilltop #0 (stop pump)
      (B replaces A)

    """

  expect run_at_site("favor --hold 60ms --jitter 0 --duration 1s --log", site)
    == CommandResult { exit_code: 4, stdout }
}

test "a third vote that a cut holds up for twenty seconds still counts" with scenarios {
  site = "order 10.001s harbor stop\n"
  stdout = """
    From 2.000s, A holds back its proposals and pongs for 60ms while it leads.

    At 30.015s, B replaces A, with 1 order committed.
      B voted at 30.010s: the turnaround was 69.0ms, and the limit 30.0ms.
      D voted at 30.010s: the turnaround was 69.0ms, and the limit 30.0ms.
      C voted at 30.012s: the turnaround was 69.0ms, and the limit 30.0ms.

      The reports that B held when it voted:
        from  ping A  ping B  ping C  ping D         fair  longest wait  for
        A          -  10.0ms  10.0ms  10.0ms  3600000.0ms         0.0ms
        B     72.5ms       -  10.0ms  10.0ms       40.0ms        69.0ms  harbor #0 (stop pump)
        C     70.0ms  10.0ms       -  10.0ms       40.0ms        69.0ms  harbor #0 (stop pump)
        D     77.5ms  10.0ms  10.0ms       -       40.0ms        74.0ms  harbor #0 (stop pump)
      The limit is the ceiling: 30.0ms. The second-highest fair turnaround is 40.0ms.
      The turnaround is the second-lowest wait: 69.0ms.

    B leads to the end.

    With measured limits and a ceiling of 30ms: 1 replacement
        station    issued  committed  mean delay  worst delay
        intake          0          0           -            -
        reservoir       0          0           -            -
        hilltop         0          0           -            -
        harbor          1          1      84.0ms       84.0ms

    With only a timeout of 1s: 0 replacements
        station    issued  committed  mean delay  worst delay
        intake          0          0           -            -
        reservoir       0          0           -            -
        hilltop         0          0           -            -
        harbor          1          1      84.0ms       84.0ms

    """

  expect run_at_site("stall --hold 60ms --jitter 0 --ceiling 30ms --cut C 10.1s 30s", site)
    == CommandResult { stdout }
}

test "a framer's last lie is shown, and the leader still stays" with scenarios {
  site = """
    order 10.001s hilltop stop
    deadline hilltop 100ms

    """

  stdout = """
    From 2.000s, D accuses every other leader, invents timings and holds back its votes.

    A leads to the end.

      The reports that C held at the end:
        from  ping A  ping B  ping C  ping D    fair  longest wait  for
        A          -  10.0ms  10.0ms  10.0ms  40.0ms         0.0ms
        B     10.0ms       -  10.0ms  10.0ms  40.0ms         0.0ms
        C     10.0ms  10.0ms       -  10.0ms  40.0ms         4.0ms  hilltop #0 (stop pump)
        D     10.0ms  10.0ms  10.0ms       -   0.0ms   3600000.0ms  hilltop #0 (stop pump)
      The limit is the second-highest fair turnaround: 40.0ms.
      The turnaround is the second-lowest wait: 0.0ms.

    With measured limits: 0 replacements
        station    issued  committed  mean delay  worst delay
        intake          0          0           -            -
        reservoir       0          0           -            -
        hilltop         1          1      24.0ms       24.0ms
        harbor          0          0           -            -
      Late at hilltop, with a deadline of 100ms: 0 of 1.

    With only a timeout of 1s: 0 replacements
        station    issued  committed  mean delay  worst delay
        intake          0          0           -            -
        reservoir       0          0           -            -
        hilltop         1          1      24.0ms       24.0ms
        harbor          0          0           -            -
      Late at hilltop, with a deadline of 100ms: 0 of 1.

    Committed orders
      1. hilltop #0 (stop pump)

    """

  expect run_at_site("frame --jitter 0 --log", site) == CommandResult { stdout }
}
