// Which orders are counted late, how they're shown, and the exit code.
import server/scenarios { CommandResult }
import /src/main { Kind }
import ./command { output_of, run_at_site, short_run }

test "a deadline only adds its own lines, and may change the exit code" with scenarios {
  kind = each(Kind.all)
  (deadline, exit_code): (Str, u8) = each(("1us", 4), ("1h", 0))
  arguments = "{kind.name} --loss 5 --ceiling 30ms --log {short_run}"
  result = run_at_site(arguments, "deadline harbor {deadline}")
  expect result.exit_code == exit_code and result.stdout.count("Late at harbor") == 2
  others = result.stdout.lines().filter(line => {
    not line.starts_with("  Late at ") and not line.contains(", issued at ")
  })

  expect others == output_of(arguments).lines()
}

test "two control rooms meet their deadlines with measured limits, but not with a timeout"
    with scenarios {
  site = """
    # Two control rooms, 40ms apart.
    link A C 40ms
    link A D 40ms
    link B C 40ms
    link B D 40ms

    order 1.001s intake start
    order 3.001s hilltop stop  # the tank is full
    order 6.001s hilltop start

    deadline hilltop 600ms
    deadline intake 250ms

    """

  stdout = """
    From 2.000s, A holds back its proposals and pongs for 900ms while it leads.

    At 3.348s, B replaces A, with 1 order committed.
      B voted at 3.303s: the turnaround was 204.0ms, and the limit 180.0ms.
      C voted at 3.342s: the turnaround was 261.5ms, and the limit 180.0ms.
      D voted at 3.342s: the turnaround was 261.5ms, and the limit 180.0ms.

      The reports that B held when it voted:
        from   ping A  ping B  ping C  ping D         fair  longest wait  for
        A           -  10.0ms  80.0ms  80.0ms  3600000.0ms         0.0ms
        B     912.5ms       -  80.0ms  80.0ms      180.0ms       261.5ms  hilltop #0 (stop pump)
        C     985.0ms  80.0ms       -  10.0ms      180.0ms       204.0ms  hilltop #0 (stop pump)
        D     982.5ms  80.0ms  10.0ms       -      180.0ms       206.5ms  hilltop #0 (stop pump)
      The limit is the second-highest fair turnaround: 180.0ms.
      The turnaround is the second-lowest wait: 204.0ms.

    B leads to the end.

    With measured limits: 1 replacement
        station    issued  committed  mean delay  worst delay
        intake          1          1      94.0ms       94.0ms
        reservoir       0          0           -            -
        hilltop         2          2     301.5ms      476.5ms
        harbor          0          0           -            -
      Late at intake, with a deadline of 250ms: 0 of 1.
      Late at hilltop, with a deadline of 600ms: 0 of 2.

    With only a timeout of 1s: 0 replacements
        station    issued  committed  mean delay  worst delay
        intake          1          1      94.0ms       94.0ms
        reservoir       0          0           -            -
        hilltop         2          2    1034.0ms     1034.0ms
        harbor          0          0           -            -
      Late at intake, with a deadline of 250ms: 0 of 1.
      Late at hilltop, with a deadline of 600ms: 2 of 2.
        hilltop #0 (stop pump), issued at 3.001s, took 1034.0ms.
        hilltop #1 (start pump), issued at 6.001s, took 1034.0ms.

    Committed orders
      1. intake #0 (start pump)
      (B replaces A)
      2. hilltop #0 (stop pump)
      3. hilltop #1 (start pump)

    """

  expect run_at_site("stall --jitter 0 --log", site) == CommandResult { exit_code: 0, stdout }
}

test "a deadline alone keeps the random orders, and the five slowest are shown" with scenarios {
  site = "deadline hilltop 100ms\n"
  stdout = """
    From 2.000s, A holds back hilltop's orders for 900ms while it leads.

    At 2.119s, B replaces A, with 81 orders committed.
      D voted at 2.112s: the turnaround was 97.3ms, and the limit 48.6ms.
      C voted at 2.114s: the turnaround was 97.3ms, and the limit 48.6ms.
      B voted at 2.115s: the turnaround was 97.3ms, and the limit 48.6ms.

      The reports that D held when it voted:
        from  ping A  ping B  ping C  ping D    fair  longest wait  for
        A          -  13.8ms  14.3ms  14.3ms  48.6ms         9.6ms  intake #20 (start pump)
        B     13.5ms       -  13.6ms  13.0ms  47.1ms        97.3ms  hilltop #18 (start pump)
        C     13.6ms  14.3ms       -  14.3ms  48.6ms       105.0ms  hilltop #18 (start pump)
        D     14.4ms  13.5ms  13.5ms       -  47.1ms       107.5ms  hilltop #18 (start pump)
      The limit is the second-highest fair turnaround: 48.6ms.
      The turnaround is the second-lowest wait: 97.3ms.

    B leads to the end.

    With measured limits: 1 replacement
        station    issued  committed  mean delay  worst delay
        intake        111        111      22.9ms       29.2ms
        reservoir     102        102      24.3ms       35.6ms
        hilltop        99         99      31.4ms      150.8ms
        harbor        102        102      28.1ms       34.8ms
      Late at hilltop, with a deadline of 100ms: 2 of 99.
        hilltop #18 (start pump), issued at 2.000s, took 150.8ms.
        hilltop #19 (stop pump), issued at 2.040s, took 111.2ms.

    With only a timeout of 1s: 0 replacements
        station    issued  committed  mean delay  worst delay
        intake        111        111      23.1ms       29.0ms
        reservoir     102        102      29.2ms       35.6ms
        hilltop        99         99     765.7ms      934.4ms
        harbor        102        102      22.8ms       28.1ms
      Late at hilltop, with a deadline of 100ms: 81 of 99.
        hilltop #55 (stop pump), issued at 5.354s, took 934.4ms.
        hilltop #83 (stop pump), issued at 7.984s, took 934.3ms.
        hilltop #66 (start pump), issued at 6.484s, took 934.3ms.
        hilltop #35 (stop pump), issued at 3.485s, took 934.2ms.
        hilltop #48 (start pump), issued at 4.745s, took 934.1ms.

    """

  expect run_at_site("favor", site) == CommandResult { exit_code: 4, stdout }
}

test "a delay that equals the deadline is on time, and a station with no orders has a line"
    with scenarios {
  site = [
    "order 4.001s harbor stop",
    "order\t2.001s\thilltop\tstop",
    "order 2.001s harbor start",
    "order 2.001s hilltop stop",
    "deadline harbor 24ms",
    "deadline hilltop 23ms",
    "deadline reservoir 1s",
  ].join("\r\n")

  stdout = """
    All four replicas are honest.

    A leads to the end.

      The reports that D held at the end:
        from  ping A  ping B  ping C  ping D    fair  longest wait  for
        A          -  10.0ms  10.0ms  10.0ms  40.0ms         0.0ms
        B     10.0ms       -  10.0ms  10.0ms  40.0ms         0.0ms
        C     10.0ms  10.0ms       -  10.0ms  40.0ms         0.0ms
        D     10.0ms  10.0ms  10.0ms       -  40.0ms         6.5ms  harbor #1 (stop pump)
      The limit is the second-highest fair turnaround: 40.0ms.
      The turnaround is the second-lowest wait: 0.0ms.

    With measured limits: 0 replacements
        station    issued  committed  mean delay  worst delay
        intake          0          0           -            -
        reservoir       0          0           -            -
        hilltop         2          2      24.0ms       24.0ms
        harbor          2          2      24.0ms       24.0ms
      Late at reservoir, with a deadline of 1s: 0 of 0.
      Late at hilltop, with a deadline of 23ms: 2 of 2.
        hilltop #0 (stop pump), issued at 2.001s, took 24.0ms.
        hilltop #1 (stop pump), issued at 2.001s, took 24.0ms.
      Late at harbor, with a deadline of 24ms: 0 of 2.

    With only a timeout of 1s: 0 replacements
        station    issued  committed  mean delay  worst delay
        intake          0          0           -            -
        reservoir       0          0           -            -
        hilltop         2          2      24.0ms       24.0ms
        harbor          2          2      24.0ms       24.0ms
      Late at reservoir, with a deadline of 1s: 0 of 0.
      Late at hilltop, with a deadline of 23ms: 2 of 2.
        hilltop #0 (stop pump), issued at 2.001s, took 24.0ms.
        hilltop #1 (stop pump), issued at 2.001s, took 24.0ms.
      Late at harbor, with a deadline of 24ms: 0 of 2.

    Committed orders
      1. hilltop #0 (stop pump)
      2. hilltop #1 (stop pump)
      3. harbor #0 (start pump)
      4. harbor #1 (stop pump)

    """

  expect run_at_site("honest --jitter 0 --duration 1s --log", site)
    == CommandResult { exit_code: 4, stdout }
}

test "an order that's uncommitted at the end is late, though its deadline is to come"
    with scenarios {
  site = "order 1s harbor stop\ndeadline harbor 5m"
  result = run_at_site("honest --cut A 0s 80s --cut B 0s 80s", site)
  expect result.exit_code == 4 and result.stdout.count("was never committed") == 2
}
