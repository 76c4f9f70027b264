// A site's links, and what happens while one is down.
import server/scenarios { CommandResult }
import /src/orders { Station }
import ./command { output_of, run_at_site, short_run }

// Each station's row in the two summaries, without its name.
fn service_rows(output: Str) -> List<List<Str>> {
  rows = output.lines().map(line => line.words().list())
  rows
    .filter(row => row.size == 5 and Station.from_name(row[0]) is not none)
    .map(row => copy row[1..])
}

test "a site's links replace --delay, in both runs" with scenarios {
  site = ["A B", "A C", "A D", "B C", "B D", "C D"].map(pair => "link {pair} 20ms\n").join("")
  expect run_at_site("stall --delay 1s {short_run}", site)
    == CommandResult { stdout: output_of("stall --delay 20ms {short_run}") }
}

test "a link changes over time, and --far applies on top" with scenarios {
  site = """
    link c a 20ms from 5s
    link A C down from 2s
    link A B 8ms
    link B A 12ms from 4s
    order 1.001s hilltop start
    order 3.001s hilltop stop
    order 6.001s hilltop start
    deadline hilltop 30ms

    """

  stdout = """
    All four replicas are honest.

    A leads to the end.

      The reports that A held at the end:
        from  ping A  ping B  ping C  ping D    fair  longest wait  for
        A          -  24.0ms  40.0ms  30.0ms  80.0ms         0.0ms
        B     24.0ms       -  10.0ms  30.0ms  68.0ms         0.0ms
        C     40.0ms  10.0ms       -  30.0ms  80.0ms         0.0ms
        D     30.0ms  30.0ms  30.0ms       -  80.0ms         0.0ms
      The limit is the second-highest fair turnaround: 80.0ms.
      The turnaround is the second-lowest wait: 0.0ms.

    With measured limits: 0 replacements
        station    issued  committed  mean delay  worst delay
        intake          0          0           -            -
        reservoir       0          0           -            -
        hilltop         3          3      46.7ms       57.0ms
        harbor          0          0           -            -
      Late at hilltop, with a deadline of 30ms: 2 of 3.
        hilltop #1 (stop pump), issued at 3.001s, took 57.0ms.
        hilltop #2 (start pump), issued at 6.001s, took 56.0ms.

    With only a timeout of 1s: 0 replacements
        station    issued  committed  mean delay  worst delay
        intake          0          0           -            -
        reservoir       0          0           -            -
        hilltop         3          3      46.7ms       57.0ms
        harbor          0          0           -            -
      Late at hilltop, with a deadline of 30ms: 2 of 3.
        hilltop #1 (stop pump), issued at 3.001s, took 57.0ms.
        hilltop #2 (start pump), issued at 6.001s, took 56.0ms.

    """

  expect run_at_site("honest --jitter 0 --far D 10ms --duration 8s", site)
    == CommandResult { exit_code: 4, stdout }
}

test "a link that's down shelters a crashed leader, and uncommitted orders are shown first"
    with scenarios {
  site = """
    link B C down from 1.5s
    order 1.001s hilltop start
    order 3.001s hilltop stop
    order 4.001s hilltop start
    deadline hilltop 10ms

    """

  stdout = """
    From 2.000s, A does nothing.

    A leads to the end.
      It takes three votes to remove a leader.
      D voted at 3.110s: the turnaround was 96.5ms, and the limit 40.0ms.

      The reports that D held at the end:
        from  ping A  ping B  ping C  ping D    fair  longest wait  for
        A          -  10.0ms  10.0ms  10.0ms  40.0ms         0.0ms
        B     10.0ms       -  10.0ms  10.0ms  40.0ms     66896.5ms  hilltop #1 (stop pump)
        C     10.0ms  10.0ms       -  10.0ms  40.0ms     66904.0ms  hilltop #1 (stop pump)
        D     10.0ms  10.0ms  10.0ms       -  40.0ms     66906.5ms  hilltop #1 (stop pump)
      The limit is the second-highest fair turnaround: 40.0ms.
      The turnaround is the second-lowest wait: 66896.5ms.

    With measured limits: 0 replacements
        station    issued  committed  mean delay  worst delay
        intake          0          0           -            -
        reservoir       0          0           -            -
        hilltop         3          1      24.0ms       24.0ms
        harbor          0          0           -            -
      2 orders were still uncommitted 60s after the stations stopped.
      Late at hilltop, with a deadline of 10ms: 3 of 3.
        hilltop #1 (stop pump), issued at 3.001s, was never committed.
        hilltop #2 (start pump), issued at 4.001s, was never committed.
        hilltop #0 (start pump), issued at 1.001s, took 24.0ms.

    With only a timeout of 1s: 0 replacements
        station    issued  committed  mean delay  worst delay
        intake          0          0           -            -
        reservoir       0          0           -            -
        hilltop         3          1      24.0ms       24.0ms
        harbor          0          0           -            -
      2 orders were still uncommitted 60s after the stations stopped.
      Late at hilltop, with a deadline of 10ms: 3 of 3.
        hilltop #1 (stop pump), issued at 3.001s, was never committed.
        hilltop #2 (start pump), issued at 4.001s, was never committed.
        hilltop #0 (start pump), issued at 1.001s, took 24.0ms.

    """

  expect run_at_site("crash --jitter 0", site) == CommandResult { exit_code: 4, stdout }
}

test "a link that's down shelters a staller, even from a ceiling, until it's back" with scenarios {
  arguments = "stall --ceiling 100ms --duration 4s"
  down = "link B C down from 1s\n"
  expect run_at_site(arguments, down).stdout.contains("ceiling of 100ms: 0 replacements\n")
  expect run_at_site(arguments, down + "link B C 5ms from 3s").stdout
    .contains("ceiling of 100ms: 1 replacement\n")
}

test "a link that's down and a faulty follower don't stop the pumps" with scenarios {
  (arguments, link) = each(("frame", "B C"), ("crash --faulty D", "B C"), ("frame", "A B"))
  result = run_at_site(arguments, "link {link} down from 1s\n")
  expect result.exit_code == 0 and result.stdout.count(": 0 replacements\n") == 2
  rows = service_rows(result.stdout)
  expect rows.map(row => row[1]) == ["111", "102", "99", "102", "111", "102", "99", "102"]
  expect rows.all(row => row[3].trim_suffix("ms").to_float() is some(worst) and worst <= 1000.0)
}

test "orders that are committed round a down link meet their deadline" with scenarios {
  site = """
    link B C down from 1s
    order 1.501s intake start
    order 2.101s intake stop
    order 5.001s intake start
    deadline intake 200ms

    """

  stdout = """
    From 2.000s, D does nothing.

    A leads to the end.

      The reports that A held at the end:
        from  ping A  ping B  ping C  ping D    fair  longest wait  for
        A          -  10.0ms  10.0ms  10.0ms  40.0ms         0.0ms
        B     10.0ms       -  10.0ms  10.0ms  40.0ms         0.0ms
        C     10.0ms  10.0ms       -  10.0ms  40.0ms         0.0ms
        D     10.0ms  10.0ms  10.0ms       -  40.0ms         9.0ms  intake #0 (start pump)
      The limit is the second-highest fair turnaround: 40.0ms.
      The turnaround is the second-lowest wait: 0.0ms.

    With measured limits: 0 replacements
        station    issued  committed  mean delay  worst delay
        intake          3          3      80.7ms      109.0ms
        reservoir       0          0           -            -
        hilltop         0          0           -            -
        harbor          0          0           -            -
      Late at intake, with a deadline of 200ms: 0 of 3.

    With only a timeout of 1s: 0 replacements
        station    issued  committed  mean delay  worst delay
        intake          3          3      80.7ms      109.0ms
        reservoir       0          0           -            -
        hilltop         0          0           -            -
        harbor          0          0           -            -
      Late at intake, with a deadline of 200ms: 0 of 3.

    Committed orders
      1. intake #0 (start pump)
      2. intake #1 (stop pump)
      3. intake #2 (start pump)

    """

  expect run_at_site("crash --faulty d --jitter 0 --duration 6s --log", site)
    == CommandResult { stdout }
}
