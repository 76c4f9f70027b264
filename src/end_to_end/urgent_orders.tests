// Where an urgent order goes in its batch, and where its mark is shown.
import server/scenarios { CommandResult }
import ./command { run_at_site }

test "harbor's urgent stop goes before the orders that are proposed with it" with scenarios {
  site = """
    order 1.001s intake start
    order 1.001s reservoir start
    order 1.001s hilltop start
    order 1.001s harbor stop urgent  # the tank is about to overflow

    """

  stdout = """
    All four replicas are honest.

    A leads to the end.

      The reports that A held at the end:
        from  ping A  ping B  ping C  ping D    fair  longest wait  for
        A          -  10.0ms  10.0ms  10.0ms  40.0ms         0.0ms
        B     10.0ms       -  10.0ms  10.0ms  40.0ms         0.0ms
        C     10.0ms  10.0ms       -  10.0ms  40.0ms         0.0ms
        D     10.0ms  10.0ms  10.0ms       -  40.0ms         0.0ms
      The limit is the second-highest fair turnaround: 40.0ms.
      The turnaround is the second-lowest wait: 0.0ms.

    With measured limits: 0 replacements
        station    issued  committed  mean delay  worst delay
        intake          1          1      24.0ms       24.0ms
        reservoir       1          1      24.0ms       24.0ms
        hilltop         1          1      24.0ms       24.0ms
        harbor          1          1      24.0ms       24.0ms

    With only a timeout of 1s: 0 replacements
        station    issued  committed  mean delay  worst delay
        intake          1          1      24.0ms       24.0ms
        reservoir       1          1      24.0ms       24.0ms
        hilltop         1          1      24.0ms       24.0ms
        harbor          1          1      24.0ms       24.0ms

    Committed orders
      1. harbor #0 (stop pump, urgent)
      2. intake #0 (start pump)
      3. reservoir #0 (start pump)
      4. hilltop #0 (start pump)

    """

  expect run_at_site("honest --duration 2s --jitter 0 --log", site) == CommandResult { stdout }
}

test "an urgent start goes before ordinary stops" with scenarios {
  site = """
    order 1.001s intake stop
    order 1.001s reservoir stop
    order 1.001s harbor start urgent

    """

  stdout = """
    All four replicas are honest.

    A leads to the end.

      The reports that A held at the end:
        from  ping A  ping B  ping C  ping D    fair  longest wait  for
        A          -  10.0ms  10.0ms  10.0ms  40.0ms         0.0ms
        B     10.0ms       -  10.0ms  10.0ms  40.0ms         0.0ms
        C     10.0ms  10.0ms       -  10.0ms  40.0ms         0.0ms
        D     10.0ms  10.0ms  10.0ms       -  40.0ms         0.0ms
      The limit is the second-highest fair turnaround: 40.0ms.
      The turnaround is the second-lowest wait: 0.0ms.

    With measured limits: 0 replacements
        station    issued  committed  mean delay  worst delay
        intake          1          1      24.0ms       24.0ms
        reservoir       1          1      24.0ms       24.0ms
        hilltop         0          0           -            -
        harbor          1          1      24.0ms       24.0ms

    With only a timeout of 1s: 0 replacements
        station    issued  committed  mean delay  worst delay
        intake          1          1      24.0ms       24.0ms
        reservoir       1          1      24.0ms       24.0ms
        hilltop         0          0           -            -
        harbor          1          1      24.0ms       24.0ms

    Committed orders
      1. harbor #0 (start pump, urgent)
      2. intake #0 (stop pump)
      3. reservoir #0 (stop pump)

    """

  expect run_at_site("honest --duration 2s --jitter 0 --log", site) == CommandResult { stdout }
}

test "the urgent orders go station by station, and so do the rest" with scenarios {
  site = """
    order 1.001s harbor stop urgent
    order 1.002s intake start
    order 1.003s reservoir stop\turgent\r
    order 1.003s hilltop start
    order 1.004s intake stop
    order 1.004s harbor stop urgent

    """

  stdout = """
    All four replicas are honest.

    A leads to the end.

      The reports that A held at the end:
        from  ping A  ping B  ping C  ping D    fair  longest wait  for
        A          -  10.0ms  10.0ms  10.0ms  40.0ms         0.0ms
        B     10.0ms       -  10.0ms  10.0ms  40.0ms         0.0ms
        C     10.0ms  10.0ms       -  10.0ms  40.0ms         0.0ms
        D     10.0ms  10.0ms  10.0ms       -  40.0ms         0.0ms
      The limit is the second-highest fair turnaround: 40.0ms.
      The turnaround is the second-lowest wait: 0.0ms.

    With measured limits: 0 replacements
        station    issued  committed  mean delay  worst delay
        intake          2          2      22.0ms       23.0ms
        reservoir       1          1      22.0ms       22.0ms
        hilltop         1          1      22.0ms       22.0ms
        harbor          2          2      22.5ms       24.0ms

    With only a timeout of 1s: 0 replacements
        station    issued  committed  mean delay  worst delay
        intake          2          2      22.0ms       23.0ms
        reservoir       1          1      22.0ms       22.0ms
        hilltop         1          1      22.0ms       22.0ms
        harbor          2          2      22.5ms       24.0ms

    Committed orders
      1. reservoir #0 (stop pump, urgent)
      2. harbor #0 (stop pump, urgent)
      3. harbor #1 (stop pump, urgent)
      4. intake #0 (start pump)
      5. intake #1 (stop pump)
      6. hilltop #0 (start pump)

    """

  expect run_at_site("honest --duration 2s --jitter 0 --log", site) == CommandResult { stdout }
}

test "an urgent stop takes its station's earlier start along, and never passes it" with scenarios {
  site = """
    order 1.001s intake start
    order 1.002s harbor start
    order 1.003s harbor stop urgent
    order 1.004s harbor stop

    """

  result = run_at_site("honest --duration 2s --jitter 0 --log", site)
  expect result.exit_code == 0 and result.stdout.ends_with("""
    Committed orders
      1. harbor #0 (start pump)
      2. harbor #1 (stop pump, urgent)
      3. intake #0 (start pump)
      4. harbor #2 (stop pump)

    """)
}

test "an order that's taken along goes before a later station's urgent one" with scenarios {
  site = """
    order 1.001s intake start
    order 1.001s hilltop start
    order 1.001s hilltop stop urgent
    order 1.001s harbor stop urgent

    """

  stdout = """
    All four replicas are honest.

    A leads to the end.

      The reports that A held at the end:
        from  ping A  ping B  ping C  ping D    fair  longest wait  for
        A          -  10.0ms  10.0ms  10.0ms  40.0ms         0.0ms
        B     10.0ms       -  10.0ms  10.0ms  40.0ms         0.0ms
        C     10.0ms  10.0ms       -  10.0ms  40.0ms         0.0ms
        D     10.0ms  10.0ms  10.0ms       -  40.0ms         0.0ms
      The limit is the second-highest fair turnaround: 40.0ms.
      The turnaround is the second-lowest wait: 0.0ms.

    With measured limits: 0 replacements
        station    issued  committed  mean delay  worst delay
        intake          1          1      24.0ms       24.0ms
        reservoir       0          0           -            -
        hilltop         2          2      24.0ms       24.0ms
        harbor          1          1      24.0ms       24.0ms

    With only a timeout of 1s: 0 replacements
        station    issued  committed  mean delay  worst delay
        intake          1          1      24.0ms       24.0ms
        reservoir       0          0           -            -
        hilltop         2          2      24.0ms       24.0ms
        harbor          1          1      24.0ms       24.0ms

    Committed orders
      1. hilltop #0 (start pump)
      2. hilltop #1 (stop pump, urgent)
      3. harbor #0 (stop pump, urgent)
      4. intake #0 (start pump)

    """

  expect run_at_site("honest --duration 2s --jitter 0 --log", site) == CommandResult { stdout }
}

test "an urgent order doesn't pass an earlier proposal, and shows its mark in the reports"
    with scenarios {
  site = """
    order 1.001s intake start
    order 1.011s reservoir start
    order 1.011s harbor stop urgent
    order 1.5s hilltop stop urgent

    """

  stdout = """
    All four replicas are honest.

    A leads to the end.

      The reports that A held at the end:
        from  ping A  ping B  ping C  ping D    fair  longest wait  for
        A          -  10.0ms  10.0ms  10.0ms  40.0ms         5.0ms  hilltop #0 (stop pump, urgent)
        B     10.0ms       -  10.0ms  10.0ms  40.0ms        10.0ms  hilltop #0 (stop pump, urgent)
        C     10.0ms  10.0ms       -  10.0ms  40.0ms        15.0ms  hilltop #0 (stop pump, urgent)
        D     10.0ms  10.0ms  10.0ms       -  40.0ms        15.0ms  hilltop #0 (stop pump, urgent)
      The limit is the second-highest fair turnaround: 40.0ms.
      The turnaround is the second-lowest wait: 10.0ms.

    With measured limits: 0 replacements
        station    issued  committed  mean delay  worst delay
        intake          1          1      24.0ms       24.0ms
        reservoir       1          1      24.0ms       24.0ms
        hilltop         1          1      25.0ms       25.0ms
        harbor          1          1      24.0ms       24.0ms

    With only a timeout of 1s: 0 replacements
        station    issued  committed  mean delay  worst delay
        intake          1          1      24.0ms       24.0ms
        reservoir       1          1      24.0ms       24.0ms
        hilltop         1          1      25.0ms       25.0ms
        harbor          1          1      24.0ms       24.0ms

    Committed orders
      1. intake #0 (start pump)
      2. harbor #0 (stop pump, urgent)
      3. reservoir #0 (start pump)
      4. hilltop #0 (stop pump, urgent)

    """

  expect run_at_site("honest --duration 2s --jitter 0 --log", site) == CommandResult { stdout }
}

test "a successor puts urgent orders first, and a late one shows its mark" with scenarios {
  site = """
    order 1.001s intake start
    order 3.001s hilltop stop urgent
    order 3.021s intake stop
    order 3.041s harbor stop urgent
    order 3.061s reservoir start
    deadline hilltop 100ms

    """

  stdout = """
    From 2.000s, A holds back its proposals and pongs for 900ms while it leads.

    At 3.118s, B replaces A, with 1 order committed.
      D voted at 3.110s: the turnaround was 96.5ms, and the limit 40.0ms.
      B voted at 3.112s: the turnaround was 96.5ms, and the limit 40.0ms.
      C voted at 3.112s: the turnaround was 96.5ms, and the limit 40.0ms.

      The reports that D held when it voted:
        from   ping A  ping B  ping C  ping D         fair  longest wait  for
        A           -  10.0ms  10.0ms  10.0ms  3600000.0ms         0.0ms
        B     912.5ms       -  10.0ms  10.0ms       40.0ms        96.5ms  hilltop #0 (stop pump, urgent)
        C     910.0ms  10.0ms       -  10.0ms       40.0ms       104.0ms  hilltop #0 (stop pump, urgent)
        D     917.5ms  10.0ms  10.0ms       -       40.0ms       106.5ms  hilltop #0 (stop pump, urgent)
      The limit is the second-highest fair turnaround: 40.0ms.
      The turnaround is the second-lowest wait: 96.5ms.

    B leads to the end.

    With measured limits: 1 replacement
        station    issued  committed  mean delay  worst delay
        intake          2          2      75.3ms      126.5ms
        reservoir       1          1      86.5ms       86.5ms
        hilltop         1          1     146.5ms      146.5ms
        harbor          1          1     106.5ms      106.5ms
      Late at hilltop, with a deadline of 100ms: 1 of 1.
        hilltop #0 (stop pump, urgent), issued at 3.001s, took 146.5ms.

    With only a timeout of 1s: 0 replacements
        station    issued  committed  mean delay  worst delay
        intake          2          2     474.0ms      924.0ms
        reservoir       1          1     924.0ms      924.0ms
        hilltop         1          1     924.0ms      924.0ms
        harbor          1          1     924.0ms      924.0ms
      Late at hilltop, with a deadline of 100ms: 1 of 1.
        hilltop #0 (stop pump, urgent), issued at 3.001s, took 924.0ms.

    Committed orders
      1. intake #0 (start pump)
      (B replaces A)
      2. hilltop #0 (stop pump, urgent)
      3. harbor #0 (stop pump, urgent)
      4. intake #1 (stop pump)
      5. reservoir #0 (start pump)

    """

  expect run_at_site("stall --duration 4s --jitter 0 --log", site)
    == CommandResult { exit_code: 4, stdout }
}

test "an urgent order doesn't hurry the one that a leader neglects" with scenarios {
  site = """
    order 3.001s hilltop start
    order 3.021s intake stop urgent
    order 3.051s harbor stop urgent
    deadline hilltop 500ms
    deadline harbor 500ms

    """

  stdout = """
    From 2.000s, A holds back hilltop's orders for 900ms while it leads.

    At 3.118s, B replaces A, with 2 orders committed.
      D voted at 3.110s: the turnaround was 96.5ms, and the limit 40.0ms.
      B voted at 3.112s: the turnaround was 96.5ms, and the limit 40.0ms.
      C voted at 3.112s: the turnaround was 96.5ms, and the limit 40.0ms.

      The reports that D held when it voted:
        from  ping A  ping B  ping C  ping D    fair  longest wait  for
        A          -  10.0ms  10.0ms  10.0ms  40.0ms         9.0ms  intake #0 (stop pump, urgent)
        B     10.0ms       -  10.0ms  10.0ms  40.0ms        96.5ms  hilltop #0 (start pump)
        C     10.0ms  10.0ms       -  10.0ms  40.0ms       104.0ms  hilltop #0 (start pump)
        D     10.0ms  10.0ms  10.0ms       -  40.0ms       106.5ms  hilltop #0 (start pump)
      The limit is the second-highest fair turnaround: 40.0ms.
      The turnaround is the second-lowest wait: 96.5ms.

    B leads to the end.

    With measured limits: 1 replacement
        station    issued  committed  mean delay  worst delay
        intake          1          1      24.0ms       24.0ms
        reservoir       0          0           -            -
        hilltop         1          1     146.5ms      146.5ms
        harbor          1          1      24.0ms       24.0ms
      Late at hilltop, with a deadline of 500ms: 0 of 1.
      Late at harbor, with a deadline of 500ms: 0 of 1.

    With only a timeout of 1s: 0 replacements
        station    issued  committed  mean delay  worst delay
        intake          1          1      24.0ms       24.0ms
        reservoir       0          0           -            -
        hilltop         1          1     924.0ms      924.0ms
        harbor          1          1      24.0ms       24.0ms
      Late at hilltop, with a deadline of 500ms: 1 of 1.
        hilltop #0 (start pump), issued at 3.001s, took 924.0ms.
      Late at harbor, with a deadline of 500ms: 0 of 1.

    Committed orders
      1. intake #0 (stop pump, urgent)
      2. harbor #0 (stop pump, urgent)
      (B replaces A)
      3. hilltop #0 (start pump)

    """

  expect run_at_site("favor --duration 4s --jitter 0 --log", site) == CommandResult { stdout }
}

test "a mark that's misspelled or out of place makes a wrong line" with scenarios {
  order_form = "expected order TIME STATION start|stop [urgent]"
  (lines, message) = each(
    ("order 2s intake stop URGENT", "line 2: {order_form}"),
    ("# the mark comes last\norder 2s intake urgent stop", "line 3: {order_form}"),
    ("deadline harbor 1s urgent", "line 2: expected deadline STATION TIME"),
  )

  expect run_at_site("honest", "order 1s harbor stop urgent\n{lines}\n")
    == CommandResult { exit_code: 2, stderr: "stallwatch: site.txt: {message}\n" }
}
