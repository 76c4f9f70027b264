// What --ceiling does to the limit, and when it's set aside.
import server/scenarios
import ./command { output_of, short_run }

test "a ceiling is named in the first summary, and leaves the second alone" with scenarios {
  (capped, timed) = output_of("stall --ceiling 1ms {short_run}").cut_text("With only a timeout")
  expect capped.contains("With measured limits and a ceiling of 1ms: ")
  expect timed is some(summary) and output_of("stall {short_run}").ends_with(summary)
}

test "a ceiling removes a staller that a distant replica shelters" with scenarios {
  expect output_of("stall --far C 200ms --ceiling 100ms") == """
    From 2.000s, A holds back its proposals and pongs for 900ms while it leads.

    At 2.489s, B replaces A, with 77 orders committed.
      B voted at 2.203s: the turnaround was 107.5ms, and the limit 100.0ms.
      D voted at 2.210s: the turnaround was 197.3ms, and the limit 100.0ms.
      C voted at 2.469s: the turnaround was 197.3ms, and the limit 100.0ms.

      The reports that B held when it voted:
        from   ping A   ping B   ping C   ping D         fair  longest wait  for
        A           -   13.7ms  602.2ms   14.3ms  3600000.0ms         0.0ms
        B      13.5ms        -  582.1ms   14.3ms       48.5ms       197.3ms  hilltop #18 (start pump)
        C     593.8ms  604.0ms        -  592.0ms     1207.7ms       311.3ms  reservoir #0 (start pump)
        D      14.0ms   13.9ms  600.3ms        -       47.9ms       107.5ms  hilltop #18 (start pump)
      The limit is the ceiling: 100.0ms. The second-highest fair turnaround is 1207.7ms.
      The turnaround is the second-lowest wait: 107.5ms.

    B leads to the end.

    With measured limits and a ceiling of 100ms: 1 replacement
        station    issued  committed  mean delay  worst delay
        intake        111        111      49.0ms      682.2ms
        reservoir     102        102      54.4ms      745.0ms
        hilltop        99         99      60.0ms      772.6ms
        harbor        102        102      60.7ms      747.8ms

    With only a timeout of 1s: 0 replacements
        station    issued  committed  mean delay  worst delay
        intake        111        111     762.3ms      929.9ms
        reservoir     102        102     763.3ms      936.5ms
        hilltop        99         99     767.1ms      937.6ms
        harbor        102        102     747.6ms      929.5ms

    """
}

test "a ceiling above the measured limit doesn't remove a sheltered staller" with scenarios {
  expect output_of("stall --far C 200ms --hold 1100ms --ceiling 1500ms") == """
    From 2.000s, A holds back its proposals and pongs for 1.1s while it leads.

    A leads to the end.

      The reports that C held at the end:
        from    ping A   ping B   ping C   ping D         fair  longest wait  for
        A            -   14.4ms  611.8ms   14.7ms  3600000.0ms         0.0ms
        B     1115.0ms        -  564.4ms   14.0ms     1148.8ms      1122.2ms  reservoir #98 (start pump)
        C     1701.5ms  603.1ms        -  599.3ms     1226.1ms      1404.7ms  reservoir #83 (stop pump)
        D     1120.0ms   14.2ms  589.6ms        -     1199.3ms      1118.6ms  hilltop #96 (start pump)
      The limit is the second-highest fair turnaround: 1226.1ms.
      The turnaround is the second-lowest wait: 1118.6ms.

    With measured limits and a ceiling of 1.5s: 0 replacements
        station    issued  committed  mean delay  worst delay
        intake        111        111     926.4ms     1130.6ms
        reservoir     102        102     926.1ms     1137.3ms
        hilltop        99         99     930.6ms     1136.6ms
        harbor        102        102     908.1ms     1129.6ms

    With only a timeout of 1s: 1 replacement
        station    issued  committed  mean delay  worst delay
        intake        111        111     138.6ms     1130.3ms
        reservoir     102        102     132.7ms     1135.7ms
        hilltop        99         99     161.1ms     1144.2ms
        harbor        102        102     167.7ms     1127.6ms

    """
}

test "a ceiling that equals the measured limit isn't named as the limit" with scenarios {
  expect output_of("stall --jitter 0 --ceiling 40ms") == """
    From 2.000s, A holds back its proposals and pongs for 900ms while it leads.

    At 2.118s, B replaces A, with 77 orders committed.
      D voted at 2.110s: the turnaround was 97.5ms, and the limit 40.0ms.
      B voted at 2.112s: the turnaround was 97.5ms, and the limit 40.0ms.
      C voted at 2.112s: the turnaround was 97.5ms, and the limit 40.0ms.

      The reports that D held when it voted:
        from  ping A  ping B  ping C  ping D         fair  longest wait  for
        A          -  10.0ms  10.0ms  10.0ms  3600000.0ms         0.0ms
        B     10.0ms       -  10.0ms  10.0ms       40.0ms        97.5ms  hilltop #18 (start pump)
        C     10.0ms  10.0ms       -  10.0ms       40.0ms       105.0ms  hilltop #18 (start pump)
        D     10.0ms  10.0ms  10.0ms       -       40.0ms       107.5ms  hilltop #18 (start pump)
      The limit is the second-highest fair turnaround: 40.0ms.
      The turnaround is the second-lowest wait: 97.5ms.

    B leads to the end.

    With measured limits and a ceiling of 40ms: 1 replacement
        station    issued  committed  mean delay  worst delay
        intake        111        111      19.8ms       57.1ms
        reservoir     102        102      22.5ms      120.0ms
        hilltop        99         99      27.1ms      147.5ms
        harbor        102        102      24.9ms      122.8ms

    With only a timeout of 1s: 0 replacements
        station    issued  committed  mean delay  worst delay
        intake        111        111     757.7ms      925.0ms
        reservoir     102        102     757.5ms      929.9ms
        hilltop        99         99     761.5ms      929.9ms
        harbor        102        102     742.9ms      924.3ms

    """
}

test "a liar and a distant replica that's over the ceiling don't remove the leader" with scenarios {
  expect output_of("frame --far C 200ms --ceiling 100ms") == """
    From 2.000s, D accuses every other leader, invents timings and holds back its votes.

    A leads to the end.

      The reports that C held at the end:
        from   ping A   ping B   ping C   ping D      fair  longest wait  for
        A           -   14.3ms  588.0ms   14.6ms    49.1ms         7.1ms  reservoir #101 (stop pump)
        B      14.6ms        -  582.0ms   13.7ms    49.2ms        19.2ms  reservoir #101 (stop pump)
        C     603.1ms  601.6ms        -  598.0ms  1223.2ms       318.2ms  hilltop #21 (stop pump)
        D      13.9ms   14.1ms  577.5ms        -     0.0ms         0.0ms
      The limit is the second-highest fair turnaround: 49.2ms.
      The turnaround is the second-lowest wait: 7.1ms.

    With measured limits and a ceiling of 100ms: 0 replacements
        station    issued  committed  mean delay  worst delay
        intake        111        111     481.1ms      603.3ms
        reservoir     102        102     484.1ms      618.9ms
        hilltop        99         99     487.5ms      619.3ms
        harbor        102        102     474.5ms      606.0ms

    With only a timeout of 1s: 0 replacements
        station    issued  committed  mean delay  worst delay
        intake        111        111     481.1ms      603.3ms
        reservoir     102        102     484.1ms      618.9ms
        hilltop        99         99     487.5ms      619.3ms
        harbor        102        102     474.5ms      606.0ms

    """
}

test "one order that's held past the ceiling removes the leader, though C is far away"
    with scenarios {
  one_order = "--order-interval 2m --duration 1m"
  arguments = "stall --far C 1s --jitter 0 --hold 300ms --from 5s {one_order} --ceiling 100ms"
  expect output_of(arguments) == """
    From 5.000s, A holds back its proposals and pongs for 300ms while it leads.

    At 21.418s, B replaces A, with 1 order committed.
      C voted at 20.413s: the turnaround was 178.1ms, and the limit 100.0ms.
      B voted at 21.410s: the turnaround was 180.6ms, and the limit 100.0ms.
      D voted at 21.410s: the turnaround was 180.6ms, and the limit 100.0ms.

      The reports that C held when it voted:
        from    ping A    ping B    ping C    ping D         fair  longest wait  for
        A            -    10.0ms  2010.0ms    10.0ms  3600000.0ms         0.0ms
        B      312.5ms         -  2010.0ms    10.0ms      645.0ms       178.1ms  harbor #0 (start pump)
        C     2310.0ms  2010.0ms         -  2010.0ms     4040.0ms       180.6ms  harbor #0 (start pump)
        D      317.5ms    10.0ms  2010.0ms         -      655.0ms       188.1ms  harbor #0 (start pump)
      The limit is the ceiling: 100.0ms. The second-highest fair turnaround is 4040.0ms.
      The turnaround is the second-lowest wait: 178.1ms.

    B leads to the end.

    With measured limits and a ceiling of 100ms: 1 replacement
        station    issued  committed  mean delay  worst delay
        intake          0          0           -            -
        reservoir       0          0           -            -
        hilltop         0          0           -            -
        harbor          1          1     315.6ms      315.6ms

    With only a timeout of 1s: 0 replacements
        station    issued  committed  mean delay  worst delay
        intake          0          0           -            -
        reservoir       0          0           -            -
        hilltop         0          0           -            -
        harbor          1          1     315.6ms      315.6ms

    """
}

test "a wait that's past the ceiling is kept, even where the measured limit is lower"
    with scenarios {
  one_order = "--order-interval 2m --duration 1m"
  arguments = "favor --far C 1s --jitter 0 --hold 300ms --from 5s {one_order} --station harbor --ceiling 100ms"
  expect output_of(arguments) == """
    From 5.000s, A holds back harbor's orders for 300ms while it leads.

    At 21.317s, B replaces A, with 1 order committed.
      C voted at 20.313s: the turnaround was 78.1ms, and the limit 40.0ms.
      B voted at 21.310s: the turnaround was 80.6ms, and the limit 40.0ms.
      D voted at 21.310s: the turnaround was 80.6ms, and the limit 40.0ms.

      The reports that C held when it voted:
        from    ping A    ping B    ping C    ping D      fair  longest wait  for
        A            -    10.0ms  2010.0ms    10.0ms    40.0ms         0.0ms
        B       10.0ms         -  2010.0ms    10.0ms    40.0ms        78.1ms  harbor #0 (start pump)
        C     2010.0ms  2010.0ms         -  2010.0ms  4040.0ms        80.6ms  harbor #0 (start pump)
        D       10.0ms    10.0ms  2010.0ms         -    40.0ms        88.1ms  harbor #0 (start pump)
      The limit is the second-highest fair turnaround: 40.0ms.
      The turnaround is the second-lowest wait: 78.1ms.

    B leads to the end.

    With measured limits and a ceiling of 100ms: 1 replacement
        station    issued  committed  mean delay  worst delay
        intake          0          0           -            -
        reservoir       0          0           -            -
        hilltop         0          0           -            -
        harbor          1          1     315.6ms      315.6ms

    With only a timeout of 1s: 0 replacements
        station    issued  committed  mean delay  worst delay
        intake          0          0           -            -
        reservoir       0          0           -            -
        hilltop         0          0           -            -
        harbor          1          1     315.6ms      315.6ms

    """
}

test "a ceiling that the network can't meet costs four leaders, and is then set aside"
    with scenarios {
  expect output_of("honest --delay 1s --jitter 0 --duration 1s --ceiling 100ms") == """
    All four replicas are honest.

    At 2.305s, B replaces A, with 0 orders committed.
      C voted at 1.208s: the turnaround was 148.2ms, and the limit 100.0ms.
      A voted at 1.305s: the turnaround was 141.5ms, and the limit 100.0ms.
      B voted at 1.305s: the turnaround was 141.5ms, and the limit 100.0ms.

      The reports that C held when it voted:
        from   ping A   ping B   ping C   ping D     fair  longest wait  for
        A           -  unknown  unknown  unknown  unknown         5.7ms  intake #0 (start pump)
        B     unknown        -  unknown  unknown  unknown       148.2ms  intake #0 (start pump)
        C     unknown  unknown        -  unknown  unknown      1041.5ms  reservoir #0 (start pump)
        D     unknown  unknown  unknown        -  unknown       191.5ms  harbor #0 (start pump)
      The limit is the ceiling: 100.0ms. The second-highest fair turnaround is unknown.
      The turnaround is the second-lowest wait: 148.2ms.

    At 5.505s, C replaces B, with 0 orders committed.
      C voted at 4.500s: the turnaround was 102.5ms, and the limit 100.0ms.
      A voted at 4.505s: the turnaround was 102.5ms, and the limit 100.0ms.
      B voted at 4.505s: the turnaround was 102.5ms, and the limit 100.0ms.

      The reports that C held when it voted:
        from    ping A    ping B    ping C    ping D      fair  longest wait  for
        A            -  2000.0ms  2000.0ms  2000.0ms  4020.0ms       195.0ms  harbor #0 (start pump)
        B     2000.0ms         -  2000.0ms  2000.0ms  4020.0ms         7.5ms  intake #0 (start pump)
        C     2000.0ms  2000.0ms         -  2000.0ms  4020.0ms      1007.5ms  reservoir #0 (start pump)
        D     2000.0ms  2000.0ms  2000.0ms         -  4020.0ms       102.5ms  harbor #0 (start pump)
      The limit is the ceiling: 100.0ms. The second-highest fair turnaround is 4020.0ms.
      The turnaround is the second-lowest wait: 102.5ms.

    At 8.703s, D replaces C, with 0 orders committed.
      B voted at 7.700s: the turnaround was 102.5ms, and the limit 100.0ms.
      A voted at 7.702s: the turnaround was 102.5ms, and the limit 100.0ms.
      C voted at 7.702s: the turnaround was 102.5ms, and the limit 100.0ms.

      The reports that B held when it voted:
        from    ping A    ping B    ping C    ping D      fair  longest wait  for
        A            -  2000.0ms  2000.0ms  2000.0ms  4020.0ms       195.0ms  harbor #0 (start pump)
        B     2000.0ms         -  2000.0ms  2000.0ms  4020.0ms      1000.0ms  intake #0 (start pump)
        C     2000.0ms  2000.0ms         -  2000.0ms  4020.0ms         0.0ms  reservoir #0 (start pump)
        D     2000.0ms  2000.0ms  2000.0ms         -  4020.0ms       102.5ms  harbor #0 (start pump)
      The limit is the ceiling: 100.0ms. The second-highest fair turnaround is 4020.0ms.
      The turnaround is the second-lowest wait: 102.5ms.

    At 11.902s, A replaces D, with 0 orders committed.
      B voted at 10.900s: the turnaround was 102.5ms, and the limit 100.0ms.
      A voted at 10.902s: the turnaround was 102.5ms, and the limit 100.0ms.
      C voted at 10.902s: the turnaround was 197.5ms, and the limit 100.0ms.

      The reports that B held when it voted:
        from    ping A    ping B    ping C    ping D      fair  longest wait  for
        A            -  2000.0ms  2000.0ms  2000.0ms  4020.0ms       197.5ms  harbor #0 (start pump)
        B     2000.0ms         -  2000.0ms  2000.0ms  4020.0ms      1005.0ms  intake #0 (start pump)
        C     2000.0ms  2000.0ms         -  2000.0ms  4020.0ms       102.5ms  reservoir #0 (start pump)
        D     2000.0ms  2000.0ms  2000.0ms         -  4020.0ms         5.0ms  harbor #0 (start pump)
      The limit is the ceiling: 100.0ms. The second-highest fair turnaround is 4020.0ms.
      The turnaround is the second-lowest wait: 102.5ms.

    A leads to the end.

    With measured limits and a ceiling of 100ms: 4 replacements
        station    issued  committed  mean delay  worst delay
        intake          8          8   15395.6ms    15855.7ms
        reservoir      11         11   15331.3ms    15746.5ms
        hilltop        10         10   15438.7ms    15730.5ms
        harbor         11         11   15467.8ms    15894.0ms

    With only a timeout of 1s: 2 replacements
        station    issued  committed  mean delay  worst delay
        intake          8          8    6179.0ms     6992.8ms
        reservoir      11         11    6633.8ms     7049.0ms
        hilltop        10         10    6741.2ms     7033.0ms
        harbor         11         11    5646.9ms     6911.6ms

    """
}

test "a vote that's cast while the ceiling is aside gives the measured limit" with scenarios {
  network = "--delay 300ms --jitter 0 --duration 1s"
  output = output_of("stall --from 0s --hold 1h --ceiling 1ms {network}")
  sections = output.split_text("\nAt ").list()
  expect sections[1..=4].all(section => section.contains("The limit is the ceiling: 1.0ms."))
  expect sections[5].count("and the limit 1220.0ms.") == 3
  expect sections[5].contains("The limit is the second-highest fair turnaround: 1220.0ms.")
}

test "committing other orders doesn't bring the ceiling back" with scenarios {
  arguments = "favor --delay 1s --jitter 0 --ceiling 100ms --duration 3s --order-interval 1s"
  expect output_of(arguments) == """
    From 2.000s, A holds back hilltop's orders for 900ms while it leads.

    At 3.805s, B replaces A, with 2 orders committed.
      C voted at 1.805s: the turnaround was 170.2ms, and the limit 100.0ms.
      B voted at 2.805s: the turnaround was 170.2ms, and the limit 100.0ms.
      D voted at 2.805s: the turnaround was 170.2ms, and the limit 100.0ms.

      The reports that C held when it voted:
        from   ping A   ping B   ping C   ping D     fair  longest wait  for
        A           -  unknown  unknown  unknown  unknown         6.6ms  intake #0 (start pump)
        B     unknown        -  unknown  unknown  unknown       259.1ms  intake #0 (start pump)
        C     unknown  unknown        -  unknown  unknown       170.2ms  reservoir #0 (start pump)
        D     unknown  unknown  unknown        -  unknown       547.3ms  harbor #0 (start pump)
      The limit is the ceiling: 100.0ms. The second-highest fair turnaround is unknown.
      The turnaround is the second-lowest wait: 170.2ms.

    At 7.005s, C replaces B, with 4 orders committed.
      C voted at 6.000s: the turnaround was 102.5ms, and the limit 100.0ms.
      B voted at 6.005s: the turnaround was 102.5ms, and the limit 100.0ms.
      A voted too, but it's the faulty one.

      The reports that C held when it voted:
        from    ping A    ping B    ping C    ping D      fair  longest wait  for
        A            -  2000.0ms  2000.0ms  2000.0ms  4020.0ms       195.0ms  intake #1 (stop pump)
        B     2000.0ms         -  2000.0ms  2000.0ms  4020.0ms         7.5ms  reservoir #0 (start pump)
        C     2000.0ms  2000.0ms         -  2000.0ms  4020.0ms      1007.5ms  reservoir #0 (start pump)
        D     2000.0ms  2000.0ms  2000.0ms         -  4020.0ms       102.5ms  harbor #1 (stop pump)
      The limit is the ceiling: 100.0ms. The second-highest fair turnaround is 4020.0ms.
      The turnaround is the second-lowest wait: 102.5ms.

    At 10.203s, D replaces C, with 4 orders committed.
      B voted at 9.200s: the turnaround was 102.5ms, and the limit 100.0ms.
      C voted at 9.203s: the turnaround was 102.5ms, and the limit 100.0ms.
      A voted too, but it's the faulty one.

      The reports that B held when it voted:
        from    ping A    ping B    ping C    ping D      fair  longest wait  for
        A            -  2000.0ms  2000.0ms  2000.0ms  4020.0ms       195.0ms  intake #1 (stop pump)
        B     2000.0ms         -  2000.0ms  2000.0ms  4020.0ms      1000.0ms  reservoir #0 (start pump)
        C     2000.0ms  2000.0ms         -  2000.0ms  4020.0ms         0.0ms  reservoir #0 (start pump)
        D     2000.0ms  2000.0ms  2000.0ms         -  4020.0ms       102.5ms  hilltop #0 (start pump)
      The limit is the ceiling: 100.0ms. The second-highest fair turnaround is 4020.0ms.
      The turnaround is the second-lowest wait: 102.5ms.

    At 13.402s, A replaces D, with 4 orders committed.
      B voted at 12.400s: the turnaround was 102.5ms, and the limit 100.0ms.
      C voted at 12.402s: the turnaround was 197.5ms, and the limit 100.0ms.
      A voted too, but it's the faulty one.

      The reports that B held when it voted:
        from    ping A    ping B    ping C    ping D      fair  longest wait  for
        A            -  2000.0ms  2000.0ms  2000.0ms  4020.0ms       197.5ms  intake #1 (stop pump)
        B     2000.0ms         -  2000.0ms  2000.0ms  4020.0ms      1005.0ms  reservoir #0 (start pump)
        C     2000.0ms  2000.0ms         -  2000.0ms  4020.0ms       102.5ms  reservoir #0 (start pump)
        D     2000.0ms  2000.0ms  2000.0ms         -  4020.0ms         5.0ms  hilltop #0 (start pump)
      The limit is the ceiling: 100.0ms. The second-highest fair turnaround is 4020.0ms.
      The turnaround is the second-lowest wait: 102.5ms.

    A leads to the end.

    With measured limits and a ceiling of 100ms: 4 replacements
        station    issued  committed  mean delay  worst delay
        intake          2          2    9110.0ms    15213.4ms
        reservoir       2          2   15613.5ms    15775.2ms
        hilltop         5          5   15058.0ms    15614.8ms
        harbor          3          3    3674.1ms     4008.1ms

    With only a timeout of 1s: 2 replacements
        station    issued  committed  mean delay  worst delay
        intake          2          2    3505.0ms     4003.4ms
        reservoir       2          2    5879.7ms     6754.2ms
        hilltop         5          5    6360.5ms     6917.3ms
        harbor          3          3    3007.4ms     3009.8ms

    """
}
