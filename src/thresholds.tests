test fair_turnaround {
  [10ms, 12ms, 14ms]       => 44ms
  [900ms, 10ms, 12ms]      => 44ms
  [unknown, 0ms, 12ms]     => 44ms
  [unknown, unknown, 12ms] => unknown
}

test falls_short {
  // The leader stalls, reports no wait and calls an hour fair.
  [1h, 40ms, 42ms, 44ms], none, [0ms, 90ms, 90ms, 90ms]      => true
  // A follower reports a wait of an hour, and calls no wait fair.
  [40ms, 42ms, 44ms, 0ms], none, [5ms, 20ms, 20ms, 1h]       => false
  // A tie goes to the leader.
  [40ms, 40ms, 40ms, 40ms], none, [0ms, 40ms, 40ms, 40ms]    => false
  // The leader has never been heard from.
  [unknown, 40ms, 40ms, 40ms], none, [0ms, 41ms, 41ms, 41ms] => true
  // Too little has been measured to set a limit.
  [unknown, unknown, 40ms, 40ms], none, [1h, 1h, 1h, 1h]     => false
  // A ceiling doesn't wait for measurements.
  [unknown; 4], 100ms, [0ms, 101ms, 101ms, 101ms]            => true
  // A staller hides behind a distant replica, unless there's a ceiling below its delay.
  [1h, 48ms, 1.2s, 48ms], none, [0ms, 1.1s, 1.4s, 1.1s]      => false
  [1h, 48ms, 1.2s, 48ms], 100ms, [0ms, 1.1s, 1.4s, 1.1s]     => true
  // A tie with the ceiling goes to the leader too.
  [1h, 48ms, 1.2s, 48ms], 100ms, [0ms, 100ms, 1.4s, 1.1s]    => false
  // A liar and a distant replica aren't enough.
  [48ms, 48ms, 1.2s, 0ms], 30ms, [5ms, 20ms, 300ms, 1h]      => false
  // A high ceiling excuses nothing.
  [1h, 40ms, 42ms, 44ms], 1s, [0ms, 90ms, 90ms, 90ms]        => true
}

test "the limit and the turnaround are the second from each end" (fair: PerReplica) {
  expect limit(fair, none) == fair.sorted()[2]
  expect turnaround(fair) == fair.sorted()[1]
}

test "a ceiling is the limit if it's the lower figure" (fair: PerReplica, ceiling: Duration) {
  expect limit(fair, ceiling) == min(ceiling, fair.sorted()[2])
}
