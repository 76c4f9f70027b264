test fair_turnaround {
  [10ms, 12ms, 14ms]       => 44ms
  [900ms, 10ms, 12ms]      => 44ms
  [unknown, 0ms, 12ms]     => 44ms
  [unknown, unknown, 12ms] => unknown
}

test falls_short {
  // The leader stalls, reports no wait and calls an hour fair.
  [1h, 40ms, 42ms, 44ms], [0ms, 90ms, 90ms, 90ms]      => true
  // A follower reports a wait of an hour, and calls no wait fair.
  [40ms, 42ms, 44ms, 0ms], [5ms, 20ms, 20ms, 1h]       => false
  // A tie goes to the leader.
  [40ms, 40ms, 40ms, 40ms], [0ms, 40ms, 40ms, 40ms]    => false
  // The leader has never been heard from.
  [unknown, 40ms, 40ms, 40ms], [0ms, 41ms, 41ms, 41ms] => true
  // Too little has been measured to set a limit.
  [unknown, unknown, 40ms, 40ms], [1h, 1h, 1h, 1h]     => false
}

test "the limit and the turnaround are the second from each end" (fair: PerReplica) {
  expect limit(fair) == fair.sorted()[2]
  expect turnaround(fair) == fair.sorted()[1]
}
