// The arithmetic that judges a leader. Each figure is picked by rank from several replicas'
// numbers, so that no one replica can push it outside the range of the others'.
import ./cluster { ReplicaId, replica_count }

// A leader proposes its new orders this often.
pub const batch_interval = 10ms

// Stands for a time that hasn't been measured, which is longer than any that has.
pub const unknown = (1 << 60) * 1us

pub type PerReplica = [Duration; replica_count]

fn second_highest(times: PerReplica) -> Duration {
  [a, b, c, d] = times
  max(min(max(a, b), max(c, d)), max(min(a, b), min(c, d)))
}

fn second_lowest(times: PerReplica) -> Duration {
  [a, b, c, d] = times
  min(min(max(a, b), max(c, d)), max(min(a, b), min(c, d)))
}

// An order has to reach the leader, wait for the next batch and come back as a proposal. That takes
// a round trip and a batch interval, and both are doubled to allow for jitter.
pub fn turnaround_for(round_trip: Duration) -> Duration { (round_trip + batch_interval) * 2 }

// The turnaround that an honest leader should manage, going by one replica's round trips to its
// three peers. It uses the middle one.
pub fn fair_turnaround(round_trips: [Duration; 3]) -> Duration {
  // Whichever peer times its pongs to mislead, the result lies between the other two peers'.
  claim every liar in 0..3 {
    (any peer in 0..3 { peer != liar and turnaround_for(round_trips[peer]) <= result })
      and (any peer in 0..3 { peer != liar and turnaround_for(round_trips[peer]) >= result })
  }

  [a, b, c] = round_trips
  turnaround_for(max(min(a, b), min(max(a, b), c)))
}

// The limit where there's no ceiling, given each replica's fair turnaround.
pub fn measured_limit(fair: PerReplica) -> Duration {
  // Whoever lies, it lies between the figures of two replicas that don't.
  claim every liar in 0..replica_count {
    (any id in 0..replica_count { id != liar and fair[id] <= result })
      and (any id in 0..replica_count { id != liar and fair[id] >= result })
  }

  second_highest(fair)
}

// The longest turnaround that a leader is allowed.
pub fn limit(fair: PerReplica, ceiling: Duration?) -> Duration {
  // No figures lift it above the ceiling, and a ceiling never raises it.
  claim not has_passed(result, ceiling) and result <= measured_limit(fair)
  claim ceiling == result or result == measured_limit(fair)

  if ceiling is some(most) { min(most, measured_limit(fair)) } else { measured_limit(fair) }
}

// The turnaround that a leader is held to have taken, given the wait that each replica reports.
pub fn turnaround(waits: PerReplica) -> Duration {
  // Whoever lies, the turnaround lies between the waits of two replicas that don't.
  claim every liar in 0..replica_count {
    (any id in 0..replica_count { id != liar and waits[id] <= result })
      and (any id in 0..replica_count { id != liar and waits[id] >= result })
  }

  second_lowest(waits)
}

// Whether two replicas other than `liar` each waited longer than the ceiling, or than two such
// replicas think is fair.
pub spec fn has_honest_witnesses(
  fair: PerReplica,
  ceiling: Duration?,
  waits: PerReplica,
  liar: Int,
) -> Bool {
  any first in 0..replica_count {
    any second in 0..first {
      wait = min(waits[first], waits[second])
      first != liar
        and second != liar
        and (has_passed(wait, ceiling) or exceeds_two(wait, fair, liar))
    }
  }
}

pub spec fn has_passed(wait: Duration, ceiling: Duration?) -> Bool {
  ceiling is some(most) and wait > most
}

spec fn exceeds_two(wait: Duration, fair: PerReplica, liar: Int) -> Bool {
  any first in 0..replica_count {
    any second in 0..first {
      first != liar and second != liar and wait > fair[first] and wait > fair[second]
    }
  }
}

// Whether all three replicas other than `liar` waited longer than the ceiling, or than any of them
// thinks is fair.
pub spec fn honest_replicas_agree(
  fair: PerReplica,
  ceiling: Duration?,
  waits: PerReplica,
  liar: Int,
) -> Bool {
  every waiter in 0..replica_count {
    waiter == liar
      or has_passed(waits[waiter], ceiling)
      or every judge in 0..replica_count { judge == liar or waits[waiter] > fair[judge] }
  }
}

pub fn falls_short(fair: PerReplica, ceiling: Duration?, waits: PerReplica) -> Bool {
  // One replica's invented timings can't convict a leader.
  claim every liar in 0..replica_count {
    if result { has_honest_witnesses(fair, ceiling, waits, liar) }
  }

  // Nor can they save one.
  claim every liar in 0..replica_count {
    if honest_replicas_agree(fair, ceiling, waits, liar) { result }
  }

  turnaround(waits) > limit(fair, ceiling)
}
