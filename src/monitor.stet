// One replica's watch on the leader: its own measurements, and the latest from each of the others.
import ./cluster { ReplicaId, per_replica, replica_count }
import ./orders { Order }
import ./thresholds { PerReplica, unknown }

// A round trip is the slowest of this many pings.
const pings_remembered = 10

// A wait that has ended is still reported for this long, so that a short stall is seen by all.
const wait_memory = 500ms

// How long an order has been kept waiting for a proposal.
pub data Wait { order: Order, length: Duration }

// What a replica tells the others that it has measured. A faulty one may have made it up.
pub data Report {
  round_trips: PerReplica = [unknown; replica_count],
  fair: Duration = unknown,
  longest: Wait? = none,
}

pub data Measurements { reports: [Report; replica_count] }

pub fn Measurements.fair(self) -> PerReplica { per_replica(id => @reports[id].fair) }

pub fn Measurements.waits(self) -> PerReplica {
  per_replica(id => @reports[id].longest?.length else 0s)
}

pub fn Measurements.limit(self) -> Duration { thresholds.limit(@fair()) }

pub fn Measurements.turnaround(self) -> Duration { thresholds.turnaround(@waits()) }

// Where a replica gets its fair turnaround from. A fixed timeout is here for comparison.
pub type Policy = measured | fixed(Duration)

pub type Monitor {
  id: ReplicaId,
  policy: Policy,
  pings: [Deque<Duration>; replica_count],
  waits: Deque<(Duration, Wait)> = Deque(),  // With the time that each was noted.
  pub readonly latest: Measurements = Measurements { reports: [Report {}; replica_count] },
}

pub fn Monitor.new(id: ReplicaId, policy: Policy) -> Monitor {
  Monitor { id, policy, pings: per_replica(_ => Deque<Duration>()) }
}

pub fn Monitor.note_round_trip(edit self, peer: ReplicaId, length: Duration) {
  @pings[peer].push_back(length)
  if @pings[peer].size > pings_remembered { _ = @pings[peer].pop_front() }
}

pub fn Monitor.note_wait(edit self, wait: Wait, now: Duration) { @waits.push_back((now, wait)) }

// Sums up this replica's own measurements.
pub fn Monitor.report(edit self, now: Duration) -> Report {
  while @waits.first() is some((noted_at, _)) and now - noted_at > wait_memory {
    _ = @waits.pop_front()
  }

  round_trips = per_replica(peer => @round_trip(peer))
  [_, next, across, previous] = per_replica(step => round_trips[(@id + step) % replica_count])
  fair = match @policy {
    :measured => thresholds.fair_turnaround([next, across, previous])
    :fixed(timeout) => timeout
  }

  waits = @waits.map(((_, wait)) => wait)
  Report { round_trips, fair, longest: waits.max_by(wait => wait.length) }
}

fn Monitor.round_trip(self, peer: ReplicaId) -> Duration {
  if peer == @id { 0s } else { @pings[peer].map(length => length).max() else unknown }
}

pub fn Monitor.hear(edit self, from: ReplicaId, report: Report) {
  // A replica speaks only for itself, however many reports it sends.
  claim every id in 0..replica_count {
    @latest.reports[id] == if id == from { report } else { (old @latest).reports[id] }
  }

  @latest.reports[from] = report
}

// Returns the measurements if they show that the leader falls short.
pub fn Monitor.conviction(self) -> Measurements? {
  // One replica's invented timings can neither convict a leader nor save one.
  claim every liar in 0..replica_count {
    if result is not none {
      thresholds.has_honest_witnesses(@latest.fair(), @latest.waits(), liar)
    }
  }

  claim every liar in 0..replica_count {
    if thresholds.honest_replicas_agree(@latest.fair(), @latest.waits(), liar) { result == @latest }
  }

  if thresholds.falls_short(@latest.fair(), @latest.waits()) { @latest } else { none }
}

// A new leader doesn't answer for the last one's waits.
pub fn Monitor.forget_waits(edit self) {
  @waits.clear()
  for edit report in @latest.reports { report.longest = none }
}
