// One replica's watch on the leader: its own measurements, and the latest from each of the others.
import ./cluster { ReplicaId, View, per_replica, replica_count }
import ./orders { Counts, Order }
import ./receipts { Receipts }
import ./thresholds { PerReplica, has_passed, turnaround_for, unknown }

// A round trip is the slowest of this many pings.
const pings_remembered = 10

// A wait that has ended is still reported for this long, so that a short stall is seen by all.
const wait_memory = 500ms

// How long an order has been kept waiting for a proposal.
pub data Wait { order: Order, length: Duration }

pub spec fn is_at_least(longest: Wait?, length: Duration) -> Bool {
  longest is some(wait) and wait.length >= length
}

fn is_recent(age: Duration) -> Bool { age <= wait_memory }

// A wait that's over the limit has to stay until the farthest replica's report of it has come in,
// which takes a round trip. One within the limit mustn't outlast the slow pings that excuse it.
fn Wait.is_still_reported(self, age: Duration, limit: Duration) -> Bool {
  is_recent(age) or (@length > limit and age <= wait_memory + limit)
}

// What a replica tells the others that it has measured. A faulty one may have made it up.
pub data Report {
  round_trips: PerReplica = [unknown; replica_count],
  fair: Duration = unknown,
  longest: Wait? = none,
}

// What's left of one view's report in another: its round trips, but not its wait.
pub spec fn Report.carried(self, from: View, to: View) -> Report {
  if from == to { self } else { Report { ..self, longest: none } }
}

// All that a replica judges a leader by.
pub data Measurements {
  reports: [Report; replica_count] = [Report {}; replica_count],
  ceiling: Duration? = none,  // The one that's in force.
}

pub fn Measurements.fair(self) -> PerReplica {
  // Each replica has one figure, and it's the one in its own report.
  claim every id in 0..replica_count { result[id] == @reports[id].fair }

  per_replica(id => @reports[id].fair)
}

pub fn Measurements.waits(self) -> PerReplica {
  claim every id in 0..replica_count {
    result[id] == if @reports[id].longest is some(wait) { wait.length } else { 0s }
  }

  per_replica(id => @reports[id].longest?.length else 0s)
}

pub fn Measurements.limit(self) -> Duration {
  // Whatever the reports say, the limit is never above a ceiling that's in force.
  claim if @ceiling is some(ceiling) { result <= ceiling }

  thresholds.limit(@fair(), @ceiling)
}

pub fn Measurements.turnaround(self) -> Duration { thresholds.turnaround(@waits()) }

// How a replica arrives at its limit.
pub type Policy =
  | measured
  | capped(Duration)  // Measured, but with this ceiling.
  | fixed(Duration)   // An ordinary timeout, which is here for comparison.

pub fn Policy.ceiling(self) -> Duration? {
  if self is :capped(ceiling) { ceiling } else { none }
}

pub type Monitor {
  id: ReplicaId,
  pub readonly policy: Policy,
  pub readonly pings: [Deque<Duration>; replica_count],
  pub readonly waits: Deque<(Duration, Wait)> = Deque(),  // With the time that each was noted.
  // The longest wait that has passed a ceiling in force. It doesn't lapse, since a ceiling says
  // nothing about how long the farthest replica's report takes.
  pub readonly overdue: Wait? = none,
  pub readonly latest: Measurements,
}
  claim if @overdue is some(wait) { has_passed(wait.length, @latest.ceiling) }
  claim if @latest.ceiling is some(ceiling) { @policy == :capped(ceiling) }

pub fn Monitor.new(id: ReplicaId, policy: Policy) -> Monitor {
  latest = Measurements { ceiling: policy.ceiling() }
  Monitor { id, policy, pings: per_replica(_ => Deque<Duration>()), latest }
}

pub fn Monitor.note_round_trip(edit self, peer: ReplicaId, length: Duration) {
  // A peer's pongs only time that peer.
  claim every other in 0..replica_count {
    other == peer or identical(@pings[other], (old @pings)[other])
  }

  claim @pings[peer].last() == length

  @pings[peer].push_back(length)
  if @pings[peer].size > pings_remembered { _ = @pings[peer].pop_front() }
}

pub fn Monitor.note_wait(edit self, wait: Wait, now: Duration) {
  claim @waits.items() == (old @waits).items() + [(now, wait)]

  // It's kept if it has passed the ceiling, unless one that's as long is kept already.
  claim @overdue
    == if has_passed(wait.length, @latest.ceiling) and not is_at_least(old @overdue, wait.length) {
      wait
    } else {
      old @overdue
    }

  @waits.push_back((now, wait))
  ceiling = @latest.ceiling else return
  if wait.length > (@overdue?.length else ceiling) { @overdue = wait }
}

// Sums up this replica's own measurements.
pub fn Monitor.report(edit self, now: Duration) -> Report {
  spec noted = (old @waits).items()

  // Shorter waits never hide one that was noted in the last half second, now or in a later report.
  claim every entry in noted {
    if now - entry.0 <= 500ms {
      @waits.items().has(entry) and result.longest is some(wait) and wait.length >= entry.1.length
    }
  }

  // Nor do they ever hide one that has passed the ceiling.
  claim if @overdue is some(wait) { is_at_least(result.longest, wait.length) }

  // Any other older wait is only held against a leader if it's over the limit, and not for long.
  claim every entry in @waits.items() {
    if now - entry.0 > 500ms {
      entry.1.length > @latest.limit() and now - entry.0 <= 500ms + @latest.limit()
    }
  }

  // It makes no wait up.
  claim every entry in @waits.items() { noted.has(entry) }
  claim if result.longest is some(wait) {
    @overdue == wait or any entry in @waits.items() { entry.1 == wait }
  }

  // Whichever peer times its pongs to mislead, the fair turnaround lies between the other two's.
  claim every liar in 0..replica_count {
    if @policy is not :fixed(_) and liar != @id { @is_between_peers(result.fair, liar) }
  }

  @forget_old_waits(now)
  round_trips = per_replica(peer => @round_trip(peer))
  Report { round_trips, fair: @fair_turnaround(round_trips), longest: @longest_wait() }
}

fn Monitor.fair_turnaround(self, round_trips: PerReplica) -> Duration {
  [_, next, across, previous] = per_replica(step => round_trips[(@id + step) % replica_count])
  match @policy {
    :measured | :capped(_) => thresholds.fair_turnaround([next, across, previous])
    :fixed(timeout) => timeout
  }
}

// Of two equal waits, it picks the overdue one, or else the one that was noted first.
fn Monitor.longest_wait(self) -> Wait? {
  claim every entry in @waits.items() { is_at_least(result, entry.1.length) }
  claim if @overdue is some(wait) { is_at_least(result, wait.length) }
  claim result == @overdue or any entry in @waits.items() { result == entry.1 }

  var longest = @overdue
  for (_, wait) in @waits {
    if longest is some(earlier) and earlier.length >= wait.length { continue }
    longest = wait
  }

  longest
}

spec fn Monitor.is_between_peers(self, fair: Duration, liar: Int) -> Bool {
  (any peer in 0..replica_count {
    peer != @id and peer != liar and turnaround_for(@round_trip(peer)) <= fair
  })
    and (any peer in 0..replica_count {
      peer != @id and peer != liar and turnaround_for(@round_trip(peer)) >= fair
    })
}

fn Monitor.round_trip(self, peer: ReplicaId) -> Duration {
  // It's the slowest of that peer's own pongs.
  claim if peer != @id {
    lengths = @pings[peer].items()
    if lengths.is_empty() {
      result == unknown
    } else {
      lengths.has(result) and every length in lengths { length <= result }
    }
  }

  if peer == @id { 0s } else { @pings[peer].map(length => length).max() else unknown }
}

pub fn Monitor.hear(edit self, from: ReplicaId, report: Report) {
  // A replica speaks only for itself, however many reports it sends.
  claim every id in 0..replica_count {
    @latest.reports[id] == if id == from { report } else { (old @latest).reports[id] }
  }

  @latest.reports[from] = report
}

// Returns the measurements if they show that the leader falls short.
pub fn Monitor.conviction(self) -> Measurements? {
  claim if result is some(grounds) { grounds == @latest }

  // One replica's invented timings can neither convict a leader nor save one.
  claim every liar in 0..replica_count {
    if result is not none {
      thresholds.has_honest_witnesses(@latest.fair(), @latest.ceiling, @latest.waits(), liar)
    }
  }

  claim every liar in 0..replica_count {
    if thresholds.honest_replicas_agree(@latest.fair(), @latest.ceiling, @latest.waits(), liar) {
      result == @latest
    }
  }

  if thresholds.falls_short(@latest.fair(), @latest.ceiling, @latest.waits()) {
    @latest
  } else {
    none
  }
}

// Decides whether the ceiling is in force, which a commit or a new leader can change. If every
// replica has had its turn and an order is still uncommitted, the network may be too slow for the
// ceiling, and that mustn't stop any station's pump.
pub fn Monitor.review_ceiling(edit self, receipts: Receipts, committed: Counts, view: View) {
  proved require @overdue is none or not receipts.has_stuck_order(committed, view)

  @latest.ceiling = if receipts.has_stuck_order(committed, view) { none } else { @policy.ceiling() }
}

// A new leader doesn't answer for the last one's waits.
pub fn Monitor.forget_waits(edit self) {
  claim @waits.is_empty() and @overdue is none
  claim every id in 0..replica_count {
    @latest.reports[id] == Report { ..(old @latest).reports[id], longest: none }
  }

  @waits.clear()
  @overdue = none
  for edit report in @latest.reports { report.longest = none }
}

fn Monitor.forget_old_waits(edit self, now: Duration) {
  limit = @latest.limit()
  longest_recent = @longest_recent_wait(now)
  @waits.retain(((noted_at, wait)) => {
    age = now - noted_at

    // This is only for speed, and changes no report. An old wait that's shorter than a recent one
    // would be hidden by it for good, and under a long limit such waits would pile up.
    if not is_recent(age) and wait.length < longest_recent { return false }

    wait.is_still_reported(age, limit)
  })
}

fn Monitor.longest_recent_wait(self, now: Duration) -> Duration {
  var longest = 0s
  for (noted_at, wait) in @waits {
    if is_recent(now - noted_at) { longest = max(longest, wait.length) }
  }

  longest
}
