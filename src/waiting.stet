// What claims mean by an order's wait. None of this runs.
import ./cluster { ReplicaId, View, replica_count }
import ./messages { Envelope }
import ./monitor { Wait, is_at_least }
import ./orders { station_count }
import ./pool { Arrival }
import ./thresholds { has_passed }

// The part of a replica's state that says how long its leader has kept orders waiting.
pub spec data Watch {
  view: View,
  since: Duration?,  // When the leader's clock started.
  arrivals: [List<Arrival>; station_count],
  served: List<Int>,  // How many of each station's orders are committed or proposed.
  notes: List<(Duration, Wait)>,
  ceiling: Duration?,  // The one that's in force.
  overdue: Wait?,
}

// How long an order has waited on this leader, if it's unserved and the leader's clock is running.
spec fn Watch.wait_of(self, station: Int, number: Int, now: Duration) -> Duration? {
  if number < try @served.get(station) { return none }
  arrival = try (try @arrivals.get(station)).get(number)
  now - max(arrival.at, try @since)
}

// Whether a wait has just been noted, and is kept for good if it has passed this ceiling.
spec fn Watch.has_noted(self, length: Duration, now: Duration, ceiling: Duration?) -> Bool {
  (any note in @notes { note.0 == now and note.1.length >= length })
    and if has_passed(length, ceiling) { is_at_least(@overdue, length) }
}

pub spec fn Watch.is_running(self, wait: Wait, now: Duration) -> Bool {
  any station in 0..station_count {
    any number, arrival in @arrivals[station] {
      arrival.order == wait.order and @wait_of(station, number, now) == wait.length
    }
  }
}

pub spec fn Watch.has_noted_every_wait(self, now: Duration) -> Bool {
  every station in 0..station_count {
    every number in 0..@arrivals[station].size {
      if @wait_of(station, number, now) is some(length) { @has_noted(length, now, @ceiling) }
    }
  }
}

// Whether no wait has been restarted or lost since an earlier state, unless the leader is gone.
pub spec fn Watch.follows(self, earlier: Watch, now: Duration) -> Bool {
  opaque

  @view >= earlier.view
    and (every station in 0..station_count {
      earlier.arrivals[station].is_prefix_of(@arrivals[station])
    })
    and @starts_waits_at(now, earlier)
    and if @view == earlier.view {
      (earlier.since is none or @since == earlier.since)
        and (earlier.ceiling is none or @ceiling == earlier.ceiling)
        and (if earlier.overdue is some(wait) { is_at_least(@overdue, wait.length) })
        and @keeps_waits_of(earlier, now)
    }
}

// Whatever has started since an earlier state is timed from now, neither sooner nor later.
spec fn Watch.starts_waits_at(self, now: Duration, earlier: Watch) -> Bool {
  (@since is none or @since == now or (@view == earlier.view and @since == earlier.since))
    and every station in 0..station_count {
      every number in earlier.arrivals[station].size..@arrivals[station].size {
        @arrivals[station][number].at == now
      }
    }
}

// Each wait is still running or has been noted in full, and a note is kept for half a second.
spec fn Watch.keeps_waits_of(self, earlier: Watch, now: Duration) -> Bool {
  (every station in 0..station_count {
    every number in 0..earlier.arrivals[station].size {
      if earlier.wait_of(station, number, now) is some(length) {
        @wait_of(station, number, now) == length or @has_noted(length, now, earlier.ceiling)
      }
    }
  })
    and every note in earlier.notes {
      if now - note.0 <= 500ms { @notes.has(note) }
    }
}

// Whether each of a replica's peers is sent a report that understates no wait.
pub spec fn Watch.is_reported_in(
  self,
  envelopes: [Envelope],
  from: ReplicaId,
  now: Duration,
) -> Bool {
  every peer in 0..replica_count {
    peer == from or any envelope in envelopes {
      envelope.to == peer
        and envelope.message is :report(view, report)
        and view == @view
        and @is_covered_by(report.longest, now)
    }
  }
}

// Whether a wait is as long as any that's running, any that has passed the ceiling, and any that
// was noted in the last half second.
pub spec fn Watch.is_covered_by(self, longest: Wait?, now: Duration) -> Bool {
  opaque

  (every station in 0..station_count {
    every number in 0..@arrivals[station].size {
      if @wait_of(station, number, now) is some(length) { is_at_least(longest, length) }
    }
  })
    and (if @overdue is some(wait) { is_at_least(longest, wait.length) })
    and every note in @notes {
      if now - note.0 <= 500ms { is_at_least(longest, note.1.length) }
    }
}

// These let the prover join a method's steps together, without opening `follows`.
proof fn follows_itself(watch: Watch, now: Duration) {
  about watch.follows(watch, now)
  claim watch.follows(watch, now)
}

proof fn follows_in_turn(first: Watch, second: Watch, third: Watch, now: Duration) {
  require second.follows(first, now) and third.follows(second, now)

  about second.follows(first, now), third.follows(second, now)
  claim third.follows(first, now)
}

proof fn covers_earlier_waits(earlier: Watch, later: Watch, longest: Wait?, now: Duration) {
  require later.follows(earlier, now) and later.is_covered_by(longest, now)

  about later.follows(earlier, now), later.is_covered_by(longest, now)
  claim if later.view == earlier.view { earlier.is_covered_by(longest, now) }
}

// New orders disturb no wait.
pub proof fn Watch.goes_on_with(self, arrivals: [List<Arrival>; station_count], now: Duration) {
  require every station in 0..station_count { @arrivals[station].is_prefix_of(arrivals[station]) }
  require Watch { ..self, arrivals }.starts_waits_at(now, self)

  claim Watch { ..self, arrivals }.follows(self, now)
}
