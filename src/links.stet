// A site's own links between replicas, and how they change over time.
import ./cluster { ReplicaId, replica_count }

pub type LinkState = up(Duration) | down  // One that's up has a one-way delay.

// The state of the link between two replicas, both ways, until that pair's next entry in time.
pub data LinkEntry { one: ReplicaId, other: ReplicaId, state: LinkState, from: Duration = 0s }

const pair_count = replica_count * replica_count

// The same number for both directions.
pub fn pair_of(one: ReplicaId, other: ReplicaId) -> Size {
  min(one, other) * replica_count + max(one, other)
}

pub type Timetable { by_pair: List<List<LinkEntry>> }  // Each pair's entries are in time order.

pub fn Timetable.new(entries: [LinkEntry]) -> Timetable {
  var by_pair = List.filled(pair_count, List<LinkEntry>())
  for entry in entries.sorted_by(entry => entry.from) {
    by_pair[pair_of(entry.one, entry.other)].push(entry)
  }

  Timetable { by_pair }
}

// This is none before the pair's first entry.
pub fn Timetable.state(self, one: ReplicaId, other: ReplicaId, now: Duration) -> LinkState? {
  entries = @by_pair[pair_of(one, other)]
  entries[..entries.partition_point(entry => entry.from <= now)].last()?.state
}
