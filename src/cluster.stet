// Who is in the cluster, and whose turn it is to lead.

// Four replicas can outvote one that's faulty.
pub const replica_count = 4

// Any two groups of this size have an honest replica in common.
pub const quorum = 3

pub type ReplicaId = Int where 0 <= it < replica_count

pub fn per_replica<T>(value_for: fn(ReplicaId) -> T) -> [T; replica_count] {
  [value_for(0), value_for(1), value_for(2), value_for(3)]
}

// A view is one leader's time in office. The first is 0, and each replacement adds 1.
pub type View = Int where it >= 0

pub fn leader_of(view: View) -> ReplicaId { view % replica_count }

pub fn replica_name(id: ReplicaId) -> Str { ["A", "B", "C", "D"][id] }

pub fn replica_named(name: Str) -> ReplicaId? {
  for id in 0..replica_count {
    if name.equals_no_case_ascii(replica_name(id)) { return id }
  }

  none
}

expect [0, 1, 3, 4].map(view => replica_name(leader_of(view))) == ["A", "B", "D", "A"]
