type Small = Int where 0 <= it <= 9

test "a link goes by its pair's latest entry that has begun, in either direction" (
  drawn: List<(ReplicaId, ReplicaId, Small, Small?)>,
) {
  entries = drawn.map(((one, other, from, delay)) => {
    state: LinkState = if delay is some(length) { :up(length * 1ms) } else { :down }
    LinkEntry { one, other, state, from: from * 1s }
  })

  timetable = Timetable.new(entries)
  for (one, other, second, _) in drawn {
    for now in [second * 1s - 1us, second * 1s, 1h] {
      var latest: LinkEntry? = none
      for entry in entries {
        is_pair = [(one, other), (other, one)].has((entry.one, entry.other))
        if is_pair and (latest?.from else 0s) <= entry.from <= now { latest = entry }
      }

      expect timetable.state(one, other, now) == latest?.state
      expect timetable.state(other, one, now) == latest?.state
    }
  }
}
