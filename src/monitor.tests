import ./orders { Issuer }

fn wait_of(length: Duration) -> Wait {
  var issuer = Issuer.new()
  Wait { order: issuer.issue(:intake), length }
}

test "nothing is fair until two peers have answered" {
  var monitor = Monitor.new(1, :measured)
  monitor.note_round_trip(0, 10ms)
  expect monitor.report(0s).fair == unknown
  monitor.note_round_trip(3, 12ms)
  expect monitor.report(0s) == Report { round_trips: [10ms, 0ms, unknown, 12ms], fair: 44ms }
}

test "a slow ping counts until ten more have come back" {
  var monitor = Monitor.new(1, :measured)
  monitor.note_round_trip(0, 80ms)
  for _ in 0..9 { monitor.note_round_trip(0, 10ms) }
  expect monitor.report(0s).round_trips[0] == 80ms
  monitor.note_round_trip(0, 10ms)
  expect monitor.report(0s).round_trips[0] == 10ms
}

test "quick service doesn't hide a long wait for half a second" {
  var monitor = Monitor.new(1, :measured)
  monitor.note_wait(wait_of(90ms), 1s)
  monitor.note_wait(wait_of(5ms), 1.4s)
  expect monitor.report(1.5s).longest?.length == 90ms
  expect monitor.report(1.6s).longest?.length == 5ms
  expect monitor.report(2s).longest is none
}

test "only a wait that's over the limit is reported for that much longer" {
  var monitor = Monitor.new(1, :measured)
  for id in 0..4 {
    monitor.hear(id, Report { fair: if id == 0 { 1h } else { 2s } })
  }

  (length, last_reported) = each((2s, 10.5s), (2001ms, 12.5s))
  monitor.note_wait(wait_of(length), 10s)
  expect monitor.report(last_reported).longest?.length == length
  expect monitor.report(last_reported + 1ms).longest is none
}

test "a fixed timeout ignores the round trips" {
  var monitor = Monitor.new(1, :fixed(1s))
  for peer in [0, 2, 3] { monitor.note_round_trip(peer, 10ms) }
  expect monitor.report(0s).fair == 1s
}

test "it takes three long waits to convict" {
  var monitor = Monitor.new(1, :measured)
  for id in 0..4 { monitor.hear(id, Report { fair: 40ms }) }
  for id in [1, 2, 2, 2] {
    monitor.hear(id, Report { fair: 40ms, longest: wait_of(1h) })
  }

  expect monitor.conviction() is none
  monitor.hear(3, Report { fair: 40ms, longest: wait_of(41ms) })
  expect monitor.conviction()?.turnaround() == 41ms
}

test "a ceiling is the limit from the start, and doesn't change what's reported as fair" {
  var monitor = Monitor.new(1, :capped(30ms))
  expect monitor.latest.limit() == 30ms
  for peer in [0, 2, 3] { monitor.note_round_trip(peer, 10ms) }
  expect monitor.report(0s).fair == 40ms
}

test "a wait that has passed the ceiling is reported until the leader goes, or a longer one comes" {
  var monitor = Monitor.new(1, :capped(100ms))
  monitor.note_wait(wait_of(101ms), 1s)
  expect monitor.report(1h).longest?.length == 101ms
  monitor.note_wait(wait_of(300ms), 2h)
  monitor.note_wait(wait_of(200ms), 3h)
  expect monitor.report(3h).longest?.length == 300ms
  expect monitor.report(4h).longest?.length == 300ms
  monitor.forget_waits()
  expect monitor.report(4h).longest is none
}

test "a wait that's within the ceiling lapses as it would with none" {
  var monitor = Monitor.new(1, :capped(100ms))
  (fair, last_reported) = each((2s, 10.5s), (40ms, 10.54s))
  for id in 0..4 { monitor.hear(id, Report { fair }) }
  monitor.note_wait(wait_of(100ms), 10s)
  expect monitor.report(last_reported).longest?.length == 100ms
  expect monitor.report(last_reported + 1ms).longest is none
}

type Few = Int where 0 <= it <= 9

// Each step lets some time pass, sets the limit, notes some waits and makes a report.
test "a report has the longest wait, and no old one is kept that a later one hides" (
  steps: List<(Few, Few, List<Few>)>,
) {
  var monitor = Monitor.new(1, :measured), issuer = Issuer.new()
  var model = List<(Duration, Wait)>(), now = 0s
  for (pause, seconds, lengths) in steps {
    now += pause * 100ms
    limit = seconds * 1s
    for id in 0..4 { monitor.hear(id, Report { fair: limit }) }
    for length in lengths {
      wait = Wait { order: issuer.issue(:intake), length: length * 1s }
      monitor.note_wait(wait, now)
      model.push((now, wait))
    }

    model.retain(((at, wait)) => now - at <= 500ms + if wait.length > limit { limit } else { 0s })
    expect monitor.report(now).longest == model.map(((_, wait)) => wait).max_by(wait => wait.length)
    for (at, wait) in monitor.waits {
      expect now - at <= 500ms or lengths.all(length => length * 1s <= wait.length)
    }
  }
}
