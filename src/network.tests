test "a link keeps its order, within its delay and jitter" (seed: u32) {
  conditions = Conditions { delay: 10ms, extra_delays: [0s, 30ms, 0s, 0s], jitter: 50 }
  var network = Network.new(conditions, random.new(seed)), last = 0s
  for step in 0..50 {
    now = step * 3ms
    arrival = network.arrival(0, 1, now) else panic("nothing is lost")
    expect last <= arrival and now + 40ms <= arrival <= now + 60ms
    last = arrival
  }
}

test "an outage cuts one replica's links, in both directions" {
  outages: List<Outage> = [Outage { replica: 2, from: 1s, until: 2s }]
  var network = Network.new(Conditions { jitter: 0, outages }, random.new(1))
  expect network.arrival(2, 0, 1s) is none and network.arrival(0, 2, 1s) is none
  expect network.arrival(0, 1, 1s) == 1005ms and network.arrival(2, 0, 2s) == 2005ms
}

test "the given share of messages is lost" {
  var network = Network.new(Conditions { loss: 20 }, random.new(1)), lost = 0
  for _ in 0..10_000 {
    if network.arrival(0, 1, 0s) is none { lost += 1 }
  }

  expect 1800 < lost < 2200
}

test "a message goes by the entry in force when it's sent, and never overtakes another" {
  links: List<LinkEntry> = [
    LinkEntry { one: 2, other: 0, state: :up(1ms), from: 3s },
    LinkEntry { one: 0, other: 2, state: :up(5s), from: 1s },
    LinkEntry { one: 0, other: 2, state: :down, from: 2s },
  ]

  var network = Network.new(Conditions { jitter: 0, links }, random.new(1))
  (from, to): (ReplicaId, ReplicaId) = each((0, 2), (2, 0))
  expect network.arrival(from, to, 0s) == 5ms and network.arrival(from, to, 1s) == 6s
  expect network.arrival(from, to, 2s) is none and network.arrival(from, 1, 2s) == 2005ms
  expect network.arrival(from, to, 3s) == 6s and network.arrival(to, from, 3s) == 3001ms
  expect network.arrival(from, to, 7s) == 7001ms
}

test "distance, jitter, loss and outages apply on top of a link's entry" {
  conditions = Conditions {
    links: [LinkEntry { one: 0, other: 1, state: :up(70ms) }],
    extra_delays: [0s, 30ms, 0s, 0s],
    loss: 20,
    outages: [Outage { replica: 1, from: 0s, until: 1s }],
  }

  var network = Network.new(conditions, random.new(1)), delays = List<Duration>()
  expect network.arrival(0, 1, 0s) is none
  for second in 1..=1000 {
    if network.arrival(0, 1, second * 1s) is some(at) { delays.push(at - second * 1s) }
  }

  expect 750 < delays.size < 850
  expect delays.all(delay => 100ms <= delay <= 150ms) and delays.any(delay => delay > 145ms)
}
