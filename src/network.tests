test "a link keeps its order, within its delay and jitter" (seed: u32) {
  conditions = Conditions { delay: 10ms, extra_delays: [0s, 30ms, 0s, 0s], jitter: 50 }
  var network = Network.new(conditions, random.new(seed)), last = 0s
  for step in 0..50 {
    now = step * 3ms
    arrival = network.arrival(0, 1, now) else panic("nothing is lost")
    expect last <= arrival and now + 40ms <= arrival <= now + 60ms
    last = arrival
  }
}

test "an outage cuts one replica's links, in both directions" {
  outages: List<Outage> = [Outage { replica: 2, from: 1s, until: 2s }]
  var network = Network.new(Conditions { jitter: 0, outages }, random.new(1))
  expect network.arrival(2, 0, 1s) is none and network.arrival(0, 2, 1s) is none
  expect network.arrival(0, 1, 1s) == 1005ms and network.arrival(2, 0, 2s) == 2005ms
}

test "the given share of messages is lost" {
  var network = Network.new(Conditions { loss: 20 }, random.new(1)), lost = 0
  for _ in 0..10_000 {
    if network.arrival(0, 1, 0s) is none { lost += 1 }
  }

  expect 1800 < lost < 2200
}
