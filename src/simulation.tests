import ./network { Outage, Percent }

// Every order was committed by each honest replica, once, and in its station's sequence.
fn expect_complete(history: History, faulty: ReplicaId? = none) {
  expect history.issued_count() > 0
  for id in 0..replica_count {
    if faulty != id { expect history.ledger_sizes[id] == history.issued_count() }
  }

  for station in Station.all {
    numbers = history.orders.filter(order => order.station == station).map(order => order.number)
    expect numbers == List.filled_by(history.service[Int(station)].issued_at.size, at => at)
  }
}

type Millis = Int where 0 <= it <= 200

test "an honest leader stays, whatever the delay and jitter" (
  seed: u32,
  delay: Millis,
  jitter: Percent,
) {
  history =
    run(Scenario { conditions: Conditions { delay: delay * 1ms, jitter }, length: 1s, seed })
  expect history.charges.is_empty()
  expect_complete(history)
}

test "a seed repeats its run" {
  scenario = Scenario { conditions: Conditions { loss: 10 }, length: 1s }
  expect run(scenario).service == run(scenario).service
  expect run(scenario).service != run(Scenario { ..scenario, seed: 2 }).service
}

test "a leader that's cut off is replaced, and catches up later" (seed: u32) {
  conditions = Conditions { outages: [Outage { replica: 0, from: 300ms, until: 1s }] }
  history = run(Scenario { conditions, length: 1s, seed })
  expect history.replacements.map(replacement => replacement.voters) == [[false, true, true, true]]
  expect_complete(history)
}

test "a leader that's much further away than the rest gives way to a nearer one" {
  history =
    run(Scenario { conditions: Conditions { extra_delays: [100ms, 0s, 0s, 0s] }, length: 2s })
  expect history.replacements.size == 1
  expect_complete(history)
}

test "a run ends even if nothing gets through" {
  history = run(Scenario { conditions: Conditions { loss: 100 }, length: 200ms })
  expect history.issued_count() > 0 and history.orders.is_empty()
}
