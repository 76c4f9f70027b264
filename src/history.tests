import ./blocks { Block, genesis }
import ./messages { Commit }
import ./orders { Issuer }
import ./samples { certify, trail_of }
import ./signatures { issue_key }

test "an order's delay ends at its first commit, and a different order there is caught" {
  var issuer = Issuer.new(), history = History.new()
  one = issuer.issue(:intake)
  other = issuer.issue(:harbor)
  for order in [one, other] { history.note_issued(order, 1s) }
  history.observe_ledger(0, [one, other], 3s)
  history.observe_ledger(1, [one], 4s)
  expect history.service[0].delays == [2s]
  expect history.observe_ledger(2, [other, one], 5s) fails Disagreement { replica: 2, position: 0 }
}

// This takes forged certificates, which only a test can make.
test "replicas that commit different blocks fail the run" {
  var issuer = Issuer.new(), history = History.new()
  replicas = List.filled_by(2, id => {
    order = issuer.issue(if id == 0 { :intake } else { :harbor })
    history.note_issued(order, 0s)
    block = Block.new(genesis, [order])
    var replica = Replica.new(issue_key(id))
    _ = replica.receive(
      3,
      :decision(certify(Commit { view: 0, block: block.id }), trail_of([block])),
      1s,
    )
    replica
  })

  history.observe(replicas[0], 1s)
  expect history.observe(replicas[1], 1s) fails Disagreement { replica: 1, position: 0 }
}
