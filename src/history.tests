import ./orders { Issuer }

test "an order's delay ends at its first commit, and a different order there is caught" {
  var issuer = Issuer.new(), history = History.new()
  one = issuer.issue(:intake)
  other = issuer.issue(:harbor)
  for order in [one, other] { history.note_issued(order, 1s) }
  history.observe_ledger(0, [one, other], 3s)
  history.observe_ledger(1, [one], 4s)
  expect history.service[0].delays == [2s]
  expect history.observe_ledger(2, [other, one], 5s) fails Disagreement { replica: 2, position: 0 }
}
