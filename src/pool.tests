import ./orders { Issuer, no_orders }

test "an order starts to wait once, when those before it are here" {
  var issuer = Issuer.new(), pool = Pool.new()
  first = issuer.issue(:hilltop)
  second = issuer.issue(:hilltop)
  expect pool.add(second, 1ms).is_empty() and pool.oldest_waiting(no_orders) is none
  expect pool.add(first, 2ms) == [first, second]
  expect pool.add(first, 3ms).is_empty() and pool.add(second, 4ms).is_empty()
  expect pool.counts() == [0, 0, 2, 0]
  expect pool.beyond(no_orders).list() == [first, second]
  expect pool.beyond([9, 9, 1, 9]).list() == [second]
  expect pool.oldest_waiting(no_orders) == Arrival { order: first, at: 2ms }
}

test "serving other stations leaves the oldest order waiting" {
  var issuer = Issuer.new(), pool = Pool.new()
  neglected = issuer.issue(:harbor)
  _ = pool.add(neglected, 1ms)
  for at in 2..100 { _ = pool.add(issuer.issue(:intake), at * 1ms) }
  expect pool.oldest_waiting([97, 0, 0, 0]) == Arrival { order: neglected, at: 1ms }
  expect pool.oldest_waiting([97, 0, 0, 1])?.at == 99ms
  expect pool.oldest_waiting([98, 0, 0, 1]) is none
}
