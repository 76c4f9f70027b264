import ./bench { Bench, Post }
import ./signatures { issue_key }

test "an order that's handed to any replica is committed by all" {
  var bench = Bench.new()
  order = bench.order(:harbor, via: each(0..4))
  bench.run(20ms, _ => true)
  expect bench.all_committed([order])
}

test "three replicas commit without the fourth" {
  var bench = Bench.new()
  order = bench.order(:harbor, via: 1)
  bench.run(20ms, post => not post.involves(3))
  expect bench.committed(0) == [order] and bench.committed(3).is_empty()
}

test "two replicas commit nothing" {
  var bench = Bench.new()
  bench.order(:harbor, via: 1)
  bench.run(1s, post => post.from < 2 and post.to < 2)
  expect bench.all_committed([])
}

test "a proposal that reaches one follower is committed, though the leader never votes" {
  var bench = Bench.new()
  order = bench.order(:harbor, via: 0)
  bench.run(20ms, post => post.from != 0 or (post.to == 2 and post.message is :proposal(_, _)))
  expect bench.all_committed([order])
}

test "a follower's proposal gets no votes" {
  var bench = Bench.new()
  block = Block.new(genesis, [bench.issuer.issue(:intake)])
  proposal = issue_key(3).sign(Proposal { view: 0, block: block.id, basis: Frozen.of([]) })
  bench.deliver(Post { from: 3, to: 1, message: :proposal(proposal, [block]) })
  expect not bench.in_flight.any(post => post.message is :prepare(_))
}
