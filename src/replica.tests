import ./adversary { Adversary }
import ./bench { Bench, Post }
import ./blocks { genesis }
import ./orders { Station }
import ./samples { certify, handover, trail_of }
import ./signatures { issue_key }

test "an order that's handed to any replica is committed by all" {
  var bench = Bench.new()
  order = bench.order(:harbor, via: each(0..4))
  bench.run(20ms, _ => true)
  expect bench.all_committed([order])
}

test "a station may hand its orders to different replicas" {
  var bench = Bench.new()
  orders: List<Order> = [bench.order(:harbor, via: 1), bench.order(:harbor, via: 2)]
  bench.run(20ms, _ => true)
  expect bench.all_committed(orders)
}

test "three replicas commit without the fourth" {
  var bench = Bench.new()
  order = bench.order(:harbor, via: 1)
  bench.run(20ms, post => not post.involves(3))
  expect bench.committed(0) == [order] and bench.committed(3).is_empty()
}

test "two replicas commit nothing" {
  var bench = Bench.new()
  bench.order(:harbor, via: 1)
  bench.run(1s, post => post.from < 2 and post.to < 2)
  expect bench.all_committed([])
}

test "a proposal that reaches one follower is committed, though the leader never votes" {
  var bench = Bench.new()
  order = bench.order(:harbor, via: 0)
  bench.run(20ms, post => post.from != 0 or (post.to == 2 and post.message is :proposal(_, _)))
  expect bench.all_committed([order])
}

test "the votes for a block are forgotten once it's committed, even along with a later one" {
  var bench = Bench.new()
  for _ in 0..3 {
    bench.order(:harbor, via: 0)
    bench.run(10ms, post => post.message is not :commit(_, _))
  }

  expect bench.replicas.all(replica => replica.term.ballots.size == 3)
  bench.run(200ms, _ => true)
  expect bench.committed(0).size == 3
  expect bench.replicas.all(replica => replica.term.ballots.is_empty())
}

test "a follower's proposal gets no votes" {
  var bench = Bench.new()
  block = Block.new(genesis, [bench.issuer.issue(:intake)])
  proposal = issue_key(3).sign(Proposal { view: 0, block: block.id, basis: Frozen.of([]) })
  bench.deliver(Post { from: 3, to: 1, message: :proposal(proposal, trail_of([block])) })
  expect not bench.in_flight.any(post => post.message is :prepare(_))
}

fn Bench.views(self) -> List<Int> { @replicas.map(replica => replica.view()) }

fn Post.is_proposal_from(self, id: ReplicaId) -> Bool {
  @from == id and @message is :proposal(_, _)
}

test "a leader that answers pings but proposes nothing is replaced" {
  var bench = Bench.new()
  order = bench.order(:harbor, via: 2)
  bench.run(300ms, post => not post.is_proposal_from(0))
  expect bench.views() == [1, 1, 1, 1] and bench.all_committed([order])
  expect bench.replicas[2].charges[0].grounds.reports[2].longest?.order == order
}

test "a leader with nothing to order stays" {
  var bench = Bench.new()
  bench.run(5s, post => not post.is_proposal_from(0))
  expect bench.views() == [0, 0, 0, 0]
}

test "a successor that stalls is replaced in its turn" {
  var bench = Bench.new()
  order = bench.order(:harbor, via: 2)
  bench.run(1s, post => not post.is_proposal_from(0) and not post.is_proposal_from(1))
  expect bench.views() == [2, 2, 2, 2] and bench.all_committed([order])
}

test "a handover with an impossible lock doesn't hold up the new leader" {
  var bench = Bench.new()
  order = bench.order(:harbor, via: 2)
  impossible = handover(0, 1, Prepare { view: 1, block: genesis })
  bench.run(300ms, post => not post.involves(0) and post.message is not :handover(_, _))
  expect bench.views() == [0, 1, 1, 1]
  bench.deliver(Post { from: 0, to: 1, message: :handover(impossible, trail_of([])) })
  bench.run(500ms, post => not post.involves(0))
  expect bench.replicas[1].view() == 1 and bench.committed(1) == [order]
}

test "one replica's accusations and invented timings remove nobody" {
  var bench = Bench.new()
  accusation = issue_key(3).sign(Accusation { view: 0 })
  for _ in 0..50 {
    order = bench.order(:harbor, via: 2)
    lie = Report { fair: 0s, longest: Wait { order, length: 1h } }
    for to in 0..3 {
      bench.deliver(Post { from: 3, to, message: :report(0, lie) })
      bench.deliver(Post { from: 3, to, message: :accusation(accusation) })
    }

    bench.run(50ms, post => post.from != 3)
  }

  expect bench.replicas[..3].all(replica => replica.view() == 0 and replica.charges.is_empty())
  expect bench.committed(1).size == 50
}

test "an order that only one replica committed keeps its position under the next leader" {
  var bench = Bench.new()
  first = bench.order(:harbor, via: 0)
  bench.run(10ms, post => post.to == 3 or post.message is not (:commit(_, _) | :decision(_, _)))
  expect bench.committed(3) == [first] and bench.committed(1).is_empty()

  // The others never hear of that commit. A leader that started afresh would put intake first.
  second = bench.order(:intake, via: 1)
  bench.run(1s, post => match post.message {
    :proposal(_, _) => post.from != 0
    :commit(vote, _) => vote.statement.view > 0
    :decision(_, _) => false
    else => true
  })

  expect bench.replicas[1].view() == 1 and bench.committed(1) == [first, second]
}

test "a replica that was cut off catches up with the orders and the new leader" {
  var bench = Bench.new()
  first = bench.order(:harbor, via: 2)
  bench.run(500ms, post => not post.involves(0))
  second = bench.order(:intake, via: 2)
  third = bench.order(:hilltop, via: 0)
  bench.run(500ms, post => not post.involves(0))
  expect bench.views() == [0, 1, 1, 1] and bench.committed(0).is_empty()
  bench.run(300ms, _ => true)
  expect bench.views() == [1, 1, 1, 1] and bench.all_committed([first, second, third])
}

// With the leader gone, the other three need every one of each other's messages.
test "a replacement recovers from a blackout that begins at any message" {
  var bench = Bench.new(), delivered = 0
  blackout_at = each(0..240)
  order = bench.order(:harbor, via: 2)
  bench.run(500ms, post => {
    if post.involves(0) { return false }
    delivered += 1
    delivered <= blackout_at
  })

  bench.run(1s, post => not post.involves(0))
  expect [1, 2, 3].all(id => bench.committed(id) == [order])
}

// Shows every replica that a quorum has accused this view's leader.
fn Bench.depose(edit self, view: View) {
  message = Message.replacement(certify(Accusation { view }))
  for to in 0..replica_count {
    @deliver(Post { from: (to + 1) % replica_count, to, message })
  }
}

test "a lock on a block that was never committed doesn't hold up a later leader" {
  // Only D locks A's block, and C never gets it.
  var bench = Bench.new()
  first = bench.order(:harbor, via: 0)
  bench.run(
    10ms,
    post => not post.involves(2) and (post.to == 3 or post.message is not :prepare(_)),
  )

  // B starts without D's handover, and commits another block at that height.
  second = bench.order(:intake, via: 1)
  bench.depose(0)
  bench.run(50ms, post => not post.involves(3))
  expect bench.committed(2) == [second, first]

  // B crashes, so C can't start without D's handover.
  third = bench.order(:hilltop, via: 2)
  bench.run(1s, post => not post.involves(1))
  expect [0, 2, 3].all(id => bench.committed(id) == [second, first, third])
}

// One leader's time in office: who is cut off, and how far its block gets among the rest.
type Reign { absent: ReplicaId, reach: Reach }
type Reach = proposed | locked_by(ReplicaId) | committed_by(ReplicaId) | committed
type Reigns = List<Reign> where 1 <= it.size <= 6

fn Reign.delivers(self, post: Post) -> Bool {
  not post.involves(@absent) and match (@reach, post.message) {
    (:proposed, :prepare(_)) => false
    (:locked_by(id), :prepare(_)) => post.to == id
    (:committed_by(id), :commit(_, _) | :decision(_, _)) => post.to == id
    else => true
  }
}

// Each leader tries to commit one more order. Then the last of them crashes, and the network heals.
fn expect_recovery_after(reigns: [Reign]) {
  var bench = Bench.new()
  crashed = leader_of(reigns.size - 1)
  survivors: List<ReplicaId> = List.filled_by(3, step => (crashed + 1 + step) % replica_count)
  for view, reign in reigns {
    if view > 0 { bench.depose(view - 1) }

    // Taking the stations backward makes each leader's block conflict with the last one's.
    via = survivors.first_where(id => id != reign.absent) else panic("only one is absent")
    bench.order(Station.all[station_count - 1 - view % station_count], via)
    bench.run(20ms, post => reign.delivers(post))
  }

  bench.run(500ms, post => not post.involves(crashed))
  bench.order(:intake, via: survivors[0])
  bench.run(500ms, post => not post.involves(crashed))
  all = bench.committed(survivors[0])
  expect all.size == reigns.size + 1 and survivors.all(id => bench.committed(id) == all)
}

fn each_reign() -> Reign {
  id: ReplicaId = each(0..4)
  Reign {
    absent: each(0..4),
    reach: each(Reach.proposed, :locked_by(id), :committed_by(id), :committed),
  }
}

test "three replicas go on, whatever two leaders left half done" {
  expect_recovery_after([each_reign(), each_reign()])
}

test "three replicas go on, whatever a longer line of leaders left half done" (reigns: Reigns) {
  expect_recovery_after(reigns)
}

// The liar picks who gets each round of its votes, and otherwise seems as healthy as any replica.
test "an honest leader's orders are committed with a link down, whoever gets a liar's votes" (
  prepares_to: [Bool; replica_count],
  commits_to: [Bool; replica_count],
) {
  (one, other) = each((0, 1), (0, 2), (0, 3), (1, 2), (1, 3), (2, 3))
  view = each(0, 1)
  liar = leader_of(view + each(1, 2, 3))
  var bench = Bench.new()
  if view > 0 { bench.depose(view - 1) }
  order = bench.order(:harbor, via: (liar + 1) % replica_count)
  bench.run(1s, post => {
    if post.involves(one) and post.involves(other) { return false }
    post.from != liar or match post.message {
      :prepare(_) => prepares_to[post.to]
      :commit(_, _) => commits_to[post.to]
      :ping(_) | :pong(_) | :report(_, _) => true
      else => false
    }
  })

  expect bench.replicas.all(replica => replica.id() == liar or replica.ledger.orders == [order])
}

// B and C commit their branch with the leader's help, so they have no use for D's. Unless D shows
// them the fork, the leader holds the deciding vote from then on, and can be as slow as it likes.
test "a leader that gives one follower a different chain is exposed and replaced" {
  var bench = Bench.new()
  rival = Block.new(genesis, [bench.issuer.issue(:intake)])
  proposal = issue_key(0).sign(Proposal { view: 0, block: rival.id, basis: Frozen.of([]) })
  bench.deliver(Post { from: 0, to: 3, message: :proposal(proposal, trail_of([rival])) })
  order = bench.order(:harbor, via: 0)
  bench.run(50ms, post => not post.involves(3))
  expect bench.committed(1) == [order]

  bench.run(500ms, post => post.from != 0)
  expect bench.replicas[1..].all(replica => replica.charges[0].offense is :forked)
  expect bench.views() == [1, 1, 1, 1] and bench.all_committed([order, rival.orders[0]])
}

// The limit is short, so that leaders change many times while blocks are half committed.
fn expect_recovery_from_adversary(policy: Policy, seed: u32, liar: ReplicaId) {
  var bench = Bench.new(policy), adversary = Adversary.new(liar, seed)
  for _ in 0..400 { adversary.play(edit bench) }
  honest: List<ReplicaId> = List.filled_by(3, step => (liar + 1 + step) % 4)
  earlier = honest.map(id => copy bench.committed(id))

  bench.run(1s, post => not post.involves(liar))
  all = bench.committed(honest[0])
  expect all.size == bench.issuer.issued.sum() and Set.of(all).size == all.size
  expect honest.all(id => bench.committed(id) == all)
  expect earlier.all(orders => all.first_items(orders.size) == orders)
}

test "no adversary can move a committed order, or stop the rest for good" (
  seed: u32,
  liar: ReplicaId,
) {
  expect_recovery_from_adversary(:fixed(20ms), seed, liar)
}

test "nor can it with the lowest ceiling" (seed: u32, liar: ReplicaId) {
  expect_recovery_from_adversary(:capped(1us), seed, liar)
}
