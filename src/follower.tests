// One follower, D, is given messages at exact times, to see just what it measures and sends.
import ./blocks { Block, genesis }
import ./cluster { ReplicaId, View }
import ./messages { Accusation, Commit, Envelope, Message, Ping, Prepare }
import ./monitor { Report, Wait }
import ./orders { Issuer, Order, Station }
import ./replica { Replica }
import ./samples { certify, handover, proposal, trail_of }
import ./signatures { issue_key }
import ./thresholds { unknown }

type Follower { replica: Replica = Replica.new(issue_key(3)), issuer: Issuer = Issuer.new() }

fn Follower.with_ceiling(ceiling: Duration) -> Follower {
  Follower { replica: Replica.new(issue_key(3), :capped(ceiling)) }
}

fn Follower.ceiling(self) -> Duration? { @replica.measurements().ceiling }

fn Follower.order(edit self, station: Station, at: Duration) -> Order {
  order = @issuer.issue(station)
  _ = @replica.submit(order, at)
  order
}

fn Follower.hear(
  edit self,
  from: ReplicaId,
  message: Message,
  at: Duration,
) -> ignorable List<Envelope> {
  @replica.receive(from, message, at)
}

fn Follower.enter(edit self, view: View, at: Duration) -> ignorable List<Envelope> {
  @hear(2, :replacement(certify(Accusation { view: view - 1 })), at)
}

// Shows it that the first leader's quorum committed these orders, each in a block of its own.
fn Follower.commit(edit self, orders: [Order], at: Duration) {
  var blocks = List<Block>(), tip = genesis
  for order in orders {
    block = Block.new(tip, [order])
    tip = block.id
    blocks.push(block)
  }

  @hear(2, :decision(certify(Commit { view: 0, block: tip }), trail_of(blocks)), at)
}

// What it sends the others at a heartbeat.
fn Follower.report(edit self, at: Duration) -> Report {
  for envelope in @replica.tick(at) {
    if envelope.message is :report(_, report) { return report }
  }

  panic("a heartbeat is due")
}

// The peers that are sent this message, once for each copy.
fn receivers(envelopes: [Envelope], message: Message) -> List<ReplicaId> {
  envelopes.filter(envelope => envelope.message == message).map(envelope => envelope.to)
}

test "proposals for other stations don't restart a neglected order's wait" {
  var follower = Follower {}, tip = genesis
  neglected = follower.order(:hilltop, 5ms)
  for step in 1..=60 {
    block = Block.new(tip, [follower.order(:intake, step * 10ms)])
    tip = block.id
    follower.hear(0, :proposal(proposal(0, tip), trail_of([block])), step * 10ms + 1ms)
    follower.hear(
      0,
      :decision(certify(Commit { view: 0, block: tip }), trail_of([])),
      step * 10ms + 2ms,
    )
  }

  expect follower.replica.ledger.orders.size == 60
  expect follower.report(605ms).longest == Wait { order: neglected, length: 600ms }
}

test "a wait that ends between heartbeats is reported at its full length" {
  var follower = Follower {}
  order = follower.order(:harbor, 10ms)
  block = Block.new(genesis, [order])
  service = each(
    Message.proposal(proposal(0, block.id), trail_of([block])),
    Message.decision(certify(Commit { view: 0, block: block.id }), trail_of([block])),
  )

  follower.hear(0, service, 95ms)
  expect follower.report(100ms).longest == Wait { order, length: 85ms }
  expect follower.report(595ms).longest == Wait { order, length: 85ms }
  expect follower.report(695ms).longest is none
}

test "a wait that's reported in another view doesn't count, though its round trips do" {
  var follower = Follower {}
  longest = Wait { order: follower.order(:harbor, 0ms), length: 1h }
  follower.enter(1, 10ms)
  view = each(0, 1, 2)
  report = Report { round_trips: [9ms; 4], fair: 38ms, longest }
  for from in 0..3 { follower.hear(from, :report(view, report), 20ms) }

  held = if view == 1 { report } else { Report { ..report, longest: none } }
  expect follower.replica.measurements().reports == [held, held, held, Report {}]
  expect follower.replica.charges.size == if view == 1 { 1 } else { 0 }
}

test "a new leader doesn't answer for the last one's waits" {
  var follower = Follower {}
  order = follower.order(:harbor, 0ms)
  follower.hear(2, :report(0, Report { longest: Wait { order, length: 90ms } }), 90ms)
  expect follower.report(100ms).longest == Wait { order, length: 100ms }
  follower.enter(1, 110ms)
  expect follower.replica.measurements().waits() == [0s; 4]
  expect follower.report(200ms).longest is none
}

test "a pong is only timed if it returns this replica's own ping" {
  var follower = Follower {}
  signer = each(0..4)
  follower.hear(1, :pong(issue_key(signer).sign(Ping { sent_at: 90ms })), 100ms)
  timed = if signer == 3 { 10ms } else { unknown }
  expect follower.report(100ms).round_trips == [unknown, timed, unknown, 0s]
}

// If the pong went to the ping's signer, a liar could stretch honest round trips with old pings.
test "a ping is answered to its sender, whoever signed it" {
  var follower = Follower {}
  ping = issue_key(each(0..3)).sign(Ping { sent_at: 0s })
  expect follower.hear(0, :ping(ping), 1h) == [Envelope { to: 0, message: :pong(ping) }]
}

test "a ping goes out every 100ms, with the time that it was sent" {
  var follower = Follower {}
  for step in 0..=30 {
    now = step * 10ms
    sent = follower.replica.tick(now)
    peers: List<ReplicaId> = if step % 10 == 0 { [0, 1, 2] } else { [] }
    expect receivers(sent, :ping(issue_key(3).sign(Ping { sent_at: now }))) == peers
  }
}

test "a new leader's clock starts at the third handover, and a late one doesn't restart it" {
  var follower = Follower {}
  order = follower.order(:harbor, 0ms)
  follower.enter(1, 10ms)
  follower.hear(0, :handover(handover(0, 1), trail_of([])), 20ms)
  follower.hear(0, :handover(handover(0, 1), trail_of([])), 30ms)
  follower.hear(2, :handover(handover(2, 2), trail_of([])), 40ms)
  expect follower.report(100ms).longest is none
  follower.hear(2, :handover(handover(2, 1), trail_of([])), 120ms)
  follower.hear(1, :handover(handover(1, 1), trail_of([])), 190ms)
  expect follower.report(200ms).longest == Wait { order, length: 80ms }
}

test "a new leader's clock starts at its proposal, if that comes before the handovers" {
  var follower = Follower {}
  order = follower.order(:harbor, 0ms)
  follower.enter(1, 10ms)
  basis = [handover(0, 1), handover(1, 1), handover(2, 1)]
  follower.hear(1, :proposal(proposal(1, genesis, basis), trail_of([])), 30ms)
  for late in basis {
    follower.hear(late.signer, :handover(late, trail_of([])), 90ms)
  }

  expect follower.report(100ms).longest == Wait { order, length: 70ms }
}

test "the clock starts just as the new leader is sent the three handovers" {
  var follower = Follower {}
  basis = [handover(3, 1), handover(0, 1), handover(2, 1)]
  entering = follower.enter(1, 10ms)
  expect receivers(entering, :replacement(certify(Accusation { view: 0 }))) == [0, 1, 2]
  expect receivers(entering, :handover(basis[0], trail_of([]))) == [0, 1, 2]
  expect follower.hear(0, :handover(basis[1], trail_of([])), 20ms).is_empty()
  expect follower.hear(2, :handover(basis[2], trail_of([])), 30ms)
    == basis.map(held => Envelope { to: 1, message: :handover(held, trail_of([])) })

  repeated = follower.replica.tick(100ms)
  expect basis.all(held => receivers(repeated, :handover(held, trail_of([]))) == [0, 1, 2])
}

test "a conviction gets one vote, which stands after the waits have ended" {
  var follower = Follower {}
  slow = Report { fair: 40ms, longest: Wait { order: follower.order(:harbor, 0ms), length: 41ms } }
  vote = Message.accusation(issue_key(3).sign(Accusation { view: 0 }))
  for from in 0..2 {
    expect follower.hear(from, :report(0, slow), 50ms).is_empty()
  }

  expect receivers(follower.hear(2, :report(0, slow), 50ms), vote) == [0, 1, 2]
  expect follower.hear(2, :report(0, slow), 60ms).is_empty()

  for from in 0..3 { follower.hear(from, :report(0, Report { fair: 40ms }), 70ms) }
  expect receivers(follower.replica.tick(100ms), vote) == [0, 1, 2]
  expect follower.replica.charges.map(charge => charge.at) == [50ms]
}

test "both sides of a fork are shown to the others, at once and at each heartbeat" {
  var follower = Follower {}
  sides = [Station.intake, :harbor].map(station => {
    block = Block.new(genesis, [follower.order(station, 0ms)])
    Message.proposal(proposal(0, block.id), trail_of([block]))
  })

  follower.hear(0, sides[0], 10ms)
  for sent in [follower.hear(1, sides[1], 20ms), follower.replica.tick(100ms)] {
    expect sides.all(side => receivers(sent, side) == [0, 1, 2])
  }
}

test "a follower's rival proposal doesn't count as the leader's fork" {
  var follower = Follower {}
  block = Block.new(genesis, [follower.order(:intake, 0ms)])
  rival = Block.new(genesis, [follower.order(:harbor, 0ms)])
  follower.hear(0, :proposal(proposal(0, block.id), trail_of([block])), 10ms)
  framing = issue_key(2).sign(proposal(0, rival.id).statement)
  expect follower.hear(2, :proposal(framing, trail_of([rival])), 20ms).is_empty()
}

test "every block in a proposal gets a vote, and a decision is passed on" {
  var follower = Follower {}
  first = Block.new(genesis, [follower.order(:intake, 0ms)])
  second = Block.new(first.id, [follower.order(:intake, 0ms)])
  sent = follower.hear(0, :proposal(proposal(0, second.id), trail_of([first, second])), 10ms)
  for block in [first.id, second.id] {
    expect receivers(sent, :prepare(issue_key(3).sign(Prepare { view: 0, block }))) == [0, 1, 2]
  }

  decision = Message.decision(certify(Commit { view: 0, block: second.id }), trail_of([]))
  expect receivers(follower.hear(1, decision, 20ms), decision) == [0, 1, 2]
  expect follower.hear(2, decision, 30ms).is_empty()
}

test "a peer is asked for missing blocks once in a heartbeat" {
  var follower = Follower {}
  missing = Block.new(genesis, [follower.order(:intake, 0ms)])
  bare = Message.proposal(proposal(0, missing.id), trail_of([]))
  request: List<Envelope> = [Envelope { to: 1, message: :behind(0) }]
  expect follower.hear(1, bare, 10ms) == request and follower.hear(1, bare, 20ms).is_empty()
  _ = follower.replica.tick(100ms)
  expect follower.hear(1, bare, 110ms) == request
}

test "the ceiling is aside from an order's fourth leader until that order is committed" {
  var follower = Follower.with_ceiling(100ms)
  first = follower.order(:harbor, 0s)
  for view in 1..=6 {
    follower.enter(view, view * 1s)
    expect follower.ceiling() == if view < 4 { 100ms } else { none }
  }

  // Committing an order that came later doesn't bring it back.
  other = follower.order(:intake, 6s)
  follower.commit([other], 6s)
  expect follower.replica.ledger.orders == [other] and follower.ceiling() is none

  // The next order has a count of its own, which hearing of it again doesn't restart.
  second = follower.order(:harbor, 6s)
  follower.commit([other, first], 6s)
  expect follower.ceiling() == 100ms
  for view in 7..=10 {
    follower.hear(0, :orders([first, second]), view * 1s)
    follower.enter(view, view * 1s)
    expect follower.ceiling() == if view < 10 { 100ms } else { none }
  }

  // Hearing of that decision again commits nothing.
  follower.commit([other, first], 11s)
  expect follower.ceiling() is none
}

test "the ceiling stays aside until the last of the old orders is committed" {
  var follower = Follower.with_ceiling(100ms)
  orders = [follower.order(:harbor, 0s), follower.order(each(Station.harbor, :intake), 0s)]
  follower.enter(4, 1s)
  follower.commit(orders[..1], 2s)
  expect follower.ceiling() is none
  follower.commit(orders, 3s)
  expect follower.ceiling() == 100ms
}

test "a replica with no uncommitted order keeps the ceiling, however many leaders go" {
  var follower = Follower.with_ceiling(100ms)
  follower.enter(9, 1s)
  expect follower.ceiling() == 100ms
}

test "leaders that a replica skips count toward setting the ceiling aside" {
  var follower = Follower.with_ceiling(100ms)
  _ = follower.order(:harbor, 0s)
  view = each(3, 4, 9)
  follower.enter(view, 1s)
  expect follower.ceiling() == if view == 3 { 100ms } else { none }
}

test "an order that only comes in a proposal counts too" {
  var follower = Follower.with_ceiling(100ms)
  block = Block.new(genesis, [follower.issuer.issue(:harbor)])
  follower.hear(0, :proposal(proposal(0, block.id), trail_of([block])), 0s)
  follower.enter(4, 1s)
  expect follower.ceiling() is none
}

test "an order that overtakes an earlier one counts its leaders from when it came" {
  var follower = Follower.with_ceiling(100ms)
  first = follower.issuer.issue(:harbor)
  _ = follower.order(:harbor, 0s)
  follower.enter(3, 1s)
  follower.commit([first], 1s)
  follower.enter(4, 2s)
  expect follower.ceiling() is none
}

test "a wait that ended while the ceiling was aside lapses, but one that runs on has passed it" {
  var follower = Follower.with_ceiling(100ms)
  first = follower.order(:harbor, 0s)
  runs_on = each(false, true)
  follower.enter(4, 0s)
  second: Order? = if runs_on { follower.order(:harbor, 0s) } else { none }
  for id in 0..2 {
    follower.hear(id, :handover(handover(id, 4), trail_of([])), 0s)
  }

  follower.commit([first], 1s)
  if second is some(order) { follower.commit([first, order], 1s) }

  expect follower.report(1.6s).longest?.length == 1s
  expect follower.report(1.7s).longest == second.map(order => Wait { order, length: 1s })
}
