// One follower, D, is given messages at exact times, to see just what it measures and reports.
import ./blocks { Block, genesis }
import ./cluster { ReplicaId, View }
import ./messages { Accusation, Commit, Message, Ping }
import ./monitor { Report, Wait }
import ./orders { Issuer, Order, Station }
import ./replica { Replica }
import ./samples { certify, handover, proposal }
import ./signatures { issue_key }
import ./thresholds { unknown }

type Follower { replica: Replica = Replica.new(issue_key(3)), issuer: Issuer = Issuer.new() }

fn Follower.order(edit self, station: Station, at: Duration) -> Order {
  order = @issuer.issue(station)
  _ = @replica.submit(order, at)
  order
}

fn Follower.hear(edit self, from: ReplicaId, message: Message, at: Duration) {
  _ = @replica.receive(from, message, at)
}

fn Follower.enter(edit self, view: View, at: Duration) {
  @hear(2, :replacement(certify(Accusation { view: view - 1 })), at)
}

// What it sends the others at a heartbeat.
fn Follower.report(edit self, at: Duration) -> Report {
  for envelope in @replica.tick(at) {
    if envelope.message is :report(_, report) { return report }
  }

  panic("a heartbeat is due")
}

test "proposals for other stations don't restart a neglected order's wait" {
  var follower = Follower {}, tip = genesis
  neglected = follower.order(:hilltop, 5ms)
  for step in 1..=60 {
    block = Block.new(tip, [follower.order(:intake, step * 10ms)])
    tip = block.id
    follower.hear(0, :proposal(proposal(0, tip), [block]), step * 10ms + 1ms)
    follower.hear(0, :decision(certify(Commit { view: 0, block: tip }), []), step * 10ms + 2ms)
  }

  expect follower.replica.ledger.orders.size == 60
  expect follower.report(605ms).longest == Wait { order: neglected, length: 600ms }
}

test "a wait that ends between heartbeats is reported at its full length" {
  var follower = Follower {}
  order = follower.order(:harbor, 10ms)
  block = Block.new(genesis, [order])
  service = each(
    Message.proposal(proposal(0, block.id), [block]),
    Message.decision(certify(Commit { view: 0, block: block.id }), [block]),
  )

  follower.hear(0, service, 95ms)
  expect follower.report(100ms).longest == Wait { order, length: 85ms }
  expect follower.report(595ms).longest == Wait { order, length: 85ms }
  expect follower.report(695ms).longest is none
}

test "a wait that's reported in another view doesn't count, though its round trips do" {
  var follower = Follower {}
  longest = Wait { order: follower.order(:harbor, 0ms), length: 1h }
  follower.enter(1, 10ms)
  view = each(0, 1, 2)
  report = Report { round_trips: [9ms; 4], fair: 38ms, longest }
  for from in 0..3 { follower.hear(from, :report(view, report), 20ms) }

  held = if view == 1 { report } else { Report { ..report, longest: none } }
  expect follower.replica.measurements().reports == [held, held, held, Report {}]
  expect follower.replica.charges.size == if view == 1 { 1 } else { 0 }
}

test "a new leader doesn't answer for the last one's waits" {
  var follower = Follower {}
  order = follower.order(:harbor, 0ms)
  follower.hear(2, :report(0, Report { longest: Wait { order, length: 90ms } }), 90ms)
  expect follower.report(100ms).longest == Wait { order, length: 100ms }
  follower.enter(1, 110ms)
  expect follower.replica.measurements().waits() == [0s; 4]
  expect follower.report(200ms).longest is none
}

test "a pong is only timed if it returns this replica's own ping" {
  var follower = Follower {}
  signer = each(0..4)
  follower.hear(1, :pong(issue_key(signer).sign(Ping { sent_at: 90ms })), 100ms)
  timed = if signer == 3 { 10ms } else { unknown }
  expect follower.report(100ms).round_trips == [unknown, timed, unknown, 0s]
}

test "a new leader's clock starts at the third handover, and a late one doesn't restart it" {
  var follower = Follower {}
  order = follower.order(:harbor, 0ms)
  follower.enter(1, 10ms)
  follower.hear(0, :handover(handover(0, 1), []), 20ms)
  follower.hear(0, :handover(handover(0, 1), []), 30ms)
  follower.hear(2, :handover(handover(2, 2), []), 40ms)
  expect follower.report(100ms).longest is none
  follower.hear(2, :handover(handover(2, 1), []), 120ms)
  follower.hear(1, :handover(handover(1, 1), []), 190ms)
  expect follower.report(200ms).longest == Wait { order, length: 80ms }
}

test "a new leader's clock starts at its proposal, if that comes before the handovers" {
  var follower = Follower {}
  order = follower.order(:harbor, 0ms)
  follower.enter(1, 10ms)
  basis = [handover(0, 1), handover(1, 1), handover(2, 1)]
  follower.hear(1, :proposal(proposal(1, genesis, basis), []), 30ms)
  for late in basis { follower.hear(late.signer, :handover(late, []), 90ms) }
  expect follower.report(100ms).longest == Wait { order, length: 70ms }
}
