// One honest replica. It uses no clock and no network: its caller tells it the time and what has
// arrived, and it returns the messages to send.
part ordering, watching, replacing, repairing

import ./blocks { Block, BlockId, BlockTree }
import ./chains { orders_in }
import ./cluster { ReplicaId, View, leader_of, quorum, replica_count }
import ./conduct { Conduct }
import ./ledger { Ledger }
import ./messages { Accusation, Commit, Envelope, Handover, Message, Ping, Prepare, Proposal }
import ./monitor { Measurements, Monitor, Policy, Report, Wait }
import ./orders { Counts, Order, count_from, no_orders, per_station, station_count }
import ./pool { Arrival, Pool }
import ./receipts { Receipt, Receipts }
import ./signatures { Certificate, Signed, Signers, SigningKey, Tally }
import ./thresholds { PerReplica, has_honest_witnesses }
import ./trails { Trail }
import ./urgency { urgent_first }
import ./voter { Voter, is_fork, starting_point }
import ./waiting { Watch }

// Pings and reports are sent this often, and so is whatever may have been lost.
const heartbeat_interval = 100ms

// Why and when a replica voted against a leader.
pub data Charge { view: View, at: Duration, offense: Offense, grounds: Measurements }

pub type Offense = slow | forked

pub type Replica {
  key: SigningKey,
  now: Duration = 0s,
  pool: Pool = Pool.new(),
  receipts: Receipts = Receipts.new(),
  tree: BlockTree = BlockTree.new(),
  voter: Voter,
  monitor: Monitor,
  term: Term = Term { watched_since: 0s },
  next_heartbeat: Duration = 0s,
  last_heard: PerReplica = [0s; replica_count],
  // For blocks, since the last heartbeat.
  has_asked: [Bool; replica_count] = [false; replica_count],
  pub readonly charges: List<Charge> = [],
  pub readonly ledger: Ledger = Ledger.new(),
  outbox: List<Envelope> = [],
}
  // Whatever a replica is sent, an order that it has committed keeps its position.
  claim every method { (old @ledger.orders).is_prefix_of(@ledger.orders) }
  // Its tree has the chains that it has committed and accepted.
  claim @tree.holds(@ledger.head(), @ledger.chain) and @voter.has_chain_in(@tree)
  // The leader's clock runs once it has been sent a quorum's handovers, or has made a proposal.
  claim (@term.watched_since is not none)
    == (@view() == 0 or @term.handovers.size >= quorum or @voter.accepted is not none)
  // Nothing restarts that clock or an order's wait, and each wait is noted at its full length.
  claim every method { @view() >= old @view() }
  claim every method { @watch().follows(old @watch(), @now) }
  // No wait counts from before this leader's clock started.
  claim every entry in @monitor.waits.items() {
    @term.watched_since is some(since) and entry.1.length <= entry.0 - since
  }
  claim @monitor.overdue is none or @term.watched_since is not none
  // The ceiling is in force, unless it holds an uncommitted order from four or more leaders ago.
  claim @monitor.latest.ceiling
    == if @monitor.policy is :capped(ceiling) and not @holds_stuck_order() { ceiling } else { none }
  claim every method { @monitor.policy == (old @monitor).policy }
  // Every order in its pool is counted.
  claim @receipts.covers(@pool)
  // Nothing restarts that count, and none starts before its order has come.
  claim every receipt in @receipts.all { receipt.view <= @view() }
  claim every method { (old @receipts.all).is_prefix_of(@receipts.all) }
  claim every method {
    every at in (old @receipts.all).size..@receipts.all.size {
      @receipts.all[at].view >= old @view()
    }
  }
  // A peer's report only changes when it sends one, or loses its wait when the leader is replaced.
  claim every method except [receive, on_report] {
    every id in 0..replica_count { id == @id() or @keeps_report(id, old self) }
  }
  // Its own report changes only at a heartbeat.
  claim every method except [receive, on_report, tick, heartbeat, measure] {
    @keeps_report(@id(), old self)
  }
  // Time stands still while it handles one input, and no message that it has queued is dropped.
  claim every method except [submit, receive, tick] {
    @now == old @now and (old @outbox).is_prefix_of(@outbox)
  }
  // It only accuses a leader on reports that convict it whoever lies, or on conflicting proposals.
  claim every charge in @charges { charge.view <= @view() }
  claim if @charges.last() is some(charge) and charge.view == @view() {
    @has_cause(charge.offense, charge.grounds)
  }
  claim every method { (old @charges).is_prefix_of(@charges) }
  // An accusation that it has counted stands for as long as the leader does.
  claim every method {
    every id in 0..replica_count {
      if @view() == old @view() and (old self).accusers()[id] { @accusers()[id] }
    }
  }
  // It forgets none of its votes.
  claim every method { @voter.conduct.extends(old @voter.conduct) }

// What a replica keeps only as long as its view lasts.
type Term {
  ballots: Map<Size, Ballots> = Map(),  // By height, so that a commit only visits its own.
  fork: List<Message> = [],  // Two of the leader's proposals that conflict, if it has made any.
  accusations: Tally<Accusation> = Tally.new(),
  handovers: List<Signed<Handover>> = [],  // At most one from each replica.
  watched_since: Duration? = none,         // When the leader was sent all that it needs to start.
}

// The two rounds of votes for the blocks at one height.
type Ballots { prepares: Tally<Prepare> = Tally.new(), commits: Tally<Commit> = Tally.new() }

pub fn Replica.new(key: SigningKey, policy: Policy = :measured) -> Replica {
  claim result.monitor.policy == policy and result.view() == 0

  Replica { key, voter: Voter.new(key), monitor: Monitor.new(key.owner, policy) }
}

pub fn Replica.id(self) -> ReplicaId { @key.owner }

pub fn Replica.view(self) -> View { @voter.view }

// The votes that began this view.
pub fn Replica.mandate(self) -> Certificate<Accusation>? { @voter.mandate }

pub spec fn Replica.conduct(self) -> Conduct { @voter.conduct }

pub fn Replica.measurements(self) -> Measurements { @monitor.latest }

pub fn Replica.is_leader(self) -> Bool { leader_of(@view()) == @id() }

// Takes an order from a station.
pub fn Replica.submit(edit self, order: Order, now: Duration) -> List<Envelope> {
  claim @now == now

  // A station's next order starts to wait at once.
  claim if order.number == (old @pool).arrivals[Int(order.station)].size {
    @pool.arrivals[Int(order.station)].get(order.number) == Arrival { order, at: now }
  }

  claim @receipts.all.has(Receipt { order, view: @view() })

  @now = now
  @share([order])
  replace(edit @outbox, [])
}

pub fn Replica.receive(
  edit self,
  from: ReplicaId,
  message: Message,
  now: Duration,
) -> List<Envelope> {
  // Only the sender is timed, and only by a ping that this replica signed.
  claim every peer in 0..replica_count {
    if peer == from and message is :pong(ping) and ping.signer == @id() {
      @monitor.pings[peer].last() == now - ping.statement.sent_at
    } else {
      identical(@monitor.pings[peer], (old @monitor).pings[peer])
    }
  }

  // A ping is answered to its sender alone, so a replayed one can't stretch another's round trips.
  claim if message is :ping(ping) {
    result == old @outbox + [Envelope { to: from, message: :pong(ping) }]
  }

  // A report only speaks for its sender, and its wait only counts in the view that it's about.
  claim every id in 0..replica_count {
    if id == from and message is :report(view, report) {
      @takes_report(id, view, report, old self)
    } else {
      @keeps_report(id, old self)
    }
  }

  claim if message is :orders(orders) {
    every order in orders { @receipts.all.has(Receipt { order, view: @view() }) }
  }

  claim if message is :backlog(backlog) {
    every order: Order {
      if backlog.has(order) { @receipts.has(order.station, order.number) }
    }
  }

  // It ignores no report that convicts the leader, no third accusation and no certificate of them.
  claim match message {
    :report(_, _) => @view() > old @view() or @monitor.conviction() is none or @has_accused()
    :accusation(vote) => @view() > old @view() or not (old self).is_deposed_by(vote)
    :replacement(mandate) => @view() > mandate.statement.view
    else => true
  }

  claim @now == now

  @now = now
  @last_heard[from] = now
  match message {
    :orders(orders) => @share(orders)
    :proposal(proposal, blocks) => if @obtain(from, proposal.statement.block, blocks) {
      @on_proposal(proposal)
    }
    :prepare(vote) => @on_prepare(vote)
    :commit(vote, lock) => {
      if lock is some(prepared) and @has_silent_peer() { @vote_to_commit(prepared) }
      @on_commit(vote)
    }
    :decision(decision, blocks) => if @obtain(from, decision.statement.block, blocks) {
      @on_decision(decision)
    }
    :ping(ping) => @send(from, :pong(ping))
    :pong(ping) => if ping.signer == @id() {
      @monitor.note_round_trip(from, now - ping.statement.sent_at)
    }
    :report(view, report) => @on_report(from, view, report)
    :accusation(vote) => @on_accusation(vote)
    :replacement(mandate) => @on_replacement(mandate)
    :handover(handover, blocks) => if @obtain(from, handover.statement.locked().block, blocks) {
      @on_handover(handover)
    }
    :known(counts) => @on_known(from, counts)
    :backlog(backlog) => @share(backlog.beyond(@pool.counts()).list())
    :behind(height) => @on_behind(from, height)
  }

  replace(edit @outbox, [])
}

// Call this once in each batch interval.
pub fn Replica.tick(edit self, now: Duration) -> List<Envelope> {
  // At each heartbeat, every peer is told of a wait that's no shorter than any order's.
  claim if now >= old @next_heartbeat and @view() == old @view() {
    (old @watch()).is_reported_in(result, @id(), now)
  }

  claim identical(@monitor.pings, (old @monitor).pings)
  claim @now == now

  @now = now
  if @is_leader() { @propose() }
  if now >= @next_heartbeat { @heartbeat() }
  replace(edit @outbox, [])
}

fn Replica.heartbeat(edit self) {
  claim (old @watch()).is_reported_in(@outbox, @id(), @now)

  @next_heartbeat = @now + heartbeat_interval
  @measure()
  @repeat()
}

// Keeps the orders that are new, and passes them on, so that the leader can't plead ignorance.
fn Replica.share(edit self, orders: [Order]) {
  claim every order in orders { @receipts.all.has(Receipt { order, view: @view() }) }

  var fresh = List<Order>()
  for order in orders {
    @receipts.note(order, @view())
    fresh.append(@pool.add(order, @now))
  }

  prove @watch().follows(old @watch(), @now) by {
    (old @watch()).goes_on_with(@pool.arrivals, @now)
  }

  if not fresh.is_empty() { @broadcast(:orders(fresh)) }
}

// Stores the blocks that came with a message, and returns whether the one that it names is here.
fn Replica.obtain(edit self, from: ReplicaId, wanted: BlockId, blocks: Trail<Block>) -> Bool {
  for block in @tree.missing_from(blocks) {
    if @tree.add(block) { @share(block.orders.value) }
  }

  if @tree.has(wanted) { return true }
  @ask_for_blocks(from)
  false
}

// Whether a peer that has this replica's ledger up to `height` can follow `blocks` to `wanted`.
spec fn Replica.bridges(self, blocks: [Block], height: Int, wanted: BlockId) -> Bool {
  shared = wanted.height - blocks.size
  0 <= shared <= min(height, @ledger.chain.size)
    and @tree.lineage(wanted) == @ledger.chain[..shared] + blocks
}

fn Replica.uncommitted(self, block: BlockId) -> Trail<Block> {
  claim @bridges(result.items(), @ledger.head().height, block)

  @blocks_for(block, @ledger.head().height)
}

// What a peer that has committed up to `height` needs to reach a block. A lock may be on a branch
// that was dropped, which leaves the committed chain below that height.
fn Replica.blocks_for(self, block: BlockId, height: Size) -> Trail<Block> {
  claim @bridges(result.items(), height, block)

  @tree.chain(block, above: min(height, @tree.fork_height(block, @ledger.head())))
}

fn Replica.send(edit self, to: ReplicaId, take message: Message) {
  @outbox.push(Envelope { to, message })
}

fn Replica.broadcast(edit self, message: Message) {
  claim every peer in 0..replica_count {
    peer == @id() or @outbox.has(Envelope { to: peer, message })
  }

  for peer in 0..replica_count {
    invariant every told in 0..peer { told == @id() or @outbox.has(Envelope { to: told, message }) }

    if peer != @id() { @send(peer, message) }
  }
}
