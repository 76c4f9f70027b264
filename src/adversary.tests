// An adversary that follows none of the rules. It has one replica's key, reads all the traffic,
// and decides which messages are lost, delayed or replayed.
import random
import ./bench { Bench, Post }
import ./blocks { Block, BlockId, BlockTree, genesis }
import ./cluster { ReplicaId, View, leader_of, replica_count }
import ./messages { Accusation, Commit, Handover, Message, Prepare, Proposal }
import ./monitor { Report, Wait }
import ./orders { Order, Station }
import ./samples { trail_of }
import ./signatures { Signed, SigningKey, issue_key }

pub type Adversary {
  key: SigningKey,
  rng: random.Rng,
  view: View = 0,
  orders: List<Order> = [],
  tree: BlockTree = BlockTree.new(),
  blocks: List<BlockId> = [genesis],
  handovers: List<Signed<Handover>> = [],
  delayed: List<Post> = [],
  forged: List<Post> = [],
  // By receiver.
  blocked_kinds: [[Bool; kind_count]; replica_count] = [[false; kind_count]; replica_count],
}

const kind_count = 4

// The messages that the adversary blocks together. It leaves the rest alone, so that views change.
fn kind_of(message: Message) -> Int? {
  match message {
    :orders(_) | :backlog(_) => 0
    :proposal(_, _) => 1
    :prepare(_) => 2
    :commit(_, _) | :decision(_, _) => 3
    else => none
  }
}

pub fn Adversary.new(id: ReplicaId, seed: Int) -> Adversary {
  Adversary { key: issue_key(id), rng: random.new(seed) }
}

// Runs the cluster for one batch interval.
pub fn Adversary.play(edit self, edit bench: Bench) {
  if @rng.below(12) == 0 { @choose_blockade() }
  if @rng.below(5) == 0 {
    via = (@key.owner + 1 + @rng.below(3)) % replica_count
    @orders.push(bench.order(Station.all[@rng.below(4)], via))
  }

  if leader_of(@view) == @key.owner and @rng.below(3) == 0 { @propose() }
  if @rng.below(4) == 0 and @rng.choice(@delayed) is some(post) { bench.deliver(post) }
  for post in replace(edit @forged, []) {
    if @lets_through(post) { bench.deliver(post) }
  }

  // The bench's own replica in the adversary's seat is kept out of it.
  bench.run(10ms, post => {
    if post.from == @key.owner { return false }
    @overhear(post.message, post.from)
    post.to != @key.owner and @lets_through(post)
  })
}

fn Adversary.choose_blockade(edit self) {
  for kind in 0..kind_count {
    percent = [0, 0, 50, 100][@rng.below(4)]
    for id in 0..replica_count { @blocked_kinds[id][kind] = @rng.below(100) < percent }
  }
}

fn Adversary.lets_through(edit self, post: Post) -> Bool {
  kind = kind_of(post.message) else return @rng.below(10) > 0
  if not @blocked_kinds[post.to][kind] { return true }
  if @rng.below(10) == 0 { @delayed.push(post) }
  false
}

fn Adversary.tell(edit self, to: ReplicaId, message: Message) {
  if to != @key.owner { @forged.push(Post { from: @key.owner, to, message }) }
}

fn Adversary.overhear(edit self, message: Message, from: ReplicaId) {
  match message {
    :proposal(proposal, blocks) => {
      for block in blocks.list() { @learn(block) }
      @vote(from, proposal.statement.view, proposal.statement.block)
    }
    :prepare(vote) => @vote(from, vote.statement.view, vote.statement.block)
    :report(view, _) => if @orders.first() is some(order) {
      @tell(from, :report(view, Report { fair: 0s, longest: Wait { order, length: 1h } }))
      @tell(from, :accusation(@key.sign(Accusation { view })))
    }
    :handover(handover, _) => {
      if handover.statement.view > @view {
        @view = handover.statement.view
        @handovers.clear()
      }

      if handover.statement.view == @view { @handovers.push_unique(handover) }
      @tell(from, :handover(@empty_handover(), trail_of([])))
    }
    else => {}
  }
}

fn Adversary.empty_handover(self) -> Signed<Handover> {
  @key.sign(Handover { view: @view, lock: none })
}

fn Adversary.learn(edit self, block: Block) {
  if @tree.add(block) { @blocks.push(block.id) }
}

// It votes for everything, in both rounds.
fn Adversary.vote(edit self, to: ReplicaId, view: View, block: BlockId) {
  @tell(to, :prepare(@key.sign(Prepare { view, block })))
  @tell(to, :commit(@key.sign(Commit { view, block }), none))
}

// Offers one follower a new branch off a recent block, with whichever handovers suit it.
fn Adversary.propose(edit self) {
  parent = @rng.choice(@blocks.last_items(8)) else panic("it always knows genesis")
  counts = @tree.counts(parent)
  next = @orders.filter(order => order.number == counts[Int(order.station)])
  block = Block.new(parent, @rng.sample(next, 1))
  @learn(block)
  tip = if @tree.has(block.id) { block.id } else { parent }
  basis = Frozen.of(@rng.sample(@handovers, 2) + [@empty_handover()])
  proposal = @key.sign(Proposal { view: @view, block: tip, basis })
  @tell(@rng.below(replica_count), :proposal(proposal, @tree.chain(tip, above: 0)))
}
