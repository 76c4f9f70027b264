// The rules for voting, which keep two conflicting blocks from both being committed.
//
// A voter prepares just one chain in a view. Any two quorums share an honest voter, so all the
// blocks that a quorum prepares in that view are on one chain too.
//
// A voter locks a block before it votes to commit it, and hands its lock over to each later view.
// So if a block is committed, any quorum's handovers include a lock on it or on a later one. A view
// starts from the latest lock in such a quorum, and prepares only blocks that extend that one.
// agreement.stet has the proof.
import ./blocks { Block, BlockId, BlockTree, genesis }
import ./chains { leads_to, passes_through }
import ./cluster { View, leader_of, per_replica, quorum, replica_count }
import ./conduct { Backing, Conduct, is_starting_point }
import ./messages { Accusation, Commit, Handover, Prepare, Proposal }
import ./signatures { Certificate, Signed, SigningKey }

pub type Voter {
  key: SigningKey,
  pub readonly view: View = 0,
  pub readonly mandate: Certificate<Accusation>? = none,  // The votes that ended the last view.
  pub readonly accepted: Signed<Proposal>? = none,        // The highest proposal of this view.
  pub readonly start: BlockId = genesis,                  // Where the accepted chain started from.
  pub readonly lock: Certificate<Prepare>? = none,
  pub readonly chain: ProofOnly<List<Block>> = proof_only([]),  // Up to the accepted proposal.
  basis: ProofOnly<List<Signed<Handover>>> = proof_only([]),    // What settled `start`.
  pub readonly conduct: ProofOnly<Conduct> = proof_only(Conduct {}),
}
  // A voter only leaves a leader whom a quorum has accused.
  claim @view == if @mandate is some(votes) { votes.statement.view + 1 } else { 0 }
  claim if @lock is some(lock) { lock.statement.view <= @view }
  // It never goes back to an earlier view, or to an earlier lock.
  claim every method { @view >= old @view }
  claim every method {
    if old @lock is some(earlier) { @is_locked_since(earlier.statement) }
  }
  // All that it has ever signed obeys the rules.
  claim every method { @conduct.extends(old @conduct) }
  claim every backing in @conduct.prepares { backing.is_justified() }
  claim @conduct.backs_one_chain_per_view()
  claim @conduct.hands_over_its_commits()
  claim if @accepted is some(proposal) { is_leaders(proposal, @view) }
  // Its state is enough for its next votes to obey them too.
  claim if @accepted is some(proposal) {
    leads_to(@chain, proposal.statement.block)
      and passes_through(@chain, @start)
      and is_starting_point(@view, @basis, @start)
  } else {
    @chain.is_empty()
  }
  claim every backing in @conduct.prepares {
    backing.vote.view < @view or (backing.vote.view == @view and backing.chain.is_prefix_of(@chain))
  }
  claim every prepared in @conduct.commits {
    @lock is some(lock) and not is_later(prepared.statement, lock.statement)
  }
  claim every handover in @conduct.handovers { handover.view <= @view }

pub fn Voter.new(key: SigningKey) -> Voter { Voter { key } }

pub fn Voter.tip(self) -> BlockId? { @accepted?.statement.block }

pub spec fn Voter.has_chain_in(self, tree: BlockTree) -> Bool {
  if @accepted is some(proposal) { tree.holds(proposal.statement.block, @chain) }
}

pub spec fn is_leaders(proposal: Signed<Proposal>, view: View) -> Bool {
  proposal.signer == leader_of(view) and proposal.statement.view == view
}

// Whether a view's leader signed both, though neither block extends the other.
pub spec fn is_fork(
  one: Signed<Proposal>,
  other: Signed<Proposal>,
  view: View,
  tree: BlockTree,
) -> Bool {
  first = one.statement.block
  second = other.statement.block
  is_leaders(one, view)
    and is_leaders(other, view)
    and tree.has(first)
    and tree.has(second)
    and not passes_through(tree.lineage(first), second)
    and not passes_through(tree.lineage(second), first)
}

pub fn is_later(one: Prepare, other: Prepare) -> Bool {
  claim result
    == (one.view > other.view or (one.view == other.view and one.block.height > other.block.height))

  (one.view, one.block.height) > (other.view, other.block.height)
}

fn Voter.is_locked_since(self, prepared: Prepare) -> Bool {
  @lock is some(lock) and not is_later(prepared, lock.statement)
}

// The latest lock in these handovers, or none unless they're a quorum's handovers to this view.
pub fn latest_lock(view: View, basis: [Signed<Handover>]) -> Prepare? {
  claim if result is some(latest) {
    every handover in basis {
      handover.statement.view == view
        and handover.statement.locked().view < view
        and not is_later(handover.statement.locked(), latest)
    }
  }

  claim if result is some(latest) {
    any handover in basis { handover.statement.locked() == latest }
  }

  claim if result is not none {
    range_list(0, replica_count).count(id => basis.any(handover => handover.signer == id)) >= quorum
  }

  signed = per_replica(id => basis.any(one => one.signer == id))
  if signed.count(has_signed => has_signed) < quorum { return none }
  if basis.any(handover => not handover.statement.is_for(view)) { return none }

  var latest = basis[0].statement.locked()
  for handover in basis {
    if is_later(handover.statement.locked(), latest) { latest = handover.statement.locked() }
  }

  latest
}

// The block that a view's leader has to build on, or none if `basis` doesn't settle that.
pub fn starting_point(view: View, basis: [Signed<Handover>]) -> BlockId? {
  claim if view > 0 and result is some(start) { latest_lock(view, basis)?.block == start }
  claim if result is some(start) { is_starting_point(view, basis, start) }

  if view == 0 { genesis } else { latest_lock(view, basis)?.block }
}

// `known` is part of the chain that was accepted already, and `fork` conflicts with that chain.
pub type Verdict = accepted | known | fork | invalid

// Accepts a proposal if it's the leader's, and extends both the view's starting point and the last
// proposal. The tree has to have its block.
pub fn Voter.consider(edit self, proposal: Signed<Proposal>, tree: BlockTree) -> Verdict {
  proved require @has_chain_in(tree)

  claim @has_chain_in(tree)
  claim @accepted == if result is :accepted { proposal } else { old @accepted }
  claim if result is :accepted {
    proposal.signer == leader_of(@view)
      and proposal.statement.view == @view
      and starting_point(@view, proposal.statement.basis.value) is some(start)
      and passes_through(tree.lineage(proposal.statement.block), start)
  }

  claim if result is :accepted and (old self).tip() is some(tip) {
    passes_through(tree.lineage(proposal.statement.block), tip)
  }

  claim if result is :accepted and old @accepted is none {
    starting_point(@view, proposal.statement.basis.value) == @start
  }

  claim if result is :fork {
    @accepted is some(accepted) and is_fork(accepted, proposal, @view, tree)
  }

  // It turns down nothing that's the leader's and moves the chain on.
  claim if is_leaders(proposal, @view)
      and starting_point(@view, proposal.statement.basis.value) is some(start) {
    chain = tree.lineage(proposal.statement.block)
    is_new = if (old self).tip() is some(tip) {
      passes_through(chain, tip) and tip.height < proposal.statement.block.height
    }

    if passes_through(chain, start) and is_new { result is :accepted }
  }

  block = proposal.statement.block
  if proposal.statement.view != @view or proposal.signer != leader_of(@view) { return :invalid }
  start = starting_point(@view, proposal.statement.basis.value) else return :invalid
  if not tree.extends(block, start) { return :invalid }
  if @tip() is some(tip) {
    if tree.extends(tip, block) { return :known }
    if not tree.extends(block, tip) { return :fork }
    proof tree.shares_ancestors(block, tip)
  } else {
    @start = start
    @basis = proof_only(proposal.statement.basis.value)
  }

  @accepted = proposal
  @chain = proof_only(tree.lineage(block))
  :accepted
}

// The first-round vote, if the block is on the accepted chain. A block below the view's starting
// point gets none, since a new lock on it would outrank the old lock on a committed block above it.
pub fn Voter.prepare(edit self, block: BlockId, tree: BlockTree) -> Signed<Prepare>? {
  proved require @has_chain_in(tree)

  claim if result is some(vote) { @conduct.prepares.last()?.vote == vote.statement }
  claim if result is some(vote) {
    vote.statement == Prepare { view: @view, block }
      and block.height >= @start.height
      and @tip() is some(tip)
      and passes_through(tree.lineage(tip), block)
  }

  if block.height < @start.height or not tree.extends(try @tip(), block) { return none }
  vote = Prepare { view: @view, block }
  spec backing = Backing { vote, chain: @chain, start: @start, basis: @basis }
  @conduct = proof_only(Conduct { ..@conduct, prepares: @conduct.prepares + [backing] })
  @key.sign(vote)
}

// The second-round vote for a block that a quorum has prepared.
pub fn Voter.commit(edit self, prepared: Certificate<Prepare>) -> Signed<Commit> {
  require prepared.statement.view == @view

  claim result.statement == Commit { view: @view, block: prepared.statement.block }
  claim @is_locked_since(prepared.statement)
  claim @conduct.commits.last() == prepared

  if not @is_locked_since(prepared.statement) { @lock = prepared }
  @conduct = proof_only(Conduct { ..@conduct, commits: @conduct.commits + [prepared] })
  @key.sign(Commit { view: @view, block: prepared.statement.block })
}

// Moves to the view after the one whose leader was voted out.
pub fn Voter.enter(edit self, mandate: Certificate<Accusation>) -> Signed<Handover> {
  require mandate.statement.view >= @view

  claim result.statement == Handover { view: @view, lock: old @lock }
  claim result.statement.is_for(@view)
  claim @conduct.handovers.last() == result.statement

  @view = mandate.statement.view + 1
  @mandate = mandate
  @accepted = none
  @chain = proof_only([])
  handover = Handover { view: @view, lock: @lock }
  @conduct = proof_only(Conduct { ..@conduct, handovers: @conduct.handovers + [handover] })
  @key.sign(handover)
}
