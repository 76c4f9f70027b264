// The rules for voting, which keep two conflicting blocks from both being committed.
//
// A voter prepares just one chain in a view. Any two quorums share an honest voter, so all the
// blocks that a quorum prepares in that view are on one chain too.
import ./blocks { BlockId, BlockTree }
import ./cluster { View, leader_of }
import ./messages { Commit, Prepare, Proposal }
import ./signatures { Certificate, Signed, SigningKey }

pub type Voter {
  key: SigningKey,
  pub readonly view: View = 0,
  // The highest that it has prepared in this view.
  pub readonly accepted: Signed<Proposal>? = none,
}

pub fn Voter.new(key: SigningKey) -> Voter { Voter { key } }

pub fn Voter.tip(self) -> BlockId? { @accepted?.statement.block }

// `known` is part of the chain that was accepted already, and `fork` conflicts with that chain.
pub type Verdict = accepted | known | fork | invalid

// Accepts a proposal if it's the leader's, and carries on from the last one. The tree has its
// block.
pub fn Voter.consider(edit self, proposal: Signed<Proposal>, tree: BlockTree) -> Verdict {
  claim @accepted == if result is :accepted { proposal } else { old @accepted }
  claim if result is :accepted {
    proposal.signer == leader_of(@view) and proposal.statement.view == @view
  }

  claim if result is :accepted and (old self).tip() is some(tip) {
    tree.extends(proposal.statement.block, tip)
  }

  block = proposal.statement.block
  if proposal.statement.view != @view or proposal.signer != leader_of(@view) { return :invalid }
  if @tip() is some(tip) {
    if tree.extends(tip, block) { return :known }
    if not tree.extends(block, tip) { return :fork }
  }

  @accepted = proposal
  :accepted
}

// The first-round vote for a block of the accepted chain.
pub fn Voter.prepare(self, block: BlockId, tree: BlockTree) -> Signed<Prepare> {
  require @tip() is some(tip) and tree.extends(tip, block)

  @key.sign(Prepare { view: @view, block })
}

// The second-round vote for a block that a quorum has prepared.
pub fn Voter.commit(self, prepared: Certificate<Prepare>) -> Signed<Commit> {
  require prepared.statement.view == @view

  @key.sign(Commit { view: @view, block: prepared.statement.block })
}
