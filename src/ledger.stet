// The orders that one replica has committed.
import ./blocks { Block, BlockId, BlockTree, genesis }
import ./chains { leads_to, orders_in }
import ./messages { Commit }
import ./orders { Order, is_in_sequence }
import ./signatures { Certificate }

pub type Ledger {
  pub readonly orders: List<Order> = [],
  pub readonly decision: Certificate<Commit>? = none,  // The votes that committed the last block.
  pub readonly chain: ProofOnly<List<Block>> = proof_only([]),
}
  // It has just the orders of the chain that a quorum voted to commit.
  claim leads_to(@chain, if @decision is some(votes) { votes.statement.block } else { genesis })
  claim @orders == orders_in(@chain)
  // No order is committed twice, or ahead of an earlier one from its station.
  claim is_in_sequence(@orders)
  // A committed order never leaves its position.
  claim every method { (old @orders).is_prefix_of(@orders) }

pub fn Ledger.new() -> Ledger { Ledger {} }

pub fn Ledger.head(self) -> BlockId { @decision?.statement.block else genesis }

// Commits a block that's higher than the head, along with the blocks between them.
pub fn Ledger.commit(edit self, decision: Certificate<Commit>, tree: BlockTree) {
  proved require tree.holds(@head(), @chain)

  claim @decision == decision and tree.holds(@head(), @chain)

  // No block is empty, so a leader can't seem to make progress without committing an order.
  claim if @head().height > (old self).head().height { @orders.size > (old @orders).size }

  head = @head()
  block = decision.statement.block
  if not tree.extends(block, head) { panic("quorums only conflict if two replicas are faulty") }
  blocks = tree.chain(block, above: head.height).list()
  proof tree.shares_ancestors(block, head)
  prove tree.lineage(block) == @chain + blocks
  for at, next in blocks {
    invariant @orders == old @orders + orders_in(blocks[..at])
    invariant @orders.size >= (old @orders).size + at

    @orders.extend(next.orders.value)
  }

  @chain = proof_only(tree.lineage(block))
  @decision = decision
}
