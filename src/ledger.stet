// The orders that one replica has committed.
import ./blocks { BlockId, BlockTree, genesis }
import ./messages { Commit }
import ./orders { Order }
import ./signatures { Certificate }

pub type Ledger {
  pub readonly orders: List<Order> = [],
  pub readonly decision: Certificate<Commit>? = none,  // The votes that committed the last block.
}
  // A committed order never leaves its position.
  claim every method { (old @orders).is_prefix_of(@orders) }

pub fn Ledger.new() -> Ledger { Ledger {} }

pub fn Ledger.head(self) -> BlockId { @decision?.statement.block else genesis }

// Commits a block that's higher than the head, along with the blocks between them.
pub fn Ledger.commit(edit self, decision: Certificate<Commit>, tree: BlockTree) {
  head = @head()
  block = decision.statement.block
  if not tree.extends(block, head) { panic("quorums only conflict if two replicas are faulty") }
  for next in tree.chain(block, above: head.height) { @orders.extend(next.orders.value) }
  @decision = decision
}
