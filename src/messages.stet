// What replicas say to each other. The network tells a replica who sent each message, so a
// statement is signed only if it has to convince a third replica.
import ./blocks { Block, BlockId }
import ./cluster { ReplicaId, View }
import ./orders { Order }
import ./signatures { Certificate, Signed }

// The leader asks for the orders up to this block to be committed.
pub data Proposal { view: View, block: BlockId }

// The first round of votes: "I'll back nothing in this view that conflicts with this block."
pub data Prepare { view: View, block: BlockId }

// The second: "A quorum prepared this block, and I'll tell every later leader so."
pub data Commit { view: View, block: BlockId }

// A message that names a block also carries the blocks that the receiver is likely to lack.
pub type Message =
  | orders(List<Order>)
  | proposal(Signed<Proposal>, List<Block>)
  | prepare(Signed<Prepare>)
  | commit(Signed<Commit>)
  | decision(Certificate<Commit>, List<Block>)

pub data Envelope { to: ReplicaId, message: Message }
