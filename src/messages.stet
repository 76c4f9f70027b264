// What replicas say to each other. The network tells a replica who sent each message, so a
// statement is signed only if it has to convince a third replica.
import ./backlogs { Backlog }
import ./blocks { Block, BlockId, genesis }
import ./cluster { ReplicaId, View }
import ./monitor { Report }
import ./orders { Counts, Order }
import ./signatures { Certificate, Signed }
import ./trails { Trail }

// The leader asks for the orders up to this block to be committed. After the first view, `basis`
// has a quorum's handovers, which show where the leader had to start from.
pub data Proposal { view: View, block: BlockId, basis: Frozen<List<Signed<Handover>>> }

// The first round of votes: "I'll back nothing in this view that conflicts with this block."
pub data Prepare { view: View, block: BlockId }

// The second: "A quorum prepared this block, and I'll tell every later leader so."
pub data Commit { view: View, block: BlockId }

// A vote to replace the leader of this view.
pub data Accusation { view: View }

// Made on entering a view. The lock is the latest block that the signer saw a quorum prepare.
pub data Handover { view: View, lock: Certificate<Prepare>? }

// A replica with no lock is as good as locked on genesis.
pub fn Handover.locked(self) -> Prepare {
  claim result
    == if @lock is some(lock) { lock.statement } else { Prepare { view: 0, block: genesis } }

  @lock?.statement else Prepare { view: 0, block: genesis }
}

// Whether it can help to start this view. An honest replica's lock is always from an earlier one.
pub fn Handover.is_for(self, view: View) -> Bool { @view == view and @locked().view < view }

// A pong returns the signed ping, so nobody can answer one before it has arrived.
pub data Ping { sent_at: Duration }

// A message that names a block also carries the blocks that the receiver is likely to lack.
pub type Message =
  | orders(List<Order>)
  | proposal(Signed<Proposal>, Trail<Block>)
  | prepare(Signed<Prepare>)
  | commit(Signed<Commit>, Certificate<Prepare>?)  // A repeated one comes with the signer's lock.
  | decision(Certificate<Commit>, Trail<Block>)
  | ping(Signed<Ping>)
  | pong(Signed<Ping>)
  | report(View, Report)
  | accusation(Signed<Accusation>)
  | replacement(Certificate<Accusation>)
  | handover(Signed<Handover>, Trail<Block>)
  | known(Counts)     // The orders that the sender has, so that it can be sent any others.
  | backlog(Backlog)  // Those others.
  | behind(Size)      // The sender lacks a block, and has committed those up to this height.

pub data Envelope { to: ReplicaId, message: Message }
