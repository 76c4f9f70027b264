// The proof that honest replicas agree. None of this runs.
//
// It's about any four replicas, in any states that their types' claims allow, so it covers every
// way that messages can be lost, delayed, repeated or made up. It takes two things as given, which
// are what signatures and hashes are for: `has_no_forgeries` and `has_no_collisions`.
import ./blocks { Block, BlockId, genesis }
import ./chains { is_linked, is_listed_in, orders_in, passes_through, same_id_same_past }
import ./cluster { ReplicaId, View, quorum, replica_count }
import ./conduct { Backing, Conduct, is_latest_lock, senders }
import ./messages { Commit, Handover, Prepare }
import ./replica { Replica }
import ./signatures { Certificate, Signed, Signers, quorums_overlap }
import ./voter { is_later }

// Nothing is asked of the liar, and nothing is claimed of it.
pub spec data Cluster {
  replicas: [Replica; replica_count],
  liar: ReplicaId,
  blocks: SpecMap<BlockId, Block>,  // The block that each id stands for.
}

// Two honest replicas never have different orders at one position.
pub proof fn honest_ledgers_agree(cluster: Cluster, one: ReplicaId, other: ReplicaId) {
  require cluster.has_no_forgeries() and cluster.has_no_collisions()
  require one != cluster.liar and other != cluster.liar

  spec ours = cluster.replicas[one].ledger.orders
  spec theirs = cluster.replicas[other].ledger.orders
  claim ours.is_prefix_of(theirs) or theirs.is_prefix_of(ours)

  our = cluster.replicas[one].ledger
  their = cluster.replicas[other].ledger
  if our.decision is some(first) and their.decision is some(second) {
    if is_later(first_round(first), first_round(second)) {
      later_decision_extends(cluster, other, second, one, first)
    } else {
      later_decision_extends(cluster, one, first, other, second)
    }
  }
}

// No honest replica has acted on a vote in another honest replica's name that it never signed.
pub spec fn Cluster.has_no_forgeries(self) -> Bool {
  every id in 0..replica_count {
    if id != @liar {
      (if @replicas[id].ledger.decision is some(decision) { @has_committed(decision) })
        and (every prepared in @conduct(id).commits { @has_prepared(prepared) })
        and every backing in @conduct(id).prepares {
          every handover in backing.basis { @has_handed_over(handover) }
        }
    }
  }
}

// No two different blocks that honest replicas have voted for or committed have the same hash.
pub spec fn Cluster.has_no_collisions(self) -> Bool {
  every id in 0..replica_count {
    if id != @liar {
      is_listed_in(@replicas[id].ledger.chain, @blocks)
        and every backing in @conduct(id).prepares { is_listed_in(backing.chain, @blocks) }
    }
  }
}

spec fn Cluster.conduct(self, id: ReplicaId) -> Conduct { @replicas[id].conduct() }

spec fn Cluster.has_prepared(self, votes: Certificate<Prepare>) -> Bool {
  every id in 0..replica_count {
    if id != @liar and votes.signers[id] {
      any backing in @conduct(id).prepares { backing.vote == votes.statement }
    }
  }
}

spec fn Cluster.has_committed(self, votes: Certificate<Commit>) -> Bool {
  every id in 0..replica_count {
    if id != @liar and votes.signers[id] {
      any prepared in @conduct(id).commits { prepared.statement == first_round(votes) }
    }
  }
}

spec fn Cluster.has_handed_over(self, handover: Signed<Handover>) -> Bool {
  (handover.signer == @liar or @conduct(handover.signer).handovers.has(handover.statement))
    and if handover.statement.lock is some(lock) { @has_prepared(lock) }
}

spec fn first_round(decision: Certificate<Commit>) -> Prepare {
  Prepare { view: decision.statement.view, block: decision.statement.block }
}

// An honest replica that signed both of two certificates.
spec fn Cluster.witness(self, first: Signers, second: Signers) -> ReplicaId {
  require first.count(has_signed => has_signed) >= quorum
  require second.count(has_signed => has_signed) >= quorum

  claim result != @liar and first[result] and second[result] by {
    quorums_overlap(first, second, @liar)
  }

  for id in 0..replica_count {
    if id != @liar and first[id] and second[id] { return id }
  }

  0
}

// The certificate that an honest replica saw before it voted for a decision.
spec fn Cluster.cause_of(self, decision: Certificate<Commit>) -> Certificate<Prepare> {
  require @has_no_forgeries() and @has_committed(decision)

  claim result.statement == first_round(decision) and @has_prepared(result)

  voter = @witness(decision.signers, decision.signers)
  @conduct(voter).commits.first_where(prepared => prepared.statement == first_round(decision))
    else never
}

spec fn Cluster.backing_of(self, id: ReplicaId, votes: Certificate<Prepare>) -> Backing {
  require id != @liar and votes.signers[id] and @has_prepared(votes)

  claim result.vote == votes.statement
    and @conduct(id).prepares.has(result)
    and result.is_justified()

  @conduct(id).prepares.first_where(backing => backing.vote == votes.statement) else never
}

// The handover whose lock a view started from.
spec fn latest_handover(backing: Backing) -> Handover {
  require backing.is_justified() and backing.vote.view > 0

  claim starts_from(backing, result)
  claim any handover in backing.basis { handover.statement == result }

  (backing.basis.first_where(handover => starts_from(backing, handover.statement))
    else never).statement
}

spec fn starts_from(backing: Backing, handover: Handover) -> Bool {
  handover.locked().block == backing.start
    and is_latest_lock(backing.vote.view, backing.basis, handover.locked())
}

// Whether a chain has this block, and has it at or below `height`.
spec fn builds_on(chain: [Block], height: Int, block: BlockId) -> Bool {
  passes_through(chain, block) and block.height <= height
}

proof fn later_decision_extends(
  cluster: Cluster,
  one: ReplicaId,
  earlier: Certificate<Commit>,
  other: ReplicaId,
  later: Certificate<Commit>,
) {
  require cluster.has_no_forgeries() and cluster.has_no_collisions()
  require one != cluster.liar and cluster.replicas[one].ledger.decision == earlier
  require other != cluster.liar and cluster.replicas[other].ledger.decision == later
  require not is_later(first_round(earlier), first_round(later))

  claim cluster.replicas[one].ledger.orders.is_prefix_of(cluster.replicas[other].ledger.orders)

  shorter = cluster.replicas[one].ledger.chain
  longer = cluster.replicas[other].ledger.chain
  later_quorums_build_on(cluster, earlier, cluster.cause_of(later), longer)
  same_id_same_past(shorter, longer, cluster.blocks, earlier.statement.block)
  prove longer == shorter + longer[shorter.size..]
}

// Once a block is decided, every block that a quorum prepares from then on builds on it.
proof fn later_quorums_build_on(
  cluster: Cluster,
  decision: Certificate<Commit>,
  prepared: Certificate<Prepare>,
  chain: [Block],
) {
  require cluster.has_no_forgeries() and cluster.has_no_collisions()
  require cluster.has_committed(decision) and cluster.has_prepared(prepared)
  require not is_later(first_round(decision), prepared.statement)
  require is_linked(chain) and is_listed_in(chain, cluster.blocks)
  require passes_through(chain, prepared.statement.block)
  decreases prepared.statement.view

  claim builds_on(chain, prepared.statement.block.height, decision.statement.block)

  decided = cluster.cause_of(decision)
  voter = cluster.witness(decided.signers, prepared.signers)
  backing = cluster.backing_of(voter, prepared)
  same_id_same_past(chain, backing.chain, cluster.blocks, prepared.statement.block)
  if prepared.statement.view == decision.statement.view {
    // One honest replica voted for both, and it backs just one chain in a view.
    earlier = cluster.backing_of(voter, decided)
    prove earlier.chain.is_prefix_of(backing.chain) or backing.chain.is_prefix_of(earlier.chain)
  } else {
    // The view started from a lock that's no earlier than the decision, and from an earlier view.
    latest = latest_handover(backing)
    decision_is_handed_over(cluster, decision, backing.vote.view, backing.basis, latest.locked())
    if latest.lock is some(lock) {
      later_quorums_build_on(cluster, decision, lock, backing.chain)
    } else {
      // The view started afresh, so no block above genesis can have been decided.
      prove decision.statement.block == genesis by {
        prove passes_through(cluster.backing_of(voter, decided).chain, decision.statement.block)
      }
    }
  }

  prove builds_on(backing.chain, prepared.statement.block.height, decision.statement.block)
}

// Any quorum's handovers to a later view include one from an honest replica that voted to commit.
proof fn decision_is_handed_over(
  cluster: Cluster,
  decision: Certificate<Commit>,
  view: View,
  basis: [Signed<Handover>],
  latest: Prepare,
) {
  require cluster.has_committed(decision) and decision.statement.view < view
  require every handover in basis { cluster.has_handed_over(handover) }
  require is_latest_lock(view, basis, latest)

  claim not is_later(first_round(decision), latest)

  voter = cluster.witness(decision.signers, senders(basis))
  if basis.first_where(handover => handover.signer == voter) is some(handover) {
    // The voter really signed this one. Saying so first shortens the search.
    prove cluster.conduct(voter).handovers.has(handover.statement)

    // An honest replica hands over a lock that's no earlier than any block it voted to commit.
    prove not is_later(first_round(decision), handover.statement.locked())
  }
}
