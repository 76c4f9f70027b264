// What an honest voter has signed over its whole life, and the rules that those votes obey. It's
// kept for the proof in agreement.stet, and none of it runs.
import ./blocks { Block, BlockId }
import ./chains { is_linked, passes_through }
import ./cluster { View, per_replica, quorum }
import ./messages { Handover, Prepare }
import ./signatures { Certificate, Signed, Signers }
import ./voter { is_later }

// A first-round vote, with the chain that the voter had accepted, and where that chain started
// from.
pub spec data Backing {
  vote: Prepare,
  chain: List<Block>,
  start: BlockId,
  basis: List<Signed<Handover>>,
}

pub spec data Conduct {
  prepares: List<Backing> = [],
  commits: List<Certificate<Prepare>> = [],  // What each second-round vote answered.
  handovers: List<Handover> = [],
}

pub spec fn senders(basis: [Signed<Handover>]) -> Signers {
  per_replica(id => basis.any(handover => handover.signer == id))
}

// Whether these are a quorum's handovers to a view, and none has a later lock than `latest`.
pub spec fn is_latest_lock(view: View, basis: [Signed<Handover>], latest: Prepare) -> Bool {
  senders(basis).count(has_signed => has_signed) >= quorum and every handover in basis {
    lock = handover.statement.locked()
    handover.statement.view == view and lock.view < view and not is_later(lock, latest)
  }
}

pub spec fn is_starting_point(view: View, basis: [Signed<Handover>], start: BlockId) -> Bool {
  view == 0 or any handover in basis {
    lock = handover.statement.locked()
    lock.block == start and is_latest_lock(view, basis, lock)
  }
}

// The block is the view's starting point, or builds on it.
pub spec fn Backing.is_justified(self) -> Bool {
  is_linked(@chain)
    and passes_through(@chain, @vote.block)
    and passes_through(@chain, @start)
    and @start.height <= @vote.block.height
    and is_starting_point(@vote.view, @basis, @start)
}

pub spec fn Conduct.backs_one_chain_per_view(self) -> Bool {
  every later in 0..@prepares.size {
    every earlier in 0..later {
      if @prepares[earlier].vote.view == @prepares[later].vote.view {
        @prepares[earlier].chain.is_prefix_of(@prepares[later].chain)
      }
    }
  }
}

// Every later view is told of a block that got a second-round vote, or of a later one.
pub spec fn Conduct.hands_over_its_commits(self) -> Bool {
  every prepared in @commits {
    every handover in @handovers {
      if prepared.statement.view < handover.view {
        not is_later(prepared.statement, handover.locked())
      }
    }
  }
}

pub spec fn Conduct.extends(self, earlier: Conduct) -> Bool {
  earlier.prepares.is_prefix_of(@prepares)
    and earlier.commits.is_prefix_of(@commits)
    and earlier.handovers.is_prefix_of(@handovers)
}
