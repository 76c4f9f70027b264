// Replacing a leader: three accusations end its view, and three handovers start the next.
part of replica

spec fn Replica.accusers(self) -> Signers {
  @term.accusations.signers_of(Accusation { view: @view() })
}

// Whether this vote makes three against the present leader.
spec fn Replica.is_deposed_by(self, vote: Signed<Accusation>) -> Bool {
  vote.statement.view == @view()
    and @accusers().with_item_at(vote.signer, true).count(has_signed => has_signed) >= quorum
}

fn Replica.on_accusation(edit self, vote: Signed<Accusation>) {
  claim if (old self).is_deposed_by(vote) { @view() > old @view() }

  // Any other is counted toward that.
  claim if vote.statement.view == @view() and @view() == old @view() { @accusers()[vote.signer] }

  if vote.statement.view != @view() { return }
  @term.accusations.add(vote)
  if @term.accusations.certificate(vote.statement) is some(mandate) { @on_replacement(mandate) }
}

fn Replica.on_replacement(edit self, mandate: Certificate<Accusation>) {
  claim @view() == max(old @view(), mandate.statement.view + 1)

  if mandate.statement.view < @view() { return }
  handover = @voter.enter(mandate)
  @term = Term {}
  @monitor.forget_waits()
  @monitor.review_ceiling(@receipts, @tree.counts(@ledger.head()), @voter.view)
  @broadcast(:replacement(mandate))
  @broadcast(:handover(handover, @uncommitted(handover.statement.locked().block)))
  @on_handover(handover)
}

fn Replica.on_handover(edit self, handover: Signed<Handover>) {
  if not handover.statement.is_for(@view()) { return }
  if @term.handovers.any(earlier => earlier.signer == handover.signer) { return }
  @term.handovers.push(handover)
  if @term.handovers.size < quorum or @term.watched_since is not none { return }

  // The new leader's clock starts once this replica has sent it enough to begin, so it isn't blamed
  // for a replica that's slow to hand over.
  @term.watched_since = @now
  if @is_leader() { return }
  for held in copy @term.handovers {
    @send(leader_of(@view()), :handover(held, @uncommitted(held.statement.locked().block)))
  }
}
