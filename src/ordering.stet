// Ordering under one leader: a proposal, two rounds of votes, and a commit.
part of replica

// Proposes every order that the leader's chain lacks. It doesn't wait for earlier blocks to be
// committed, so a follower that holds back its votes can't make the leader look slow.
fn Replica.propose(edit self) {
  claim before Block.new(_, batch) { last urgent_first returned batch }

  basis = @voter.accepted?.statement.basis else Frozen.of(@term.handovers)
  var tip = @voter.tip() else starting_point(@view(), basis.value) else return
  orders = @pool.beyond(@tree.counts(tip)).list()
  if not orders.is_empty() {
    block = Block.new(tip, urgent_first(orders))
    if not @tree.add(block) and not @tree.has(block.id) { panic("the pool is in sequence") }
    tip = block.id
  }

  // A new leader proposes even with no new orders, since those that it inherits may be uncommitted.
  if @voter.tip() != tip { @on_proposal(@proposal(tip, basis)) }
}

fn Replica.proposal(
  self,
  block: BlockId,
  basis: Frozen<List<Signed<Handover>>>,
) -> Signed<Proposal> {
  @key.sign(Proposal { view: @view(), block, basis })
}

fn Replica.on_proposal(edit self, proposal: Signed<Proposal>) {
  prepared_height = max(@voter.tip()?.height else 0, @ledger.head().height)
  @note_oldest_wait()
  verdict = @voter.consider(proposal, @tree)
  if verdict is :fork { @expose_fork(proposal) }
  if verdict is not :accepted { return }
  if @term.watched_since is none { @term.watched_since = @now }

  // Passing it on means that a leader which serves one honest follower has served them all.
  tip = proposal.statement.block
  @broadcast(:proposal(proposal, @tree.chain(tip, above: prepared_height)))

  // Every block from the view's starting point gets a vote. Otherwise a leader could have each
  // follower skip different blocks, so that none ever reached a quorum.
  for block in @tree.chain(tip, above: max(prepared_height, @voter.start.height - 1)).list() {
    invariant @watch().follows(old @watch(), @now)

    vote = @voter.prepare(block.id, @tree) else continue
    @broadcast(:prepare(vote))
    @on_prepare(vote)
  }
}

// Whether a vote could still help to commit something.
fn Replica.is_open(self, view: View, block: BlockId) -> Bool {
  view == @view() and block.height > @ledger.head().height
}

fn Replica.on_prepare(edit self, vote: Signed<Prepare>) {
  Prepare { view, block } = vote.statement
  if not @is_open(view, block) { return }
  edit ballots = @term.ballots.get_or_insert(block.height, Ballots {})
  ballots.prepares.add(vote)
  if ballots.prepares.certificate(vote.statement) is some(prepared) { @vote_to_commit(prepared) }
}

fn Replica.vote_to_commit(edit self, prepared: Certificate<Prepare>) {
  if not @owes_commit_vote(prepared.statement.view, prepared.statement.block) { return }
  own = @voter.commit(prepared)
  @broadcast(:commit(own, none))
  @on_commit(own)
}

// Once a quorum has prepared a block, a replica that has the block votes once to commit it.
fn Replica.owes_commit_vote(self, view: View, block: BlockId) -> Bool {
  if not @is_open(view, block) { return false }
  has_voted = @term.ballots.get(block.height) is some(ballots)
    and ballots.commits.signers_of(Commit { view, block })[@id()]
  not has_voted and @tree.has(block)
}

fn Replica.on_commit(edit self, vote: Signed<Commit>) {
  Commit { view, block } = vote.statement
  if not @is_open(view, block) { return }
  edit ballots = @term.ballots.get_or_insert(block.height, Ballots {})
  ballots.commits.add(vote)
  decision = ballots.commits.certificate(vote.statement) else return
  if @tree.has(block) { @on_decision(decision) }
}

fn Replica.on_decision(edit self, decision: Certificate<Commit>) {
  height = decision.statement.block.height
  if height <= @ledger.head().height { return }
  @note_oldest_wait()
  for settled in @ledger.head().height + 1..=height { _ = @term.ballots.swap_remove(settled) }
  @ledger.commit(decision, @tree)
  @monitor.review_ceiling(@receipts, @tree.counts(@ledger.head()), @voter.view)

  // This replica won't vote on these blocks again, so the others may need the outcome from it.
  @broadcast(:decision(decision, Trail.new()))
}
