// Making up for lost messages. A replica's latest statements imply its earlier ones, so it repeats
// just those at each heartbeat, and a peer that can't follow them asks for the blocks.
part of replica

// After this long without a message from a peer, the link to it may be down.
const longest_silence = 500ms

fn Replica.repeat(edit self) {
  @has_asked = [false; replica_count]
  @broadcast(:known(@pool.counts()))
  if @voter.mandate is some(mandate) { @broadcast(:replacement(mandate)) }
  if @has_accused() { @broadcast(:accusation(@accusation())) }
  for message in @block_messages(above: none) + @term.fork { @broadcast(message) }

  if @voter.tip() is some(tip) and @is_open(@view(), tip) {
    @broadcast(:prepare(@voter.prepare(tip, @tree) else panic("the tip is on the accepted chain")))
  }

  if @voter.lock is some(lock) and @is_open(lock.statement.view, lock.statement.block) {
    @broadcast(:commit(@voter.commit(lock), lock))
  }
}

// With a link down and a liar holding back its votes, only the replica that hears both ends of the
// link sees a quorum prepare a block. The two ends have to go by its lock, or they'd never vote to
// commit. A replica that hears every peer gets the votes for itself.
fn Replica.has_silent_peer(self) -> Bool {
  for peer, heard_at in @last_heard {
    if peer != @id() and @now - heard_at > longest_silence { return true }
  }

  false
}

// The latest statements that name a block, with what a peer at a height lacks, if one is given.
fn Replica.block_messages(self, above: Size?) -> List<Message> {
  var messages = List<Message>()
  if @ledger.decision is some(decision) {
    messages.push(:decision(decision, @chain_if_asked(decision.statement.block, above)))
  }

  if @voter.accepted is some(proposal) {
    messages.push(:proposal(proposal, @chain_if_asked(proposal.statement.block, above)))
  } else {
    for handover in @term.handovers {
      messages.push(:handover(handover, @chain_if_asked(handover.statement.locked().block, above)))
    }
  }

  messages
}

fn Replica.chain_if_asked(self, block: BlockId, above: Size?) -> Trail<Block> {
  claim if above is some(height) { @bridges(result.items(), height, block) }

  if above is some(height) { @blocks_for(block, height) } else { Trail.new() }
}

// The answer may be no use, as when the peer is a liar. Asking just once in a heartbeat keeps the
// two from going round in circles.
fn Replica.ask_for_blocks(edit self, peer: ReplicaId) {
  if @has_asked[peer] { return }
  @has_asked[peer] = true
  @send(peer, :behind(@ledger.head().height))
}

fn Replica.on_behind(edit self, peer: ReplicaId, height: Size) {
  for message in @block_messages(above: height) { @send(peer, message) }
}

fn Replica.on_known(edit self, peer: ReplicaId, known: Counts) {
  missing = @pool.beyond(known)
  if not missing.is_empty() { @send(peer, :backlog(missing)) }
}
