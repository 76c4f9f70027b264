// Measuring the leader's turnaround, and voting against it when it falls short.
part of replica

spec fn Replica.watch(self) -> Watch {
  Watch {
    view: @view(),
    since: @term.watched_since,
    arrivals: @pool.arrivals,
    served: [@served_from(0), @served_from(1), @served_from(2), @served_from(3)],
    notes: @monitor.waits.items(),
    ceiling: @monitor.latest.ceiling,
    overdue: @monitor.overdue,
  }
}

spec fn Replica.served_from(self, station: Int) -> Int {
  max(count_from(station, @ledger.orders), count_from(station, orders_in(@voter.chain)))
}

spec fn Replica.holds_stuck_order(self) -> Bool {
  any receipt in @receipts.all {
    receipt.order.number >= count_from(Int(receipt.order.station), @ledger.orders)
      and receipt.view + 4 <= @view()
  }
}

fn Replica.measure(edit self) {
  claim (old @watch()).is_reported_in(@outbox, @id(), @now)

  // A report goes out just as the monitor worked it out.
  claim before Replica.broadcast(_, message) {
    if message is :report(_, sent) { last Monitor.report returned sent }
  }

  @broadcast(:ping(@ping()))
  @note_oldest_wait()
  spec noted = @watch()
  report = @monitor.report(@now)

  // The report covers every wait, since each has just been noted.
  prove noted.is_covered_by(report.longest, @now) and @watch().follows(noted, @now)
  prove (old @watch()).is_covered_by(report.longest, @now)
  @broadcast(:report(@view(), report))
  prove (old @watch()).is_reported_in(@outbox, @id(), @now)
  @on_report(@id(), @view(), report)
}

fn Replica.ping(self) -> Signed<Ping> {
  claim result.signer == @id() and result.statement.sent_at == @now

  @key.sign(Ping { sent_at: @now })
}

// The orders that no longer wait on the leader: those that are committed, or that it has proposed.
fn Replica.served(self) -> Counts {
  claim every station in 0..station_count { result[station] == @served_from(station) }

  committed = @tree.counts(@ledger.head())
  proposed = if @voter.tip() is some(tip) { @tree.counts(tip) } else { no_orders }
  per_station(station => max(committed[station], proposed[station]))
}

// This runs before anything that could serve an order, so that every wait is seen at its longest.
fn Replica.note_oldest_wait(edit self) {
  claim @watch().has_noted_every_wait(@now)

  // It notes no wait but one that's really running.
  claim every note in @monitor.waits.items() {
    (old @monitor).waits.items().has(note) or (note.0 == @now and @watch().is_running(note.1, @now))
  }

  claim @monitor.overdue == (old @monitor).overdue
    or (@monitor.overdue is some(wait) and @watch().is_running(wait, @now))

  watched_since = @term.watched_since else return
  oldest = @pool.oldest_waiting(@served()) else return
  wait = Wait { order: oldest.order, length: @now - max(oldest.at, watched_since) }
  @monitor.note_wait(wait, @now)
}

spec fn Replica.takes_report(
  self,
  id: ReplicaId,
  view: View,
  report: Report,
  earlier: Replica,
) -> Bool {
  @measurements().reports[id]
    == report.carried(view, earlier.view()).carried(earlier.view(), @view())
}

spec fn Replica.keeps_report(self, id: ReplicaId, earlier: Replica) -> Bool {
  @takes_report(id, earlier.view(), earlier.measurements().reports[id], earlier)
}

fn Replica.on_report(edit self, from: ReplicaId, view: View, report: Report) {
  claim every id in 0..replica_count {
    if id == from { @takes_report(id, view, report, old self) } else { @keeps_report(id, old self) }
  }

  // It acts on a conviction at once.
  claim if @view() == old @view() and @monitor.conviction() is not none { @has_accused() }

  // Round trips hold in any view, but a wait is about one leader.
  @monitor.hear(from, if view == @view() { report } else { Report { ..report, longest: none } })
  if @monitor.conviction() is some(grounds) { @accuse(:slow, grounds) }
}

// Conflicting proposals could each be prompt and yet never be committed, so they convict the leader
// by themselves. The others get both, each with its blocks back to the fork, to see for themselves.
fn Replica.expose_fork(edit self, rival: Signed<Proposal>) {
  proved require @voter.accepted is some(accepted) and is_fork(accepted, rival, @view(), @tree)

  if not @term.fork.is_empty() { return }
  accepted = @voter.accepted else panic("a fork conflicts with an accepted proposal")
  height = @tree.fork_height(accepted.statement.block, rival.statement.block)
  for proposal in [accepted, rival] {
    message = Message.proposal(proposal, @tree.chain(proposal.statement.block, above: height))
    @broadcast(message)
    @term.fork.push(message)
  }

  @accuse(:forked, @monitor.latest)
}

fn Replica.has_accused(self) -> Bool { @charges.last()?.view == @view() }

spec fn Replica.has_cause(self, offense: Offense, grounds: Measurements) -> Bool {
  match offense {
    :slow => every liar in 0..replica_count {
      has_honest_witnesses(grounds.fair(), grounds.ceiling, grounds.waits(), liar)
    }
    :forked =>
      @term.fork is [:proposal(one, _), :proposal(other, _)] and is_fork(one, other, @view(), @tree)
  }
}

// An accuser goes on voting for the leader's proposals until a quorum agrees with it.
fn Replica.accuse(edit self, offense: Offense, grounds: Measurements) {
  proved require grounds == @measurements() and @has_cause(offense, grounds)

  claim @view() > old @view() or @has_accused()

  if @has_accused() { return }
  @charges.push(Charge { view: @view(), at: @now, offense, grounds })
  @broadcast(:accusation(@accusation()))
  @on_accusation(@accusation())
}

fn Replica.accusation(self) -> Signed<Accusation> {
  proved require @charges.last() is some(charge) and charge.view == @view()
  require @has_accused()

  claim result.statement.view == @view()

  @key.sign(Accusation { view: @view() })
}
