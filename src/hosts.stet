// The machines that run the replicas. A faulty one runs the honest rules too, but tampers with what
// goes in and out, and signs what it likes with its own key.
import ./cluster { ReplicaId, replica_count }
import ./messages { Accusation, Envelope, Message }
import ./monitor { Policy, Report, Wait }
import ./orders { Order, Station }
import ./replica { Replica }
import ./signatures { SigningKey }

pub type Input = tick | order(Order) | message(ReplicaId, Message)

pub type Misconduct =
  | stall(Duration)  // As leader, holds back its proposals and pongs, and lies about timings.
  | favor(Station, Duration)  // As leader, holds back one station's orders.
  | fork(Station)  // As leader, gives one follower a chain without this station's orders.
  | frame  // As follower, accuses every leader, lies about timings and holds back its votes.
  | crash

pub data Fault { replica: ReplicaId, misconduct: Misconduct, from: Duration }

// The time that a liar makes up, whether as a wait or as a fair turnaround.
const invented_time = 1h

pub type Host {
  pub readonly replica: Replica,
  pub readonly fault: Fault?,
  key: SigningKey,
  twin: Replica? = none,  // The copy that leads a fork's other branch.
  held_orders: Deque<(Duration, Order)> = Deque(),  // Each with the time to release it.
  backlog_read: Size = 0,  // How many of the victim's orders it has been through. They keep coming.
  held_envelopes: Deque<(Duration, Envelope)> = Deque(),
}

pub fn Host.new(key: SigningKey, policy: Policy, fault: Fault?) -> Host {
  Host { replica: Replica.new(key, policy), fault, key }
}

pub fn Host.handle(edit self, input: Input, now: Duration) -> List<Envelope> {
  fault = @fault else return feed(edit @replica, input, now)
  if now < fault.from { return feed(edit @replica, input, now) }
  released = if input is :tick { @release(now) } else { [] }
  is_leader = @replica.is_leader()
  if not is_leader { @twin = none }

  // A faulty leader won't hear of its own removal until it's a fact.
  if is_leader and input is :message(_, :report(_, _) | :accusation(_) | :proposal(_, _)) {
    return released
  }

  released + match fault.misconduct {
    :stall(hold) if is_leader => @stall(hold, input, now)
    :favor(victim, hold) if is_leader => @favor(victim, hold, input, now)
    :fork(victim) if is_leader => @fork(victim, input, now)
    :frame if not is_leader => @frame(input, now)
    :crash => []
    :stall(_) | :favor(_, _) | :fork(_) | :frame => feed(edit @replica, input, now)
  }
}

fn feed(edit replica: Replica, input: Input, now: Duration) -> List<Envelope> {
  match input {
    :tick => replica.tick(now)
    :order(order) => replica.submit(order, now)
    :message(from, message) => replica.receive(from, message, now)
  }
}

fn Host.release(edit self, now: Duration) -> List<Envelope> {
  var envelopes = List<Envelope>()
  while @held_orders.first() is some((due, order)) and due <= now {
    envelopes.append(@replica.submit(order, now))
    _ = @held_orders.pop_front()
  }

  while @held_envelopes.first() is some((due, envelope)) and due <= now {
    envelopes.push(envelope)
    _ = @held_envelopes.pop_front()
  }

  envelopes
}

fn Host.stall(edit self, hold: Duration, input: Input, now: Duration) -> List<Envelope> {
  var envelopes = List<Envelope>()
  for envelope in feed(edit @replica, input, now) {
    match envelope.message {
      :proposal(_, _) | :pong(_) => @held_envelopes.push_back((now + hold, envelope))
      :report(view, report) => {
        lie = Report { ..report, fair: invented_time, longest: none }
        envelopes.push(Envelope { to: envelope.to, message: :report(view, lie) })
      }
      else => envelopes.push(envelope)
    }
  }

  envelopes
}

fn Host.favor(
  edit self,
  victim: Station,
  hold: Duration,
  input: Input,
  now: Duration,
) -> List<Envelope> {
  for order in @read_orders(victim, input) {
    if order.station == victim { @held_orders.push_back((now + hold, order)) }
  }

  feed_except(edit @replica, victim, input, now)
}

fn Host.fork(edit self, victim: Station, input: Input, now: Duration) -> List<Envelope> {
  if @twin is none { @twin = @replica }
  edit twin = @twin else panic("it was just set")
  misled = (@key.owner + replica_count - 1) % replica_count
  main_branch = feed(edit @replica, input, now).filter(envelope => envelope.to != misled)

  // If the twin learned what had been committed, it would stop sending its own blocks.
  if input is :message(_, :commit(_, _) | :decision(_, _)) { return main_branch }
  main_branch + feed_except(edit twin, victim, input, now).filter(envelope => envelope.to == misled)
}

fn Host.frame(edit self, input: Input, now: Duration) -> List<Envelope> {
  var envelopes = List<Envelope>()
  for envelope in feed(edit @replica, input, now) {
    to = envelope.to
    match envelope.message {
      :prepare(_) | :commit(_, _) => {}
      :report(view, report) => {
        longest = report.longest.map(wait => Wait { ..wait, length: invented_time })
        envelopes.push(Envelope {
          to,
          message: :report(view, Report { ..report, fair: 0s, longest }),
        })

        envelopes.push(Envelope { to, message: :accusation(@key.sign(Accusation { view })) })
      }
      else => envelopes.push(envelope)
    }
  }

  envelopes
}

// The orders in an input, apart from those of the victim's that an earlier backlog had.
fn Host.read_orders(edit self, victim: Station, input: Input) -> List<Order> {
  match input {
    :order(order) => [order]
    :message(_, :orders(orders)) => orders
    :message(_, :backlog(backlog)) => {
      var known = backlog.ends
      known[Int(victim)] = @backlog_read
      @backlog_read = max(@backlog_read, backlog.ends[Int(victim)])
      backlog.beyond(known).list()
    }
    else => []
  }
}

fn feed_except(
  edit replica: Replica,
  victim: Station,
  input: Input,
  now: Duration,
) -> List<Envelope> {
  match input {
    :order(order) if order.station == victim => []
    :message(from, :orders(orders)) => {
      replica.receive(from, :orders(orders.filter(order => order.station != victim)), now)
    }
    :message(from, :backlog(backlog)) =>
      replica.receive(from, :backlog(backlog.without(victim)), now)
    else => feed(edit replica, input, now)
  }
}
