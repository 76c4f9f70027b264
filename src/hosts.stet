// The machines that run the replicas. A faulty one runs the honest rules too, but tampers with what
// goes in and out, and signs what it likes with its own key.
import ./backlogs { Backlog, BacklogReader }
import ./cluster { ReplicaId, replica_count }
import ./messages { Accusation, Envelope, Message }
import ./monitor { Policy, Report, Wait }
import ./orders { Order, Station }
import ./replica { Replica }
import ./signatures { SigningKey }

pub type Input = tick | order(Order) | message(ReplicaId, Message)

pub type Misconduct =
  | stall(Duration)  // As leader, holds back its proposals and pongs, and lies about timings.
  | favor(Station, Duration)  // As leader, holds back one station's orders.
  | fork(Station)  // As leader, gives one follower a chain without this station's orders.
  | frame  // As follower, accuses every leader, lies about timings and holds back its votes.
  | crash

pub data Fault { replica: ReplicaId, misconduct: Misconduct, from: Duration }

// The time that a liar makes up, whether as a wait or as a fair turnaround.
const invented_time = 1h

pub type Host {
  pub readonly replica: Replica,
  pub readonly fault: Fault?,
  key: SigningKey,
  twin: Replica? = none,                            // The copy that leads a fork's other branch.
  held_orders: Deque<(Duration, Order)> = Deque(),  // Each with the time to release it.
  held_envelopes: Deque<(Duration, Envelope)> = Deque(),
  backlog_reader: BacklogReader = BacklogReader.new(),
}

pub fn Host.new(key: SigningKey, policy: Policy, fault: Fault?) -> Host {
  Host { replica: Replica.new(key, policy), fault, key }
}

pub fn Host.handle(edit self, input: Input, now: Duration) -> List<Envelope> {
  fault = @fault else return feed(edit @replica, input, now)
  if now < fault.from { return feed(edit @replica, input, now) }
  released = if input is :tick { @release(now) } else { [] }
  is_leader = @replica.is_leader()
  if not is_leader { @twin = none }
  if is_leader and input.could_count_against_leader() { return released }

  released + match fault.misconduct {
    :stall(hold) if is_leader => @stall(hold, input, now)
    :favor(victim, hold) if is_leader => @favor(victim, hold, input, now)
    :fork(victim) if is_leader => @fork(victim, input, now)
    :frame if not is_leader => @frame(input, now)
    :crash => []
    :stall(_) | :favor(_, _) | :fork(_) | :frame => feed(edit @replica, input, now)
  }
}

// A faulty leader's replica follows the honest rules, so these could have it help to remove itself.
// Reports could convict it, and accusations would be counted. Proposals are passed back to it by
// its followers, so after a fork it would be shown both branches, and would expose them.
fn Input.could_count_against_leader(self) -> Bool {
  self is :message(_, :report(_, _) | :accusation(_) | :proposal(_, _))
}

fn feed(edit replica: Replica, input: Input, now: Duration) -> List<Envelope> {
  match input {
    :tick => replica.tick(now)
    :order(order) => replica.submit(order, now)
    :message(from, message) => replica.receive(from, message, now)
  }
}

fn Host.release(edit self, now: Duration) -> List<Envelope> {
  var envelopes = List<Envelope>()
  while @held_orders.first() is some((due, order)) and due <= now {
    envelopes.append(@replica.submit(order, now))
    _ = @held_orders.pop_front()
  }

  while @held_envelopes.first() is some((due, envelope)) and due <= now {
    envelopes.push(envelope)
    _ = @held_envelopes.pop_front()
  }

  envelopes
}

fn Host.stall(edit self, hold: Duration, input: Input, now: Duration) -> List<Envelope> {
  var envelopes = List<Envelope>()
  for envelope in feed(edit @replica, input, now) {
    match envelope.message {
      :proposal(_, _) | :pong(_) => @held_envelopes.push_back((now + hold, envelope))
      :report(view, report) => {
        lie = Report { ..report, fair: invented_time, longest: none }
        envelopes.push(Envelope { to: envelope.to, message: :report(view, lie) })
      }
      else => envelopes.push(envelope)
    }
  }

  envelopes
}

fn Host.favor(
  edit self,
  victim: Station,
  hold: Duration,
  input: Input,
  now: Duration,
) -> List<Envelope> {
  split = input.split(victim) else return feed(edit @replica, input, now)
  for order in split.orders { @held_orders.push_back((now + hold, order)) }

  // Peers send the held orders again at every heartbeat, and those copies would pile up.
  if split.backlog is some(backlog) {
    for order in @backlog_reader.read_new(backlog) { @held_orders.push_back((now + hold, order)) }
  }

  split.feed_rest(edit @replica, now)
}

fn Host.fork(edit self, victim: Station, input: Input, now: Duration) -> List<Envelope> {
  if @twin is none { @twin = @replica }
  edit twin = @twin else panic("it was just set")
  misled = (@key.owner + replica_count - 1) % replica_count
  main_branch = feed(edit @replica, input, now).filter(envelope => envelope.to != misled)

  // If the twin learned what had been committed, it would stop sending its own blocks.
  if input is :message(_, :commit(_, _) | :decision(_, _)) { return main_branch }
  other_branch = match input.split(victim) {
    some(split) => split.feed_rest(edit twin, now)
    none => feed(edit twin, input, now)
  }

  main_branch + other_branch.filter(envelope => envelope.to == misled)
}

fn Host.frame(edit self, input: Input, now: Duration) -> List<Envelope> {
  var envelopes = List<Envelope>()
  for envelope in feed(edit @replica, input, now) {
    to = envelope.to
    match envelope.message {
      :prepare(_) | :commit(_, _) => {}
      :report(view, report) => {
        longest = report.longest.map(wait => Wait { ..wait, length: invented_time })
        envelopes.push(Envelope {
          to,
          message: :report(view, Report { ..report, fair: 0s, longest }),
        })

        envelopes.push(Envelope { to, message: :accusation(@key.sign(Accusation { view })) })
      }
      else => envelopes.push(envelope)
    }
  }

  envelopes
}

// An input with one station's orders taken out of it.
type Split {
  rest: Input?,              // None if the input was just one of those orders.
  orders: List<Order> = [],  // Those that came from the station, or that a peer passed on.
  backlog: Backlog? = none,  // Those that a peer sent again, which can be too many to list.
}

// Returns none if the input has no way to bring that station's orders.
fn Input.split(self, station: Station) -> Split? {
  match self {
    :order(order) if order.station == station => Split { rest: none, orders: [order] }
    :message(from, :orders(orders)) => Split {
      rest: Input.message(from, :orders(orders.filter(order => order.station != station))),
      orders: orders.filter(order => order.station == station),
    }
    :message(from, :backlog(backlog)) => Split {
      rest: Input.message(from, :backlog(backlog.without(station))),
      backlog: backlog.only(station),
    }
    else => none
  }
}

fn Split.feed_rest(self, edit replica: Replica, now: Duration) -> List<Envelope> {
  if @rest is some(input) { feed(edit replica, input, now) } else { [] }
}
