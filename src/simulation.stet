// Runs the stations, the replicas and the network in simulated time. A seed repeats a run exactly.
import random
import ./cluster { ReplicaId, replica_count }
import ./history { History }
import ./hosts { Fault, Host, Input }
import ./monitor { Policy }
import ./network { Conditions, Network }
import ./orders { Action, Issuer, Order, Station }
import ./signatures { issue_key }
import ./thresholds { batch_interval }

// After the stations stop, the replicas have this long to commit what's left, and to finish voting.
pub const grace_period = 60s

pub type Span = Duration where it >= 0s, "can't be negative"
pub type Interval = Duration where it > 0s, "has to be more than zero"

pub data ListedOrder { at: Span, station: Station, action: Action, is_urgent: Bool = false }

pub data Scenario {
  policy: Policy = :measured,
  fault: Fault? = none,
  conditions: Conditions = Conditions {},
  length: Duration = 10s,                 // How long the stations issue orders.
  order_interval: Interval = 100ms,       // The mean time between one station's orders.
  listed_orders: List<ListedOrder> = [],  // If there are any, they're the only orders.
  seed: Int = 1,
}

fn Scenario.fault_of(self, id: ReplicaId) -> Fault? {
  if @fault?.replica == id { @fault } else { none }
}

type Event = issue(Station) | issue_listed(ListedOrder) | input(ReplicaId, Input)

// Events that are due together happen in the order that they were scheduled.
type Scheduled { at: Duration, serial: Int, event: Event }

fn is_due_before(one: Scheduled, other: Scheduled) -> Bool {
  (one.at, one.serial) < (other.at, other.serial)
}

type World {
  scenario: Scenario,
  hosts: List<Host>,
  network: Network,
  station_rng: random.Rng,  // Apart from the network's, so that every policy gets the same orders.
  agenda: Deque<Scheduled> = Deque(),  // Listed orders, in time order. They'd slow the queue down.
  issuer: Issuer = Issuer.new(),
  queue: Heap<Scheduled> = Heap(),
  next_serial: Int = 0,
  history: History = History.new(),
}

pub fn run(scenario: Scenario) -> History {
  var world = World.new(scenario)
  stop = max(scenario.length, world.agenda.last()?.at else 0s)
  while world.next_event() is some(next) and next.at <= stop + grace_period {
    // The run goes on, since a leader may yet be judged for the orders that have been committed.
    if next.at > stop and world.has_committed_every_order() { world.history.note_idle() }
    world.handle(next.event, next.at)
  }

  world.history
}

fn World.new(scenario: Scenario) -> World {
  var world = World {
    scenario,
    hosts: List.filled_by(
      replica_count,
      id => Host.new(issue_key(id), scenario.policy, scenario.fault_of(id)),
    ),
    network: Network.new(scenario.conditions, random.stream(scenario.seed, 0)),
    station_rng: random.stream(scenario.seed, 1),
  }

  // The replicas' timers are out of step, as real ones would be.
  for id in 0..replica_count {
    world.schedule(batch_interval * id / replica_count, :input(id, :tick))
  }

  if scenario.listed_orders.is_empty() {
    for station in Station.all { world.schedule_order(station, 0s) }
  }

  for order in scenario.listed_orders.sorted_by(order => order.at) {
    world.agenda.push_back(world.stamp(order.at, :issue_listed(order)))
  }

  world
}

fn World.stamp(edit self, at: Duration, take event: Event) -> Scheduled {
  serial = @next_serial
  @next_serial += 1
  Scheduled { at, serial, event }
}

fn World.schedule(edit self, at: Duration, take event: Event) {
  @queue.push(@stamp(at, event), is_due_before)
}

fn World.next_event(edit self) -> Scheduled? {
  if @agenda.first() is some(listed) {
    queued = @queue.peek() else panic("each replica's next tick is always queued")
    if is_due_before(listed, queued) { return @agenda.pop_front() }
  }

  @queue.pop(is_due_before)
}

fn World.handle(edit self, event: Event, now: Duration) {
  match event {
    :issue(station) => {
      @submit(@issuer.issue(station), now)
      @schedule_order(station, now)
    }
    :issue_listed(order) =>
      @submit(@issuer.issue(order.station, order.action, order.is_urgent), now)
    :input(id, input) => @step(id, input, now)
  }
}

fn World.schedule_order(edit self, station: Station, now: Duration) {
  at = now + @station_rng.between(1, 2 * @scenario.order_interval.micros() - 1) * 1us
  if at <= @scenario.length { @schedule(at, :issue(station)) }
}

// Each station is wired to two replicas, so at least one that's honest gets its orders.
fn World.submit(edit self, order: Order, now: Duration) {
  @history.note_issued(order, now)
  for offset in 0..2 {
    @step((Int(order.station) + offset) % replica_count, :order(order), now)
  }
}

fn World.step(edit self, id: ReplicaId, input: Input, now: Duration) {
  if input is :tick { @schedule(now + batch_interval, :input(id, :tick)) }
  for envelope in @hosts[id].handle(input, now) {
    at = @network.arrival(id, envelope.to, now) else continue
    @schedule(at, :input(envelope.to, :message(id, envelope.message)))
  }

  if @hosts[id].fault is none { @history.observe(@hosts[id].replica, now) }
}

fn World.has_committed_every_order(self) -> Bool {
  issued = @history.issued_count()
  @hosts.all(host => host.fault is not none or host.replica.ledger.orders.size == issued)
}
