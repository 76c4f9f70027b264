import ./blocks { Block }
import ./cluster { per_replica }
import ./deadlines { late_orders }
import ./history { Service }
import ./hosts { Misconduct }
import ./links { LinkEntry, LinkState }
import ./network { Outage, Percent }

// What the tests draw.
type Millis = Int where 0 <= it <= 200
type Tenths = Int where 0 <= it <= 15
type Onset = Int where 0 <= it <= 1000  // In milliseconds.
type Burst = Int where 0 <= it <= 3  // There are few, so that orders are often proposed together.
type Loss = Int where 0 <= it <= 40
type Follower = Int where 1 <= it < replica_count
type ReplicaPair = (ReplicaId, ReplicaId) where it.0 != it.1
type FaultKind = stall | favor | fork | frame | crash
type Outages = List<(ReplicaId, Tenths, Tenths)> where it.size <= 4
type Readings = List<(ReplicaId, ReplicaId, Tenths, Millis?)> where it.size <= 8
type Orders = List<(Tenths, Station, Action)> where 1 <= it.size <= 12
type MarkedOrders = List<(Burst, Station, Action, Bool)> where 1 <= it.size <= 16

// What goes wrong at a site: one replica's fault, and links that change.
type Trouble { seed: u32, kind: FaultKind, faulty: ReplicaId, readings: Readings }

table FaultKind.misconduct(self) -> Misconduct {
  :stall => :stall(1h)
  :favor => :favor(:hilltop, 1h)
  :fork  => :fork(:hilltop)
  :frame => :frame
  :crash => :crash
}

// Every link is up again from 2s.
fn links_from(readings: Readings) -> List<LinkEntry> {
  var links = List<LinkEntry>()
  for (one, other, from, delay) in readings {
    state: LinkState = if delay is some(length) { :up(length * 1ms) } else { :down }
    links.push(LinkEntry { one, other, state, from: from * 100ms })
    if state is :down {
      links.push(LinkEntry { one, other, state: :up(40ms), from: 2s })
    }
  }

  links
}

fn listed(orders: Orders) -> List<ListedOrder> {
  orders.map(((tenth, station, action)) => ListedOrder { at: tenth * 100ms, station, action })
}

fn listed_in_bursts(orders: MarkedOrders) -> List<ListedOrder> {
  orders.map(((burst, station, action, is_urgent)) => {
    ListedOrder { at: burst * 300ms, station, action, is_urgent }
  })
}

fn scenario_with(misconduct: Misconduct, seed: Int, replica: ReplicaId = 0) -> Scenario {
  Scenario { fault: Fault { replica, misconduct, from: 500ms }, length: 2s, seed }
}

fn site_scenario(
  trouble: Trouble,
  orders: [ListedOrder],
  policy: Policy,
  loss: Loss = 0,
) -> Scenario {
  Scenario {
    ..scenario_with(trouble.kind.misconduct(), trouble.seed, trouble.faulty),
    policy,
    conditions: Conditions { links: links_from(trouble.readings), loss },
    length: 1s,
    listed_orders: orders,
  }
}

// Every order was committed by each honest replica, once, and in its station's sequence.
fn expect_complete(history: History, faulty: ReplicaId? = none) {
  expect history.issued_count() > 0
  for id in 0..replica_count {
    if faulty != id { expect history.ledger_sizes[id] == history.issued_count() }
  }

  for station in Station.all {
    numbers = history.orders.filter(order => order.station == station).map(order => order.number)
    expect numbers == List.filled_by(history.service[Int(station)].issued.size, at => at)
  }
}

fn slowest(history: History, station: Station) -> Duration {
  history.service[Int(station)].delays.max() else panic("every station issues orders")
}

fn Service.issue_times(self) -> List<Duration> { @issued.map(issued => issued.at) }

// Handles the events that are due by a time, but stops as soon as `is_done`. Each event goes
// through `intercept` first, which may change it, or drop it by returning none.
fn World.run_until(
  edit self,
  until: Duration,
  is_done: fn(World) -> Bool = is_never_done,
  intercept: fn(Event) -> Event? = unchanged,
) {
  while not is_done(self) {
    next = @next_event() else panic("each replica's next tick is always queued")
    if next.at > until { return @queue.push(next, is_due_before) }
    if intercept(next.event) is some(event) { @handle(event, next.at) }
  }
}

fn is_never_done(_world: World) -> Bool { false }

fn unchanged(event: Event) -> Event? { event }

// Runs a cluster in which just one order is issued, and goes on after it's committed.
fn run_one_order(scenario: Scenario, station: Station, at: Duration, until: Duration) -> History {
  var world = World.new(Scenario { ..scenario, length: 0s })
  world.schedule(at, :issue(station))
  world.run_until(until)

  world.history
}

test "an honest leader stays, whatever the delay and jitter" (
  seed: u32,
  delay: Millis,
  jitter: Percent,
) {
  history =
    run(Scenario { conditions: Conditions { delay: delay * 1ms, jitter }, length: 1s, seed })
  expect history.charges.is_empty()
  expect_complete(history)
}

test "a seed repeats its run" {
  scenario = Scenario { conditions: Conditions { loss: 10 }, length: 1s }
  expect run(scenario).service == run(scenario).service
  expect run(scenario).service != run(Scenario { ..scenario, seed: 2 }).service
}

test "the run with a timeout gets the same orders at the same times" {
  scenario = scenario_with(:stall(900ms), seed: 1)
  timed = run(Scenario { ..scenario, policy: :fixed(1s) })
  expect timed.service.map(service => service.issued)
    == run(scenario).service.map(service => service.issued)
}

test "the faulty replica's own ledger is left out of the history" {
  faulty = each(0..4)
  history = run(scenario_with(:frame, seed: 1, replica: faulty))
  expect history.ledger_sizes[faulty] == 0
  expect_complete(history, faulty)
}

test "a leader that's cut off is replaced, and catches up later" (seed: u32) {
  conditions = Conditions { outages: [Outage { replica: 0, from: 300ms, until: 1s }] }
  history = run(Scenario { conditions, length: 1s, seed })
  expect history.replacements.map(replacement => replacement.voters) == [[false, true, true, true]]
  expect_complete(history)
}

test "a leader that's much further away than the rest gives way to a nearer one" {
  history =
    run(Scenario { conditions: Conditions { extra_delays: [100ms, 0s, 0s, 0s] }, length: 2s })
  expect history.replacements.size == 1
  expect_complete(history)
}

test "a ceiling that the network can't meet doesn't stop the pumps, as such a timeout does" {
  scenario = Scenario { conditions: Conditions { delay: 300ms }, length: 2s }
  expect run(Scenario { ..scenario, policy: :fixed(100ms) }).orders.is_empty()

  capped = run(Scenario { ..scenario, policy: :capped(each(1us, 100ms)) })
  expect capped.replacements.size >= 4
  expect_complete(capped)
}

test "a run ends even if nothing gets through" {
  history = run(Scenario { conditions: Conditions { loss: 100 }, length: 200ms })
  expect history.issued_count() > 0 and history.orders.is_empty()
}

test "a stalling leader dodges a timeout, but not the measurements" (seed: u32) {
  scenario = scenario_with(:stall(900ms), seed)
  timed = run(Scenario { ..scenario, policy: :fixed(1s) })
  expect timed.replacements.is_empty() and slowest(timed, :intake) > 900ms

  measured = run(scenario)
  expect measured.replacements.map(replacement => replacement.voters) == [[false, true, true, true]]
  expect Station.all.all(station => slowest(measured, station) < 300ms)
  expect_complete(measured, faulty: 0)
}

test "a stall of a tenth of a second is caught too" (seed: u32) {
  expect run(scenario_with(:stall(100ms), seed)).replacements.size == 1
}

// The limit is 4040ms. C's report of a wait comes two seconds after the others' reports of it.
test "a stall is caught the first time, though one replica's report of it comes late" {
  history = run(Scenario {
    fault: Fault { replica: 0, misconduct: :stall(5s), from: 5s },
    conditions: Conditions { extra_delays: [0s, 0s, 1s, 0s], jitter: 0 },
    length: 1m,
    order_interval: 2m,
  })

  expect history.issued_count() == 1 and history.replacements.size == 1
}

test "a distant replica shelters a staller, but not from a ceiling" (seed: u32) {
  conditions = Conditions { extra_delays: [0s, 0s, 200ms, 0s], jitter: 0 }
  fault = Fault { replica: 0, misconduct: :stall(700ms), from: 1s }
  scenario = Scenario { fault, conditions, length: 3s, seed }
  expect run(scenario).replacements.is_empty()

  capped = run(Scenario { ..scenario, policy: :capped(100ms) })
  expect capped.replacements.map(replacement => replacement.voters) == [[false, true, true, true]]
  expect capped.charges.all(((_, charge)) => charge.grounds.limit() == 100ms)
  expect_complete(capped, faulty: 0)
}

test "one order that's held too long costs the leader its place, however far apart the rest are" (
  distances: [Tenths; 3],
  station: Station,
  excess: Millis,
) {
  [b, c, d] = distances
  conditions = Conditions { extra_delays: [0s, b * 100ms, c * 100ms, d * 100ms], jitter: 0 }

  // No honest replica allows more than twice the longest round trip and batch interval.
  longest_round_trip = 2 * (conditions.delay + max(b + c, max(b + d, c + d)) * 100ms)
  hold = 2 * (longest_round_trip + 10ms) + (excess + 1) * 1ms
  fault = Fault { replica: 0, misconduct: :stall(hold), from: 0s }
  history = run_one_order(Scenario { fault, conditions }, station, at: hold, until: 4 * hold + 1s)
  expect history.replacements.first()?.voters == [false, true, true, true]
}

test "one order that's held past the ceiling is enough too, however far apart the rest are" (
  distances: [Tenths; 3],
  station: Station,
  ceiling: Millis,
  excess: Millis,
) {
  [b, c, d] = distances
  conditions = Conditions { extra_delays: [0s, b * 100ms, c * 100ms, d * 100ms], jitter: 0 }
  fault = Fault { replica: 0, misconduct: :stall((ceiling + excess + 2) * 1ms), from: 0s }
  scenario = Scenario { policy: :capped((ceiling + 1) * 1ms), fault, conditions }
  history = run_one_order(scenario, station, at: 1s, until: 15s)
  expect history.replacements.first()?.voters == [false, true, true, true]
}

test "serving three stations quickly doesn't excuse neglecting the fourth" (
  seed: u32,
  victim: Station,
) {
  scenario = scenario_with(:favor(victim, 900ms), seed)
  timed = run(Scenario { ..scenario, policy: :fixed(1s) })
  expect timed.replacements.is_empty()
  expect Station.all.all(station => (slowest(timed, station) > 50ms) == (station == victim))

  measured = run(scenario)
  expect measured.replacements.size == 1 and slowest(measured, victim) < 300ms
  for (id, charge) in measured.charges {
    expect charge.grounds.reports[id].longest?.order.station == victim
  }

  expect_complete(measured, faulty: 0)
}

test "a follower can't frame an honest leader" (seed: u32, delay: Millis, jitter: Percent) {
  liar = each(1, 2, 3)
  conditions = Conditions { delay: delay * 1ms, jitter }
  history = run(Scenario { ..scenario_with(:frame, seed, liar), conditions })
  expect history.charges.is_empty() and history.replacements.is_empty()
  expect_complete(history, faulty: liar)
}

// Without the liar's votes, each commit has to wait for the distant replica.
test "a follower can't get the leader blamed for a distant replica" (seed: u32) {
  conditions = Conditions { extra_delays: [0s, 0s, 150ms, 0s] }
  history = run(Scenario { ..scenario_with(:frame, seed, 3), conditions })
  expect history.replacements.is_empty()
  expect_complete(history, faulty: 3)
}

test "a follower can't frame the leader, though a distant replica is over the ceiling" (seed: u32) {
  conditions = Conditions { extra_delays: [0s, 0s, 200ms, 0s] }
  history = run(Scenario { ..scenario_with(:frame, seed, 3), conditions, policy: :capped(100ms) })
  expect history.charges.is_empty() and history.replacements.is_empty()
  expect_complete(history, faulty: 3)
}

fn expect_prompt_despite(link: ReplicaPair, down_from: Duration, fault: Fault, seed: Int) {
  links: List<LinkEntry> = [LinkEntry { one: link.0, other: link.1, state: :down, from: down_from }]
  policy = each(Policy.measured, :fixed(1s))
  history = run(Scenario { policy, fault, conditions: Conditions { links }, length: 2s, seed })
  expect_complete(history, faulty: fault.replica)
  expect history.replacements.is_empty()
  expect Station.all.all(station => slowest(history, station) <= 1s)
}

test "with any link down and any follower faulty, the leader stays and no order takes a second" {
  link: ReplicaPair = each((0, 1), (0, 2), (0, 3), (1, 2), (1, 3), (2, 3))
  fault = Fault { replica: each(1, 2, 3), misconduct: each(Misconduct.crash, :frame), from: 500ms }
  expect_prompt_despite(link, down_from: each(0s, 1s), fault, seed: 1)
}

test "that holds whenever the link and the follower fail" (
  seed: u32,
  link: ReplicaPair,
  link_fails: Onset,
  liar: Follower,
  liar_fails: Onset,
) {
  misconduct = each(Misconduct.crash, :frame)
  fault = Fault { replica: liar, misconduct, from: liar_fails * 1ms }
  expect_prompt_despite(link, down_from: link_fails * 1ms, fault, seed)
}

// The timeout is long, so that these networks don't cost the leader its place.
test "a down link and a faulty follower don't stop the pumps on a slow or lossy network either" (
  seed: u32,
  link: ReplicaPair,
  liar: Follower,
  distances: [Millis; replica_count],
  loss: Loss,
) {
  links: List<LinkEntry> = [LinkEntry { one: link.0, other: link.1, state: :down, from: 300ms }]
  conditions = Conditions { links, extra_delays: per_replica(id => distances[id] * 1ms), loss }
  scenario = scenario_with(each(Misconduct.crash, :frame), seed, liar)
  expect_complete(run(Scenario { ..scenario, conditions, policy: :fixed(1h) }), faulty: liar)
}

test "a successor isn't blamed for a distant replica's handover" (seed: u32) {
  conditions = Conditions { extra_delays: [0s, 0s, 0s, 150ms] }
  history = run(Scenario { ..scenario_with(:crash, seed), conditions })
  expect history.replacements.size == 1
  expect_complete(history, faulty: 0)
}

test "a leader that forks is replaced" (seed: u32) {
  history = run(scenario_with(:fork(:harbor), seed))
  expect history.replacements.size == 1
  expect history.charges.all(((_, charge)) => charge.offense is :forked)
  expect_complete(history, faulty: 0)
}

// In this run, a block is locked and then dropped, and one replica never receives it.
test "the other three go on after a crash, though losses left one with a lock on a dead branch" {
  outages: List<Outage> = [
    Outage { replica: 0, from: 461ms, until: 1415ms },
    Outage { replica: 2, from: 1508ms, until: 2138ms },
  ]

  history = run(Scenario {
    fault: Fault { replica: 1, misconduct: :crash, from: 2160ms },
    conditions: Conditions { extra_delays: [59ms, 0s, 0s, 0s], loss: 60, outages },
    length: 2371ms,
    order_interval: 20ms,
    seed: 20064,
  })

  expect_complete(history, faulty: 1)
}

test "every order is committed in one position, whatever the fault, loss, outages and ceiling" (
  seed: u32,
  kind: FaultKind,
  replica: ReplicaId,
  distances: [Millis; replica_count],
  loss: Loss,
  cuts: Outages,
  ceiling: Millis,
) {
  outages = cuts.map(((id, start, length)) => {
    Outage { replica: id, from: start * 100ms, until: (start + length) * 100ms }
  })

  extra_delays = per_replica(id => distances[id] * 1ms)
  conditions = Conditions { extra_delays, jitter: 100, loss, outages }
  scenario = Scenario { ..scenario_with(kind.misconduct(), seed, replica), conditions }
  expect_complete(run(scenario), faulty: replica)
  capped = Scenario { ..scenario, policy: :capped(ceiling * 1ms + 1us) }
  expect_complete(run(capped), faulty: replica)
}

fn has_hilltop(block: Block) -> Bool { block.orders.value.any(order => order.station == :hilltop) }

// Drops what would tell a replica of hilltop's orders, short of their being committed.
fn without_hilltop(input: Input) -> Input? {
  match input {
    :order(order) if order.station == :hilltop => none
    :message(from, :orders(orders)) => {
      Input.message(from, :orders(orders.filter(order => order.station != :hilltop)))
    }
    :message(from, :backlog(backlog)) => Input.message(from, :backlog(backlog.without(:hilltop)))
    :message(_, :proposal(_, blocks) | :handover(_, blocks)) if blocks.list().any(has_hilltop) =>
      none
    else => input
  }
}

// The liar helps to vote out each honest leader, whose commits have to wait for the remote C. In
// its own turn it commits the other stations' orders. No station pauses while the test looks on.
test "a liar can't use a low ceiling to hold one station back while the others stay busy" (
  seed: u32,
) {
  liar: ReplicaId = each(0, 1)  // Hilltop hands its orders straight to the other two.
  var world = World.new(Scenario {
    policy: :capped(1ms),
    fault: Fault { replica: liar, misconduct: :frame, from: 0s },
    conditions: Conditions { extra_delays: [0s, 0s, 200ms, 0s] },
    length: 1h,
    seed,
  })

  world.run_until(10s, intercept: event => match event {
    :input(id, input) if id == liar => Event.input(id, try without_hilltop(input))
    else => event
  })

  expect world.history.replacements.size >= 4
  for service in world.history.service {
    expect service.delays.size >= service.issued.count(issued => issued.at <= 5s)
    expect service.delays.all(delay => delay < 5s)
  }
}

test "a site's orders are the only ones, and each is committed once, as it was issued" (
  trouble: Trouble,
  orders: Orders,
  ceiling: Millis?,
) {
  policy: Policy = if ceiling is some(most) { :capped(most * 1ms + 1us) } else { :measured }
  history = run(site_scenario(trouble, listed(orders), policy))
  expect_complete(history, trouble.faulty)
  for station in Station.all {
    var times = List<Duration>(), actions = List<Action>()
    for tenth in 0..=15 {
      for (at, issuer, action) in orders {
        if at != tenth or issuer != station { continue }
        times.push(at * 100ms)
        actions.push(action)
      }
    }

    committed = history.orders.filter(order => order.station == station)
    expect committed.map(order => order.action) == actions
    expect history.service[Int(station)].issue_times() == times
  }
}

// The last order is held for a moment, and a cut may keep a vote from arriving until much later.
fn late_scenario(orders: Orders, hold: Millis, cut: (ReplicaId, Tenths)) -> Scenario {
  last = orders.map(order => order.0).max() else panic("there's an order")
  stop = last * 100ms
  outage = Outage { replica: cut.0, from: stop + 300ms, until: stop + 300ms + cut.1 * 4s }
  Scenario {
    policy: each(Policy.measured, :capped(30ms), :fixed(100ms)),
    fault: Fault { replica: 0, misconduct: :stall(50ms + hold * 1ms), from: stop },
    conditions: Conditions { delay: each(5ms, 100ms), outages: [outage] },
    length: stop,
    listed_orders: listed(orders),
  }
}

// This asks the replicas themselves, in a cluster that's left running.
test "a run has every vote and replacement up to a minute after the stations stop, and no more" (
  orders: Orders,
  hold: Millis,
  cut: (ReplicaId, Tenths),
) {
  scenario = late_scenario(orders, hold, cut)
  var world = World.new(scenario)
  world.run_until(scenario.length + 60s)
  honest = world.hosts[1..].map(host => host.replica)

  history = run(scenario)
  expect honest.map(replica => Int(replica.view())).max() == history.replacements.size
  for replica in honest {
    expect history.charges.filter(((id, _)) => id == replica.id()).map(((_, charge)) => charge)
      == replica.charges
  }
}

test "the delays and the reports shown are from when every honest replica had every order" (
  orders: Orders,
  hold: Millis,
  cut: (ReplicaId, Tenths),
) {
  scenario = late_scenario(orders, hold, cut)
  var world = World.new(scenario)
  world.run_until(scenario.length)
  world.run_until(scenario.length + 60s, is_done: so_far => {
    so_far.hosts[1..].all(host => host.replica.ledger.orders.size >= orders.size)
  })

  history = run(scenario)
  expect history.service == world.history.service
  expect history.last_busy_measurements == world.history.last_busy_measurements
}

test "the stations stop at the duration or the last order, whichever is later" {
  (length, at) = each((70s, 1s), (1s, 70s))
  outages = List.filled_by(2, id => Outage { replica: id, from: 0s, until: 129s })
  listed_orders: List<ListedOrder> = [ListedOrder { at, station: :harbor, action: :stop }]
  expect_complete(run(Scenario { conditions: Conditions { outages }, length, listed_orders }))
}

test "an order makes the batch that's due at the same moment, whatever came just before it" {
  listed_orders: List<ListedOrder> =
    [each(1s, 1995ms, 2s), 2s].map(at => { ListedOrder { at, station: :intake, action: :start } })

  history = run(Scenario { conditions: Conditions { jitter: 0 }, length: 0s, listed_orders })
  expect history.service[0].delays[1] == 15ms
}

// This looks in the ledgers for itself, at the moment that each order's deadline passes.
test "an order is on time just if an honest replica's ledger has it by its deadline" (
  trouble: Trouble,
  orders: Orders,
  allowed: Millis,
) {
  deadline = (allowed + 1) * 1ms
  var world = World.new(site_scenario(trouble, listed(orders), :measured))
  var late = List<(Station, Int)>(), counts = [0; 4]
  for (tenth, station, _) in orders.sorted_by(order => order.0) {
    world.run_until(tenth * 100ms + deadline)
    number = counts[Int(station)]
    counts[Int(station)] += 1
    is_committed = world.hosts.any(host => {
      ledger = host.replica.ledger.orders
      host.fault is none
        and ledger.any(order => order.station == station and order.number == number)
    })

    if not is_committed { late.push((station, number)) }
  }

  world.run_until(2s)
  for station in Station.all {
    expect late_orders(world.history.service[Int(station)], deadline)
        .map(number => (station, Int(number)))
      == late.filter(order => order.0 == station)
  }
}

fn each_marked_scenario(trouble: Trouble, orders: MarkedOrders) -> Scenario {
  policy = each(Policy.measured, :capped(10ms), :fixed(1s))
  site_scenario(trouble, listed_in_bursts(orders), policy, loss: each(0, 20))
}

fn Scenario.unmarked(self) -> Scenario {
  Scenario {
    ..self,
    listed_orders: @listed_orders.map(order => ListedOrder { ..order, is_urgent: false }),
  }
}

test "marking orders as urgent changes no delay, no vote and no leader" (
  trouble: Trouble,
  orders: MarkedOrders,
) {
  scenario = each_marked_scenario(trouble, orders)
  marked = run(scenario)
  plain = run(scenario.unmarked())
  expect_complete(marked, trouble.faulty)
  expect marked.replacements == plain.replacements
  expect marked.service.map(service => (service.issue_times(), service.delays))
    == plain.service.map(service => (service.issue_times(), service.delays))
  expect marked.charges.map(((id, charge)) => (id, charge.at, charge.offense))
    == plain.charges.map(((id, charge)) => (id, charge.at, charge.offense))

  for station in Station.all {
    committed = marked.orders.filter(order => order.station == station)
    expect committed.map(order => (order.action, order.is_urgent))
      == scenario.listed_orders
        .filter(order => order.station == station)
        .sorted_by(order => order.at)
        .map(order => (order.action, order.is_urgent))
  }
}

// A slow model: each urgent order in turn, after any that its station issued before it, and then
// the rest.
fn expected_sequence(batch: [Order]) -> List<Order> {
  by_station = batch.sorted_by(order => (Int(order.station), order.number))
  var sequence = List<Order>()
  for urgent in by_station.filter(order => order.is_urgent) {
    for order in by_station {
      if order.station == urgent.station and order.number <= urgent.number {
        sequence.push_unique(order)
      }
    }
  }

  for order in by_station { sequence.push_unique(order) }
  sequence
}

fn is_finished(world: World) -> Bool {
  world.agenda.is_empty() and world.has_committed_every_order()
}

test "every leader puts the urgent orders first, even a faulty one" (
  trouble: Trouble,
  orders: MarkedOrders,
) {
  var world = World.new(each_marked_scenario(trouble, orders))
  var seen = Set<Order>()
  world.run_until(grace_period - 1us, is_done: is_finished, intercept: event => {
    if event is :input(_, :message(_, :proposal(_, blocks))) {
      for block in blocks.list() {
        expect block.orders.value == expected_sequence(block.orders.value)
        seen.extend(block.orders.value)
      }
    }

    event
  })

  expect is_finished(world)
  expect seen.size == orders.size
}
