// What an observer of all the honest replicas sees. It checks, as a run goes, that they agree.
import ./cluster { ReplicaId, View, replica_count }
import ./monitor { Measurements }
import ./orders { Order, station_count }
import ./replica { Charge, Replica }
import ./signatures { Signers }

// Two honest replicas committed different orders at one position. Only a bug can cause this.
pub data Disagreement { replica: ReplicaId, position: Size }

pub data Replacement {
  view: View,  // The one that ended.
  at: Duration,
  voters: Signers,
  committed_before: Size,
}

pub data IssuedOrder { order: Order, at: Duration }

// One station's orders by number, and how long each took until an honest replica first committed
// it. They're committed in sequence, so those past the last delay are uncommitted.
pub data Service { issued: List<IssuedOrder> = [], delays: List<Duration> = [] }

pub type History {
  pub readonly orders: List<Order> = [],
  pub readonly service: [Service; station_count] = [Service {}, Service {}, Service {}, Service {}],
  pub readonly replacements: List<Replacement> = [],
  pub readonly charges: List<(ReplicaId, Charge)> = [],  // In the order that they were made.
  pub readonly ledger_sizes: [Size; replica_count] = [0; replica_count],
  // Until the run is settled.
  // The last that were seen before the cluster fell idle, or the run ended.
  pub readonly last_busy_measurements: (ReplicaId, Measurements)? = none,
  is_idle: Bool = false,
  charges_seen: [Size; replica_count] = [0; replica_count],
}

pub fn History.new() -> History { History {} }

pub fn History.issued_count(self) -> Int { @service.sum(service => service.issued.size) }

pub fn History.note_issued(edit self, order: Order, now: Duration) {
  @service[Int(order.station)].issued.push(IssuedOrder { order, at: now })
}

// Call this once the stations have stopped and every honest replica has every order. Later reports
// would show no waits, so they aren't kept.
pub fn History.note_idle(edit self) { @is_idle = true }

// Call this after each step that an honest replica takes.
pub fn History.observe(edit self, replica: Replica, now: Duration) {
  id = replica.id()
  for charge in replica.charges[@charges_seen[id]..] { @charges.push((id, charge)) }
  @charges_seen[id] = replica.charges.size
  if not @is_idle { @last_busy_measurements = (id, replica.measurements()) }

  if replica.mandate() is some(votes) and votes.statement.view >= @replacements.size {
    view = votes.statement.view
    @replacements.push(Replacement {
      view,
      at: now,
      voters: votes.signers,
      committed_before: @orders.size,
    })
  }

  @observe_ledger(id, replica.ledger.orders, now)
}

fn History.observe_ledger(edit self, id: ReplicaId, ledger: [Order], now: Duration) {
  // A delay is settled by the first commit, and no later one changes it.
  claim every station in 0..station_count {
    (old @service)[station].delays.is_prefix_of(@service[station].delays)
  }

  for position in @ledger_sizes[id]..ledger.size {
    order = ledger[position]
    if position == @orders.size {
      @orders.push(order)
      edit service = @service[Int(order.station)]
      service.delays.push(now - service.issued[order.number].at)
    } else if @orders[position] != order {
      fail Disagreement { replica: id, position }
    }
  }

  @ledger_sizes[id] = ledger.size
}
