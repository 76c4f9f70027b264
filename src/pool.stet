// The orders that one replica has heard of, and when it heard of each.
import ./backlogs { Backlog }
import ./orders { Counts, Order, Station, per_station, station_count }

pub data Arrival { order: Order, at: Duration }

pub type Pool {
  pub readonly arrivals: [List<Arrival>; station_count],  // By station, and then by number.
  backlog: Backlog = Backlog.new(),  // For messages to share. It can't find an order by number.
  early: Map<(Station, Size), Order> = Map(),
}
  claim every list in @arrivals { is_oldest_first(list) }
  // The backlog has just the orders that have arrived, in the same sequence.
  claim every station, list in @arrivals {
    @backlog.ends[station] == list.size
      and @backlog.run_of(station) == list.map(arrival => arrival.order)
  }
  claim every key, order in @early { key == (order.station, order.number) }

spec fn is_oldest_first(arrivals: [Arrival]) -> Bool {
  every later in 0..arrivals.size {
    every earlier in 0..later { arrivals[earlier].at <= arrivals[later].at }
  }
}

pub fn Pool.new() -> Pool { Pool { arrivals: [[], [], [], []] } }

pub fn Pool.counts(self) -> Counts { per_station(station => @arrivals[station].size) }

pub spec fn Pool.has(self, station: Station, number: Size) -> Bool {
  number < @arrivals[Int(station)].size or @early.has((station, number))
}

// Keeps an order, and returns those that start to wait because of it. One that comes early only
// starts when its station's earlier orders are here, since no leader could propose it before.
pub fn Pool.add(edit self, order: Order, now: Duration) -> List<Order> {
  // Hearing of an order again doesn't restart its wait.
  claim every station in 0..station_count {
    (old @arrivals)[station].is_prefix_of(@arrivals[station])
  }

  claim every station in 0..station_count {
    every number in (old @arrivals)[station].size..@arrivals[station].size {
      @arrivals[station][number].at == now
    }
  }

  // A station's next order starts to wait at once.
  claim if order.number == (old @arrivals)[Int(order.station)].size {
    @arrivals[Int(order.station)].get(order.number) == Arrival { order, at: now }
  }

  // It gains no other order.
  claim every station: Station, number: Size {
    if @has(station, number) {
      (old self).has(station, number) or (station == order.station and number == order.number)
    }
  }

  edit list = @arrivals[Int(order.station)]
  if order.number < list.size { return [] }
  if list.last() is some(last) and last.at > now { panic("a replica's clock never runs backward") }
  @early[(order.station, order.number)] = order

  var started = List<Order>()
  while @early.swap_remove((order.station, list.size)) is some(next) {
    list.push(Arrival { order: next, at: now })
    @backlog.push(next)
    started.push(next)
  }

  started
}

// The orders that `known` doesn't count.
pub fn Pool.beyond(self, known: Counts) -> Backlog { @backlog.beyond(known) }

// The order that has waited longest, among those that `served` doesn't count.
pub fn Pool.oldest_waiting(self, served: Counts) -> Arrival? {
  // No waiting order of any station is older, however many others have been served.
  claim every station in 0..station_count {
    every number in served[station]..@arrivals[station].size {
      result is some(oldest) and oldest.at <= @arrivals[station][number].at
    }
  }

  // The result is an order that's still waiting.
  claim if result is some(oldest) {
    any station in 0..station_count { @arrivals[station].get(served[station]) == oldest }
  }

  var oldest: Arrival? = none
  for station, list in @arrivals {
    first = list.get(served[station]) else continue
    if oldest is some(earlier) and earlier.at <= first.at { continue }
    oldest = first
  }

  oldest
}
