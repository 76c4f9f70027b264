// The sequence of the orders that a leader proposes together.
import ./orders { Order, station_count }

// A position in a batch for each station.
type Positions = [Size; station_count]

const batch_start: Positions = [0; station_count]

// Moves the urgent orders to the front. Each takes its station's earlier orders along, since a stop
// that passed a start would leave the pump running.
pub fn urgent_first(batch: [Order]) -> List<Order> {
  // No order is lost or repeated, and none passes an earlier one from its station.
  claim every station in 0..station_count {
    from_station(station, result) == from_station(station, batch)
  }

  // The urgent ones keep their sequence.
  claim urgent_in(result) == urgent_in(batch)

  // An ordinary order is only ahead of an urgent one if it's ahead of one from its own station.
  claim every later, order in result {
    every at in 0..later {
      if order.is_urgent { is_hurried(result, at) }
    }
  }

  // Where no ordinary order has to be taken along, they all come last, and keep their sequence.
  claim if takes_none_along(batch) { result == urgent_in(batch) + ordinary_in(batch) }
  claim if every order in batch { not order.is_urgent } { result == batch }

  ends = urgent_ends(batch)
  var front = List<Order>(), rest = List<Order>()
  for at, order in batch {
    invariant every station in 0..station_count {
      from_station(station, front) + from_station(station, rest)
        == from_station(station, batch[..at])
    }

    invariant every station in 0..station_count {
      if at < ends[station] { from_station(station, rest).size == 0 }
    }

    invariant urgent_in(front) == urgent_in(batch[..at])
    invariant every left in rest { not left.is_urgent }
    invariant every place, moved in front {
      is_hurried(front, place) or at < ends[Int(moved.station)]
    }

    invariant if takes_none_along(batch) {
      front == urgent_in(batch[..at]) and rest == ordinary_in(batch[..at])
    }

    invariant if ends == batch_start { front.is_empty() and rest == batch[..at] }

    if at < ends[Int(order.station)] { front.push(order) } else { rest.push(order) }
  }

  front + rest
}

// For each station, the position after its last urgent order, or 0 if it has none.
fn urgent_ends(batch: [Order]) -> Positions {
  claim every at, order in batch {
    if order.is_urgent { at < result[Int(order.station)] }
  }

  claim every station, end in result {
    end == 0
      or (end <= batch.size and batch[end - 1].is_urgent and Int(batch[end - 1].station) == station)
  }

  var ends = batch_start
  for at, order in batch {
    if order.is_urgent { ends[Int(order.station)] = at + 1 }
  }

  ends
}

spec fn from_station(station: Int, orders: [Order]) -> [Order] {
  orders.filter(order => Int(order.station) == station)
}

spec fn urgent_in(orders: [Order]) -> [Order] { orders.filter(order => order.is_urgent) }

spec fn ordinary_in(orders: [Order]) -> [Order] { orders.filter(order => not order.is_urgent) }

// Whether the order at a position is urgent, or is ahead of an urgent one from its station.
spec fn is_hurried(orders: [Order], at: Size) -> Bool {
  any later in at..orders.size {
    orders[later].is_urgent and orders[later].station == orders[at].station
  }
}

spec fn takes_none_along(batch: [Order]) -> Bool {
  every at, order in batch { is_hurried(batch, at) == order.is_urgent }
}
