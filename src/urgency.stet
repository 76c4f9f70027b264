// The sequence of the orders that a leader proposes together.
import ./orders { Order, no_orders }

// Moves the urgent orders to the front. Each takes its station's earlier orders along, since a stop
// that passed a start would leave the pump running.
pub fn urgent_first(batch: [Order]) -> List<Order> {
  var ends = no_orders  // By station: the position after its last urgent order.
  for at, order in batch {
    if order.is_urgent { ends[Int(order.station)] = at + 1 }
  }

  var front = List<Order>(), rest = List<Order>()
  for at, order in batch {
    if at < ends[Int(order.station)] { front.push(order) } else { rest.push(order) }
  }

  front + rest
}
