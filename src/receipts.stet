// Under which leader each order first reached a replica, which decides whether its ceiling holds.
import ./cluster { View, replica_count }
import ./orders { Counts, Order, Station, station_count }
import ./pool { Pool }

pub data Receipt { order: Order, view: View }

pub type Receipts {
  // By station, and then by number: the first view in which that order or a later one came. A
  // station's orders are committed in sequence, so its next one's entry speaks for all the rest.
  first_views: [List<View>; station_count] = [[], [], [], []],
  pub readonly all: ProofOnly<List<Receipt>> = proof_only([]),
}
  claim every receipt in @all {
    views = @first_views[Int(receipt.order.station)]
    receipt.order.number < views.size
      and every number in 0..=receipt.order.number { views[number] <= receipt.view }
  }
  claim every station in 0..station_count {
    every number, view in @first_views[station] {
      any receipt in @all {
        Int(receipt.order.station) == station
          and receipt.order.number >= number
          and receipt.view == view
      }
    }
  }

pub fn Receipts.new() -> Receipts { Receipts {} }

pub spec fn Receipts.has(self, station: Station, number: Size) -> Bool {
  any receipt in @all {
    receipt.order.station == station and receipt.order.number == number
  }
}

pub spec fn Receipts.covers(self, pool: Pool) -> Bool {
  opaque

  every station: Station, number: Size {
    if pool.has(station, number) { @has(station, number) }
  }
}

pub fn Receipts.note(edit self, order: Order, view: View) {
  proved require every receipt in @all { receipt.view <= view }

  claim @all == old @all + [Receipt { order, view }]

  @first_views[Int(order.station)].grow_to(order.number + 1, view)
  @all = proof_only(@all + [Receipt { order, view }])
}

// Whether an order that `committed` doesn't count came so long before this view that every replica
// has since had its turn to lead.
pub fn Receipts.has_stuck_order(self, committed: Counts, view: View) -> Bool {
  claim result == any receipt in @all {
    receipt.order.number >= committed[Int(receipt.order.station)] and receipt.view + 4 <= view
  }

  for station, views in @first_views {
    if views.get(committed[station]) is some(first) and view - first >= replica_count {
      return true
    }
  }

  false
}
