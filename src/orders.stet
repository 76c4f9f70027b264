// Pump orders, and the stations that issue them.

pub type Station = intake | reservoir | hilltop | harbor

pub const station_count = 4

pub type Action = start | stop

// Only an Issuer can make one, which stands in for the station's signature.
pub type Order {
  pub readonly station: Station,
  pub readonly number: Size,  // Each station counts from 0.
  pub readonly action: Action,
  pub readonly is_urgent: Bool,
}

pub Order is Shown {
  fn text(self) -> Text {
    mark = if @is_urgent { ", urgent" } else { "" }
    "{@station.name} #{@number} ({@action.name} pump{mark})"
  }
}

// A number of orders for each station. Orders are handled in sequence, so this says which ones.
pub type Counts = [Size; station_count]

pub const no_orders: Counts = [0; station_count]

pub fn per_station(count_for: fn(Int) -> Size) -> Counts {
  [count_for(0), count_for(1), count_for(2), count_for(3)]
}

pub spec fn count_from(station: Int, orders: [Order]) -> Int {
  orders.count(order => Int(order.station) == station)
}

// Whether each station's orders are numbered from 0, with none repeated, skipped or overtaken.
pub spec fn is_in_sequence(orders: [Order]) -> Bool {
  every at, order in orders { order.number == count_from(Int(order.station), orders[..at]) }
}

pub proof fn stays_in_sequence(earlier: [Order], later: [Order]) {
  require is_in_sequence(earlier)
  require every at, order in later {
    station = Int(order.station)
    order.number == count_from(station, earlier) + count_from(station, later[..at])
  }

  claim is_in_sequence(earlier + later)
}

// Numbers the stations' orders. No replica has one.
pub type Issuer { pub readonly issued: Counts = no_orders }

pub fn Issuer.new() -> Issuer { Issuer {} }

// Unless it's given the action, each station starts and stops its pump in turn.
pub fn Issuer.issue(
  edit self,
  station: Station,
  action: Action? = none,
  is_urgent: Bool = false,
) -> Order {
  claim result.station == station and result.number == (old @issued)[Int(station)]
  claim action is none or action == result.action
  claim result.is_urgent == is_urgent

  number = @issued[Int(station)]
  @issued[Int(station)] += 1
  Order {
    station,
    number,
    action: action else if number % 2 == 0 { :start } else { :stop },
    is_urgent,
  }
}

expect Station.all.size == station_count
