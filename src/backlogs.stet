// A run of each station's orders, with no gaps. Its copies share them, so one is cheap to send
// again and again to a replica that never takes it.
import ./orders { Counts, Order, Station, no_orders, per_station, station_count }
import ./trails { Trail }

pub type Backlog {
  runs: [Trail<Order>; station_count],
  pub readonly ends: Counts = no_orders,  // The number that would come next in each run.
}
  claim every station, run in @runs {
    every at, order in run.items() {
      Int(order.station) == station and order.number == @ends[station] - run.size + at
    }
  }

pub fn Backlog.new() -> Backlog {
  Backlog { runs: [Trail.new(), Trail.new(), Trail.new(), Trail.new()] }
}

pub spec fn Backlog.run_of(self, station: Int) -> [Order] { @runs[station].items() }

pub spec fn Backlog.has(self, order: Order) -> Bool { @runs[Int(order.station)].items().has(order) }

pub fn Backlog.is_empty(self) -> Bool { @runs.all(run => run.size == 0) }

pub fn Backlog.push(edit self, order: Order) {
  require order.number == @ends[Int(order.station)]

  @runs[Int(order.station)].push(order)
  @ends[Int(order.station)] += 1
}

// The orders that `known` doesn't count.
pub fn Backlog.beyond(self, known: Counts) -> Backlog {
  claim every order: Order {
    result.has(order) == (@has(order) and order.number >= known[Int(order.station)])
  }

  var runs = @runs
  for station in 0..station_count {
    runs[station] = @runs[station].last_items(max(@ends[station] - known[station], 0))
  }

  Backlog { runs, ends: @ends }
}

pub fn Backlog.without(self, station: Station) -> Backlog {
  var runs = @runs
  runs[Int(station)] = Trail.new()
  Backlog { runs, ends: @ends }
}

pub fn Backlog.only(self, station: Station) -> Backlog {
  var runs = Backlog.new().runs
  runs[Int(station)] = @runs[Int(station)]
  Backlog { runs, ends: @ends }
}

// Station by station, and each station's in sequence.
pub fn Backlog.list(self) -> List<Order> {
  claim every order: Order { result.has(order) == @has(order) }

  @runs.flat_map(run => run.list())
}

// Goes through backlogs that overlap, without spending time on what they repeat.
pub type BacklogReader { ends: Counts = no_orders }

pub fn BacklogReader.new() -> BacklogReader { BacklogReader {} }

// The orders that are past the end of every backlog that it has read.
pub fn BacklogReader.read_new(edit self, backlog: Backlog) -> List<Order> {
  unread = backlog.beyond(@ends)
  @ends = per_station(station => max(@ends[station], backlog.ends[station]))
  unread.list()
}
