// Which orders missed their station's deadline. This only reads the history of a finished run.
import ./history { History, Service }
import ./orders { station_count }

pub type Deadlines = [Duration?; station_count]  // By station.

pub const no_deadlines: Deadlines = [none; station_count]

spec fn is_on_time(service: Service, number: Int, deadline: Duration) -> Bool {
  number < service.delays.size and service.delays[number] <= deadline
}

// The numbers of a station's late orders, lowest first.
pub fn late_orders(service: Service, deadline: Duration) -> List<Size> {
  // Every order that wasn't committed within the deadline is there once, and no other is.
  claim every number in 0..service.issued.size {
    result.has(number) != is_on_time(service, number, deadline)
  }

  claim every number in result { number < service.issued.size }
  claim every at in 1..result.size { result[at - 1] < result[at] }

  var late = List<Size>()
  for number in 0..service.issued.size {
    if service.delays.get(number) is some(delay) and delay <= deadline { continue }
    late.push(number)
  }

  late
}

// Those that were never committed come first, and then the slowest. Ties go by lower number.
pub fn worst_first(service: Service, numbers: [Size]) -> List<Size> {
  claim is_permutation(result, numbers)

  numbers.sorted_by(number => {
    delay = service.delays.get(number)
    (delay is not none, -(delay else 0s), number)
  })
}

pub fn is_any_late(history: History, deadlines: Deadlines) -> Bool {
  claim result == any station in 0..station_count {
    service = history.service[station]
    deadlines[station] is some(deadline)
      and any number in 0..service.issued.size { not is_on_time(service, number, deadline) }
  }

  for station, service in history.service {
    deadline = deadlines[station] else continue
    if not late_orders(service, deadline).is_empty() { return true }
  }

  false
}
