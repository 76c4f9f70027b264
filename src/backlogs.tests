import ./orders { Issuer }

type Few = Int where 0 <= it <= 6

test "a backlog gives just the orders that are asked for, station by station" (
  stations: List<Station>,
  sent_from: [Few; station_count],
  read_from: [Few; station_count],
  dropped: Station,
) {
  var issuer = Issuer.new(), backlog = Backlog.new(), issued = List<Order>()
  for station in stations {
    order = issuer.issue(station)
    backlog.push(order)
    issued.push(order)
  }

  all = issued.sorted_by(order => Int(order.station))
  expect backlog.list() == all and backlog.ends == issuer.issued

  sent = backlog.beyond(per_station(station => sent_from[station])).without(dropped)
  rest = sent.beyond(per_station(station => read_from[station]))
  wanted = all.filter(order => {
    station = Int(order.station)
    order.station != dropped and order.number >= max(sent_from[station], read_from[station])
  })

  expect rest.list() == wanted and rest.is_empty() == wanted.is_empty()
}

test "a reader gives each of a station's orders once, though old backlogs keep coming" (
  bursts: List<List<Station>>,
  wanted: Station,
) {
  var issuer = Issuer.new(), backlog = Backlog.new(), reader = BacklogReader.new()
  for stations in bursts {
    earlier = backlog.only(wanted)
    fresh = stations.map(station => issuer.issue(station))
    for order in fresh { backlog.push(order) }
    expect reader.read_new(backlog.only(wanted)) == fresh.filter(order => order.station == wanted)
    expect reader.read_new(earlier).is_empty()
  }
}
