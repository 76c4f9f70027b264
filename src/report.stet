// Puts a run into words and tables.
import unicode
import ./cluster { ReplicaId, View, leader_of, replica_count, replica_name }
import ./deadlines { Deadlines, late_orders, worst_first }
import ./history { History, Replacement, Service }
import ./hosts { Fault }
import ./monitor { Measurements }
import ./orders { Station }
import ./replica { Charge }
import ./simulation { Scenario, grace_period }
import ./thresholds { measured_limit, unknown }

const most_late_orders_shown = 5

// Describes a run, and compares it with one in which the replicas had only a fixed timeout.
pub fn describe(
  scenario: Scenario,
  measured: History,
  timed: History,
  timeout: Duration,
  deadlines: Deadlines,
) -> Text {
  var sections: List<Text> = [fault_line(scenario.fault)]
  charges = measured.charges.group_by(((_, charge)) => charge.view)
  for replacement in measured.replacements {
    cast = charges.get(replacement.view) else panic("a quorum has honest voters")
    sections.push(replacement_section(replacement, cast))
  }

  sections.push(closing_section(measured))
  var title = "With measured limits"
  if scenario.policy.ceiling() is some(ceiling) { title.add(" and a ceiling of {ceiling}") }
  sections.push(service_section(title, measured, deadlines))
  sections.push(service_section("With only a timeout of {timeout}", timed, deadlines))
  sections.join("\n")
}

// Lists the committed orders by position, and where each replacement fell among them.
pub fn ledger_listing(history: History) -> Text {
  var lines = "Committed orders\n"
  replacements = history.replacements.group_by(replacement => replacement.committed_before)
  for position in 0..=history.orders.size {
    if replacements.get(position) is some(here) {
      for replacement in here { lines.add("  ({succession(replacement)})\n") }
    }

    if history.orders.get(position) is some(order) { lines.add("  {position + 1}. {order}\n") }
  }

  lines
}

fn fault_line(fault: Fault?) -> Text {
  Fault { replica, misconduct, from } = fault else return "All four replicas are honest.\n"
  deed = match misconduct {
    :stall(hold) => "holds back its proposals and pongs for {hold} while it leads"
    :favor(victim, hold) => "holds back {victim.name}'s orders for {hold} while it leads"
    :fork(victim) => "gives one follower a chain without {victim.name}'s orders while it leads"
    :frame => "accuses every other leader, invents timings and holds back its votes"
    :crash => "does nothing"
  }

  "From {moment(from)}, {replica_name(replica)} {deed}.\n"
}

fn leader_name(view: View) -> Str { replica_name(leader_of(view)) }

fn succession(replacement: Replacement) -> Text {
  "{leader_name(replacement.view + 1)} replaces {leader_name(replacement.view)}"
}

// `cast` has the honest votes against this leader, including any that came too late to count.
fn replacement_section(replacement: Replacement, cast: [(ReplicaId, Charge)]) -> Text {
  committed = replacement.committed_before.with_noun("order", "orders")
  var section =
    "At {moment(replacement.at)}, {succession(replacement)}, with {committed} committed.\n"
  charges = cast.filter(((id, _)) => replacement.voters[id])
  for (id, charge) in charges { section.add(vote_line(id, charge)) }
  for id in 0..replica_count {
    if replacement.voters[id] and not charges.any(((voter, _)) => voter == id) {
      section.add("  {replica_name(id)} voted too, but it's the faulty one.\n")
    }
  }

  (first_voter, first_charge) = charges.first() else panic("a quorum has honest voters")
  section + "\n" + measurements_table(first_voter, first_charge.grounds, "when it voted")
}

fn vote_line(id: ReplicaId, charge: Charge) -> Text {
  reason = match charge.offense {
    :slow => {
      turnaround = milliseconds(charge.grounds.turnaround())
      "the turnaround was {turnaround}, and the limit {milliseconds(charge.grounds.limit())}"
    }
    :forked => "the leader had signed two conflicting proposals"
  }

  "  {replica_name(id)} voted at {moment(charge.at)}: {reason}.\n"
}

fn closing_section(history: History) -> Text {
  view = history.replacements.size
  var section = "{leader_name(view)} leads to the end.\n"
  charges = history.charges.filter(((_, charge)) => charge.view == view)
  if not charges.is_empty() { section.add("  It takes three votes to remove a leader.\n") }
  for (id, charge) in charges { section.add(vote_line(id, charge)) }
  if history.replacements.is_empty()
      and history.last_busy_measurements is some((id, measurements)) {
    section.add("\n" + measurements_table(id, measurements, "at the end"))
  }

  section
}

fn measurements_table(holder: ReplicaId, measurements: Measurements, occasion: Str) -> Text {
  var rows: List<List<Text>> = [
    ["from", "ping A", "ping B", "ping C", "ping D", "fair", "longest wait", "for"],
  ]

  for id, report in measurements.reports {
    var row: List<Text> = [replica_name(id)]
    for peer, length in report.round_trips {
      row.push(if peer == id { "-" } else { milliseconds(length) })
    }

    row.push(milliseconds(report.fair))
    row.push(milliseconds(measurements.waits()[id]))
    if report.longest is some(wait) { row.push("{wait.order}") }
    rows.push(row)
  }

  "  The reports that {replica_name(holder)} held {occasion}:\n"
    + indented(unicode.format_table(rows, [:left, :right, :right, :right, :right, :right, :right]))
    + limit_line(measurements)
    + "  The turnaround is the second-lowest wait: {milliseconds(measurements.turnaround())}.\n"
}

fn limit_line(measurements: Measurements) -> Text {
  limit = milliseconds(measurements.limit())
  measured = measured_limit(measurements.fair())
  if measurements.limit() < measured {
    fair = milliseconds(measured)
    "  The limit is the ceiling: {limit}. The second-highest fair turnaround is {fair}.\n"
  } else {
    "  The limit is the second-highest fair turnaround: {limit}.\n"
  }
}

fn service_section(title: Str, history: History, deadlines: Deadlines) -> Text {
  var rows: List<List<Text>> = [["station", "issued", "committed", "mean delay", "worst delay"]]
  for station in Station.all {
    rows.push(service_row(station, history.service[Int(station)]))
  }

  replacements = history.replacements.size.with_noun("replacement", "replacements")
  var section = "{title}: {replacements}\n"
  section.add(indented(unicode.format_table(rows, [:left, :right, :right, :right, :right])))
  left = history.issued_count() - history.orders.size
  if left > 0 {
    orders = left.with_noun("order was", "orders were")
    section.add("  {orders} still uncommitted {grace_period} after the stations stopped.\n")
  }

  for station in Station.all {
    deadline = deadlines[Int(station)] else continue
    section.add(lateness_lines(station, history.service[Int(station)], deadline))
  }

  section
}

fn lateness_lines(station: Station, service: Service, deadline: Duration) -> Text {
  late = worst_first(service, late_orders(service, deadline))
  share = "{late.size} of {service.issued.size}"
  var lines = "  Late at {station.name}, with a deadline of {deadline}: {share}.\n"
  for number in late.first_items(most_late_orders_shown) {
    fate = match service.delays.get(number) {
      some(delay) => "took {milliseconds(delay)}"
      none => "was never committed"
    }

    issued = service.issued[number]
    lines.add("    {issued.order}, issued at {moment(issued.at)}, {fate}.\n")
  }

  lines
}

fn service_row(station: Station, service: Service) -> List<Text> {
  counts: List<Text> = [station.name, "{service.issued.size}", "{service.delays.size}"]
  worst = service.delays.max() else return counts + ["-", "-"]
  var total = 0s
  for delay in service.delays { total += delay }
  counts + [milliseconds(total / service.delays.size), milliseconds(worst)]
}

fn indented(lines: Str) -> Text { lines.lines().map(line => "    {line}\n").join("") }

fn milliseconds(length: Duration) -> Text {
  if length == unknown { "unknown" } else { "{(length.float_seconds() * 1000.0).to_fixed(1)}ms" }
}

fn moment(at: Duration) -> Text { "{at.float_seconds().to_fixed(3)}s" }
