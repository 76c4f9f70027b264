import ./monitor { Report, Wait }
import ./network { Conditions }
import ./orders { Issuer }
import ./samples { service_with }
import ./simulation { run }

test "the table shows each report, and the two figures that come from them" {
  var issuer = Issuer.new()
  order = issuer.issue(:harbor)
  reports = [
    Report {},
    Report {
      round_trips: [unknown, 0s, 11ms, 12ms],
      fair: 44ms,
      longest: Wait { order, length: 93ms },
    },
    Report {
      round_trips: [unknown, 11ms, 0s, 13ms],
      fair: 46ms,
      longest: Wait { order, length: 91ms },
    },
    Report {
      round_trips: [unknown, 12ms, 14ms, 0s],
      fair: 48ms,
      longest: Wait { order, length: 92ms },
    },
  ]

  expect measurements_table(1, Measurements { reports }, "when it voted").lines() == [
    "  The reports that B held when it voted:",
    "    from   ping A   ping B   ping C   ping D     fair  longest wait  for",
    "    A           -  unknown  unknown  unknown  unknown         0.0ms",
    "    B     unknown        -   11.0ms   12.0ms   44.0ms        93.0ms  harbor #0 (start pump)",
    "    C     unknown   11.0ms        -   13.0ms   46.0ms        91.0ms  harbor #0 (start pump)",
    "    D     unknown   12.0ms   14.0ms        -   48.0ms        92.0ms  harbor #0 (start pump)",
    "  The limit is the second-highest fair turnaround: 48.0ms.",
    "  The turnaround is the second-lowest wait: 91.0ms.",
  ]
}

fn limit_line_for(fair: Duration, ceiling: Duration?) -> Text {
  limit_line(Measurements { reports: [Report { fair }; 4], ceiling })
}

test limit_line_for {
  48ms, none  => "  The limit is the second-highest fair turnaround: 48.0ms.\n"
  48ms, 49ms  => "  The limit is the second-highest fair turnaround: 48.0ms.\n"
  48ms, 48ms  => "  The limit is the second-highest fair turnaround: 48.0ms.\n"
  48ms, 47ms  => "  The limit is the ceiling: 47.0ms. The second-highest fair turnaround is 48.0ms.\n"
  unknown, 1s => "  The limit is the ceiling: 1000.0ms. The second-highest fair turnaround is unknown.\n"
}

test "a station's row has its mean and worst delays" {
  service = service_with(issued_at: [0s, 1s, 2s], delays: [10ms, 25ms])
  expect service_row(:intake, service) == ["intake", "3", "2", "17.5ms", "25.0ms"]
  expect service_row(:intake, Service {}) == ["intake", "0", "0", "-", "-"]
}

test "the listing puts a replacement after the orders that were committed before it" {
  history =
    run(Scenario { fault: Fault { replica: 0, misconduct: :crash, from: 300ms }, length: 1s })
  lines = ledger_listing(history)
  before = history.replacements[0].committed_before
  expect lines.contains(
    "{before}. {history.orders[before - 1]}\n  (B replaces A)\n  {before + 1}. "
  )
  expect lines.lines().size == history.orders.size + 2
}

test "a replacement shows each voter's own figures, and the reports that the first one held" {
  history = run(Scenario {
    fault: Fault { replica: 0, misconduct: :stall(900ms), from: 300ms },
    length: 1s,
    conditions: Conditions { loss: 30 },
  })

  charges = history.charges.filter(((_, charge)) => charge.view == 0)
  section = replacement_section(history.replacements[0], charges)
  expect charges.size == 3
  for (id, charge) in charges {
    waited = charge.grounds.reports.map(report => report.longest?.length else 0s).sorted()[1]
    allowed = charge.grounds.reports.map(report => report.fair).sorted()[2]
    figures = "the turnaround was {milliseconds(waited)}, and the limit {milliseconds(allowed)}"
    expect waited > allowed
    expect section.contains("{replica_name(id)} voted at {moment(charge.at)}: {figures}.\n")
  }

  (first, charge) = charges[0]
  expect charges[2].1.grounds != charge.grounds  // So it matters whose are shown.
  expect section.ends_with(measurements_table(first, charge.grounds, "when it voted"))
}
