// stallwatch COMMAND [OPTIONS]
//
// Simulates a scenario twice, with measured limits and with an ordinary timeout, and prints both.
import cli
import io
import ./blocks { Block }
import ./cluster { ReplicaId, replica_count, replica_name, replica_named }
import ./deadlines { Deadlines, is_any_late }
import ./history { Disagreement }
import ./hosts { Fault, Host, Misconduct }
import ./monitor { Monitor }
import ./network { Conditions, Outage, Percent }
import ./orders { Station }
import ./replica { Replica }
import ./report
import ./signatures { SigningKey }
import ./simulation { Interval, Scenario, Span }
import ./site { Site, WrongLine, parse_site }
import ./thresholds { PerReplica }
import ./voter { Voter }

// An honest replica signs only by way of these, so no vote goes round the rules that are proved of
// them. The last is the faulty replica's.
claim never uses SigningKey.sign except [
  Voter.prepare,
  Voter.commit,
  Voter.enter,
  Replica.ping,
  Replica.proposal,
  Replica.accusation,
  Host.frame,
]

// Every wait comes from the one function that's proved to note only real ones.
claim never uses Monitor.note_wait except [Replica.note_oldest_wait]

// Every leader's blocks come from the one function that's proved to put urgent orders first.
claim never uses Block.new except [Replica.propose]

pub type Kind =
  | stall   // the leader delays every proposal, but by less than the timeout
  | favor   // the leader delays one station's orders, and serves the rest at once
  | frame   // a follower accuses an honest leader, with invented timings
  | fork    // the leader gives its followers conflicting proposals
  | crash   // a replica stops
  | honest  // no replica is faulty

type ReplicaName { id: ReplicaId }

ReplicaName is Shown {
  fn text(self) -> Text { replica_name(@id) }
}

ReplicaName is FromText {
  misfit = "must be A, B, C or D"

  fn read(text: Str) -> ReplicaName? { ReplicaName { id: try replica_named(text) } }
}

// Simulates four replicas that order pump commands, and vote out a leader that's too slow.
data Options {
  kind: Kind,
  faulty: ReplicaName?,  // the faulty replica (default: A, the first leader, or D for frame)
  from: Span = 2s,  // when its fault begins
  hold: Span = 900ms,  // how long it holds things back, for stall and favor
  station: Station = :hilltop,  // the station that it neglects, for favor and fork
  timeout: Interval = 1s,  // the ordinary timeout to compare with
  ceiling: Interval?,  // the most that the measured limit may be (default: no ceiling)
  duration: Span = 10s,  // how long the stations issue orders
  order_interval: Interval = 100ms,  // the mean time between one station's orders
  delay: Span = 5ms,  // the one-way delay between replicas
  jitter: Percent = 50,  // how many percent longer a message may take
  loss: Percent = 0,  // the percentage of messages that are lost
  far: List<(ReplicaName, Span)>,  // add a delay to one replica's links
  cut: List<(ReplicaName, Span, Span)>,  // cut one replica off from the others for a time
  site: cli.File?,  // a file of the site's own links, orders and deadlines
  seed: Int = 1,  // the same seed repeats a run
  log: Bool,  // also list the committed orders
} where cut.all(((_, start, end)) => start < end), "--cut has to end after it starts"

Options is cli.Cli {
  kind as "COMMAND",
  faulty as "--faulty REPLICA",
  station as "--station",
  far as "--far REPLICA DELAY",
  cut as "--cut REPLICA FROM UNTIL"
}

fn Options.fault(self) -> Fault? {
  misconduct: Misconduct = match @kind {
    :stall => :stall(@hold)
    :favor => :favor(@station, @hold)
    :frame => :frame
    :fork => :fork(@station)
    :crash => :crash
    :honest => return none
  }

  replica: ReplicaId = @faulty?.id else if @kind is :frame { replica_count - 1 } else { 0 }
  Fault { replica, misconduct, from: @from }
}

fn Options.scenario(self, site: Site) -> Scenario {
  var extra_delays: PerReplica = [0s; replica_count]
  for (replica, delay) in @far { extra_delays[replica.id] += delay }
  outages = @cut.map(((replica, from, until)) => Outage { replica: replica.id, from, until })
  Scenario {
    policy: if @ceiling is some(ceiling) { :capped(ceiling) } else { :measured },
    fault: @fault(),
    conditions: Conditions {
      delay: @delay,
      links: site.links,
      extra_delays,
      jitter: @jitter,
      loss: @loss,
      outages,
    },
    length: @duration,
    order_interval: @order_interval,
    listed_orders: site.orders,
    seed: @seed,
  }
}

// A run is given nothing but its scenario, so a deadline never changes what the replicas do.
pub proof fn deadlines_are_ignored(options: Options, site: Site, deadlines: Deadlines) {
  claim options.scenario(Site { ..site, deadlines }) == options.scenario(site)
}

type Comparison { output: Text, has_late_order: Bool }  // Late with measured limits, that is.

fn compare(options: Options, site: Site) -> Comparison {
  scenario = options.scenario(site)
  measured = simulation.run(scenario)
  timed = simulation.run(Scenario { ..scenario, policy: :fixed(options.timeout) })
  var output = report.describe(scenario, measured, timed, options.timeout, site.deadlines)
  if options.log { output.add("\n{report.ledger_listing(measured)}") }
  Comparison { output, has_late_order: is_any_late(measured, site.deadlines) }
}

// std/cli keeps only an option's last value, and if --site were a List, --help would say that it
// can be repeated. Once the options have been read, no other argument can be spelled like this.
fn has_second_site() -> Bool {
  Env.args().count(argument => argument == "--site" or argument.starts_with("--site=")) > 1
}

fn main() -> u8 {
  options = cli.read<Options>("stallwatch") catch e { return cli.report(e) }
  if has_second_site() {
    return cli.report(cli.invalid("stallwatch", "--site can only be given once"))
  }

  var site = Site {}
  if options.site is some(file) {
    site = parse_site(io.reader(file.path()).read_all()) catch e {
      return match e {
        io.Error(reason) => io.report(2, "stallwatch: {reason}")
        WrongLine(line) => {
          io.report(2, "stallwatch: {file}: line {line.number}: {line.problem.reason}")
        }
      }
    }
  }

  comparison = compare(options, site) catch Disagreement { replica, position } {
    name = replica_name(replica)
    return io.report(1, "stallwatch: {name} committed a different order at position {position + 1}")
  }

  io.with_stdout(add => add(comparison.output)) catch e {
    return io.report(3, "stallwatch: the output is incomplete: {e}")
  }

  if comparison.has_late_order { 4 } else { 0 }
}
