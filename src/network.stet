// The simulated links between replicas. Each delivers in order, but may delay or lose a message.
import random
import ./cluster { ReplicaId, replica_count }
import ./links { LinkEntry, Timetable }
import ./thresholds { PerReplica }

pub type Percent = Int where 0 <= it <= 100

// A time during which one replica can't reach the others, nor they it.
pub data Outage { replica: ReplicaId, from: Duration, until: Duration }

pub data Conditions {
  delay: Duration = 5ms,  // One way, between any two replicas.
  links: List<LinkEntry> = [],  // These replace `delay`, each for one pair.
  extra_delays: PerReplica = [0s; replica_count],  // Added to each link of a distant replica.
  jitter: Percent = 50,  // A message takes up to this much longer than its link's delay.
  loss: Percent = 0,
  outages: List<Outage> = [],
}

pub type Network {
  conditions: Conditions,
  timetable: Timetable,
  rng: random.Rng,
  last_arrivals: [PerReplica; replica_count] = [[0s; replica_count]; replica_count],
}

pub fn Network.new(conditions: Conditions, rng: random.Rng) -> Network {
  Network { conditions, timetable: Timetable.new(conditions.links), rng }
}

// When a message that's sent now arrives, or none if it's lost.
pub fn Network.arrival(edit self, from: ReplicaId, to: ReplicaId, now: Duration) -> Duration? {
  if @is_cut_off(from, now) or @is_cut_off(to, now) { return none }
  state = @timetable.state(from, to, now) else :up(@conditions.delay)
  :up(link_delay) = state else return none
  if @rng.below(100) < @conditions.loss { return none }
  delay = link_delay + @conditions.extra_delays[from] + @conditions.extra_delays[to]
  jitter = @rng.between(0, (delay * @conditions.jitter / 100).micros()) * 1us
  @last_arrivals[from][to] = max(@last_arrivals[from][to], now + delay + jitter)
  @last_arrivals[from][to]
}

fn Network.is_cut_off(self, id: ReplicaId, now: Duration) -> Bool {
  @conditions.outages.any(outage => outage.replica == id and outage.from <= now < outage.until)
}
