// Four replicas on a bench, where a test decides the fate of each message. Delivery takes no time.
import ./cluster { ReplicaId, replica_count }
import ./messages { Envelope, Message }
import ./monitor { Policy }
import ./orders { Issuer, Order, Station }
import ./replica { Replica }
import ./signatures { issue_key }
import ./thresholds { batch_interval }

// No time passes while messages are in flight, so without a bound an echo would hang a test.
const most_messages_at_once = 20_000

pub data Post { from: ReplicaId, to: ReplicaId, message: Message }

pub data Bench {
  replicas: List<Replica>,
  issuer: Issuer = Issuer.new(),
  in_flight: Deque<Post> = Deque(),
  now: Duration = 0s,
}

pub fn Bench.new(policy: Policy = :measured) -> Bench {
  Bench { replicas: List.filled_by(replica_count, id => Replica.new(issue_key(id), policy)) }
}

fn Bench.post(edit self, from: ReplicaId, envelopes: [Envelope]) {
  for envelope in envelopes {
    @in_flight.push_back(Post { from, to: envelope.to, message: envelope.message })
  }
}

// Has a station hand its next order to one replica.
pub fn Bench.order(edit self, station: Station, via: ReplicaId) -> ignorable Order {
  order = @issuer.issue(station)
  @post(via, @replicas[via].submit(order, @now))
  order
}

pub fn Bench.deliver(edit self, post: Post) {
  @post(post.to, @replicas[post.to].receive(post.from, post.message, @now))
}

// Lets time pass, and loses each message for which `arrives` is false.
pub fn Bench.run(edit self, length: Duration, arrives: fn(Post) -> Bool) {
  for _ in 0..length / batch_interval {
    @now += batch_interval
    for id in 0..replica_count { @post(id, @replicas[id].tick(@now)) }
    var handled = 0
    while @in_flight.pop_front() is some(post) {
      handled += 1
      if handled > most_messages_at_once { panic("the replicas never stop answering each other") }
      if arrives(post) { @deliver(post) }
    }
  }
}

pub fn Bench.committed(self, id: ReplicaId) -> [Order] { @replicas[id].ledger.orders }

pub fn Bench.all_committed(self, orders: [Order]) -> Bool {
  @replicas.all(replica => replica.ledger.orders == orders)
}

pub fn Post.involves(self, id: ReplicaId) -> Bool { @from == id or @to == id }
