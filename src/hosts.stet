// The machines that run the replicas.
import ./cluster { ReplicaId }
import ./messages { Envelope, Message }
import ./orders { Order }
import ./replica { Replica }

pub type Input = tick | order(Order) | message(ReplicaId, Message)

pub type Host { pub readonly replica: Replica }

pub fn Host.new(take replica: Replica) -> Host { Host { replica } }

pub fn Host.handle(edit self, input: Input, now: Duration) -> List<Envelope> {
  feed(edit @replica, input, now)
}

fn feed(edit replica: Replica, input: Input, now: Duration) -> List<Envelope> {
  match input {
    :tick => replica.tick(now)
    :order(order) => replica.submit(order, now)
    :message(from, message) => replica.receive(from, message, now)
  }
}
