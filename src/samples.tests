// Values for tests. The parts of messages are made with whichever keys they need.
import ./blocks { Block, BlockId }
import ./cluster { ReplicaId, View, leader_of }
import ./history { IssuedOrder, Service }
import ./messages { Handover, Prepare, Proposal }
import ./orders { Issuer }
import ./signatures { Certificate, Signed, Tally, issue_key }
import ./trails { Trail }

pub fn certify<T: Key + Copy + Owned>(statement: T) -> Certificate<T> {
  var tally = Tally<T>.new()
  for id in 0..3 { tally.add(issue_key(id).sign(statement)) }
  tally.certificate(statement) else panic("three have signed")
}

pub fn handover(signer: ReplicaId, view: View, lock: Prepare? = none) -> Signed<Handover> {
  issue_key(signer).sign(Handover { view, lock: lock.map(prepared => certify(prepared)) })
}

pub fn proposal(view: View, block: BlockId, basis: [Signed<Handover>] = []) -> Signed<Proposal> {
  issue_key(leader_of(view)).sign(Proposal { view, block, basis: Frozen.of(copy basis) })
}

pub fn trail_of(blocks: [Block]) -> Trail<Block> {
  var trail = Trail<Block>.new()
  for block in blocks { trail.push(block) }
  trail
}

pub fn service_with(issued_at: [Duration], delays: [Duration]) -> Service {
  var issuer = Issuer.new()
  Service { issued: issued_at.map(at => IssuedOrder { order: issuer.issue(:intake), at }), delays }
}
