// Simulated signatures. Only the holder of a replica's SigningKey can make a Signed value in its
// name, and only a quorum of those can make a Certificate. Anyone can pass either one on.
import ./cluster { ReplicaId, quorum, replica_count }

pub type SigningKey { pub readonly owner: ReplicaId }

// Only the code that sets up a cluster calls this. A faulty replica has just its own key.
pub fn issue_key(owner: ReplicaId) -> SigningKey { SigningKey { owner } }

pub type Signed<T> { pub readonly signer: ReplicaId, pub readonly statement: T }

pub fn SigningKey.sign<T>(self, take statement: T) -> Signed<T> {
  claim result.signer == @owner and identical(result.statement, statement)

  Signed { signer: @owner, statement }
}

// Whether each replica has signed.
pub type Signers = [Bool; replica_count]

// Shows that a quorum of different replicas signed one statement.
pub type Certificate<T> { pub readonly statement: T, pub readonly signers: Signers }
  claim @signers.count(has_signed => has_signed) >= quorum

// Whichever replica is faulty, an honest one signed both of any two certificates.
pub proof fn quorums_overlap(first: Signers, second: Signers, liar: ReplicaId) {
  require first.count(has_signed => has_signed) >= quorum
  require second.count(has_signed => has_signed) >= quorum

  claim any id in 0..replica_count { id != liar and first[id] and second[id] }
}

// Collects signatures, statement by statement.
pub type Tally<T: Key + Copy + Owned> { signers: Map<T, Signers> = Map() }

pub fn Tally.new<T: Key + Copy + Owned>() -> Tally<T> {
  claim every statement: T { result.signers_of(statement) == [false; replica_count] }

  Tally {}
}

pub fn Tally.signers_of(self, statement: T) -> Signers {
  @signers.get(statement) else [false; replica_count]
}

pub fn Tally.add(edit self, vote: Signed<T>) {
  from vote

  // A vote counts for its own signer alone, however often it's repeated.
  claim every id in 0..replica_count {
    @signers_of(vote.statement)[id]
      == (id == vote.signer or (old self).signers_of(vote.statement)[id])
  }

  // It counts for no other statement.
  claim every other: T {
    other == vote.statement or @signers_of(other) == (old self).signers_of(other)
  }

  @signers.get_or_insert(vote.statement, [false; replica_count])[vote.signer] = true
}

pub fn Tally.certificate(self, statement: T) -> Certificate<T>? {
  claim (result is not none) == (@signers_of(statement).count(has_signed => has_signed) >= quorum)
  claim if result is some(certificate) {
    certificate.statement == statement and certificate.signers == @signers_of(statement)
  }

  signers = @signers_of(statement)
  if signers.count(has_signed => has_signed) < quorum { return none }
  Certificate { statement, signers }
}
