fn tally_of(votes: [(ReplicaId, Int)]) -> Tally<Int> {
  var tally = Tally<Int>.new()
  for (signer, statement) in votes { tally.add(issue_key(signer).sign(statement)) }
  tally
}

test "three different signers make a certificate" {
  expect tally_of([(0, 7), (1, 7)]).certificate(7) is none
  expect tally_of([(0, 7), (1, 7), (3, 7)]).certificate(7)?.signers == [true, true, false, true]
}

test "repeating a vote adds nothing" {
  expect tally_of([(0, 7), (3, 7), (3, 7), (3, 7)]).certificate(7) is none
}

test "votes for different statements don't add up" {
  expect tally_of([(0, 7), (1, 7), (2, 8)]).certificate(7) is none
}
