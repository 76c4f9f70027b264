import ./blocks { Block }
import ./orders { Issuer }
import ./samples { certify, handover, proposal }
import ./signatures { issue_key }

// `second` follows `first`, and so does `rival`.
data Forest { tree: BlockTree, first: BlockId, second: BlockId, rival: BlockId }

fn Forest.new() -> Forest {
  var issuer = Issuer.new(), tree = BlockTree.new()
  first = Block.new(genesis, [issuer.issue(:intake)])
  second = Block.new(first.id, [issuer.issue(:intake)])
  rival = Block.new(first.id, [issuer.issue(:harbor)])
  for block in [first, second, rival] { expect tree.add(block) }
  Forest { tree, first: first.id, second: second.id, rival: rival.id }
}

test "a voter follows one chain in a view" {
  Forest { tree, first, second, rival } = Forest.new()
  var voter = Voter.new(issue_key(3))
  expect voter.prepare(first, tree) is none
  expect voter.consider(proposal(0, second), tree) == :accepted
  expect voter.consider(proposal(0, first), tree) == :known
  expect voter.consider(proposal(0, rival), tree) == :fork
  expect voter.prepare(first, tree) is not none and voter.prepare(rival, tree) is none
}

test "a new leader has to build on the latest lock" {
  Forest { tree, first, second, rival } = Forest.new()
  var voter = Voter.new(issue_key(3))
  _ = voter.enter(certify(Accusation { view: 0 }))
  basis = [handover(0, 1), handover(1, 1), handover(2, 1, Prepare { view: 0, block: second })]
  expect voter.consider(proposal(1, rival, basis), tree) == :invalid
  expect voter.consider(proposal(1, first, basis), tree) == :invalid
  expect voter.consider(proposal(1, second, basis), tree) == :accepted
  expect voter.prepare(second, tree) is not none and voter.prepare(first, tree) is none
}

test "a later view's lock outranks a higher block's" {
  Forest { first, second, .. } = Forest.new()
  higher = handover(0, 2, Prepare { view: 0, block: second })
  later = handover(1, 2, Prepare { view: 1, block: first })
  expect starting_point(2, [higher, later, handover(2, 2)]) == first
}

test "a basis needs three replicas' handovers to this very view" {
  expect starting_point(2, [handover(0, 2), handover(1, 2), handover(2, 2)]) == genesis
  expect starting_point(2, [handover(0, 2), handover(1, 2), handover(1, 2)]) is none
  expect starting_point(2, [handover(0, 2), handover(1, 2), handover(2, 1)]) is none
  expect starting_point(2, []) is none
}

test "a basis can't have a lock from the view that it starts, or a later one" {
  lock = Prepare { view: each(2, 3), block: Forest.new().first }
  expect starting_point(2, [handover(0, 2), handover(1, 2), handover(2, 2, lock)]) is none
}

test "the highest block that got a commit vote is handed over" {
  Forest { first, second, .. } = Forest.new()
  var voter = Voter.new(issue_key(3))
  for block in [second, first] { _ = voter.commit(certify(Prepare { view: 0, block })) }
  expect voter.enter(certify(Accusation { view: 0 })).statement.locked().block == second
}
