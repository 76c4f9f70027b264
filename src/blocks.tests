import random
import ./orders { Issuer, Station }

test "a block needs its parent, and orders that are in sequence" {
  var issuer = Issuer.new(), tree = BlockTree.new()
  start = issuer.issue(:intake)
  stop = issuer.issue(:intake)
  first = Block.new(genesis, [start])
  second = Block.new(first.id, [stop])
  expect not tree.add(second)
  expect not tree.add(Block.new(genesis, []))
  expect not tree.add(Block.new(genesis, [stop, start]))
  expect not tree.add(Block.new(genesis, [start, start]))
  expect tree.add(first) and not tree.add(first)
  expect not tree.add(Block.new(first.id, [start]))
  expect tree.add(second)
  expect tree.counts(second.id) == [2, 0, 0, 0]
  expect tree.chain(second.id, above: 0).list().map(block => block.id) == [first.id, second.id]
  expect tree.chain(second.id, above: 2).size == 0
}

test "the same orders in other positions make another block" {
  var issuer = Issuer.new()
  one = issuer.issue(:intake)
  other = issuer.issue(:harbor)
  expect Block.new(genesis, [one, other]).id != Block.new(genesis, [other, one]).id
}

test "a block's id depends on its parent, and on each order's number" {
  var issuer = Issuer.new()
  [first, _, third] = List.filled_by(3, _ => issuer.issue(:intake)) else panic("it has three")
  block = Block.new(genesis, [first])
  rival = Block.new(genesis, [third])
  expect block.id != rival.id
  expect Block.new(block.id, [third]).id != Block.new(rival.id, [third]).id
}

test "a block's id depends on each order's mark" {
  ids = [false, true].map(is_urgent => {
    var issuer = Issuer.new()
    Block.new(genesis, [issuer.issue(:intake, :stop, is_urgent)]).id
  })

  expect ids[0] != ids[1]
}

// Each block grows from one of the latest few, so the tree is deep and has forks.
test "a block extends just those whose orders it starts with" (seed: u32) {
  var rng = random.new(seed), tree = BlockTree.new()
  var branches: List<(BlockId, Issuer, List<Order>)> = [(genesis, Issuer.new(), [])]
  for _ in 0..60 {
    (parent, earlier, orders) = branches[max(branches.size - 1 - rng.below(3), 0)]
    var issuer = copy earlier
    order = issuer.issue(Station.all[rng.below(2)])
    block = Block.new(parent, [order])
    if tree.add(block) { branches.push((block.id, issuer, orders + [order])) }
  }

  for (id, _, orders) in branches {
    for (other, _, other_orders) in branches {
      expect tree.extends(id, other) == (orders.first_items(other_orders.size) == other_orders)

      // Each block has one order, so the height of a fork is the number that two branches share.
      shared = tree.fork_height(id, other)
      expect orders[..shared] == other_orders[..shared]
      expect id == other or orders.get(shared) != other_orders.get(shared)
    }
  }
}

test "the blocks that are missing from a chain are those after the last that the tree has" {
  var issuer = Issuer.new(), full = BlockTree.new(), tip = genesis
  for _ in 0..4 {
    block = Block.new(tip, [issuer.issue(:intake)])
    expect full.add(block)
    tip = block.id
  }

  blocks = full.chain(tip, above: 0).list()
  (held, above) = (each(0..=4), each(0..=4))
  var tree = BlockTree.new()
  for block in blocks[..held] { expect tree.add(block) }
  expect tree.missing_from(full.chain(tip, above)) == blocks[max(held, above)..]
}
