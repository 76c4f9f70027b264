// Batches of orders, linked by their hashes. A block's id stands for the whole sequence of orders
// up to it, so a vote for one block is a vote for all of their positions.
import sha256
import ./chains { leads_to, orders_in, passes_through }
import ./orders {
  Counts, Order, count_from, is_in_sequence, no_orders, station_count, stays_in_sequence,
}
import ./trails { Trail }

pub data BlockId { height: Size, digest: [u8; 32] }

// The empty block that every chain starts from.
pub const genesis = BlockId { height: 0, digest: [0; 32] }

pub type Block {
  pub readonly id: BlockId,
  pub readonly parent: BlockId,
  pub readonly orders: Frozen<List<Order>>,
}
  claim @id == genesis or @id.height == @parent.height + 1

pub fn Block.new(parent: BlockId, take orders: List<Order>) -> Block {
  claim result.parent == parent and result.orders.value == orders
  claim result.id.digest == sha256.sha256(contents_of(parent, orders))

  id = BlockId { height: parent.height + 1, digest: sha256.sha256(contents_of(parent, orders)) }
  Block { id, parent, orders: Frozen.of(orders) }
}

// The bytes that a block's id is the hash of.
fn contents_of(parent: BlockId, orders: [Order]) -> List<u8> {
  claim spells_block(result, parent, orders)

  var contents = copy parent.digest[..]
  contents.put_be64(u64(parent.height))
  for order in orders {
    contents.extend([u8(Int(order.station)), u8(Int(order.action)), u8(Int(order.is_urgent))])
    contents.put_be64(u64(order.number))
  }

  contents
}

spec fn spells_block(bytes: [u8], parent: BlockId, orders: [Order]) -> Bool {
  bytes.size == 40 + 11 * orders.size
    and bytes[..32] == parent.digest
    and big_endian(bytes[32..40]) == parent.height
    and every at, order in orders { spells_order(bytes[40 + 11 * at..51 + 11 * at], order) }
}

spec fn spells_order(bytes: [u8], order: Order) -> Bool {
  bytes.size == 11
    and bytes[0] == Int(order.station)
    and bytes[1] == Int(order.action)
    and bytes[2] == Int(order.is_urgent)
    and big_endian(bytes[3..]) == order.number
}

// Different blocks have different contents, so they can only share an id if SHA-256 collides.
pub proof fn contents_tell_blocks_apart(one: Block, other: Block) {
  claim if contents_of(one.parent, one.orders.value)
      == contents_of(other.parent, other.orders.value) {
    one.parent == other.parent and one.orders.value == other.orders.value
  }
}

// The counts once `orders` have followed `before`, or none if any is out of its station's sequence.
fn counts_after(before: Counts, orders: [Order]) -> Counts? {
  // No order is repeated, and none overtakes an earlier one from its station.
  claim (result is not none) == every at, order in orders {
    order.number == before[Int(order.station)] + count_from(Int(order.station), orders[..at])
  }

  claim if result is some(counts) {
    every station in 0..station_count {
      counts[station] == before[station] + count_from(station, orders)
    }
  }

  var counts = before
  for order in orders {
    if order.number != counts[Int(order.station)] { return none }
    counts[Int(order.station)] += 1
  }

  counts
}

// `parent` and `jump` are indexes in the tree. The jumps reach further and further back, as in a
// skew-binary list, so finding an ancestor takes a logarithmic number of steps.
type Node { id: BlockId, counts: Counts, parent: Size, jump: Size, trail: Trail<Block> }
  claim leads_to(@trail.items(), @id)
  claim every block in @trail.items() { not block.orders.is_empty() }
  claim is_in_sequence(orders_in(@trail.items()))
  claim every station in 0..station_count {
    @counts[station] == count_from(station, orders_in(@trail.items()))
  }

// The valid blocks that one replica holds, committed or not. It has every ancestor of each.
pub type BlockTree { nodes: List<Node>, indexes: Map<BlockId, Size> }
  // Every link leads back toward genesis, which is first.
  claim @nodes.size > 0 and @nodes[0].id == genesis and @nodes[0].jump == 0
  claim every at in 1..@nodes.size { @nodes[at].parent < at and @nodes[at].jump < at }
  // Both links stay on the node's own chain.
  claim every at in 1..@nodes.size {
    node = @nodes[at]
    node.trail.size == @nodes[node.parent].trail.size + 1
      and @nodes[node.parent].trail.items().is_prefix_of(node.trail.items())
      and @nodes[node.jump].trail.items().is_prefix_of(@nodes[node.parent].trail.items())
  }
  // The index has each node's id, and no others.
  claim every at, node in @nodes { @indexes.get(node.id) == at }
  claim every id, at in @indexes { at < @nodes.size and @nodes[at].id == id }

pub fn BlockTree.new() -> BlockTree {
  claim result.holds(genesis, [])

  BlockTree {
    nodes: [Node { id: genesis, counts: no_orders, parent: 0, jump: 0, trail: Trail.new() }],
    indexes: Map.of_pairs([(genesis, 0)]),
  }
}

pub fn BlockTree.has(self, id: BlockId) -> Bool { @indexes.has(id) }

// The chain that leads to one of the tree's blocks.
pub spec fn BlockTree.lineage(self, id: BlockId) -> [Block] {
  claim if @has(id) { leads_to(result, id) and is_in_sequence(orders_in(result)) }
  claim every block in result { not block.orders.is_empty() }

  if @indexes.get(id) is some(at) { @nodes[at].trail.items() } else { [] }
}

pub spec fn BlockTree.holds(self, id: BlockId, chain: [Block]) -> Bool {
  @has(id) and @lineage(id) == chain
}

// An ancestor's chain is the start of its descendant's.
pub proof fn BlockTree.shares_ancestors(self, id: BlockId, ancestor: BlockId) {
  require @has(id) and passes_through(@lineage(id), ancestor)
  decreases id.height

  claim @holds(ancestor, @lineage(id)[..ancestor.height])

  if id != ancestor and @indexes.get(id) is some(at) {
    @shares_ancestors(@nodes[@nodes[at].parent].id, ancestor)
  }
}

// Keeps a block if it's new, its parent is here, and it has orders that are all in sequence.
// Returns whether it did.
pub fn BlockTree.add(edit self, block: Block) -> Bool {
  claim if result { @holds(block.id, (old self).lineage(block.parent) + [block]) }

  // No block that's in sequence is refused, which would keep an honest leader's orders waiting.
  claim if (old self).has(block.parent) and not block.orders.is_empty() {
    earlier = orders_in((old self).lineage(block.parent))
    @has(block.id) or any at, order in block.orders.value {
      station = Int(order.station)
      order.number != count_from(station, earlier) + count_from(station, block.orders.value[..at])
    }
  }

  // No block is lost, or gets other ancestors.
  claim every id: BlockId {
    if (old self).has(id) { @holds(id, (old self).lineage(id)) }
  }

  if @has(block.id) or block.orders.is_empty() { return false }
  parent = @indexes.get(block.parent) else return false
  counts = counts_after(@nodes[parent].counts, block.orders.value) else return false
  proof stays_in_sequence(orders_in(@nodes[parent].trail.items()), block.orders.value)
  prove orders_in(@nodes[parent].trail.items() + [block])
    == orders_in(@nodes[parent].trail.items()) + block.orders.value

  near = @nodes[parent].jump
  far = @nodes[near].jump
  are_equal_jumps = @height_at(parent) - @height_at(near) == @height_at(near) - @height_at(far)
  jump = if are_equal_jumps { far } else { parent }
  var trail = @nodes[parent].trail
  trail.push(block)
  @indexes[block.id] = @nodes.size
  @nodes.push(Node { id: block.id, counts, parent, jump, trail })
  true
}

// How many of each station's orders are in a block and its ancestors.
pub fn BlockTree.counts(self, id: BlockId) -> Counts {
  claim every station in 0..station_count {
    result[station] == count_from(station, orders_in(@lineage(id)))
  }

  @nodes[@index_of(id)].counts
}

// Whether `ancestor` is `id` itself or comes before it in its chain.
pub fn BlockTree.extends(self, id: BlockId, ancestor: BlockId) -> Bool {
  claim @has(id) and result == passes_through(@lineage(id), ancestor)

  var at = @index_of(id)
  while @height_at(at) > ancestor.height {
    invariant at < @nodes.size and @nodes[at].trail.items().is_prefix_of(@lineage(id))
    invariant @height_at(at) >= min(ancestor.height, id.height)
    decreases at

    node = @nodes[at]
    at = if @height_at(node.jump) >= ancestor.height { node.jump } else { node.parent }
  }

  @nodes[at].id == ancestor
}

// The height of the last block that two chains have in common.
pub fn BlockTree.fork_height(self, one: BlockId, other: BlockId) -> Size {
  claim result <= min(one.height, other.height)
  claim @lineage(one)[..result] == @lineage(other)[..result]

  var at = @index_of(one)
  while not @extends(other, @nodes[at].id) {
    invariant at < @nodes.size and @nodes[at].trail.items().is_prefix_of(@lineage(one))
    decreases at

    node = @nodes[at]
    at = if @extends(other, @nodes[node.jump].id) { node.parent } else { node.jump }
  }

  proof @shares_ancestors(other, @nodes[at].id)

  @height_at(at)
}

// The blocks that lead to `id` and are higher than `above`, oldest first.
pub fn BlockTree.chain(self, id: BlockId, above: Size) -> Trail<Block> {
  claim @has(id) and result.items() == @lineage(id)[min(above, id.height)..]

  @nodes[@index_of(id)].trail.last_items(max(id.height - above, 0))
}

// The end of a chain that isn't here yet, oldest first. The tree has every ancestor of a block that
// it has, so there's no need to look further back.
pub fn BlockTree.missing_from(self, chain: Trail<Block>) -> List<Block> {
  var missing = List<Block>(), rest = chain
  while rest.pop() is some(block) and not @has(block.id) { missing.push(block) }
  missing.reverse()
  missing
}

fn BlockTree.index_of(self, id: BlockId) -> Size {
  @indexes.get(id) else panic("callers only ask about blocks that the tree has")
}

fn BlockTree.height_at(self, index: Size) -> Size { @nodes[index].id.height }
