// What claims mean by a chain: the blocks that follow genesis, oldest first. None of this runs.
import ./blocks { Block, BlockId, genesis }
import ./orders { Order }

pub spec fn id_at(chain: [Block], height: Int) -> BlockId {
  if 0 < height <= chain.size { chain[height - 1].id } else { genesis }
}

// Whether each block names the one before it as its parent.
pub spec fn is_linked(chain: [Block]) -> Bool {
  every at in 0..chain.size {
    chain[at].id.height == at + 1 and chain[at].parent == id_at(chain, at)
  }
}

pub spec fn passes_through(chain: [Block], id: BlockId) -> Bool {
  id.height <= chain.size and id_at(chain, id.height) == id
}

pub spec fn leads_to(chain: [Block], id: BlockId) -> Bool {
  is_linked(chain) and passes_through(chain, id) and chain.size == id.height
}

pub spec fn orders_in(chain: [Block]) -> [Order] { chain.flat_map(block => block.orders.value) }

pub spec fn is_listed_in(chain: [Block], blocks: SpecMap<BlockId, Block>) -> Bool {
  every block in chain { blocks.get(block.id) == block }
}

// So long as an id stands for one block, it stands for all of the chain up to that block.
pub proof fn same_id_same_past(
  one: [Block],
  other: [Block],
  blocks: SpecMap<BlockId, Block>,
  id: BlockId,
) {
  require is_linked(one) and is_listed_in(one, blocks) and passes_through(one, id)
  require is_linked(other) and is_listed_in(other, blocks) and passes_through(other, id)
  decreases id.height

  claim one[..id.height] == other[..id.height]

  if id.height > 0 {
    same_id_same_past(one, other, blocks, one[id.height - 1].parent)
  }
}
