// A list whose copies share their items, so that a message costs the same however much it carries.
// The receiver reads from the end, and stops at what it has already.

type Link<T: Copy + Owned> { earlier: Trail<T>, item: T }

pub type Trail<T: Copy + Owned> {
  newest: Frozen<Link<T>>? = none,
  pub readonly size: Size = 0,  // The links may go further back than this.
  pub readonly items: ProofOnly<List<T>> = proof_only([]),
}
  claim @size == @items.size and (@newest is none) == (@size == 0)
  claim if @newest is some(link) {
    all = link.earlier.items + [link.item]
    @size <= all.size and identical(@items[..], all[all.size - @size..])
  }

pub fn Trail.new<T: Copy + Owned>() -> Trail<T> {
  claim result.items.is_empty()

  Trail {}
}

pub fn Trail.push(edit self, take item: T) {
  claim identical(@items[..], old @items + [item])

  spec items = @items + [item]
  newest = Frozen.of(Link { earlier: self, item })
  self = Trail { newest, size: @size + 1, items: proof_only(items) }
}

pub fn Trail.last(self) -> T? {
  claim identical(result, @items.last())

  @newest?.item
}

// The last `count` items, or all of them if there are fewer.
pub fn Trail.last_items(self, count: Size) -> Trail<T> {
  claim identical(result.items[..], @items[@size - min(count, @size)..])

  size = min(count, @size)
  if size == 0 { return Trail {} }
  Trail { newest: @newest, size, items: proof_only(@items[@size - size..]) }
}

pub fn Trail.pop(edit self) -> T? {
  claim identical(result, (old @items).last())
  claim identical(@items[..], (old @items)[..max(old @size - 1, 0)])

  link = try @newest
  self = link.earlier.last_items(@size - 1)
  link.item
}

pub fn Trail.list(self) -> List<T> {
  claim identical(result[..], @items[..])

  var items = List<T>(), rest = self
  while rest.pop() is some(item) {
    invariant rest.size + items.size == @size and identical(rest.items[..], @items[..rest.size])
    invariant every back in 0..items.size { identical(items[back], @items[@size - 1 - back]) }

    items.push(item)
  }

  items.reverse()
  items
}
