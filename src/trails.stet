// A list whose copies share their items, so that a message costs the same however much it carries.
// The receiver reads from the end, and stops at what it has already.

type Link<T: Copy + Owned> { earlier: Trail<T>, item: T }

// The links may go further back than `size`.
pub type Trail<T: Copy + Owned> { newest: Frozen<Link<T>>? = none, pub readonly size: Size = 0 }
  claim if @newest is some(link) { 0 < @size <= link.earlier.size + 1 } else { @size == 0 }

pub spec fn Trail.items(self) -> [T] {
  claim result.size == @size

  link = @newest else return []
  link.earlier.items()[link.earlier.size + 1 - @size..] + [link.item]
}

pub fn Trail.new<T: Copy + Owned>() -> Trail<T> {
  claim result.items().is_empty()

  Trail {}
}

pub fn Trail.push(edit self, take item: T) {
  claim identical(@items(), old @items() + [item])

  self = Trail { newest: Frozen.of(Link { earlier: self, item }), size: @size + 1 }
}

// The last `count` items, or all of them if there are fewer.
pub fn Trail.last_items(self, count: Size) -> Trail<T> {
  claim identical(result.items(), @items()[@size - min(count, @size)..])

  size = min(count, @size)
  if size == 0 { return Trail {} }
  Trail { newest: @newest, size }
}

pub fn Trail.pop(edit self) -> T? {
  claim identical(result, (old @items()).last())
  claim identical(@items(), (old @items())[..max(old @size - 1, 0)])

  link = try @newest
  self = link.earlier.last_items(@size - 1)
  link.item
}

pub fn Trail.list(self) -> List<T> {
  claim identical(result[..], @items())

  var items = List<T>(), rest = self
  while rest.pop() is some(item) {
    invariant rest.size + items.size == @size and identical(rest.items(), @items()[..rest.size])
    invariant every back in 0..items.size { identical(items[back], @items()[@size - 1 - back]) }

    items.push(item)
  }

  items.reverse()
  items
}
