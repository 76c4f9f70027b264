type Step = push(u8) | pop | keep(u8)

test "a trail does what a list does, and its earlier copies stay as they were" (steps: List<Step>) {
  var trail = Trail<u8>.new(), model = List<u8>(), copies = List<(Trail<u8>, List<u8>)>()
  for step in steps {
    match step {
      :push(item) => {
        trail.push(item)
        model.push(item)
      }
      :pop => expect trail.pop() == model.pop()
      :keep(count) => {
        trail = trail.last_items(count)
        model = copy model.last_items(count)
      }
    }

    copies.push((trail, model))
  }

  for (earlier, items) in copies {
    expect earlier.list() == items and earlier.size == items.size
  }
}

test "a very long trail is dropped without running out of stack" {
  var trail = Trail<Int>.new()
  for item in 0..1_000_000 { trail.push(item) }
  expect trail.last_items(2).list() == [999_998, 999_999]
}
