test "items leave in the order that they came" (steps: List<u8?>) {
  var queue = Fifo<u8>(), model = List<u8>()
  for step in steps {
    if step is some(item) {
      queue.push(item)
      model.push(item)
    } else {
      expect queue.pop() == model.first()
      if not model.is_empty() { model.remove(0) }
    }

    expect queue.is_empty() == model.is_empty()
  }
}

test "a page goes once its last item has left" {
  var queue = Fifo<Int>()
  for i in 0..3 * page_size { queue.push(i) }
  for i in 0..3 * page_size {
    expect queue.pages.size() == 3 - i / page_size
    expect queue.at(queue.size() - 1) == 3 * page_size - 1 and queue.pop() == i
  }

  expect queue.pages.is_empty()
}
