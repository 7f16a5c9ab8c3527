test "items leave in the order that they came" (steps: List<u8?>) {
  var queue = Fifo<u8>(), model = List<u8>()
  for step in steps {
    if step is some(item) {
      queue.push(item)
      model.push(item)
    } else {
      expect queue.pop() == model.first()
      if not model.is_empty() { model.remove(0) }
    }

    expect queue.is_empty() == model.is_empty()
  }
}
