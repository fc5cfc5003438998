test "a pile behaves like a plain list, across its chunks" {
  var pile = Pile<Int>.new(), model = List<Int>()
  for size in [chunk_size + 1, chunk_size - 1, 3 * chunk_size, each(0, 5, 2 * chunk_size + 5)] {
    while model.size < size {
      pile.push(model.size)
      model.push(model.size)
    }

    while model.size > size { expect pile.pop() == model.pop() }

    expect pile.top.size <= chunk_size and pile.full.all(chunk => chunk.size == chunk_size)
  }

  expect pile.take() == model and pile.pop() is none
}
