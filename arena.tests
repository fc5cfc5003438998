fn pile_of(slots: [Slot]) -> Pile<Slot> {
  var pile = Pile<Slot>.new()
  for slot in slots { pile.push(slot) }
  pile
}

test "a freed slot is reused under a new handle" {
  var arena = Arena<Text>.new(1)
  first = try arena.insert("first")
  arena.free(first.slot)
  second = try arena.insert("second")
  expect second.slot == first.slot and arena.entries.size == 1
  expect arena.get(first) is none and arena.get(second) == "second"
}

test "a slot is retired when it runs out of generations" {
  worn = Entry<Text> { generation: retired - 1 }
  var arena = Arena<Text> { store_number: 1, entries: [worn], vacant: pile_of([0]), size: 0 }
  last = try arena.insert("last")
  arena.free(last.slot)
  next = try arena.insert("next")
  expect last.slot == 0 and next.slot == 1
  expect arena.get(last) is none and arena.size == 1
}

test "a trimmed slot comes back at its own generation" {
  var arena = Arena<Int>.new(1)
  for slot in 0..3 {
    for _ in 0..slot { arena.free((try arena.insert(0)).slot) }
    _ = arena.insert(0)
  }

  for slot in 0..3 { arena.free(Slot(slot)) }
  expect arena.trim() == 0
  expect (try arena.insert(0)).generation == 1
  expect arena.trim() == 1
  for generation in [2, 3, 0] { expect (try arena.insert(0)).generation == generation }
}

test "a trim doesn't bring a retired slot back" {
  entries = [Entry<Int> {}, Entry<Int> { generation: retired }, Entry<Int> {}]
  var arena = Arena<Int> { store_number: 1, entries, vacant: pile_of([0, 2]), size: 0 }
  expect arena.trim() == 2
  expect (try arena.insert(0)).slot == 0 and (try arena.insert(0)).slot == 2
}

test "after a trim, the lowest vacant slots are used first" {
  var arena = Arena<Int>.new(1)
  for n in 0..4 { _ = arena.insert(n) }
  for slot in 0..3 { arena.free(Slot(slot)) }
  expect arena.trim() == 4 and (try arena.insert(0)).slot == 0
  arena.free(3)
  expect arena.trim() == 1
}
