test "a freed slot is reused under a new handle" {
  var arena = Arena<Text>.new(1)
  first = try arena.insert("first")
  arena.free(first.slot)
  second = try arena.insert("second")
  expect second.slot == first.slot and arena.entries.size == 1
  expect arena.get(first) is none and arena.get(second) == "second"
}

test "a slot is retired when it runs out of generations" {
  worn = Entry<Text> { generation: retired - 1 }
  var arena = Arena<Text> { store_number: 1, entries: [worn], vacant: [0], size: 0 }
  last = try arena.insert("last")
  arena.free(last.slot)
  next = try arena.insert("next")
  expect last.slot == 0 and next.slot == 1
  expect arena.get(last) is none and arena.size == 1
}
