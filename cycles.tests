test "an object lives until its last hold is released" {
  var store = Store<Text>.new()
  box = store.insert("box")
  store.hold(box)
  expect store.count(box) == 2
  expect store.release(box) == 0 and store.get(box) == "box"
  expect store.release(box) == 1 and store.size() == 0
}

test "a value can be changed in place" {
  var store = Store<Text>.new()
  box = store.insert("box")
  if edit store.get(box) is some(label) { label.add(" 1") }
  expect store.get(box) == "box 1"
}

test "a freed object's handle is refused, even when its slot has been reused" {
  var store = Store<Text>.new()
  stale = store.insert("old")
  store.release(stale)
  fresh = store.insert("new")
  expect fresh.slot == stale.slot
  expect store.get(stale) is none and store.count(stale) is none and not store.has(stale)
  expect store.hold(stale) fails :freed
  expect store.release(stale) fails :freed
  expect store.targets(stale) fails :freed
  for (source, target) in [(stale, fresh), (fresh, stale)] {
    expect store.link(source, target) fails :freed
    expect store.unlink(source, target) fails :freed
  }

  expect store.get(fresh) == "new" and store.count(fresh) == 1
}

test "freeing an object promptly frees what only it pointed at" {
  var store = Store<Text>.new()
  group = store.insert("group")
  box = store.insert("box")
  style = store.insert("style")
  store.link(group, box)
  store.link(box, style)
  store.release(box)
  expect store.release(group) == 2
  expect not store.has(box) and store.count(style) == 1
}

test "each of two links to the same target counts" {
  var store = Store<Text>.new()
  connector = store.insert("connector")
  box = store.insert("box")
  for _ in 0..2 { store.link(connector, box) }
  store.release(box)
  expect store.targets(connector) == [box, box] and store.count(box) == 2
  expect store.unlink(connector, box) == 0
  expect store.unlink(connector, box) == 1
}

test "a caller can't give up a reference that it doesn't have" {
  var store = Store<Text>.new()
  group = store.insert("group")
  box = store.insert("box")
  store.link(group, box)
  store.release(box)
  expect store.release(box) fails :not_held
  expect store.unlink(box, group) fails :not_linked
  expect store.count(box) == 1 and store.count(group) == 1
}

test "an object that survives losing a reference is a suspect, once, until it's freed" {
  var store = Store<Text>.new()
  group = store.insert("group")
  boxes = ["a", "b", "c"].map(label => store.insert(label))
  for box in boxes {
    for _ in 0..2 { store.link(group, box) }
  }

  expect store.suspect_count() == 0
  for box in boxes {
    store.release(box)
    store.unlink(group, box)
  }

  expect store.suspect_count() == 3
  for gone, box in boxes {
    expect store.unlink(group, box) == 1 and store.suspect_count() == 2 - gone
  }
}
