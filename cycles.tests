test "an object lives until its last hold is released" {
  var store = Store<Text>.new()
  box = store.insert("box")
  store.hold(box)
  expect store.count(box) == 2
  expect store.release(box) == 0 and store.get(box) == "box"
  expect store.release(box) == 1 and store.size() == 0
}

test "a value can be changed in place" {
  var store = Store<Text>.new()
  box = store.insert("box")
  if edit store.get(box) is some(label) { label.add(" 1") }
  expect store.get(box) == "box 1"
}

test "a freed object's handle is refused, even when its slot has been reused" {
  var store = Store<Text>.new()
  stale = store.insert("old")
  store.release(stale)
  fresh = store.insert("new")
  expect fresh.slot == stale.slot
  expect store.get(stale) is none and store.count(stale) is none and not store.has(stale)
  expect store.hold(stale) fails :freed
  expect store.release(stale) fails :freed
  expect store.get(fresh) == "new" and store.count(fresh) == 1
}
