// An editor trims a drawing, and goes on using it.

import cycles { Collection, Restoration, Store }
import ./drawing { Object, draw, expect_as_drawn, referrers, targets }

fn insert_boxes(edit store: Store<Text>, page: Object, count: Size) -> List<Object> {
  List.filled_by(count, n => store.insert_under(page, "box {n}"))
}

fn unlink_boxes(edit store: Store<Text>, page: Object, boxes: [Object]) {
  for box in boxes { expect store.unlink(page, box) == 1 }
}

test "trimming twice changes nothing" {
  var (store, _, _, _, _) = draw()
  for _ in 0..2 { store.trim() }
  expect store.size() == 4 and store.suspect_count() == 0
  expect_as_drawn(store)
}

test "an empty store can be trimmed, and then used" {
  var store = Store<Text>.new(1)
  store.trim()
  page = store.insert("P")
  expect store.size() == 1 and store.get(page) == "P"
}

test "a trimmed drawing can grow again, and still refuses its freed handles" {
  var (store, p, _, _, _) = draw()
  freed = insert_boxes(edit store, p, 1000)
  unlink_boxes(edit store, p, freed)
  store.trim()
  expect store.size() == 4 and targets(store, p) == "ABC"
  expect not freed.any(box => store.has(box))

  boxes = insert_boxes(edit store, p, 2000)
  expect store.size() == 2004
  for n, box in boxes { expect store.get(box) == "box {n}" }

  for box in freed { expect store.hold(box) fails :freed }
}

test "an object that was added after an import outlives the trim" {
  var (store, p, a, _, _) = draw()
  boxes = insert_boxes(edit store, p, 1000)
  n = store.insert_under(p, "N")
  store.link(n, a)
  unlink_boxes(edit store, p, boxes)
  store.trim()
  expect store.size() == 5 and store.get(n) == "N" and referrers(store, a) == "CNP"
}

test "a trim leaves the garbage and the suspects for a collection" {
  var (store, p, a, b, c) = draw()
  for object in [a, b, c] { expect store.unlink(p, object) == 0 }

  store.trim()
  expect store.size() == 4 and store.suspect_count() == 3
  expect store.collect() == Collection { examined: 3, freed: 3 }
}

test "a collection isn't troubled by a suspect that was freed and then trimmed" {
  var (store, p, a, _, _) = draw()
  store.unlink(p, a)
  note = store.insert("N")
  store.hold(note)
  for _ in 0..2 { store.release(note) }
  store.trim()
  expect store.suspect_count() == 1 and store.collect() == Collection { examined: 3, freed: 0 }
}

test "a cut stays open through a trim" {
  var (store, _, a, _, c) = draw()
  cut = store.cut([a, c])
  store.trim()
  expect store.restore(cut) == Restoration { restored: 3, freed: 0 }
  expect_as_drawn(store)
}

test "a restore skips the links of a source that was freed and trimmed" {
  var (store, _, a, _, _) = draw()
  n = store.insert("N")
  store.link(n, a)
  cut = store.cut([a])
  store.release(n)
  store.trim()
  if each(false, true) { _ = store.insert("M") }
  expect store.restore(cut).restored == 2 and referrers(store, a) == "CP"
}

test "the record keeps what's in it through a trim" {
  var (store, _, _, _, c) = draw()
  store.record_freed(true)
  expect store.discard(store.cut([c])) == 1
  store.trim()
  expect store.take_freed() == [c]
}

test "trimming a copy leaves the original alone" {
  var (store, p, _, _, _) = draw()
  boxes = insert_boxes(edit store, p, 100)
  var snapshot = copy store
  unlink_boxes(edit snapshot, p, boxes)
  snapshot.trim()
  expect_as_drawn(snapshot)
  expect store.size() == 104 and Set.of(store.targets(p)).has_all(Set.of(boxes))
}

test "repeated links to a style outlast trims, and a cut that loses a source" {
  var store = Store<Text>.new(1)
  page = store.insert("P")
  (style, a) = (store.insert_under(page, "S"), store.insert_under(page, "A"))
  for _ in 0..200 { store.link(a, style) }
  boxes = insert_boxes(edit store, page, 100)
  for box in boxes { store.link(box, style) }
  for _ in 0..150 { store.unlink(a, style) }
  unlink_boxes(edit store, page, boxes[..97])
  store.trim()
  expect store.size() == 6 and store.targets(page).size == 5
  sources = store.referrers(style)
  expect sources.size == 54 and sources.count(source => source == a) == 50
  expect Set.of(sources) == Set.of([page, a] + boxes[97..])

  cut = store.cut([style])
  unlink_boxes(edit store, page, [boxes[97]])
  store.trim()
  expect store.restore(cut) == Restoration { restored: 53, freed: 0 } and store.count(style) == 53
}

test "a copy's trim forgets a freed source's links in just its own cut" {
  var store = Store<Text>.new(1)
  a = store.insert_under(store.insert("P"), "A")
  n = store.insert("N")
  store.link(n, a)
  cut = store.cut([a])
  var snapshot = copy store
  expect snapshot.release(n) == 1
  snapshot.trim()
  expect snapshot.restore(cut).restored == 1 and snapshot.count(a) == 1
  store.trim()
  expect store.restore(cut).restored == 2 and store.count(a) == 2
}

test "a long record outlasts a trim, and a copy has its own" {
  var store = Store<Text>.new(1)
  page = store.insert("P")
  store.record_freed(true)
  boxes = insert_boxes(edit store, page, 10_000)
  unlink_boxes(edit store, page, boxes)
  var stores = [copy store, store]
  stores[1].trim()
  for edit either in stores {
    freed = either.take_freed()
    expect freed.size == 10_000 and Set.of(freed) == Set.of(boxes)
    expect either.take_freed().is_empty()
  }
}

test "a trimmed style's many double links can be removed, cut and restored" {
  var store = Store<Text>.new(1)
  page = store.insert("P")
  style = store.insert_under(page, "S")
  boxes = insert_boxes(edit store, page, 3000)
  for box in boxes {
    for _ in 0..2 { store.link(box, style) }
  }

  store.trim()
  for box in boxes[..1000] { store.unlink(box, style) }
  cut = store.cut([style])
  unlink_boxes(edit store, page, boxes[2000..])
  expect store.restore(cut) == Restoration { restored: 3001, freed: 0 }

  sources = store.referrers(style)
  expect store.count(style) == 3001 and sources.size == 3001
  var times = Map<Object, Int>()
  for source in sources { times.increment(source) }
  expect times.get(page) == 1
  expect boxes[..1000].all(box => times.get(box) == 1)
  expect boxes[1000..2000].all(box => times.get(box) == 2)
}
