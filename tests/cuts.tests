// An editor deletes a selection, and undoes that.

import cycles { Collection, Restoration, Store }
import ./drawing { draw, expect_as_drawn, referrers, targets }

test "an object's referrers have each link once, including its own" {
  var (store, p, a, _, _) = draw()
  expect referrers(store, a) == "CP" and referrers(store, p) == ""
  store.link(p, a)
  store.link(a, a)
  expect referrers(store, a) == "ACPP"

  cut = store.cut([a, a])
  expect referrers(store, a) == "A" and store.count(a) == 2
  expect store.restore(cut) == Restoration { restored: 3, freed: 0 } and store.count(a) == 4
}

test "a cut takes just the links from outside, holds its objects, and can be restored once" {
  var (store, p, a, b, c) = draw()
  first = store.cut([a, c])
  expect targets(store, p) == "B" and targets(store, b) == "" and targets(store, c) == "AB"
  expect [a, b, c].all(object => store.count(object) == 2) and store.suspect_count() == 2
  expect store.collect() == Collection { examined: 2, freed: 0 }
  expect store.release(a) fails :not_held
  store.hold(a)
  store.release(a)
  expect store.restore(first) == Restoration { restored: 3, freed: 0 }
  expect_as_drawn(store)

  second = store.cut([b])
  expect store.restore(first) fails :spent
  expect store.discard(first) fails :spent
  expect store.restore(second).restored == 2
}

test "a discarded cycle is left for a collection, and the record has all that was freed" {
  var (store, p, a, b, c) = draw()
  store.record_freed(true)
  expect store.discard(store.cut([a, c])) == 0 and referrers(store, b) == "CP"
  expect store.collect() == Collection { examined: 3, freed: 2 } and referrers(store, b) == "P"
  expect store.unlink(p, b) == 1
  freed = store.take_freed()
  expect freed.size == 3 and Set.of(freed) == Set.of([a, b, c])
  expect store.take_freed().is_empty()
}

test "a discard frees promptly, and isn't recorded while the record is off" {
  var (store, _, _, _, c) = draw()
  expect store.discard(store.cut([c])) == 1
  store.record_freed(true)
  expect store.take_freed().is_empty()
  expect store.restore(store.cut([])) == Restoration { restored: 0, freed: 0 }
}

test "cuts that overlap can be restored in either order" {
  var (store, _, a, _, c) = draw()
  var cuts = [store.cut([a]), store.cut([a, c])]
  expect store.count(a) == 2
  if each(false, true) { cuts.reverse() }
  for cut in cuts {
    expect store.restore(cut) == Restoration { restored: 2, freed: 0 }
  }

  expect_as_drawn(store)
}

test "a restore frees an object whose links went with a discarded cut" {
  var (store, _, a, _, c) = draw()
  (first, second) = (store.cut([a]), store.cut([a, c]))
  expect store.discard(first) == 0
  expect store.restore(second) == Restoration { restored: 2, freed: 1 } and not store.has(a)
}

test "a restore skips the links of a freed source, even if its slot has been reused" {
  var (store, _, a, _, _) = draw()
  n = store.insert("N")
  x = store.insert_under(n, "X")
  store.link(n, a)
  cut = store.cut([a, x])
  expect store.release(n) == 1
  m = store.insert("M")
  expect store.restore(cut) == Restoration { restored: 2, freed: 1 } and not store.has(x)
  expect referrers(store, a) == "CP" and targets(store, m) == ""
}

test "a restore counts a link from a source that it then frees" {
  var (store, _, a, _, _) = draw()
  x = store.insert("X")
  store.link(store.insert_under(x, "N"), a)
  cut = store.cut(each([x, a], [a, x]))
  store.release(x)
  expect store.restore(cut) == Restoration { restored: 3, freed: 2 }
  expect_as_drawn(store)
}

test "a freed or foreign handle refuses the whole cut" {
  var (store, _, a, _, _) = draw()
  var other = Store<Text>.new(2)
  (f, q) = (store.insert("F"), other.insert("Q"))
  store.release(f)
  expect store.cut([a, f]) fails :freed
  expect store.cut([a, f, q]) fails :wrong_store
  expect store.suspect_count() == 0
  expect_as_drawn(store)
}

test "a copy has its own copy of a cut, and a store with another number refuses it" {
  var (store, _, _, _, c) = draw()
  cut = store.cut([c])
  var snapshot = copy store, other = Store<Text>.new(2)
  _ = other.cut([])
  expect other.restore(cut) fails :wrong_store
  expect other.discard(cut) fails :wrong_store
  expect snapshot.discard(cut) == 1 and store.restore(cut).restored == 3
  expect other.restore(cut) fails :wrong_store
  expect other.discard(cut) fails :wrong_store
}

test "a cut keeps a dead cycle from being collected until it's restored" {
  var store = Store<Text>.new(1)
  p = store.insert("P")
  a = store.insert_under(p, "A")
  store.link(store.insert_under(a, "B"), a)
  expect store.unlink(p, a) == 0
  cut = store.cut([a])
  expect store.collect() == Collection { examined: 1, freed: 0 }
  expect store.restore(cut) == Restoration { restored: 1, freed: 0 }
  expect store.collect() == Collection { examined: 2, freed: 2 }
}
