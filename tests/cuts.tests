// An editor deletes a selection, and undoes that.

import cycles { Collection, Handle, Store }

type Object = Handle<Text>

// A held page P, with boxes A and B and a connector C under it. C and each box link to each other.
fn draw() -> (Store<Text>, Object, Object, Object, Object) {
  var store = Store<Text>.new(1)
  p = store.insert("P")
  (a, b, c) = (store.insert_under(p, "A"), store.insert_under(p, "B"), store.insert_under(p, "C"))
  for box in [a, b] {
    store.link(c, box)
    store.link(box, c)
  }

  (store, p, a, b, c)
}

// The objects' letters, in alphabetical order.
fn letters(store: Store<Text>, objects: [Object]) -> Text {
  objects.map(object => copy store.get(object) else panic("it was freed")).sorted().join("")
}

fn referrers(store: Store<Text>, object: Object) -> Text { letters(store, store.referrers(object)) }

test "an object's referrers have each link once, including its own" {
  var (store, p, a, _, _) = draw()
  expect referrers(store, a) == "CP" and referrers(store, p) == ""
  store.link(p, a)
  store.link(a, a)
  expect referrers(store, a) == "ACPP"
}

test "a discarded cycle is left for a collection, and the record has all that was freed" {
  var (store, p, a, b, c) = draw()
  store.record_freed(true)
  expect store.discard(store.cut([a, c])) == 0 and referrers(store, b) == "CP"
  expect store.collect() == Collection { examined: 3, freed: 2 } and referrers(store, b) == "P"
  expect store.unlink(p, b) == 1
  freed = store.take_freed()
  expect freed.size == 3 and Set.of(freed) == Set.of([a, b, c])
  expect store.take_freed().is_empty()
}
