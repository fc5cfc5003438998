// The small drawing that the tests of cuts and trims start from.

import cycles { Handle, Store }

pub type Object = Handle<Text>

// A held page P, with boxes A and B and a connector C under it. C and each box link to each other.
pub fn draw() -> (Store<Text>, Object, Object, Object, Object) {
  var store = Store<Text>.new(1)
  p = store.insert("P")
  (a, b, c) = (store.insert_under(p, "A"), store.insert_under(p, "B"), store.insert_under(p, "C"))
  for box in [a, b] {
    store.link(c, box)
    store.link(box, c)
  }

  (store, p, a, b, c)
}

// The objects' letters, in alphabetical order.
fn letters(store: Store<Text>, objects: [Object]) -> Text {
  objects.map(object => copy store.get(object) else panic("it was freed")).sorted().join("")
}

pub fn referrers(store: Store<Text>, object: Object) -> Text {
  letters(store, store.referrers(object))
}

pub fn targets(store: Store<Text>, object: Object) -> Text { letters(store, store.targets(object)) }

pub fn expect_as_drawn(store: Store<Text>) {
  var lines = List<Text>()
  store.each((object, letter) => {
    count = store.count(object) else panic("it's there")
    lines.push("{referrers(store, object)} > {letter} {count} > {targets(store, object)}")
  })

  expect lines.sorted() == [" > P 1 > ABC", "ABP > C 3 > AB", "CP > A 2 > C", "CP > B 2 > C"]
}
