#!/bin/sh
# Adds the package to a new program, and runs that. The tests in this folder are inside the package,
# so they're allowed things that a user isn't, such as comparing a record's private fields.
set -eu

package=$PWD
work=$(mktemp -d)
trap 'rm -rf "$work"' EXIT
cd "$work"
stet new editor tool empty > /dev/null
cd editor
stet add "$package" diagram/cycles

cat > src/main.stet <<'END'
import diagram/cycles { Cut, Handle, Restoration, Store }

unique type Shape { stacking_order: List<Handle<Shape>> = [] }

fn check(holds: Bool, what: Str) {
  if not holds { panic("expected that {what}") }
}

fn keep_a_selection() {
  var store = Store<Text>.new(1)
  page = store.insert("page")
  box = store.insert_under(page, "box")
  check(box != page and store.targets(page) == [box], "handles can be compared")
  check(store.targets(page).has(box), "a handle can be found in a list")

  var selection = Set<Handle<Text>>()
  selection.extend([box, page, box])
  check(selection.size == 2 and selection.has(box), "a Set has each handle once")

  store.unlink(page, box)
  next = store.insert("box")
  check(next != box and not selection.has(next), "a reused slot's handle is a different one")
}

// A Shape is unique, so it can't be compared or be a key, but its handle can.
fn keep_a_stacking_order() {
  var store = Store<Shape>.new(1)
  page = store.insert(Shape {})
  (back, front) = (store.insert_under(page, Shape {}), store.insert_under(page, Shape {}))
  layers = Map.of_pairs([(back, "back"), (front, "front")])
  if edit store.get(page) is some(shape) {
    shape.stacking_order = [back, front]
    shape.stacking_order.retain(box => box != back)
  }

  shape = store.get(page) else panic("the page is held")
  check(shape.stacking_order == [front], "a box can be taken out of the stacking order")
  check(layers.get(front) == "front", "a handle can be a Map's key")
}

fn switch_tabs() {
  var a = Store<Text>.new(0), b = Store<Text>.new(0xffff_ffff)
  pages = [a.insert("page"), b.insert("page")]
  check(pages[0] != pages[1] and Set.of(pages).size == 2, "two stores' handles are different keys")

  var message = ""
  b.hold(pages[0]) catch refusal { message = "{refusal}" }
  check(message == "the handle belongs to another store", "a store says why it refuses")
}

fn keep_an_undo_list() {
  var store = Store<Shape>.new(1), undo = List<Cut<Shape>>()
  page = store.insert(Shape {})
  (first, second) = (store.insert_under(page, Shape {}), store.insert_under(page, Shape {}))
  for box in [first, second] { undo.push(store.cut([box])) }
  check(undo[0] != undo[1] and Set.of(undo).size == 2, "cuts can be compared, and be keys")

  store.record_freed(true)
  check(store.restore(undo[0]) == Restoration { restored: 1, freed: 0 }, "a cut can be restored")
  check(store.referrers(first) == [page], "the page points at the box again")
  check(store.discard(undo[1]) == 1 and store.take_freed() == [second], "the other box is freed")

  var message = ""
  _ = store.discard(undo[0]) catch refusal { message = "{refusal}" }
  check(message == "the cut has already been restored or discarded", "a cut ends only once")
}

fn trim_when_idle() {
  var store = Store<Shape>.new(1)
  page = store.insert(Shape {})
  box = store.insert_under(page, Shape {})
  store.unlink(page, box)
  store.trim()
  check(store.insert_under(page, Shape {}) != box, "a trimmed slot's handle isn't given out again")
}

fn main() {
  keep_a_selection()
  keep_a_stacking_order()
  switch_tabs()
  keep_an_undo_list()
  trim_when_idle()
  Console.print("ok")
}
END

test "$(stet run)" = ok

# Changing a value in place mustn't leave a user with the store's claims to prove.
stet prove
