// A tiny diagram editor. It draws a group of two connected boxes, cuts it to the clipboard, and
// then empties the clipboard.

import cycles { Handle, Store }

type Shape = page | group | box(Text) | connector

// A group and its members point at each other.
fn add_member(edit store: Store<Shape>, group: Handle<Shape>, take shape: Shape) -> Handle<Shape> {
  member = store.insert_under(group, shape)
  store.link(member, group)
  member
}

// So do a connector and the boxes at its ends.
fn connect(edit store: Store<Shape>, group: Handle<Shape>, boxes: [Handle<Shape>]) {
  connector = add_member(edit store, group, :connector)
  for box in boxes {
    store.link(connector, box)
    store.link(box, connector)
  }
}

// An editor would do this when it's idle.
fn tidy(edit store: Store<Shape>, occasion: Str) {
  collection = store.collect()
  Console.print("{occasion}: freed {collection.freed}, leaving {store.size()}")
}

fn main() {
  var store = Store<Shape>.new(1)
  page = store.insert(:page)  // The editor holds the page.
  group = add_member(edit store, page, :group)
  start = add_member(edit store, group, :box("Start"))
  finish = add_member(edit store, group, :box("Finish"))
  connect(edit store, group, [start, finish])

  // The clipboard takes its hold before the page lets go.
  store.hold(group)
  store.unlink(page, group)
  tidy(edit store, "After the cut")

  store.release(group)
  Console.print("Counting alone leaves {store.size()}")
  tidy(edit store, "After emptying the clipboard")

  // The new box takes an old one's slot, but the old handles don't lead to it.
  _ = add_member(edit store, page, :box("Again"))
  store.link(page, start) catch refusal { Console.print("Can't bring Start back: {refusal}") }
}
