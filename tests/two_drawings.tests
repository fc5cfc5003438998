// An editor has two drawings open, and gives one of them the other's handles.

import cycles { Handle, Store }

// A held page, and one box under it.
type Drawing { store: Store<Text>, page: Handle<Text>, box: Handle<Text> }

fn Drawing.new(name: Str, number: u32) -> Drawing {
  var store = Store<Text>.new(number)
  page = store.insert("page {name}")
  box = store.insert_under(page, "box {name}")
  Drawing { store, page, box }
}

// A test that calls this runs once for each pair of numbers.
fn open_both() -> (Drawing, Drawing) {
  (a, b) = each((1, 2), (0, 4_294_967_295), (0, 2_147_483_648))
  (Drawing.new("A", u32(a)), Drawing.new("B", u32(b)))
}

test "releasing another drawing's page frees nothing" {
  var (a, b) = open_both()
  expect b.store.release(a.page) fails :wrong_store
  expect a.store.size() == 2 and a.store.suspect_count() == 0
  expect b.store.size() == 2 and b.store.suspect_count() == 0 and b.store.count(b.page) == 1
  expect a.store.release(a.page) == 2 and b.store.size() == 2
}

test "another drawing's box can't be found, held or built on" {
  var (a, b) = open_both()
  expect b.store.get(a.box) is none and b.store.count(a.box) is none and not b.store.has(a.box)
  expect b.store.hold(a.box) fails :wrong_store
  expect b.store.targets(a.box) fails :wrong_store
  expect b.store.insert_under(a.box, "label") fails :wrong_store
  expect b.store.size() == 2 and b.store.get(b.box) == "box B" and b.store.count(b.box) == 1
}

test "neither end of a link can be in another drawing" {
  var (a, b) = open_both()
  expect b.store.link(b.page, a.box) fails :wrong_store
  expect b.store.link(a.page, b.box) fails :wrong_store
  expect b.store.unlink(b.page, a.box) fails :wrong_store
  expect b.store.unlink(a.page, a.box) fails :wrong_store
  expect b.store.targets(b.page) == [b.box]
}

test "wrong_store comes before freed" {
  var (a, b) = open_both()
  expect a.store.unlink(a.page, a.box) == 1 and b.store.unlink(b.page, b.box) == 1
  expect b.store.hold(b.box) fails :freed
  expect b.store.hold(a.box) fails :wrong_store
  expect b.store.link(b.box, a.page) fails :wrong_store
  expect b.store.link(a.page, b.box) fails :wrong_store
}

test "two drawings' handles are different keys, whichever call gave them out" {
  (a, b) = open_both()
  var handles = Set.of([a.page, a.box, b.page, b.box])
  expect a.page != b.page and handles.size == 4
  for drawing in [a, b] {
    drawing.store.each((handle, _) => handles.add(handle))
    handles.extend(drawing.store.targets(drawing.page))
  }

  expect handles.size == 4
}

test "a copy keeps its store's number" {
  (a, b) = open_both()
  var snapshot = copy a.store
  expect snapshot.get(a.box) == "box A"
  expect snapshot.hold(b.box) fails :wrong_store
}

test "a handle that outlasts its drawing is refused by the next" {
  old_page = Drawing.new("A", 1).page
  var store = Store<Text>.new(3)
  _ = store.insert("page")
  expect store.release(old_page) fails :wrong_store
  expect store.size() == 1
}
