// An editor has two drawings open, and gives one of them the other's handles.

import cycles { Handle, Store }

// A held page, and one box under it.
type Drawing { store: Store<Text>, page: Handle<Text>, box: Handle<Text> }

fn Drawing.new(name: Str, number: u32) -> Drawing {
  var store = Store<Text>.new(number)
  page = store.insert("page {name}")
  box = store.insert_under(page, "box {name}")
  Drawing { store, page, box }
}

test "releasing another drawing's page frees nothing" {
  var a = Drawing.new("A", 1), b = Drawing.new("B", 2)
  _ = b.store.release(a.page) catch _ {}
  expect a.store.size() == 2 and a.store.suspect_count() == 0
  expect b.store.size() == 2 and b.store.suspect_count() == 0 and b.store.count(b.page) == 1
  expect a.store.release(a.page) == 2 and b.store.size() == 2
}
