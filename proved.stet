// A law about many calls. This file is only here to be proved, and users can't import it.

import ./cycles { Handle, Store }

pub type Object = Handle<Text>

pub type Call =
  | insert(Text)
  | insert_under(Object, Text)
  | overwrite(Object, Text)
  | hold(Object)
  | release(Object)
  | link(Object, Object)
  | unlink(Object, Object)
  | collect

fn make_call(edit store: Store<Text>, call: Call) {
  match call {
    :insert(value) => _ = store.insert(value)
    :insert_under(owner, value) => _ = store.insert_under(owner, value)
    :overwrite(object, new_value) => if edit store.get(object) is some(value) { value = new_value }
    :hold(object) => store.hold(object)
    :release(object) => store.release(object)
    :link(source, target) => store.link(source, target)
    :unlink(source, target) => store.unlink(source, target)
    :collect => store.collect()
  }
}

// Whichever call frees an object, no later calls make its handle work again.
pub fn comes_back(edit store: Store<Text>, object: Object, calls: [Call]) -> Bool {
  require store.has(object)
  claim not result

  var was_freed = false
  for call in calls {
    invariant if was_freed { store.is_stale(object) } else { store.has(object) }

    make_call(edit store, call) catch _ {}
    if was_freed and store.has(object) { return true }
    was_freed = not store.has(object)
  }

  false
}
