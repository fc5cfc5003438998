// Laws about many calls, or about a callback. This file is only here to be proved, and users can't
// import it.

import ./cycles { Cut, Handle, Refusal, Store }

pub type Object = Handle<Text>

pub type Call =
  | insert(Text)
  | insert_under(Object, Text)
  | overwrite(Object, Text)
  | hold(Object)
  | release(Object)
  | link(Object, Object)
  | unlink(Object, Object)
  | collect
  | cut(List<Object>)
  | restore(Cut<Text>)
  | discard(Cut<Text>)
  | record_freed(Bool)
  | take_freed
  | trim

fn make_call(edit store: Store<Text>, call: Call) {
  claim store.number() == (old store).number()

  // Only a release takes a hold away, and only an unlink or a cut takes a link from an object
  // that's there.
  claim every object: Object {
    if (old store).is_held(object) and call != :release(object) { store.is_held(object) }
  }

  claim every source: Object {
    every target: Object {
      if (old store).links_between(source, target) > 0
          and store.has(source)
          and not takes_link(call, source, target) {
        store.links_between(source, target) > 0
      }
    }
  }

  claim every cut: Cut<Text> {
    if (old store).is_open(cut) and not ends(call, cut) {
      store.is_open(cut) and store.has_kept_cut(cut, old store)
    }
  }

  claim every cut: Cut<Text> {
    if (old store).is_spent(cut) { store.is_spent(cut) }
  }

  match call {
    :insert(value) => _ = store.insert(value)
    :insert_under(owner, value) => _ = store.insert_under(owner, value)
    :overwrite(object, new_value) => if edit store.get(object) is some(value) { value = new_value }
    :hold(object) => store.hold(object)
    :release(object) => store.release(object)
    :link(source, target) => store.link(source, target)
    :unlink(source, target) => store.unlink(source, target)
    :collect => store.collect()
    :cut(selection) => _ = store.cut(selection)
    :restore(cut) => store.restore(cut)
    :discard(cut) => store.discard(cut)
    :record_freed(is_on) => store.record_freed(is_on)
    :take_freed => _ = store.take_freed()
    :trim => store.trim()
  }
}

fn takes_link(call: Call, source: Object, target: Object) -> Bool {
  match call {
    :cut(selection) => selection.has(target) and not selection.has(source)
    else => call == :unlink(source, target)
  }
}

fn ends(call: Call, cut: Cut<Text>) -> Bool { call == :restore(cut) or call == :discard(cut) }

// Whichever call frees an object, no later calls make its handle work again.
pub fn comes_back(edit store: Store<Text>, object: Object, calls: [Call]) -> Bool {
  require store.has(object)
  claim not result

  var was_freed = false
  for call in calls {
    invariant if was_freed { store.is_stale(object) } else { store.has(object) }

    make_call(edit store, call) catch _ {}
    if was_freed and store.has(object) { return true }
    was_freed = not store.has(object)
  }

  false
}

// A store finds nothing for a handle from one with another number, refuses any call that names it,
// and is left as it was. `other` is that store as it was when it gave the handle out, so it doesn't
// matter what has become of it since.
pub fn use_a_foreign_handle(edit store: Store<Text>, other: Store<Text>, object: Object, call: Call)
    fails Refusal {
  require other.has(object) and handles_in(call).has(object)
  proved require store.number() != other.number()
  claim not store.has(object) and store.get(object) is none and store.count(object) is none
  claim identical(store, old store)

  // An overwrite goes through `get`, which gives none and doesn't fail.
  claim call is :overwrite(_, _) or (fails :wrong_store)

  make_call(edit store, call)
}

// A call that names only objects that the store has had, even if they've been freed since, is never
// refused with `wrong_store`. A restore or a discard names a cut instead, which may be foreign.
pub fn disowns_a_handle(edit store: Store<Text>, calls: [Call]) -> Bool {
  claim not result

  var own = List<Object>()
  for call in calls {
    invariant every object in own { not store.is_foreign(object) }

    store.each((object, _) => own.push(object))

    make_call(edit store, call) catch refusal {
      if call is :restore(_) | :discard(_) { continue }
      if refusal == :wrong_store and handles_in(call).all(object => own.has(object)) { return true }
    }
  }

  false
}

fn handles_in(call: Call) -> List<Object> {
  match call {
    :insert(_) | :collect | :restore(_) | :discard(_) | :record_freed(_) | :take_freed | :trim => []
    :insert_under(object, _) | :overwrite(object, _) | :hold(object) | :release(object) => [object]
    :link(source, target) | :unlink(source, target) => [source, target]
    :cut(selection) => selection
  }
}

// If the editor holds an object and follows its links, what it finds is there after any calls,
// unless they release that object or take one of those links. Unlike the store's own claims, this
// doesn't rest on a definition of what's reachable.
pub fn loses_an_object(edit store: Store<Text>, chain: [Object], calls: [Call]) -> Bool
    fails Refusal {
  require not chain.is_empty()
  claim if succeeds { not result }

  store.hold(chain[0])
  for at in 1..chain.size {
    invariant is_held_chain(store, chain[..at])

    targets = store.targets(chain[at - 1])
    proof count_of_positive(targets, chain[at])
    if not targets.has(chain[at]) { return false }
  }

  for call in calls {
    invariant is_held_chain(store, chain)

    if breaks(call, chain) { continue }
    prove every at in 1..chain.size { not takes_link(call, chain[at - 1], chain[at]) }
    make_call(edit store, call) catch _ {}
    prove store.is_held(chain[0])
    prove every at in 0..chain.size {
      store.has(chain[at]) and (at == 0 or store.links_between(chain[at - 1], chain[at]) > 0)
    }
  }

  chain.any(object => not store.has(object))
}

fn breaks(call: Call, chain: [Object]) -> Bool {
  match call {
    :release(object) => chain.first() == object
    else => any at in 1..chain.size { takes_link(call, chain[at - 1], chain[at]) }
  }
}

spec fn is_held_chain(store: Store<Text>, chain: [Object]) -> Bool {
  chain.size > 0
    and store.is_held(chain[0])
    and every at in 1..chain.size { store.links_between(chain[at - 1], chain[at]) > 0 }
}

// `each` visits an object once if it's there, with its own value, and otherwise not at all.
pub fn values_visited(store: Store<Text>, object: Object) -> List<Text> {
  claim terminates
  claim never panics
  claim if store.get(object) is some(value) { result == [value] } else { result.is_empty() }

  var values = List<Text>()
  store.each((handle, value) => if handle == object { values.push(value) })
  values
}

// Whatever calls follow a cut, unless they end it, its objects are there and it has the links that
// it took from the objects that are still there.
pub fn cut_and_go_on(edit store: Store<Text>, selection: [Object], calls: [Call]) -> Cut<Text>
    fails Refusal {
  claim if succeeds {
    store.is_open(result) and every object in selection { store.has(object) }
  }

  claim if succeeds {
    every source: Object {
      every target: Object {
        if store.has(source) {
          store.links_in_cut(result, source, target)
            == links_into(old store, selection, source, target)
        }
      }
    }
  }

  cut = store.cut(selection)
  spec just_cut = store
  for call in calls {
    invariant store.is_open(cut) and store.has_kept_cut(cut, just_cut)
    invariant every source: Object {
      if just_cut.has(source) { store.has(source) or store.is_stale(source) }
    }

    if not ends(call, cut) {
      make_call(edit store, call) catch _ {}
    }
  }

  cut
}

// Restoring it then gives each object that's there just the links that it had into the selection
// when that was cut. This returns the store as it was before the restore.
pub fn cut_and_undo(edit store: Store<Text>, selection: [Object], calls: [Call]) -> Store<Text>
    fails Refusal {
  claim if succeeds {
    every source: Object {
      every target: Object {
        if store.has(source) {
          store.links_between(source, target)
            == result.links_between(source, target)
              + links_into(old store, selection, source, target)
        }
      }
    }
  }

  cut = cut_and_go_on(edit store, selection, calls)
  before = copy store
  store.restore(cut)
  before
}

spec fn links_into(store: Store<Text>, selection: [Object], source: Object, target: Object) -> Int {
  if selection.has(target) and not selection.has(source) {
    store.links_between(source, target)
  } else {
    0
  }
}

// Once a call has ended a cut, ending it again is refused with `spent`, whatever calls come
// between.
pub fn ends_twice(
  edit store: Store<Text>,
  cut: Cut<Text>,
  first: Call,
  calls: [Call],
  second: Call,
) -> Bool {
  require ends(first, cut) and ends(second, cut)
  claim not result

  make_call(edit store, first) catch _ { return false }
  for call in calls {
    invariant store.is_spent(cut)

    make_call(edit store, call) catch _ {}
  }

  make_call(edit store, second) catch refusal { return refusal != :spent }
  true
}
