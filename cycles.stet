// A store of reference-counted objects that may point at each other in cycles, as the boxes,
// connectors and groups of a diagram do.

pub module

import ./arena { Arena }
import ./graph { Graph }
import ./links

// Names an object, but doesn't keep it alive. Use it only with the store that it came from.
pub type Handle<T> = arena.Handle<T>

// What a collection did: how many objects it `examined`, and how many it `freed`.
pub type Collection = graph.Collection

// Why a call was refused. A refused call changes nothing.
pub type Refusal = freed | not_held | not_linked | too_many_objects | too_many_references

Refusal is Shown {
  fn text(self) -> Text {
    match self {
      :freed => "the object has been freed"
      :not_held => "the object has no hold to release"
      :not_linked => "there is no link from the source to the target"
      :too_many_objects => "the store has used all of its 2^32 - 1 slots"
      :too_many_references => "the object already has 2^32 - 1 references"
    }
  }
}

// The arena has each object's value, and the graph has its counts and links, under the same slot
// number.
pub type Store<T: Owned> { arena: Arena<T>, graph: Graph }
  claim every pub method except [get] { @arena.follows(old @arena) }

pub fn Store.new() -> Store<T> { Store { arena: Arena.new(), graph: Graph.new() } }

// The number of objects that haven't been freed.
pub fn Store.size(self) -> Size { @arena.size }

// The number of objects that have lost a reference since the last collection, and are still there.
// While it's 0, there's no garbage.
pub fn Store.suspect_count(self) -> Size { @graph.suspect_count() }

// Adds an object, with one hold that the caller has to release.
pub fn Store.insert(edit self, take value: T) -> Handle<T> fails Refusal {
  claim if succeeds {
    identical(@get(result), some(old value)) and @only_added(result, old self)
  }

  claim if fails { identical(self, old self) }

  handle = @arena.insert(value) else fail :too_many_objects
  @graph.add(handle.slot)
  @graph.hold(handle.slot)
  handle
}

// Adds an object whose only reference is a link from its owner. That's the same as inserting,
// linking and releasing it, but it doesn't leave a suspect for the next collection to examine.
pub inline fn Store.insert_under(edit self, owner: Handle<T>, take value: T) -> Handle<T>
    fails Refusal {
  claim (fails :freed) == not (old self).has(owner)
  claim if succeeds {
    identical(@get(result), some(old value)) and @only_added(result, old self)
  }

  claim if fails { identical(self, old self) }

  if not @has(owner) { fail :freed }
  handle = @arena.insert(value) else fail :too_many_objects
  @graph.add(handle.slot)
  @graph.link(owner.slot, handle.slot)
  handle
}

// Returns the object's value, which can be changed in place, or none if it has been freed.
pub fn Store.get(self, handle: Handle<T>) -> edit T? { @arena.get(handle) }

pub fn Store.has(self, handle: Handle<T>) -> Bool { @arena.get(handle) is not none }

// The number of holds on an object plus the links to it, or none if it has been freed.
pub fn Store.count(self, handle: Handle<T>) -> Size? {
  if @has(handle) { @graph.count(handle.slot) } else { none }
}

// Adds a reference from outside the store, such as a selection's or an undo step's.
pub fn Store.hold(edit self, handle: Handle<T>) fails Refusal {
  claim (fails :freed) == not (old self).has(handle)
  claim if fails { identical(self, old self) }
  claim @has_same_objects(old self)

  if not @has(handle) { fail :freed }
  if @graph.is_saturated(handle.slot) { fail :too_many_references }
  @graph.hold(handle.slot)
}

// Gives up one hold, and returns the number of objects that this freed.
pub fn Store.release(edit self, handle: Handle<T>) -> ignorable Size fails Refusal {
  claim (fails :freed) == not (old self).has(handle)
  claim if fails { identical(self, old self) }
  claim if succeeds { @only_freed(result, old self) }

  if not @has(handle) { fail :freed }
  if @graph.holds(handle.slot) == 0 { fail :not_held }
  @graph.release(edit @arena, handle.slot)
}

// Makes the source point at the target. An object may point at itself, and at the same target
// several times. Each link is one reference.
pub inline fn Store.link(edit self, source: Handle<T>, target: Handle<T>) fails Refusal {
  claim (fails :freed) == not ((old self).has(source) and (old self).has(target))
  claim if fails { identical(self, old self) }
  claim @has_same_objects(old self)

  if not @has(source) or not @has(target) { fail :freed }
  if @graph.is_saturated(target.slot) { fail :too_many_references }
  @graph.link(source.slot, target.slot)
}

// Removes one link from the source to the target, and returns the number of objects that this
// freed.
pub fn Store.unlink(edit self, source: Handle<T>, target: Handle<T>) -> ignorable Size
    fails Refusal {
  claim (fails :freed) == not ((old self).has(source) and (old self).has(target))
  claim if fails { identical(self, old self) }
  claim if succeeds { @only_freed(result, old self) }

  if not @has(source) or not @has(target) { fail :freed }
  @graph.unlink(edit @arena, source.slot, target.slot) else fail :not_linked
}

// Returns the target of each of an object's links, in no particular order.
pub fn Store.targets(self, source: Handle<T>) -> List<Handle<T>> fails Refusal {
  claim fails == not @has(source)

  if not @has(source) { fail :freed }
  var targets = List<Handle<T>>()
  targets.reserve(links.inline_capacity)
  @graph.each_target(source.slot, (_, slot) => targets.push(@arena.handle(slot)))
  targets
}

// Calls `visit` with every object, in no particular order, and stops if it fails. That includes any
// garbage that hasn't been collected yet.
pub fn Store.each<T: Owned, E>(self, visit: fn(Handle<T>, T) fails E) fails E { @arena.each(visit) }

// Frees every object that can't be reached from a held one. This never runs unless it's called, and
// it only visits what the suspects reach.
pub fn Store.collect(edit self) -> ignorable Collection {
  claim @only_freed(result.freed, old self)

  @graph.collect(edit @arena)
}

// The claims above are written in these terms, which no build includes.

// Whether every handle finds just what it did in `earlier`.
spec fn Store.has_same_objects(self, earlier: Store<T>) -> Bool {
  @size() == earlier.size()
    and every handle: Handle<T> { identical(@get(handle), earlier.get(handle)) }
}

// The same, but for one new object, whose handle was never given out before.
spec fn Store.only_added(self, added: Handle<T>, earlier: Store<T>) -> Bool {
  @size() == earlier.size() + 1
    and not earlier.has(added)
    and not earlier.is_stale(added)
    and every handle: Handle<T> {
      handle == added or identical(@get(handle), earlier.get(handle))
    }
}

// The same, but for this many objects that are gone.
spec fn Store.only_freed(self, freed: Int, earlier: Store<T>) -> Bool {
  @size() == earlier.size() - freed and every handle: Handle<T> {
    not @has(handle) or identical(@get(handle), earlier.get(handle))
  }
}

// Whether a handle's slot has moved on to a later generation. proved.stet needs this.
internal spec fn Store.is_stale(self, handle: Handle<T>) -> Bool { @arena.is_stale(handle) }
