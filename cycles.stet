// A store of reference-counted objects that may point at each other in cycles, as the boxes,
// connectors and groups of a diagram do.
//
// The terms that a file's claims use are defined in the file of the same name in proofs/, which no
// build includes.

pub module

part proofs/cycles

import ./arena { Arena, Slot }
import ./graph { Graph, no_suspects_mean_no_garbage, suspects_are_counted }
import ./links
import ./open_cuts {
  Cuts, count_cut, each_is_selected, links_taken, order_is_ignored, times_selected,
}
import ./proofs/model { Model, every_slot, the_rest_has_all_reachable }

// Names an object, but doesn't keep it alive. It belongs to the number of the store that gave it
// out, and is foreign to a store with any other.
pub type Handle<T> = arena.Handle<T>

// Names a cut, for restoring or discarding it. Like a handle, it belongs to its store's number.
pub type Cut<T> = open_cuts.Cut<T>

// What a collection did: how many objects it `examined`, and how many it `freed`.
pub type Collection = graph.Collection

// What a restore did: how many links it `restored`, and how many objects it `freed`.
pub type Restoration = graph.Restoration

// Why a call was refused. A refused call changes nothing. `wrong_store` comes before any other
// refusal, at either end of a link.
pub type Refusal =
  | freed
  | not_held
  | not_linked
  | spent
  | too_many_objects
  | too_many_references
  | wrong_store

Refusal is Shown {
  fn text(self) -> Text {
    match self {
      :freed => "the object has been freed"
      :not_held => "the object has no hold to release"
      :not_linked => "there is no link from the source to the target"
      :spent => "the cut has already been restored or discarded"
      :too_many_objects => "the store has used all of its 2^32 - 1 slots"
      :too_many_references => "the object already has 2^32 - 1 references"
      :wrong_store => "the handle belongs to another store"
    }
  }
}

// The arena has each object's value, and the graph has its counts and links, under the same slot
// number.
pub type Store<T: Owned> { arena: Arena<T>, graph: Graph, cuts: Cuts<T> }
  // Each count equals the references held, and the objects that are there are just those with one.
  claim @graph.is_sound() and @graph.matches(@arena)
  // Each open cut has its holds, so its objects are there.
  claim every slot: Slot { @cuts.holds_on(slot) <= @graph.model.holds_on(slot) }
  claim @cuts.store_number == @arena.store_number
  claim every pub method except [get, cut, restore, discard, trim] { identical(@cuts, old @cuts) }
  claim every pub method except [get] { @has_kept_open_cuts(old self) }
  claim every pub method except [get] { @number() == (old self).number() }
  claim every pub method except [get] { @arena.follows(old @arena) }
  claim every pub method except [get, collect, cut, restore] {
    @graph.has_noted_suspects(old @graph)
  }
  claim every pub method except [get, record_freed, take_freed] { @arena.has_recorded(old @arena) }

// Give each drawing that's opened a fresh number. A copy of a store keeps its number.
pub fn Store.new(number: u32) -> Store<T> {
  claim result.number() == number and not result.arena.is_recording
  claim result.size() == 0 and result.model() == Model {} and result.suspect_count() == 0

  Store { arena: Arena.new(number), graph: Graph.new(), cuts: Cuts.new(number) }
}

// The number of objects that haven't been freed.
pub fn Store.size(self) -> Size { @arena.size }

// The number of objects that have lost a reference since the last collection, and are still there.
// While it's 0, there's no garbage.
pub fn Store.suspect_count(self) -> Size {
  claim result == every_slot().count(slot => @graph.is_suspect(slot))
  claim if result == 0 {
    every handle: Handle<T> { @has(handle) == @is_reachable(handle) }
  }

  proof suspects_are_counted(@graph)
  proof if @graph.suspect_count() == 0 { no_suspects_mean_no_garbage(@graph) }
  @graph.suspect_count()
}

// Adds an object, with one hold that the caller has to release.
pub fn Store.insert(edit self, take value: T) -> Handle<T> fails Refusal {
  claim terminates
  claim never panics
  claim if succeeds {
    identical(@get(result), some(old value)) and @only_added(result, old self)
  }

  claim if succeeds {
    @model() == (old self).model().with_hold(result.slot) and @count(result) == 1
  }

  claim if fails { identical(self, old self) }
  claim if (old self).has_used_every_slot() { fails :too_many_objects } else { succeeds }

  handle = @arena.insert(value) else fail :too_many_objects
  @graph.add(handle.slot)
  @graph.hold(handle.slot)
  handle
}

// Adds an object whose only reference is a link from its owner. That's the same as inserting,
// linking and releasing it, but it doesn't leave a suspect for the next collection to examine.
pub inline fn Store.insert_under(edit self, owner: Handle<T>, take value: T) -> Handle<T>
    fails Refusal {
  claim terminates
  claim never panics
  claim (fails :wrong_store) == (old self).is_foreign(owner)
  claim ((fails :wrong_store) or (fails :freed)) == not (old self).has(owner)
  claim if succeeds {
    identical(@get(result), some(old value)) and @only_added(result, old self)
  }

  claim if succeeds {
    @model() == (old self).model().with_link(owner.slot, result.slot) and @count(result) == 1
  }

  claim if fails { identical(self, old self) }
  claim if (old self).has(owner) {
    if (old self).has_used_every_slot() { fails :too_many_objects } else { succeeds }
  }

  if @is_foreign(owner) { fail :wrong_store }
  if not @has(owner) { fail :freed }
  handle = @arena.insert(value) else fail :too_many_objects
  @graph.add(handle.slot)
  @graph.link(owner.slot, handle.slot)
  handle
}

// Returns the object's value, which can be changed in place, or none if it's freed or foreign.
pub fn Store.get(self, handle: Handle<T>) -> edit T? { @arena.get(handle) }

pub fn Store.has(self, handle: Handle<T>) -> Bool { @arena.get(handle) is not none }

internal fn Store.is_foreign(self, handle: Handle<T>) -> Bool { @arena.is_foreign(handle) }

// The number of holds on an object plus the links to it, or none if it's freed or foreign.
pub fn Store.count(self, handle: Handle<T>) -> Size? {
  claim terminates
  claim never panics
  claim (result is not none) == @has(handle)
  claim if result is some(count) { count == @model().references(handle.slot) and count > 0 }

  if @has(handle) { @graph.count(handle.slot) } else { none }
}

// Adds a reference from outside the store, such as a selection's or an undo step's.
pub fn Store.hold(edit self, handle: Handle<T>) fails Refusal {
  claim terminates
  claim never panics
  claim (fails :wrong_store) == (old self).is_foreign(handle)
  claim ((fails :wrong_store) or (fails :freed)) == not (old self).has(handle)
  claim if fails { identical(self, old self) }
  claim succeeds == (old self).has_room_for_reference(handle)
  claim succeeds or (fails :wrong_store) or (fails :freed) or (fails :too_many_references)
  claim if succeeds { @model() == (old self).model().with_hold(handle.slot) }
  claim @has_same_objects(old self)

  if @is_foreign(handle) { fail :wrong_store }
  if not @has(handle) { fail :freed }
  if @graph.is_saturated(handle.slot) { fail :too_many_references }
  @graph.hold(handle.slot)
}

// Gives up one hold, though never a cut's, and returns the number of objects that this freed.
pub fn Store.release(edit self, handle: Handle<T>) -> ignorable Size fails Refusal {
  claim terminates
  claim never panics except [links.count_link]
  spec left = (old self).model().without_hold(handle.slot)
  claim (fails :wrong_store) == (old self).is_foreign(handle)
  claim ((fails :wrong_store) or (fails :freed)) == not (old self).has(handle)
  claim succeeds == (old self).is_held(handle)
  claim succeeds or (fails :wrong_store) or (fails :freed) or (fails :not_held)
  claim if fails { identical(self, old self) }
  claim if succeeds { @only_freed(result, old self) and @model().is_rest_of(left) }
  claim if succeeds {
    @keeps_reachable(old self, left) and @model().keeps_cycles(left)
  }

  if @is_foreign(handle) { fail :wrong_store }
  if not @has(handle) { fail :freed }
  if @graph.holds(handle.slot) == @cuts.holds_on(handle.slot) { fail :not_held }
  freed = @graph.release(edit @arena, handle.slot)
  proof the_rest_has_all_reachable(@model(), left)
  freed
}

// Makes the source point at the target. An object may point at itself, and at the same target
// several times. Each link is one reference.
pub inline fn Store.link(edit self, source: Handle<T>, target: Handle<T>) fails Refusal {
  claim terminates
  claim never panics
  claim (fails :wrong_store) == ((old self).is_foreign(source) or (old self).is_foreign(target))
  claim ((fails :wrong_store) or (fails :freed))
    == not ((old self).has(source) and (old self).has(target))
  claim if fails { identical(self, old self) }
  claim succeeds == ((old self).has(source) and (old self).has_room_for_reference(target))
  claim succeeds or (fails :wrong_store) or (fails :freed) or (fails :too_many_references)
  claim if succeeds {
    @model() == (old self).model().with_link(source.slot, target.slot)
  }

  claim @has_same_objects(old self)

  if @is_foreign(source) or @is_foreign(target) { fail :wrong_store }
  if not @has(source) or not @has(target) { fail :freed }
  if @graph.is_saturated(target.slot) { fail :too_many_references }
  @graph.link(source.slot, target.slot)
}

// Removes one link from the source to the target, and returns the number of objects that this
// freed.
pub fn Store.unlink(edit self, source: Handle<T>, target: Handle<T>) -> ignorable Size
    fails Refusal {
  claim terminates
  claim never panics except [links.count_link]
  spec left = (old self).model().without_link(source.slot, target.slot)
  claim (fails :wrong_store) == ((old self).is_foreign(source) or (old self).is_foreign(target))
  claim ((fails :wrong_store) or (fails :freed))
    == not ((old self).has(source) and (old self).has(target))
  claim succeeds == ((old self).links_between(source, target) > 0)
  claim succeeds or (fails :wrong_store) or (fails :freed) or (fails :not_linked)
  claim if fails { identical(self, old self) }
  claim if succeeds { @only_freed(result, old self) and @model().is_rest_of(left) }
  claim if succeeds {
    @keeps_reachable(old self, left) and @model().keeps_cycles(left)
  }

  if @is_foreign(source) or @is_foreign(target) { fail :wrong_store }
  if not @has(source) or not @has(target) { fail :freed }
  freed = @graph.unlink(edit @arena, source.slot, target.slot) else fail :not_linked
  proof the_rest_has_all_reachable(@model(), left)
  freed
}

// Returns the target of each of an object's links, in no particular order.
pub fn Store.targets(self, source: Handle<T>) -> List<Handle<T>> fails Refusal {
  claim terminates
  claim never panics
  claim (fails :wrong_store) == @is_foreign(source)
  claim ((fails :wrong_store) or (fails :freed)) == not @has(source)
  claim fails == not @has(source)

  // No link dangles, and none is left out.
  claim if succeeds {
    every target: Handle<T> { result.count_of(target) == @links_between(source, target) }
  }

  if @is_foreign(source) { fail :wrong_store }
  if not @has(source) { fail :freed }
  var targets = List<Handle<T>>()
  targets.reserve(links.inline_capacity)
  spec slots = @graph.targets(source.slot)
  @graph.each_target(source.slot, (_done, slot) => {
    invariant 0 <= _done <= slots.size and every target: Handle<T> {
      targets.count_of(target)
        == if @has(target) { slots[.._done].count_of(target.slot) } else { 0 }
    }

    prove _done < slots.size and slots[.._done + 1] == slots[.._done] + [slot]
    prove slots.count_of(slot) > 0
    prove @has(@arena.handle(slot))
    targets.push(@arena.handle(slot))
  })

  targets
}

// Returns the source of each link to an object, in no particular order. That includes its links to
// itself, and those from garbage that hasn't been collected yet.
pub fn Store.referrers(self, target: Handle<T>) -> List<Handle<T>> fails Refusal {
  claim terminates
  claim never panics except [links.count_link]
  claim (fails :wrong_store) == @is_foreign(target)
  claim ((fails :wrong_store) or (fails :freed)) == not @has(target)
  claim fails == not @has(target)
  claim if succeeds {
    every source: Handle<T> { result.count_of(source) == @links_between(source, target) }
  }

  if @is_foreign(target) { fail :wrong_store }
  if not @has(target) { fail :freed }
  @arena.handles(@graph.referrers.list(target.slot))
}

// Calls `visit` with every object, in no particular order, and stops if it fails. That includes any
// garbage that hasn't been collected yet.
pub fn Store.each<T: Owned, E>(self, visit: fn(Handle<T>, T) fails E) fails E { @arena.each(visit) }

// Frees every object that can't be reached from a held one. This never runs unless it's called, and
// it only visits what the suspects reach.
pub fn Store.collect(edit self) -> ignorable Collection {
  claim terminates
  claim never panics except [links.count_link]

  // The survivors are exactly those that a full trace would find, with their holds and links.
  claim every handle: Handle<T> { @has(handle) == (old self).is_reachable(handle) }
  claim @only_freed(result.freed, old self) and @model().is_rest_of((old self).model())
  claim @suspect_count() == 0
  claim result.examined == (old self).model().number_examined((old self).graph.suspect_slots())

  @graph.collect(edit @arena)
}

// Removes and remembers every link into the selection from outside it. The cut has one hold on each
// selected object until it's restored or discarded, so this frees nothing.
pub fn Store.cut(edit self, selection: [Handle<T>]) -> Cut<T> fails Refusal {
  claim terminates
  claim never panics except [links.count_link, count_cut]
  spec are_all_there = every handle in selection { (old self).has(handle) }
  claim (fails :wrong_store) == any handle in selection { (old self).is_foreign(handle) }
  claim ((fails :wrong_store) or (fails :freed)) == not are_all_there
  claim succeeds == (are_all_there and (old self).model().has_room_to_cut(slots_of(selection)))
  claim succeeds or (fails :wrong_store) or (fails :freed) or (fails :too_many_references)
  claim if fails { identical(self, old self) }
  claim @has_same_objects(old self) and @has_same_own_holds(old self)
  claim if succeeds {
    @is_open(result) and not (old @cuts).has_made(result) and @cuts.only_changed(result, old @cuts)
  }

  claim if succeeds {
    every object: Handle<T> { @is_in_cut(object, result) == selection.has(object) }
  }

  // The cut has just the links from outside, and the store has the rest.
  claim if succeeds {
    every source: Handle<T> {
      every target: Handle<T> {
        had = (old self).links_between(source, target)
        taken = if selection.has(target) and not selection.has(source) { had } else { 0 }
        @links_in_cut(result, source, target) == taken
          and @links_between(source, target) == had - taken
      }
    }
  }

  claim if succeeds {
    every slot: Slot {
      has_lost_link = (old self).model().has_link_in(slots_of(selection), slot)
      @graph.is_suspect(slot) == ((old @graph).is_suspect(slot) or has_lost_link)
    }
  }

  if selection.any(handle => @is_foreign(handle)) { fail :wrong_store }
  if selection.any(handle => not @has(handle)) { fail :freed }
  slots = slots_of(selection)
  prove every handle: Handle<T> {
    selection.has(handle) == (@has(handle) and slots.has(handle.slot))
  }

  taken = @graph.cut(@arena, slots) else fail :too_many_references
  @cuts.add(taken)
}

fn slots_of<T>(handles: [Handle<T>]) -> Set<Slot> {
  claim every slot: Slot {
    result.has(slot) == any handle in handles { handle.slot == slot }
  }

  Set.of(handles.map(handle => handle.slot))
}

// Ends a cut by putting back its links, but for those whose source has been freed, and then giving
// up its holds. If that's refused, the cut stays open.
pub fn Store.restore(edit self, cut: Cut<T>) -> ignorable Restoration fails Refusal {
  claim terminates
  claim never panics except [
    links.count_link,
    graph.count_restorable,
    graph.out_of_room,
    graph.Rehearsal.drop_link_to,
  ]
  claim (fails :wrong_store) == (old @cuts).is_foreign(cut)
  claim ((fails :wrong_store) or (fails :spent)) == not (old self).is_open(cut)
  claim if (old self).has_room_for_links(cut) { succeeds }
  claim succeeds or (fails :wrong_store) or (fails :spent) or (fails :too_many_references)
  claim if fails { identical(self, old self) }
  claim if succeeds {
    @has_ended(cut, old self) and @only_freed(result.freed, old self)
  }

  claim if succeeds {
    result.restored == graph.number_restorable(old @arena, (old @cuts).selection(cut))
  }

  claim if succeeds {
    every source: Handle<T> {
      every target: Handle<T> {
        if @has(source) {
          @links_between(source, target)
            == (old self).links_between(source, target)
              + (old self).links_in_cut(cut, source, target)
        }
      }
    }
  }

  if @cuts.is_foreign(cut) { fail :wrong_store }
  kept = @cuts.get(cut) else fail :spent
  proof each_is_selected(kept)
  prove every object in kept { @model().is_held(object.slot) }
  doomed = @graph.plan_restore(@arena, kept) else fail :too_many_references
  var selection = @cuts.end(cut)

  // `doomed` is empty unless a count only has room once the restore has freed some objects, and so
  // dropped their links. Those go first, in the order that they're freed, or it could overflow.
  if not doomed.is_empty() {
    selection.sort_by_int(object => doomed.position(object.slot) else doomed.size)
  }

  proof order_is_ignored(selection, (old @cuts).selection(cut))
  @graph.restore(edit @arena, selection)
}

// Ends a cut by forgetting its links and giving up its holds. Returns the number of objects that
// this freed.
pub fn Store.discard(edit self, cut: Cut<T>) -> ignorable Size fails Refusal {
  claim terminates
  claim never panics except [links.count_link]
  claim (fails :wrong_store) == (old @cuts).is_foreign(cut)
  claim succeeds == (old self).is_open(cut)
  claim succeeds or (fails :wrong_store) or (fails :spent)
  claim if fails { identical(self, old self) }
  claim if succeeds { @has_ended(cut, old self) and @only_freed(result, old self) }
  claim every source: Handle<T> {
    every target: Handle<T> {
      if @has(source) {
        @links_between(source, target) == (old self).links_between(source, target)
      }
    }
  }

  if @cuts.is_foreign(cut) { fail :wrong_store }
  if not @cuts.is_open(cut) { fail :spent }
  selection = @cuts.end(cut)
  @graph.discard(edit @arena, selection)
}

// Turns the record of freed objects on or off. It starts off, and turning it off empties it.
pub fn Store.record_freed(edit self, is_on: Bool) {
  claim never panics
  claim @arena.is_recording == is_on
    and @arena.record.items == if is_on { old @arena.record.items } else { [] }
  claim @has_same_objects(old self) and @model() == (old self).model()

  @arena.set_recording(is_on)
}

// Empties the record, and returns the handle of each object that was in it, in no particular order.
pub fn Store.take_freed(edit self) -> List<Handle<T>> {
  claim never panics
  claim result == old @arena.record.items and @arena.record.items.is_empty()
  claim @arena.is_recording == old @arena.is_recording
  claim @has_same_objects(old self) and @model() == (old self).model()

  @arena.take_record()
}

// Gives back the memory that freed objects have left, but for the slots below the last one that's
// in use. This never runs unless it's called, and it neither frees nor collects.
pub fn Store.trim(edit self) {
  claim terminates
  claim never panics
  claim @has_same_objects(old self) and @model() == (old self).model()
  claim @suspect_count() == (old self).suspect_count()
    and @arena.record.items == old @arena.record.items
  claim @cuts.has_same_cuts(old @cuts)

  // An open cut is left with just the links that restoring it would put back.
  claim every cut: Cut<T> {
    every source: Handle<T> {
      every target: Handle<T> {
        @links_in_cut(cut, source, target)
          == if @has(source) { (old self).links_in_cut(cut, source, target) } else { 0 }
      }
    }
  }

  @graph.trim(@arena.trim())
  @cuts.trim(@arena)
}
