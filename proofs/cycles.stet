// What the claims in cycles.stet mean.

part of cycles

// The holds and the links, which proofs/model.stet describes.
spec fn Store.model(self) -> Model { @graph.model }

internal spec fn Store.number(self) -> u32 { @arena.store_number }

// The holds that the caller can release, which leaves out those of cuts.
spec fn Store.own_holds(self, slot: Slot) -> Int { @model().holds_on(slot) - @cuts.holds_on(slot) }

internal spec fn Store.is_held(self, handle: Handle<T>) -> Bool {
  @has(handle) and @own_holds(handle.slot) > 0
}

internal spec fn Store.links_between(self, source: Handle<T>, target: Handle<T>) -> Int {
  if @has(source) and @has(target) { @model().links_between(source.slot, target.slot) } else { 0 }
}

spec fn Store.has_same_own_holds(self, earlier: Store<T>) -> Bool {
  every slot: Slot { @own_holds(slot) == earlier.own_holds(slot) }
}

internal spec fn Store.is_open(self, cut: Cut<T>) -> Bool { @cuts.is_open(cut) }

internal spec fn Store.is_spent(self, cut: Cut<T>) -> Bool { @cuts.has_ended(cut) }

internal spec fn Store.is_in_cut(self, object: Handle<T>, cut: Cut<T>) -> Bool {
  @has(object) and times_selected(@cuts.selection(cut), object.slot) > 0
}

// Until a trim, this includes the links from a source that has been freed since.
internal spec fn Store.links_in_cut(
  self,
  cut: Cut<T>,
  source: Handle<T>,
  target: Handle<T>,
) -> Int {
  if @has(target) { links_taken(@cuts.selection(cut), source, target.slot) } else { 0 }
}

// Whether a cut has the objects and the links that it had in `earlier`, but for the links that it
// has forgotten because their source is gone.
internal spec fn Store.has_kept_cut(self, cut: Cut<T>, earlier: Store<T>) -> Bool {
  opaque

  (every object: Handle<T> { @is_in_cut(object, cut) == earlier.is_in_cut(object, cut) })
    and every source: Handle<T> {
      every target: Handle<T> {
        kept = @links_in_cut(cut, source, target)
        kept == earlier.links_in_cut(cut, source, target) or (kept == 0 and not @has(source))
      }
    }
}

spec fn Store.has_kept_open_cuts(self, earlier: Store<T>) -> Bool {
  every cut: Cut<T> {
    if earlier.is_open(cut) and @is_open(cut) { @has_kept_cut(cut, earlier) }
  }
}

// Whether a cut is open, and its links would fit even if restoring it freed nothing.
spec fn Store.has_room_for_links(self, cut: Cut<T>) -> Bool {
  @is_open(cut) and every object in @cuts.selection(cut) {
    @model().references(object.slot) + @arena.number_live(object.sources) - 1 <= 0xffff_ffff
  }
}

// Whether just this cut has ended since `earlier`, and just its holds were given up.
spec fn Store.has_ended(self, cut: Cut<T>, earlier: Store<T>) -> Bool {
  @is_spent(cut)
    and @cuts.only_changed(cut, earlier.cuts)
    and @has_same_own_holds(earlier)
    and @graph.has_let_go(earlier.graph, earlier.cuts.selection(cut))
}

spec fn Store.is_reachable(self, handle: Handle<T>) -> Bool {
  @has(handle) and @model().is_reachable(handle.slot)
}

// Whether each of the objects in `earlier` is still here, if the references that are `left` reach
// it.
spec fn Store.keeps_reachable(self, earlier: Store<T>, left: Model) -> Bool {
  every handle: Handle<T> {
    if earlier.has(handle) and left.is_reachable(handle.slot) { @has(handle) }
  }
}

spec fn Store.has_room_for_reference(self, handle: Handle<T>) -> Bool {
  @has(handle) and @model().references(handle.slot) < 0xffff_ffff
}

spec fn Store.has_used_every_slot(self) -> Bool { @arena.is_full() }

// Whether every handle finds just what it did in `earlier`.
spec fn Store.has_same_objects(self, earlier: Store<T>) -> Bool {
  @size() == earlier.size()
    and every handle: Handle<T> { identical(@get(handle), earlier.get(handle)) }
}

// The same, but for one new object, whose handle was never given out before.
spec fn Store.only_added(self, added: Handle<T>, earlier: Store<T>) -> Bool {
  @size() == earlier.size() + 1
    and not earlier.has(added)
    and not earlier.is_stale(added)
    and every handle: Handle<T> {
      handle == added or identical(@get(handle), earlier.get(handle))
    }
}

// The same, but for this many objects that are gone.
spec fn Store.only_freed(self, freed: Int, earlier: Store<T>) -> Bool {
  @size() == earlier.size() - freed and every handle: Handle<T> {
    not @has(handle) or identical(@get(handle), earlier.get(handle))
  }
}

// Whether a handle's slot has moved on to a later generation.
internal spec fn Store.is_stale(self, handle: Handle<T>) -> Bool { @arena.is_stale(handle) }
