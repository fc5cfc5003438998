// Trial deletion, which frees the cycles that counting alone would leak.
//
// The survey goes first, and leaves on trial all of the garbage and perhaps some survivors. Those
// are then told apart on their real counts.

part of graph

// What a collection did. `examined` is the suspects and the objects that it followed links into.
pub data Collection { examined: Size, freed: Size }

// Frees each object that no held object can reach, here and in the arena.
pub fn Graph.collect<T: Owned>(edit self, edit arena: Arena<T>) -> Collection {
  proved require @is_sound() and @matches(arena)
  claim @is_sound() and @matches(arena) and @model.is_rest_of(old @model) and @suspect_count() == 0
  claim every slot: Slot {
    (@model.references(slot) > 0) == (old @model).is_reachable(slot)
  }

  claim result.examined == (old @model).number_examined(old @suspects.members)
  claim arena.only_freed(old arena) and result.freed == old arena.size - arena.size

  if @suspects.size == 0 { return Collection { examined: 0, freed: 0 } }
  examined = @survey_suspects()
  if @on_trial.is_empty() { return Collection { examined, freed: 0 } }

  if @subtract_internal_references() < @on_trial.size { @restore_survivors() }
  Collection { examined, freed: @free_garbage(edit arena) }
}

// Afterward, each count has only the references that don't come from an object on trial. Returns
// how many objects are left with none. Those are all on trial, since the others are known to be
// alive.
fn Graph.subtract_internal_references(edit self) -> Size {
  var unreferenced: Size = 0
  for slot in @on_trial {
    links = @nodes[slot].links
    links.each(@overflow, (_, target) => {
      @nodes[target].count -= 1
      unreferenced += Int(@nodes[target].count == 0)
    })
  }

  unreferenced
}

// An object that still has a reference is alive. This takes it and all that it reaches off trial,
// and gives back the references that were subtracted for their links.
fn Graph.restore_survivors(edit self) {
  mark_suspects(@on_trial, edit @marks)
  for slot in @on_trial {
    if @nodes[slot].count == 0 or not @marks[slot].acquit() { continue }
    @pending.push(slot)
    while @pending.pop() is some(survivor) {
      links = @nodes[survivor].links
      links.each(@overflow, (_, target) => {
        @nodes[target].count += 1
        if @marks[target].acquit() { @pending.push(target) }
      })
    }
  }

  keep_suspects(edit @on_trial, edit @marks)
}

// The garbage's links were subtracted and never given back, so the counts are already right.
fn Graph.free_garbage<T: Owned>(edit self, edit arena: Arena<T>) -> Size {
  claim arena.only_freed(old arena) and result == old arena.size - arena.size

  // In a loop of their own, the cache misses on the values overlap.
  for done, slot in @on_trial {
    invariant arena.only_freed(old arena) and done == old arena.size - arena.size

    arena.free(slot)
  }

  for slot in @on_trial { @nodes[slot].links.clear(edit @overflow, slot) }
  freed = @on_trial.size
  @on_trial.clear()
  freed
}
