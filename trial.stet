// Trial deletion, which frees the cycles that counting alone would leak.
//
// It needs no colors and no queue of its own. Whatever the suspects reach becomes a suspect too,
// those that turn out to be alive are cleared, and the ones that are left are garbage.

part of graph

// What a collection did. `examined` is the suspects and the objects that it followed links into.
pub data Collection { examined: Size, freed: Size }

// Calls `free` for each object that no held object can reach.
pub fn Graph.collect(edit self, free: fn(Slot)) -> Collection {
  tested claim if (old self).is_sound() { @is_sound() }
  tested claim if (old self).is_sound() { @slots_in_use() == (old self).reachable() }

  @suspects.drain(edit @marks, slot => @on_trial.push(slot))
  for slot in @on_trial { @marks[slot].suspect() }
  @subtract_internal_references()
  @restore_survivors()
  collection = Collection { examined: @on_trial.size, freed: @free_garbage(free) }
  @on_trial.clear()
  collection
}

// Afterward, each suspect's count has only the references that don't come from a suspect.
//
// A held object is alive, and so is all that it reaches, so its links are neither followed nor
// subtracted. That's what keeps a link back to the page from costing a walk of the whole drawing.
fn Graph.subtract_internal_references(edit self) {
  var next = 0
  while @on_trial.get(next) is some(slot) {
    next += 1
    if @nodes[slot].holds > 0 {
      @marks[slot].acquit()
      continue
    }

    links = @nodes[slot].links
    links.each(@overflow, target => {
      @nodes[target].count -= 1
      if @nodes[target].holds == 0 and not @marks[target].is_suspect() {
        @marks[target].suspect()
        @on_trial.push(target)
      }
    })
  }
}

// A suspect that still has a reference is alive. This clears it and the suspects that it reaches,
// and gives back the references that were subtracted for their links.
fn Graph.restore_survivors(edit self) {
  for slot in @on_trial {
    if not @marks[slot].is_suspect() or @nodes[slot].count == 0 { continue }
    @marks[slot].acquit()
    @pending.push(slot)
    while @pending.pop() is some(survivor) {
      links = @nodes[survivor].links
      links.each(@overflow, target => {
        @nodes[target].count += 1
        if @marks[target].acquit() { @pending.push(target) }
      })
    }
  }
}

// The garbage's links were subtracted and never given back, so the counts are already right.
fn Graph.free_garbage(edit self, free: fn(Slot)) -> Size {
  var freed: Size = 0
  for slot in @on_trial {
    if not @marks[slot].acquit() { continue }
    @nodes[slot].links.clear(edit @overflow)
    free(slot)
    freed += 1
  }

  freed
}
