// Remembers the open cuts: which objects each holds, and which links it took.

part proofs/open_cuts

import ./arena { Arena, Handle, Slot }
import ./capacities { trim_map }

// The serial is the number of cuts that the store had made before, so it's never used again.
pub type Cut<T> { store_number: u32, serial: Int }

// This lets other packages compare cuts, and use them as keys.
Cut is Equal

// One object of a cut. The cut's hold keeps it in its slot. The source of each link that was taken
// from it is kept as a handle, since that object may be freed and its slot reused.
pub data Selected<T> { slot: Slot, sources: List<Handle<T>> }

pub type Cuts<T> {
  pub readonly store_number: u32,
  made: Int = 0,
  open: Map<Cut<T>, List<Selected<T>>> = Map(),
  holds: Map<Slot, Int> = Map(),  // How many open cuts each object is in, unless that's none.
}
  claim every cut, _ in @open { cut.store_number == @store_number and cut.serial < @made }
  claim every _, selection in @open { has_no_repeats(selection) }
  claim every slot: Slot {
    (@holds.get(slot) else 0) == @open.values().sum(selection => times_selected(selection, slot))
  }

pub fn Cuts.new(store_number: u32) -> Cuts<T> { Cuts { store_number } }

pub fn Cuts.is_foreign(self, cut: Cut<T>) -> Bool { cut.store_number != @store_number }

pub fn Cuts.is_open(self, cut: Cut<T>) -> Bool { @open.has(cut) }

pub fn Cuts.get(self, cut: Cut<T>) -> read List<Selected<T>>? {
  claim if result is some(selection) { selection == @selection(cut) }

  @open.get(cut)
}

pub fn Cuts.holds_on(self, slot: Slot) -> Int {
  claim 0 <= result <= @open.size

  @holds.get(slot) else 0
}

pub fn Cuts.add(edit self, take selection: List<Selected<T>>) -> Cut<T> {
  proved require has_no_repeats(selection)
  claim never panics except [count_cut]
  claim @is_open(result) and @selection(result) == old selection
  claim not (old self).has_made(result) and @only_changed(result, old self)
  claim every slot: Slot {
    @holds_on(slot) == (old self).holds_on(slot) + times_selected(old selection, slot)
  }

  for at, object in selection {
    invariant every slot: Slot {
      (@holds.get(slot) else 0) == (old self).holds_on(slot) + times_selected(selection[..at], slot)
    }

    proof one_more_selected(selection, at)
    @holds.increment(object.slot)
  }

  cut = Cut<T> { store_number: @store_number, serial: @made }
  @made = count_cut(@made)
  @open[cut] = selection
  cut
}

// This only overflows after 2^63 cuts. It's a function so that the claims that a call never panics
// can leave out just this.
pub fn count_cut(made: Int) -> Int { made + 1 }

pub fn Cuts.end(edit self, cut: Cut<T>) -> List<Selected<T>> {
  proved require @is_open(cut)
  claim never panics
  claim result == (old self).selection(cut) and has_no_repeats(result)
  claim @has_ended(cut) and @only_changed(cut, old self)
  claim every slot: Slot {
    @holds_on(slot) == (old self).holds_on(slot) - times_selected(result, slot)
  }

  selection = @open.swap_remove(cut) else panic("the cut isn't open")
  prove every slot: Slot { times_selected(selection, slot) <= (old self).holds_on(slot) }
  for at, object in selection {
    invariant every slot: Slot {
      (@holds.get(slot) else 0) == (old self).holds_on(slot) - times_selected(selection[..at], slot)
    }

    proof one_more_selected(selection, at)
    edit holds = @holds[object.slot]
    holds -= 1
    if holds == 0 { @holds.swap_remove(object.slot) }
  }

  selection
}

// Forgets the links of the sources that have been freed, since those can never be restored.
pub fn Cuts.trim<T: Owned>(edit self, arena: Arena<T>) {
  claim @has_same_cuts(old self)
  claim every cut: Cut<T> {
    has_live_links_of(@selection(cut), (old self).selection(cut), arena)
  }

  for _, edit selection in @open { forget_the_freed(edit selection, arena) }
  trim_map(edit @open)
  trim_map(edit @holds)
}

fn forget_the_freed<T: Owned>(edit selection: [Selected<T>], arena: Arena<T>) {
  claim has_same_objects(selection, old selection)
  claim has_live_links_of(selection, old selection, arena)

  for done, edit object in selection {
    invariant selection.size == old selection.size and selection[done..] == (old selection)[done..]
    invariant has_same_objects(selection[..done], (old selection)[..done])
    invariant has_live_links_of(selection[..done], (old selection)[..done], arena)

    proof one_more_selected(old selection, done)
    if arena.count_live(object.sources) < object.sources.size {
      live = object.sources.filter(source => arena.get(source) is not none)
      object.sources = copy live[..]  // A copy has no unused capacity.
    }

    proof one_more_selected(selection, done)
  }
}
