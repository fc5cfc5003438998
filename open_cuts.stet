// Remembers the open cuts: which objects each holds, and which links it took.

import ./arena { Arena, Handle, Slot }
import ./capacities { trim_map }

// The serial is the number of cuts that the store had made before, so it's never used again.
pub type Cut<T> { store_number: u32, serial: Int }

// This lets other packages compare cuts, and use them as keys.
Cut is Equal

// One object of a cut. The cut's hold keeps it in its slot. The source of each link that was taken
// from it is kept as a handle, since that object may be freed and its slot reused.
pub data Selected<T> { slot: Slot, sources: List<Handle<T>> }

pub type Cuts<T> {
  pub readonly store_number: u32,
  made: Int = 0,
  open: Map<Cut<T>, List<Selected<T>>> = Map(),
  holds: Map<Slot, Int> = Map(),  // How many open cuts each object is in, unless that's none.
}
  claim every cut, _ in @open { cut.store_number == @store_number and cut.serial < @made }
  claim every _, selection in @open { has_no_repeats(selection) }
  claim every slot: Slot {
    (@holds.get(slot) else 0) == @open.values().sum(selection => times_selected(selection, slot))
  }

pub fn Cuts.new(store_number: u32) -> Cuts<T> { Cuts { store_number } }

pub fn Cuts.is_foreign(self, cut: Cut<T>) -> Bool { cut.store_number != @store_number }

pub fn Cuts.is_open(self, cut: Cut<T>) -> Bool { @open.has(cut) }

pub fn Cuts.get(self, cut: Cut<T>) -> read List<Selected<T>>? {
  claim if result is some(selection) { selection == @selection(cut) }

  @open.get(cut)
}

pub fn Cuts.holds_on(self, slot: Slot) -> Int {
  claim 0 <= result <= @open.size

  @holds.get(slot) else 0
}

pub fn Cuts.add(edit self, take selection: List<Selected<T>>) -> Cut<T> {
  proved require has_no_repeats(selection)
  claim never panics except [count_cut]
  claim @is_open(result) and @selection(result) == old selection
  claim not (old self).has_made(result) and @only_changed(result, old self)
  claim every slot: Slot {
    @holds_on(slot) == (old self).holds_on(slot) + times_selected(old selection, slot)
  }

  for at, object in selection {
    invariant every slot: Slot {
      (@holds.get(slot) else 0) == (old self).holds_on(slot) + times_selected(selection[..at], slot)
    }

    proof one_more_selected(selection, at)
    @holds.increment(object.slot)
  }

  cut = Cut<T> { store_number: @store_number, serial: @made }
  @made = count_cut(@made)
  @open[cut] = selection
  cut
}

// This only overflows after 2^63 cuts. It's a function so that the claims that a call never panics
// can leave out just this.
pub fn count_cut(made: Int) -> Int { made + 1 }

pub fn Cuts.end(edit self, cut: Cut<T>) -> List<Selected<T>> {
  proved require @is_open(cut)
  claim never panics
  claim result == (old self).selection(cut) and has_no_repeats(result)
  claim @has_ended(cut) and @only_changed(cut, old self)
  claim every slot: Slot {
    @holds_on(slot) == (old self).holds_on(slot) - times_selected(result, slot)
  }

  selection = @open.swap_remove(cut) else panic("the cut isn't open")
  prove every slot: Slot { times_selected(selection, slot) <= (old self).holds_on(slot) }
  for at, object in selection {
    invariant every slot: Slot {
      (@holds.get(slot) else 0) == (old self).holds_on(slot) - times_selected(selection[..at], slot)
    }

    proof one_more_selected(selection, at)
    edit holds = @holds[object.slot]
    holds -= 1
    if holds == 0 { @holds.swap_remove(object.slot) }
  }

  selection
}

// Forgets the links of the sources that have been freed, since those can never be restored.
pub fn Cuts.trim<T: Owned>(edit self, arena: Arena<T>) {
  claim @has_same_cuts(old self)
  claim every cut: Cut<T> {
    has_live_links_of(@selection(cut), (old self).selection(cut), arena)
  }

  for _, edit selection in @open { forget_the_freed(edit selection, arena) }
  trim_map(edit @open)
  trim_map(edit @holds)
}

fn forget_the_freed<T: Owned>(edit selection: [Selected<T>], arena: Arena<T>) {
  claim has_same_objects(selection, old selection)
  claim has_live_links_of(selection, old selection, arena)

  for done, edit object in selection {
    invariant selection.size == old selection.size and selection[done..] == (old selection)[done..]
    invariant has_same_objects(selection[..done], (old selection)[..done])
    invariant has_live_links_of(selection[..done], (old selection)[..done], arena)

    proof one_more_selected(old selection, done)
    if arena.count_live(object.sources) < object.sources.size {
      live = object.sources.filter(source => arena.get(source) is not none)
      object.sources = copy live[..]  // A copy has no unused capacity.
    }

    proof one_more_selected(selection, done)
  }
}

spec fn has_live_links_of<T: Owned>(
  selection: [Selected<T>],
  earlier: [Selected<T>],
  arena: Arena<T>,
) -> Bool {
  every source: Handle<T> {
    every target: Slot {
      links_taken(selection, source, target)
        == if arena.get(source) is none { 0 } else { links_taken(earlier, source, target) }
    }
  }
}

pub spec fn Cuts.selection(self, cut: Cut<T>) -> [Selected<T>] {
  opaque

  claim every slot: Slot { times_selected(result, slot) <= @holds_on(slot) }

  @open.get(cut) else []
}

pub spec fn Cuts.has_made(self, cut: Cut<T>) -> Bool { not @is_foreign(cut) and cut.serial < @made }

pub spec fn Cuts.has_ended(self, cut: Cut<T>) -> Bool { @has_made(cut) and not @is_open(cut) }

// Whether every other cut is as it was in `earlier`.
pub spec fn Cuts.only_changed(self, cut: Cut<T>, earlier: Cuts<T>) -> Bool {
  @store_number == earlier.store_number and @made >= earlier.made and every other: Cut<T> {
    other == cut
      or (@is_open(other) == earlier.is_open(other)
        and @selection(other) == earlier.selection(other))
  }
}

// Whether the same cuts are open as in `earlier`, with the same objects.
pub spec fn Cuts.has_same_cuts(self, earlier: Cuts<T>) -> Bool {
  @store_number == earlier.store_number
    and @made == earlier.made
    and (every slot: Slot { @holds_on(slot) == earlier.holds_on(slot) })
    and every cut: Cut<T> {
      @is_open(cut) == earlier.is_open(cut)
        and has_same_objects(@selection(cut), earlier.selection(cut))
    }
}

spec fn has_same_objects<T>(selection: [Selected<T>], earlier: [Selected<T>]) -> Bool {
  every slot: Slot {
    times_selected(selection, slot) == times_selected(earlier, slot)
  }
}

pub spec fn times_selected<T>(selection: [Selected<T>], slot: Slot) -> Int {
  opaque

  claim 0 <= result <= selection.size

  selection.count(object => object.slot == slot)
}

pub spec fn has_no_repeats<T>(selection: [Selected<T>]) -> Bool {
  every slot: Slot { times_selected(selection, slot) <= 1 }
}

pub spec fn links_taken<T>(selection: [Selected<T>], source: Handle<T>, target: Slot) -> Int {
  opaque

  claim result >= 0
  claim if times_selected(selection, target) == 0 { result == 0 }

  selection.sum(object => if object.slot == target { object.sources.count_of(source) } else { 0 })
}

pub proof fn each_is_selected<T>(selection: [Selected<T>]) {
  claim every object in selection { times_selected(selection, object.slot) > 0 }
}

pub proof fn just_one_selected<T>(object: Selected<T>) {
  claim every slot: Slot { times_selected([object], slot) == Int(slot == object.slot) }
  claim every source: Handle<T> {
    links_taken([object], source, object.slot) == object.sources.count_of(source)
  }
}

pub proof fn one_more_selected<T>(selection: [Selected<T>], at: Int) {
  require 0 <= at < selection.size

  spec (next, done, more) = (selection[at], selection[..at], selection[..at + 1])
  claim every slot: Slot {
    times_selected(more, slot) == times_selected(done, slot) + Int(slot == next.slot)
  }

  claim times_selected(more, next.slot) <= times_selected(selection, next.slot)
  claim every source: Handle<T> {
    every target: Slot {
      links_taken(more, source, target)
        == links_taken(done, source, target)
          + if target == next.slot { next.sources.count_of(source) } else { 0 }
    }
  }

  claim if has_no_repeats(selection) {
    every source: Handle<T> {
      links_taken(selection, source, next.slot) == next.sources.count_of(source)
    }
  }

  rest = selection[at + 1..]
  prove selection == done + [next] + rest
}

pub proof fn order_is_ignored<T>(a: [Selected<T>], b: [Selected<T>]) {
  require is_permutation(a, b)
  claim every slot: Slot { times_selected(a, slot) == times_selected(b, slot) }
  claim every source: Handle<T> {
    every target: Slot {
      links_taken(a, source, target) == links_taken(b, source, target)
    }
  }
}
