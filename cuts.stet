// Remembers the open cuts: which objects each holds, and which links it took.

import ./arena { Handle, Slot }

// The serial is the number of cuts that the store had made before, so it's never used again.
pub type Cut<T> { store_number: u32, serial: Int }

// This lets other packages compare cuts, and use them as keys.
Cut is Equal

// One object of a cut. The cut's hold keeps it in its slot. The source of each link that was taken
// from it is kept as a handle, since that object may be freed and its slot reused.
pub data Selected<T> { slot: Slot, sources: List<Handle<T>> }

pub type Cuts<T> {
  pub readonly store_number: u32,
  made: Int = 0,
  open: Map<Cut<T>, List<Selected<T>>> = Map(),
  holds: Map<Slot, Int> = Map(),  // How many open cuts each object is in, unless that's none.
}
  claim every cut, _ in @open { cut.store_number == @store_number and cut.serial < @made }
  claim every _, selection in @open { has_no_repeats(selection) }
  claim every slot: Slot {
    (@holds.get(slot) else 0) == @open.values().sum(selection => times_selected(selection, slot))
  }

pub fn Cuts.new(store_number: u32) -> Cuts<T> { Cuts { store_number } }

pub fn Cuts.is_foreign(self, cut: Cut<T>) -> Bool { cut.store_number != @store_number }

pub fn Cuts.is_open(self, cut: Cut<T>) -> Bool { @open.has(cut) }

pub fn Cuts.get(self, cut: Cut<T>) -> read List<Selected<T>>? { @open.get(cut) }

pub fn Cuts.holds_on(self, slot: Slot) -> Int {
  claim result >= 0

  @holds.get(slot) else 0
}

pub fn Cuts.add(edit self, take selection: List<Selected<T>>) -> Cut<T> {
  proved require has_no_repeats(selection)
  claim never panics except [count_cut]
  claim @is_open(result) and @selection(result) == old selection
  claim not (old self).has_made(result) and @only_changed(result, old self)
  claim every slot: Slot {
    @holds_on(slot) == (old self).holds_on(slot) + times_selected(old selection, slot)
  }

  for object in selection { @holds.increment(object.slot) }
  cut = Cut<T> { store_number: @store_number, serial: @made }
  @made = count_cut(@made)
  @open[cut] = selection
  cut
}

// This only overflows after 2^63 cuts. It's a function so that the claims that a call never panics
// can leave out just this.
pub fn count_cut(made: Int) -> Int { made + 1 }

pub fn Cuts.end(edit self, cut: Cut<T>) -> List<Selected<T>> {
  proved require @is_open(cut)
  claim never panics
  claim result == (old self).selection(cut) and has_no_repeats(result)
  claim @has_ended(cut) and @only_changed(cut, old self)
  claim every slot: Slot {
    @holds_on(slot) == (old self).holds_on(slot) - times_selected(result, slot)
  }

  selection = @open.swap_remove(cut) else panic("the cut isn't open")
  for object in selection {
    edit holds = @holds[object.slot]
    holds -= 1
    if holds == 0 { @holds.swap_remove(object.slot) }
  }

  selection
}

pub spec fn Cuts.selection(self, cut: Cut<T>) -> [Selected<T>] { @open.get(cut) else [] }

pub spec fn Cuts.has_made(self, cut: Cut<T>) -> Bool { not @is_foreign(cut) and cut.serial < @made }

pub spec fn Cuts.has_ended(self, cut: Cut<T>) -> Bool { @has_made(cut) and not @is_open(cut) }

// Whether every other cut is as it was in `earlier`.
pub spec fn Cuts.only_changed(self, cut: Cut<T>, earlier: Cuts<T>) -> Bool {
  @store_number == earlier.store_number and @made >= earlier.made and every other: Cut<T> {
    other == cut or identical(@open.get(other), earlier.open.get(other))
  }
}

pub spec fn times_selected<T>(selection: [Selected<T>], slot: Slot) -> Int {
  opaque

  claim 0 <= result <= selection.size

  selection.count(object => object.slot == slot)
}

pub spec fn has_no_repeats<T>(selection: [Selected<T>]) -> Bool {
  every slot: Slot { times_selected(selection, slot) <= 1 }
}

pub spec fn links_taken<T>(selection: [Selected<T>], source: Handle<T>, target: Slot) -> Int {
  opaque

  claim result >= 0
  claim if times_selected(selection, target) == 0 { result == 0 }

  selection.sum(object => if object.slot == target { object.sources.count_of(source) } else { 0 })
}
