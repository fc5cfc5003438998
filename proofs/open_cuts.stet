// What the claims in open_cuts.stet mean, and the lemmas that their proofs use.

part of open_cuts

spec fn has_live_links_of<T: Owned>(
  selection: [Selected<T>],
  earlier: [Selected<T>],
  arena: Arena<T>,
) -> Bool {
  every source: Handle<T> {
    every target: Slot {
      links_taken(selection, source, target)
        == if arena.get(source) is none { 0 } else { links_taken(earlier, source, target) }
    }
  }
}

pub spec fn Cuts.selection(self, cut: Cut<T>) -> [Selected<T>] {
  opaque

  claim every slot: Slot { times_selected(result, slot) <= @holds_on(slot) }

  @open.get(cut) else []
}

pub spec fn Cuts.has_made(self, cut: Cut<T>) -> Bool { not @is_foreign(cut) and cut.serial < @made }

pub spec fn Cuts.has_ended(self, cut: Cut<T>) -> Bool { @has_made(cut) and not @is_open(cut) }

// Whether every other cut is as it was in `earlier`.
pub spec fn Cuts.only_changed(self, cut: Cut<T>, earlier: Cuts<T>) -> Bool {
  @store_number == earlier.store_number and @made >= earlier.made and every other: Cut<T> {
    other == cut
      or (@is_open(other) == earlier.is_open(other)
        and @selection(other) == earlier.selection(other))
  }
}

// Whether the same cuts are open as in `earlier`, with the same objects.
pub spec fn Cuts.has_same_cuts(self, earlier: Cuts<T>) -> Bool {
  @store_number == earlier.store_number
    and @made == earlier.made
    and (every slot: Slot { @holds_on(slot) == earlier.holds_on(slot) })
    and every cut: Cut<T> {
      @is_open(cut) == earlier.is_open(cut)
        and has_same_objects(@selection(cut), earlier.selection(cut))
    }
}

spec fn has_same_objects<T>(selection: [Selected<T>], earlier: [Selected<T>]) -> Bool {
  every slot: Slot {
    times_selected(selection, slot) == times_selected(earlier, slot)
  }
}

pub spec fn times_selected<T>(selection: [Selected<T>], slot: Slot) -> Int {
  opaque

  claim 0 <= result <= selection.size

  selection.count(object => object.slot == slot)
}

pub spec fn has_no_repeats<T>(selection: [Selected<T>]) -> Bool {
  every slot: Slot { times_selected(selection, slot) <= 1 }
}

pub spec fn links_taken<T>(selection: [Selected<T>], source: Handle<T>, target: Slot) -> Int {
  opaque

  claim result >= 0
  claim if times_selected(selection, target) == 0 { result == 0 }

  selection.sum(object => if object.slot == target { object.sources.count_of(source) } else { 0 })
}

pub proof fn each_is_selected<T>(selection: [Selected<T>]) {
  claim every object in selection { times_selected(selection, object.slot) > 0 }
}

pub proof fn just_one_selected<T>(object: Selected<T>) {
  claim every slot: Slot { times_selected([object], slot) == Int(slot == object.slot) }
  claim every source: Handle<T> {
    links_taken([object], source, object.slot) == object.sources.count_of(source)
  }
}

pub proof fn one_more_selected<T>(selection: [Selected<T>], at: Int) {
  require 0 <= at < selection.size

  spec (next, done, more) = (selection[at], selection[..at], selection[..at + 1])
  claim every slot: Slot {
    times_selected(more, slot) == times_selected(done, slot) + Int(slot == next.slot)
  }

  claim times_selected(more, next.slot) <= times_selected(selection, next.slot)
  claim every source: Handle<T> {
    every target: Slot {
      links_taken(more, source, target)
        == links_taken(done, source, target)
          + if target == next.slot { next.sources.count_of(source) } else { 0 }
    }
  }

  claim if has_no_repeats(selection) {
    every source: Handle<T> {
      links_taken(selection, source, next.slot) == next.sources.count_of(source)
    }
  }

  rest = selection[at + 1..]
  prove selection == done + [next] + rest
}

pub proof fn order_is_ignored<T>(a: [Selected<T>], b: [Selected<T>]) {
  require is_permutation(a, b)
  claim every slot: Slot { times_selected(a, slot) == times_selected(b, slot) }
  claim every source: Handle<T> {
    every target: Slot {
      links_taken(a, source, target) == links_taken(b, source, target)
    }
  }
}
