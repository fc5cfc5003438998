// What the claims in referrers.stet mean, and the lemmas that their proofs use.

part of referrers

pub spec fn Referrers.slot_count(self) -> Int { @incoming.size }

pub spec fn Referrers.is_valid(self) -> Bool {
  opaque

  every target: Slot {
    if @tallies.get(target) is some(tally) { tally.is_valid() }
  }
}

pub spec fn Referrers.links_between(self, source: Slot, target: Slot) -> Int {
  opaque

  @sources(target).count_of(source) + (@tallies.get(target)?.times(source) else 0)
}

spec fn Referrers.sources(self, target: Slot) -> [Slot] { sources_of(@incoming, @overflow, target) }

spec fn sources_of(incoming: [Links], overflow: Overflow, target: Slot) -> [Slot] {
  opaque

  if target < incoming.size { incoming[target].peers(overflow) } else { [] }
}

spec fn are_kept_in(incoming: [Links], overflow: Overflow) -> Bool {
  every target, links in incoming { links.object == target and links.is_kept_in(overflow) }
}

spec fn Referrers.has_same_links(self, was: Referrers) -> Bool {
  @is_valid() and @slot_count() == was.slot_count() and every source: Slot {
    every target: Slot {
      @links_between(source, target) == was.links_between(source, target)
    }
  }
}

pub spec fn Referrers.has_changed_by(
  self,
  was: Referrers,
  change: Int,
  source: Slot,
  target: Slot,
) -> Bool {
  @is_valid() and @slot_count() == was.slot_count() and every from: Slot {
    every to: Slot {
      @links_between(from, to)
        == was.links_between(from, to) + if from == source and to == target { change } else { 0 }
    }
  }
}

// An edit to one object's incoming links leaves the others alone.
proof fn others_are_kept(
  incoming: [Links],
  overflow: Overflow,
  earlier: [Links],
  earlier_overflow: Overflow,
  target: Slot,
) {
  require are_kept_in(earlier, earlier_overflow), target < incoming.size == earlier.size
  require incoming[target].is_edit_of(earlier[target], overflow, earlier_overflow)
  require every other in 0..incoming.size {
    other == target or identical(incoming[other], earlier[other])
  }

  claim are_kept_in(incoming, overflow)
  claim sources_of(incoming, overflow, target) == incoming[target].peers(overflow)
  claim sources_of(earlier, earlier_overflow, target) == earlier[target].peers(earlier_overflow)
  claim every other: Slot {
    other == target
      or sources_of(incoming, overflow, other) == sources_of(earlier, earlier_overflow, other)
  }
}
