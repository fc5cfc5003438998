// What the claims in bucket.stet mean.

part of bucket

pub spec fn Bucket.times(self, slot: Slot) -> Int {
  opaque

  claim result <= @slots.size

  @slots.count_of(slot) - @removed.count_of(slot)
}

// Whether only slots that were in the bag have been removed.
pub spec fn Bucket.is_valid(self) -> Bool {
  every slot: Slot { @times(slot) >= 0 }
}

pub spec fn Bucket.is_blank(self) -> Bool {
  @slots.is_empty() and every slot: Slot { @times(slot) == 0 }
}

spec fn has_removed(slots: [Slot], earlier: [Slot], removed: [Slot]) -> Bool {
  slots.size <= earlier.size and every slot: Slot {
    slots.count_of(slot) == max(earlier.count_of(slot) - removed.count_of(slot), 0)
  }
}
