// What the claims in arena.stet mean.

part of arena

pub spec fn are_below(slots: [Slot], end: Int) -> Bool {
  every slot in slots { slot < end }
}

pub spec fn Arena.slot_count(self) -> Int { @entries.size }

pub spec fn Arena.number_live(self, handles: [Handle<T>]) -> Int {
  handles.count(handle => @get(handle) is not none)
}

// Whether all 2^32 - 1 slots are in use or retired.
pub spec fn Arena.is_full(self) -> Bool {
  @entries.size >= 0xffff_ffff
    and every entry in @entries { entry.value is not none or entry.generation == retired }
}

pub spec fn Arena.is_used(self, slot: Int) -> Bool {
  0 <= slot < @entries.size and @entries[slot].value is not none
}

// Whether the only change since `earlier` is that a value was put in this slot, which was empty or
// is the next in order.
pub spec fn Arena.only_added(self, slot: Int, earlier: Arena<T>) -> Bool {
  @is_used(slot)
    and not earlier.is_used(slot)
    and slot <= earlier.entries.size
    and @entries.size == max(earlier.entries.size, slot + 1)
    and @size == earlier.size + 1
    and (every other: Slot { @generation(other) == earlier.generation(other) })
    and every other, was in earlier.entries {
      other == slot or identical(@entries[other].value, was.value)
    }
}

// Whether the only change since `earlier` is that some vacant slots were dropped from the end.
pub spec fn Arena.only_trimmed(self, earlier: Arena<T>) -> Bool {
  @store_number == earlier.store_number
    and @size == earlier.size
    and @is_recording == earlier.is_recording
    and @record.items == earlier.record.items
    and has_trimmed(@entries, @trimmed, earlier.entries, earlier.trimmed)
}

spec fn has_trimmed<T: Owned>(
  entries: [Entry<T>],
  trimmed: [u32],
  earlier: [Entry<T>],
  earlier_trimmed: [u32],
) -> Bool {
  entries.size <= earlier.size
    and (every slot, was in earlier {
      if slot < entries.size { identical(entries[slot], was) } else { was.is_vacant() }
    })
    and every slot: Slot {
      generation_of(entries, trimmed, slot) == generation_of(earlier, earlier_trimmed, slot)
    }
}

// Whether the record, if it's on, has gained just the handles that were freed since `earlier`.
pub spec fn Arena.has_recorded(self, earlier: Arena<T>) -> Bool {
  @is_recording == earlier.is_recording and every handle: Handle<T> {
    was_freed = earlier.get(handle) is not none and @get(handle) is none
    @record.items.count_of(handle)
      == earlier.record.items.count_of(handle) + Int(@is_recording and was_freed)
  }
}

// Whether the only change since `earlier` is that some values were freed, and recorded.
pub spec fn Arena.only_freed(self, earlier: Arena<T>) -> Bool {
  @store_number == earlier.store_number
    and @has_recorded(earlier)
    and @entries.size == earlier.entries.size
    and @trimmed == earlier.trimmed
    and every slot, was in earlier.entries {
      identical(@entries[slot], was)
        or (@entries[slot].value is none and @entries[slot].generation > was.generation)
    }
}

// The generation of any slot, even one that has been trimmed or hasn't been used yet.
spec fn Arena.generation(self, slot: Slot) -> Int { generation_of(@entries, @trimmed, slot) }

spec fn generation_of<T: Owned>(entries: [Entry<T>], trimmed: [u32], slot: Slot) -> Int {
  if slot < entries.size { return entries[slot].generation }
  trimmed.get(entries.size + trimmed.size - 1 - slot) else 0
}

// Whether a handle's slot has moved on to a later generation.
pub spec fn Arena.is_stale(self, handle: Handle<T>) -> Bool {
  handle.generation < @generation(handle.slot)
}

// Whether time has only run forward since `earlier`: no slot is back at an old generation, and a
// slot that has lost its value has moved on to a new one.
pub spec fn Arena.follows(self, earlier: Arena<T>) -> Bool {
  every slot: Slot {
    @generation(slot) > earlier.generation(slot)
      or (@generation(slot) == earlier.generation(slot)
        and (not earlier.is_used(slot) or @is_used(slot)))
  }
}
