// Keeps the objects' values in reusable slots, and tells a live handle from a stale or foreign one.

import ./capacities { trim_list }
import ./pile { Pile }

// The highest u32 is never a slot, so the graph can use it to mean "nowhere".
const max_slots = 0xffff_ffff

// A slot that gets this far is retired, because starting again at 0 would revive old handles.
const retired: u32 = 0xffff_ffff

pub type Slot = u32

pub type Handle<T> { internal slot: Slot, generation: u32, store_number: u32 }

// This lets other packages compare handles, and use them as keys.
Handle is Equal

// The generation is the number of values that have been freed from this slot.
type Entry<T: Owned> { generation: u32 = 0, value: T? = none }

fn Entry.is_vacant(self) -> Bool { @value is none and @generation != retired }

pub type Arena<T: Owned> {
  pub readonly store_number: u32,
  entries: List<Entry<T>>,
  vacant: Pile<Slot>,

  // The generation of each slot that has been trimmed off the end, with the lowest slot's last. A
  // slot that comes back carries on from there, or it would revive old handles.
  trimmed: List<u32> = [],

  pub readonly size: Size,
  pub readonly is_recording: Bool = false,
  pub readonly record: Pile<Handle<T>> = Pile.new(),  // What has been freed while recording.
}
  claim @is_recording or @record.items.is_empty()
  claim @size == @entries.count(entry => entry.value is not none)
  claim @entries.size + @trimmed.size <= max_slots
  // A slot is only given out if it's empty, and only once.
  claim every slot in @vacant.items { slot < @entries.size and @entries[slot].value is none }
  claim every j in 0..@vacant.items.size {
    every i in 0..j { @vacant.items[i] != @vacant.items[j] }
  }
  // A retired slot is never used again.
  claim every slot in @vacant.items { @entries[slot].generation != retired }
  claim every entry in @entries { entry.value is none or entry.generation != retired }
  claim every generation in @trimmed { generation != retired }
  // No slot is lost.
  claim every slot, entry in @entries {
    entry.value is not none or entry.generation == retired or @vacant.items.has(slot)
  }

pub fn Arena.new(store_number: u32) -> Arena<T> {
  Arena { store_number, entries: [], vacant: Pile.new(), size: 0 }
}

// Returns none if there's no slot left. A slot that's new is always the next in order.
pub inline fn Arena.insert(edit self, take value: T) -> Handle<T>? {
  claim if result is some(handle) {
    identical(@get(handle), some(old value)) and @only_added(handle.slot, old self)
  } else {
    identical(self, old self) and @is_full()
  }

  slot = @vacant.pop() else {
    if @entries.size >= max_slots { return none }
    @entries.push(Entry { generation: @trimmed.pop() else 0 })
    Slot(@entries.size - 1)
  }

  @entries[slot].value = value
  @size += 1
  @handle(slot)
}

// The handle of the value that's in a slot now.
pub fn Arena.handle(self, slot: Slot) -> Handle<T> {
  Handle { slot, generation: @entries[slot].generation, store_number: @store_number }
}

pub fn Arena.handles(self, slots: [Slot]) -> List<Handle<T>> {
  proved require every slot: Slot { slots.count_of(slot) == 0 or @is_used(slot) }
  claim never panics
  claim every handle: Handle<T> {
    result.count_of(handle) == if @get(handle) is none { 0 } else { slots.count_of(handle.slot) }
  }

  slots.map(slot => @handle(slot))
}

pub fn Arena.count_live(self, handles: [Handle<T>]) -> Size {
  claim result == @number_live(handles) <= handles.size

  handles.count(handle => @get(handle) is not none)
}

// Leaves out the handles that find nothing.
pub fn Arena.live_slots(self, handles: [Handle<T>]) -> List<Slot> {
  claim never panics
  claim every slot: Slot {
    result.count_of(slot) == if @is_used(slot) { handles.count_of(@handle(slot)) } else { 0 }
  }

  var slots = List<Slot>()
  for handle in handles {
    if @get(handle) is not none { slots.push(handle.slot) }
  }

  slots
}

pub fn Arena.is_foreign(self, handle: Handle<T>) -> Bool { handle.store_number != @store_number }

pub fn Arena.get(self, handle: Handle<T>) -> edit T? {
  if @is_foreign(handle) { return none }
  edit entry = try @entries.get(handle.slot)
  if entry.generation != handle.generation { return none }
  try entry.value
}

pub fn Arena.each<T: Owned, E>(self, visit: fn(Handle<T>, T) fails E) fails E {
  for slot, entry in @entries {
    if entry.value is some(value) { visit(@handle(Slot(slot)), value) }
  }
}

// Drops a slot's value, and makes its handle stale.
pub fn Arena.free(edit self, slot: Slot) {
  require @entries[slot].value is not none
  claim @only_freed(old self) and @size == old @size - 1
  claim every other in 0..@slot_count() {
    @is_used(other) == (other != slot and (old self).is_used(other))
  }

  if @is_recording { @record.push(@handle(slot)) }
  edit entry = @entries[slot]
  entry.value = none
  entry.generation += 1
  if entry.generation != retired { @vacant.push(slot) }
  @size -= 1
}

pub fn Arena.set_recording(edit self, is_on: Bool) {
  @is_recording = is_on
  if not is_on { @record = Pile.new() }
}

pub fn Arena.take_record(edit self) -> List<Handle<T>> { @record.take() }

// Drops the vacant slots at the end, and returns how many slots are left.
pub fn Arena.trim(edit self) -> Size {
  claim terminates
  claim never panics
  claim result == @slot_count() and @only_trimmed(old self)
  claim @entries.last() is not some(last) or not last.is_vacant()

  while @entries.last() is some(last) and last.is_vacant() {
    invariant @entries.size + @trimmed.size == old @entries.size + old @trimmed.size
    invariant has_trimmed(@entries, @trimmed, old @entries, old @trimmed)
    invariant @size == @entries.count(entry => entry.value is not none)
    decreases @entries.size

    @trimmed.push(last.generation)
    _ = @entries.pop()
  }

  // The lowest slots are given out first, so that new objects don't get in the next trim's way.
  @vacant = Pile.new()
  for slot, entry in reverse @entries {
    invariant every other in @vacant.items {
      slot <= other < @entries.size and @entries[other].is_vacant()
    }

    invariant every other in slot..@entries.size {
      if @entries[other].is_vacant() { @vacant.items.has(Slot(other)) }
    }

    invariant every j in 0..@vacant.items.size {
      every i in 0..j { @vacant.items[i] != @vacant.items[j] }
    }

    if entry.is_vacant() { @vacant.push(Slot(slot)) }
  }

  trim_list(edit @entries)
  trim_list(edit @trimmed)
  @entries.size
}

pub spec fn are_below(slots: [Slot], end: Int) -> Bool {
  every slot in slots { slot < end }
}

pub spec fn Arena.slot_count(self) -> Int { @entries.size }

pub spec fn Arena.number_live(self, handles: [Handle<T>]) -> Int {
  handles.count(handle => @get(handle) is not none)
}

// Whether all 2^32 - 1 slots are in use or retired.
pub spec fn Arena.is_full(self) -> Bool {
  @entries.size >= 0xffff_ffff
    and every entry in @entries { entry.value is not none or entry.generation == retired }
}

pub spec fn Arena.is_used(self, slot: Int) -> Bool {
  0 <= slot < @entries.size and @entries[slot].value is not none
}

// Whether the only change since `earlier` is that a value was put in this slot, which was empty or
// is the next in order.
pub spec fn Arena.only_added(self, slot: Int, earlier: Arena<T>) -> Bool {
  @is_used(slot)
    and not earlier.is_used(slot)
    and slot <= earlier.entries.size
    and @entries.size == max(earlier.entries.size, slot + 1)
    and @size == earlier.size + 1
    and (every other: Slot { @generation(other) == earlier.generation(other) })
    and every other, was in earlier.entries {
      other == slot or identical(@entries[other].value, was.value)
    }
}

// Whether the only change since `earlier` is that some vacant slots were dropped from the end.
pub spec fn Arena.only_trimmed(self, earlier: Arena<T>) -> Bool {
  @store_number == earlier.store_number
    and @size == earlier.size
    and @is_recording == earlier.is_recording
    and @record.items == earlier.record.items
    and has_trimmed(@entries, @trimmed, earlier.entries, earlier.trimmed)
}

spec fn has_trimmed<T: Owned>(
  entries: [Entry<T>],
  trimmed: [u32],
  earlier: [Entry<T>],
  earlier_trimmed: [u32],
) -> Bool {
  entries.size <= earlier.size
    and (every slot, was in earlier {
      if slot < entries.size { identical(entries[slot], was) } else { was.is_vacant() }
    })
    and every slot: Slot {
      generation_of(entries, trimmed, slot) == generation_of(earlier, earlier_trimmed, slot)
    }
}

// Whether the record, if it's on, has gained just the handles that were freed since `earlier`.
pub spec fn Arena.has_recorded(self, earlier: Arena<T>) -> Bool {
  @is_recording == earlier.is_recording and every handle: Handle<T> {
    was_freed = earlier.get(handle) is not none and @get(handle) is none
    @record.items.count_of(handle)
      == earlier.record.items.count_of(handle) + Int(@is_recording and was_freed)
  }
}

// Whether the only change since `earlier` is that some values were freed, and recorded.
pub spec fn Arena.only_freed(self, earlier: Arena<T>) -> Bool {
  @store_number == earlier.store_number
    and @has_recorded(earlier)
    and @entries.size == earlier.entries.size
    and @trimmed == earlier.trimmed
    and every slot, was in earlier.entries {
      identical(@entries[slot], was)
        or (@entries[slot].value is none and @entries[slot].generation > was.generation)
    }
}

// The generation of any slot, even one that has been trimmed or hasn't been used yet.
spec fn Arena.generation(self, slot: Slot) -> Int { generation_of(@entries, @trimmed, slot) }

spec fn generation_of<T: Owned>(entries: [Entry<T>], trimmed: [u32], slot: Slot) -> Int {
  if slot < entries.size { return entries[slot].generation }
  trimmed.get(entries.size + trimmed.size - 1 - slot) else 0
}

// Whether a handle's slot has moved on to a later generation.
pub spec fn Arena.is_stale(self, handle: Handle<T>) -> Bool {
  handle.generation < @generation(handle.slot)
}

// Whether time has only run forward since `earlier`: no slot is back at an old generation, and a
// slot that has lost its value has moved on to a new one.
pub spec fn Arena.follows(self, earlier: Arena<T>) -> Bool {
  every slot: Slot {
    @generation(slot) > earlier.generation(slot)
      or (@generation(slot) == earlier.generation(slot)
        and (not earlier.is_used(slot) or @is_used(slot)))
  }
}
