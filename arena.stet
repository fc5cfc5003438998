// Keeps the objects' values in reusable slots, and tells a live handle from a stale or foreign one.

part proofs/arena

import ./capacities { trim_list }
import ./pile { Pile }

// The highest u32 is never a slot, so the graph can use it to mean "nowhere".
const max_slots = 0xffff_ffff

// A slot that gets this far is retired, because starting again at 0 would revive old handles.
const retired: u32 = 0xffff_ffff

pub type Slot = u32

pub type Handle<T> { internal slot: Slot, generation: u32, store_number: u32 }

// This lets other packages compare handles, and use them as keys.
Handle is Equal

// The generation is the number of values that have been freed from this slot.
type Entry<T: Owned> { generation: u32 = 0, value: T? = none }

fn Entry.is_vacant(self) -> Bool { @value is none and @generation != retired }

pub type Arena<T: Owned> {
  pub readonly store_number: u32,
  entries: List<Entry<T>>,
  vacant: Pile<Slot>,

  // The generation of each slot that has been trimmed off the end, with the lowest slot's last. A
  // slot that comes back carries on from there, or it would revive old handles.
  trimmed: List<u32> = [],

  pub readonly size: Size,
  pub readonly is_recording: Bool = false,
  pub readonly record: Pile<Handle<T>> = Pile.new(),  // What has been freed while recording.
}
  claim @is_recording or @record.items.is_empty()
  claim @size == @entries.count(entry => entry.value is not none)
  claim @entries.size + @trimmed.size <= max_slots
  // A slot is only given out if it's empty, and only once.
  claim every slot in @vacant.items { slot < @entries.size and @entries[slot].value is none }
  claim every j in 0..@vacant.items.size {
    every i in 0..j { @vacant.items[i] != @vacant.items[j] }
  }
  // A retired slot is never used again.
  claim every slot in @vacant.items { @entries[slot].generation != retired }
  claim every entry in @entries { entry.value is none or entry.generation != retired }
  claim every generation in @trimmed { generation != retired }
  // No slot is lost.
  claim every slot, entry in @entries {
    entry.value is not none or entry.generation == retired or @vacant.items.has(slot)
  }

pub fn Arena.new(store_number: u32) -> Arena<T> {
  Arena { store_number, entries: [], vacant: Pile.new(), size: 0 }
}

// Returns none if there's no slot left. A slot that's new is always the next in order.
pub inline fn Arena.insert(edit self, take value: T) -> Handle<T>? {
  claim if result is some(handle) {
    identical(@get(handle), some(old value)) and @only_added(handle.slot, old self)
  } else {
    identical(self, old self) and @is_full()
  }

  slot = @vacant.pop() else {
    if @entries.size >= max_slots { return none }
    @entries.push(Entry { generation: @trimmed.pop() else 0 })
    Slot(@entries.size - 1)
  }

  @entries[slot].value = value
  @size += 1
  @handle(slot)
}

// The handle of the value that's in a slot now.
pub fn Arena.handle(self, slot: Slot) -> Handle<T> {
  Handle { slot, generation: @entries[slot].generation, store_number: @store_number }
}

pub fn Arena.handles(self, slots: [Slot]) -> List<Handle<T>> {
  proved require every slot: Slot { slots.count_of(slot) == 0 or @is_used(slot) }
  claim never panics
  claim every handle: Handle<T> {
    result.count_of(handle) == if @get(handle) is none { 0 } else { slots.count_of(handle.slot) }
  }

  slots.map(slot => @handle(slot))
}

pub fn Arena.count_live(self, handles: [Handle<T>]) -> Size {
  claim result == @number_live(handles) <= handles.size

  handles.count(handle => @get(handle) is not none)
}

// Leaves out the handles that find nothing.
pub fn Arena.live_slots(self, handles: [Handle<T>]) -> List<Slot> {
  claim never panics
  claim every slot: Slot {
    result.count_of(slot) == if @is_used(slot) { handles.count_of(@handle(slot)) } else { 0 }
  }

  var slots = List<Slot>()
  for handle in handles {
    if @get(handle) is not none { slots.push(handle.slot) }
  }

  slots
}

pub fn Arena.is_foreign(self, handle: Handle<T>) -> Bool { handle.store_number != @store_number }

pub fn Arena.get(self, handle: Handle<T>) -> edit T? {
  if @is_foreign(handle) { return none }
  edit entry = try @entries.get(handle.slot)
  if entry.generation != handle.generation { return none }
  try entry.value
}

pub fn Arena.each<T: Owned, E>(self, visit: fn(Handle<T>, T) fails E) fails E {
  for slot, entry in @entries {
    if entry.value is some(value) { visit(@handle(Slot(slot)), value) }
  }
}

// Drops a slot's value, and makes its handle stale.
pub fn Arena.free(edit self, slot: Slot) {
  require @entries[slot].value is not none
  claim @only_freed(old self) and @size == old @size - 1
  claim every other in 0..@slot_count() {
    @is_used(other) == (other != slot and (old self).is_used(other))
  }

  if @is_recording { @record.push(@handle(slot)) }
  edit entry = @entries[slot]
  entry.value = none
  entry.generation += 1
  if entry.generation != retired { @vacant.push(slot) }
  @size -= 1
}

pub fn Arena.set_recording(edit self, is_on: Bool) {
  @is_recording = is_on
  if not is_on { @record = Pile.new() }
}

pub fn Arena.take_record(edit self) -> List<Handle<T>> { @record.take() }

// Drops the vacant slots at the end, and returns how many slots are left.
pub fn Arena.trim(edit self) -> Size {
  claim terminates
  claim never panics
  claim result == @slot_count() and @only_trimmed(old self)
  claim @entries.last() is not some(last) or not last.is_vacant()

  while @entries.last() is some(last) and last.is_vacant() {
    invariant @entries.size + @trimmed.size == old @entries.size + old @trimmed.size
    invariant has_trimmed(@entries, @trimmed, old @entries, old @trimmed)
    invariant @size == @entries.count(entry => entry.value is not none)
    decreases @entries.size

    @trimmed.push(last.generation)
    _ = @entries.pop()
  }

  // The lowest slots are given out first, so that new objects don't get in the next trim's way.
  @vacant = Pile.new()
  for slot, entry in reverse @entries {
    invariant every other in @vacant.items {
      slot <= other < @entries.size and @entries[other].is_vacant()
    }

    invariant every other in slot..@entries.size {
      if @entries[other].is_vacant() { @vacant.items.has(Slot(other)) }
    }

    invariant every j in 0..@vacant.items.size {
      every i in 0..j { @vacant.items[i] != @vacant.items[j] }
    }

    if entry.is_vacant() { @vacant.push(Slot(slot)) }
  }

  trim_list(edit @entries)
  trim_list(edit @trimmed)
  @entries.size
}
