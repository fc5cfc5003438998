// Keeps the objects' values in reusable slots, and tells a live handle from a stale one.

// The highest u32 is never a slot, so the graph can use it to mean "nowhere".
const max_slots = 0xffff_ffff

// A slot that gets this far is retired, because starting again at 0 would revive old handles.
const retired: u32 = 0xffff_ffff

pub type Slot = u32

pub type Handle<T> { internal slot: Slot, generation: u32 }

// This lets other packages compare handles, and use them as keys.
Handle is Equal

// The generation is the number of values that have been freed from this slot.
type Entry<T: Owned> { generation: u32 = 0, value: T? = none }

pub type Arena<T: Owned> { entries: List<Entry<T>>, vacant: List<Slot>, pub readonly size: Size }

pub fn Arena.new() -> Arena<T> { Arena { entries: [], vacant: [], size: 0 } }

// Returns none if there's no slot left. A slot that's new is always the next in order.
pub inline fn Arena.insert(edit self, take value: T) -> Handle<T>? {
  slot = @vacant.pop() else {
    if @entries.size >= max_slots { return none }
    @entries.push(Entry {})
    Slot(@entries.size - 1)
  }

  @entries[slot].value = value
  @size += 1
  @handle(slot)
}

// The handle of the value that's in a slot now.
pub fn Arena.handle(self, slot: Slot) -> Handle<T> {
  Handle { slot, generation: @entries[slot].generation }
}

pub fn Arena.get(self, handle: Handle<T>) -> edit T? {
  edit entry = try @entries.get(handle.slot)
  if entry.generation != handle.generation { return none }
  try entry.value
}

pub fn Arena.each<T: Owned, E>(self, visit: fn(Handle<T>, T) fails E) fails E {
  for slot, entry in @entries {
    if entry.value is some(value) { visit(@handle(Slot(slot)), value) }
  }
}

// Drops a slot's value, and makes its handle stale.
pub fn Arena.free(edit self, slot: Slot) {
  require @entries[slot].value is not none

  edit entry = @entries[slot]
  entry.value = none
  entry.generation += 1
  if entry.generation != retired { @vacant.push(slot) }
  @size -= 1
}

// Whether a handle's slot has moved on to a later generation.
pub spec fn Arena.is_stale(self, handle: Handle<T>) -> Bool {
  handle.slot < @entries.size and handle.generation < @entries[handle.slot].generation
}

// Whether time has only run forward since `earlier`: no slot is back at an old generation, and a
// slot that has lost its value has moved on to a new one.
pub spec fn Arena.follows(self, earlier: Arena<T>) -> Bool {
  @entries.size >= earlier.entries.size and every slot, was in earlier.entries {
    @entries[slot].generation > was.generation
      or (@entries[slot].generation == was.generation
        and (was.value is none or @entries[slot].value is not none))
  }
}
