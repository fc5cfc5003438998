// A bag of up to a few thousand slots, which is searched from the start.
//
// A removal is only written down, and a few are then made together, so that the slots are brought
// into the cache once for them all.

part proofs/bucket

import ./arena { Slot }

// This is fixed, so that no call has to make up for more than a few others.
const batch_size = 32

pub type Bucket {
  pub readonly slots: List<Slot> = [],  // This includes those that are waiting to be removed.
  removed: List<Slot> = [],
}

pub fn Bucket.new(capacity: Size = 0) -> Bucket {
  claim result.is_blank()

  var slots = List<Slot>()
  slots.reserve_exact(capacity)
  Bucket { slots }
}

pub inline fn Bucket.add(edit self, slot: Slot) {
  claim @slots.size == old @slots.size + 1
  claim every other: Slot {
    @times(other) == (old self).times(other) + Int(other == slot)
  }

  @slots.push(slot)
}

// A removal that might be the last is never left waiting, so an emptied bucket has no `slots`.
pub fn Bucket.remove(edit self, slot: Slot) {
  claim @slots.size <= old @slots.size
  claim if (old self).is_valid() and (old self).times(slot) > 0 {
    every other: Slot {
      @times(other) == (old self).times(other) - Int(other == slot)
    }
  }

  @removed.push(slot)
  if @removed.size >= min(batch_size, @slots.size) {
    remove_each(edit @slots, @removed)
    @removed.clear()
  }
}

// This keeps its capacity.
pub fn Bucket.clear(edit self) {
  claim @is_blank()

  @slots.clear()
  @removed.clear()
}

// Returns each slot as many times as it's in the bag.
pub fn Bucket.list(self) -> List<Slot> {
  claim result.size <= @slots.size
  claim every slot: Slot { result.count_of(slot) == max(@times(slot), 0) }

  var slots = copy @slots
  remove_each(edit slots, @removed)
  slots
}

fn remove_each(edit slots: List<Slot>, removed: [Slot]) {
  claim has_removed(slots, old slots, removed)

  for done, slot in removed {
    invariant has_removed(slots, old slots, removed[..done])

    if slots.find(slot) is some(at) { slots.swap_remove(at) }
  }
}
