// The objects that one object points at. A target may be there several times, and there's no order.
//
// Most objects have a few links, which are kept inline and need no allocation. The rest go in a
// hash table, so that taking one member out of a group of a million doesn't mean searching for it.

import ./arena { Slot }

// With five, a Links takes 32 bytes.
const inline_capacity = 5

type InlineSize = u8 where it <= inline_capacity

pub type Links {
  inline_size: InlineSize,
  inline_targets: [Slot; inline_capacity],
  overflow: Box<Map<Slot, u32>>?,  // How many more links there are to each target.
}

pub fn Links.new() -> Links {
  Links { inline_size: 0, inline_targets: [0; inline_capacity], overflow: none }
}

pub fn Links.add(edit self, target: Slot) {
  if @inline_size < inline_capacity {
    @inline_targets[@inline_size] = target
    @inline_size += 1
  } else if edit @overflow is some(overflow) {
    overflow.get_or_insert(target, 0) += 1
  } else {
    @overflow = Box.of(Map<Slot, u32>.of_pairs([(target, 1)]))
  }
}

// Removes one link to the target, or returns false if there's none.
pub fn Links.remove(edit self, target: Slot) -> Bool {
  if @inline_targets[..@inline_size].find(target) is some(at) {
    @inline_size -= 1
    @inline_targets[at] = @inline_targets[@inline_size]
    return true
  }

  edit overflow = @overflow else return false
  edit times = overflow.get(target) else return false
  times -= 1
  if times == 0 { overflow.swap_remove(target) }
  if overflow.is_empty() { @overflow = none }
  true
}

// Calls `visit` once for each link.
pub inline fn Links.each<E>(self, visit: fn(Slot) fails E) fails E {
  for target in @inline_targets[..@inline_size] { visit(target) }

  overflow = @overflow else return
  for target, times in overflow {
    for _ in 0..times { visit(target) }
  }
}
