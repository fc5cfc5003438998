// Gives back a container's unused capacity, but for a little room to grow. With no room at all, the
// first edit after each trim would have to copy a whole drawing.

part proofs/capacities

import ./shelf { Shelf }

// The most room to grow is one item in this many.
const items_per_extra = 512

// Below this many items, the room that a trim adds comes to less than a megabyte.
const few_items = 16_384

// Below this many, copying them all is too quick to be worth any room.
const very_few_items = 64

// Returns the capacity to leave a container with. `total` counts its items and those of any others
// that are trimmed with it.
pub fn capacity_for(size: Size, total: Size) -> Int {
  claim never panics

  // Rounding up leaves no room if the size is round already, so a small total gets one more item.
  // In a large one, that item could double a hash table or take the allocator's next size.
  gets_one_more = very_few_items <= total < few_items
  wanted = if gets_one_more { size + 1 } else { size }

  // Rounding to a power of two can't go past a larger one, or past what an earlier trim left.
  step = 1 << (size / (2 * items_per_extra)).bit_width()
  wanted.round_up(step)
}

pub fn trim_list<T: Owned>(edit items: List<T>) {
  claim identical(items, old items)

  var trimmed = List<T>()
  trimmed.reserve_exact(capacity_for(items.size, items.size))
  trimmed.append(items.take())
  items = trimmed
}

// This builds it again, since `shrink_to_fit` leaves no room, and may keep too large a hash table.
pub fn trim_map<K: Key + Copy, V: Owned + Copy>(edit map: Map<K, V>) {
  claim identical(map.entry_list(), (old map).entry_list())

  size = map.size
  map = map_of(replace(edit map, Map()).into_list(), total: size)
}

// Trims a list and all of its maps, which are built again together. shelf.stet says why.
pub fn trim_maps<K: Key + Copy + Owned, V: Owned + Copy>(edit maps: List<Map<K, V>>) {
  claim never panics
  claim maps.size == old maps.size
    and every at, map in maps { identical(map.entry_list(), (old maps)[at].entry_list()) }

  var shelf = Shelf<(K, V)>.new()
  for done, map in maps {
    invariant shelf.lists.size == done
      and every at in 0..done { has_pairs(maps[at], shelf.lists[at]) }

    shelf.put(map.map((key, value) => (key, value)))
  }

  for edit map in maps { map = Map() }
  trim_list(edit maps)
  for at, edit map in maps { map = map_of(shelf.get(at), total: shelf.item_count()) }
}

fn map_of<K: Key + Copy, V: Owned + Copy>(take pairs: List<(K, V)>, total: Size) -> Map<K, V> {
  claim if (old pairs).all_distinct(pair => pair.0) { has_pairs(result, old pairs) }

  var map = Map<K, V>()
  map.reserve(capacity_for(pairs.size, total))
  for (key, value) in take pairs { map[key] = value }

  map
}
