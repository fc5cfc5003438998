// Gives back a container's spare capacity, but for room to grow by one item in 64. With no room
// at all, the first edit after each trim would have to copy a whole drawing.

const items_per_spare = 64

pub fn trim_list<T: Owned>(edit items: List<T>) {
  claim identical(items, old items)

  var trimmed = List<T>()
  trimmed.reserve_exact(items.size + items.size / items_per_spare)
  trimmed.append(items.take())
  items = trimmed
}

pub fn trim_map<K: Key + Copy, V: Owned + Copy>(edit map: Map<K, V>) {
  claim identical(map.entry_list(), (old map).entry_list())

  map.shrink_to_fit()
  map.reserve(map.size / items_per_spare)
}
