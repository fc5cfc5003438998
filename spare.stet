// Gives back a container's spare capacity, but for room to grow by a sixteenth. With no room at
// all, the first edit after each trim would have to copy a whole drawing.

const items_per_spare = 16

pub fn trim_list<T: Owned>(edit items: List<T>) {
  claim identical(items, old items)

  var trimmed = List<T>()
  trimmed.reserve_exact(items.size + items.size / items_per_spare)
  trimmed.append(items.take())
  items = trimmed
}
