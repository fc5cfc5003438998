type Count = Int where 0 <= it <= 1 << 40

test "the room to grow is small, and is no more than growing or an earlier trim has left" (
  size: Count,
  shift: u8,
) {
  count = size >> (shift % 40)
  capacity = capacity_for(count, few_items)
  expect count <= capacity <= count + count / items_per_extra
  expect capacity_for(capacity, few_items) == capacity
    and capacity <= capacity_for(count + 1, few_items)
  for bits in 0..=40 {
    if count <= 1 << bits { expect capacity <= 1 << bits }
  }
}

test "trimmed maps keep their entries, in order" (lists: List<List<(u8, Int)>>) {
  maps = lists.map(pairs => Map.of_pairs(pairs))
  var together = copy maps
  trim_maps(edit together)
  expect together.size == maps.size
  for at, map in maps {
    var alone = copy map
    trim_map(edit alone)
    expect alone.entry_list() == map.entry_list() and together[at].entry_list() == map.entry_list()
  }
}
