// What the claims in capacities.stet mean.

part of capacities

// Whether these are a map's keys and values, in its order.
spec fn has_pairs<K: Key + Copy, V: Owned + Copy>(map: Map<K, V>, pairs: [(K, V)]) -> Bool {
  pairs.size == map.size
    and every at, entry in map.entry_list() { identical(pairs[at], (entry.key, entry.value)) }
}
