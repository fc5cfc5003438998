import random

test "a bucket counts right, and has no slots left once it's emptied" {
  kinds = each(1, 3, 400)
  var bucket = Bucket.new(), bag = List<Slot>(), rng = random.new(kinds)

  // It grows, hovers, and then shrinks to nothing.
  for odds_of_adding in [0.9, 0.5, 0.2, 0.0] {
    for _ in 0..300 {
      if rng.chance(odds_of_adding) {
        slot = Slot(rng.below(kinds))
        bag.push(slot)
        bucket.add(slot)
      } else if not bag.is_empty() {
        bucket.remove(bag.swap_remove(rng.below(bag.size)))
      }

      expect bucket.list().sorted() == bag.sorted() and bucket.slots.is_empty() == bag.is_empty()
      expect bucket.removed.size < batch_size
    }
  }
}
