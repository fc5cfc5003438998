import random

test "a tally counts right, and stays in proportion to its different slots" {
  kinds = each(1, 3, 400)
  var tally = Tally.new(), bag = List<Slot>(), rng = random.new(kinds)

  // It grows, hovers, and then shrinks to nothing.
  for odds_of_adding in [0.9, 0.5, 0.2, 0.0] {
    for _ in 0..600 {
      if rng.chance(odds_of_adding) {
        slot = Slot(rng.below(kinds))
        bag.push(slot)
        tally.add(slot)
      } else if not bag.is_empty() {
        tally.remove(bag.swap_remove(rng.below(bag.size)))
      }

      expect tally.list(Set()).sorted() == bag.sorted() and tally.is_empty() == bag.is_empty()

      stored = tally.settled.size + tally.added.size + tally.removed.size
      expect stored <= 5 * Set.of(bag).size + min_additions
    }
  }
}

test "a trim forgets the slots that came and went" {
  var tally = Tally.new()
  for slot in 0..1000 { tally.add(Slot(slot)) }
  for slot in 900..1000 { tally.remove(Slot(slot)) }
  expect not tally.removed.is_empty()
  tally.trim()
  expect tally.settled.size + tally.added.size + tally.removed.size == 900
  expect tally.list(Set()).sorted() == List.filled_by(900, slot => Slot(slot))
}
