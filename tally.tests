import random
import ./runs { spell_out }

fn Tally.sorted(self) -> List<Slot> { spell_out(@runs()).sorted() }

fn Tally.largest_bucket(self) -> Size { @buckets.map(bucket => bucket.slots.size).max() else 0 }

fn tally_of(slots: [Slot], edit vacant: VacantBuckets) -> Tally {
  var tally = Tally.new(edit vacant)
  for slot in slots { tally.add(edit vacant, slot) }
  tally
}

// It grows, hovers, and then shrinks to nothing.
fn grow_and_shrink(kinds: Int, steps: Int, check: fn(Int, Tally, [Slot])) {
  var vacant = VacantBuckets.new(), bag = List<Slot>(), rng = random.new(kinds)
  var tally = Tally.new(edit vacant)
  for odds_of_adding in [0.9, 0.5, 0.2, 0.0] {
    for step in 0..steps {
      if rng.chance(odds_of_adding) {
        slot = Slot(rng.below(kinds))
        bag.push(slot)
        tally.add(edit vacant, slot)
      } else if not bag.is_empty() {
        tally.remove(edit vacant, bag.swap_remove(rng.below(bag.size)))
      }

      expect tally.is_empty() == bag.is_empty()
      check(step, tally, bag)
    }
  }
}

test "a tally counts right, and stays in proportion to its different slots" {
  grow_and_shrink(each(1, 3, 400), 600, (_, tally, bag) => {
    expect tally.sorted() == bag.sorted()
    expect tally.stored + tally.surplus.size <= 5 * Set.of(bag).size + sizes_between_looks
  })
}

test "a tally counts right as its buckets split and merge, and once it's built again" {
  grow_and_shrink(each(500, 5000, 0xffff_ffff), 10 * max_load, (step, tally, bag) => {
    expect tally.buckets.size <= tally.stored / min_load + 1
    if step % 500 == 0 {
      expect tally.sorted() == bag.sorted() and Tally.of(tally.runs()).sorted() == bag.sorted()
    }
  })
}

test "no bucket gets large, however the slots are spaced or repeated" {
  (spacing, repeats) = each((1, 1), (5, 1), (8, 1), (4096, 1), (65_536, 1), (1, 100), (1, 30_000))
  kinds = 30_000 / repeats
  var vacant = VacantBuckets.new()
  tally = tally_of(List.filled_by(30_000, n => Slot(n % kinds * spacing)), edit vacant)
  expect tally.largest_bucket() < 3 * max_load
}

test "buckets that a tally has finished with are used again" {
  slots = List.filled_by(4 * max_load, n => Slot(n))
  var vacant = VacantBuckets.new()
  for is_emptied in [false, true, false] {
    var tally = tally_of(slots, edit vacant)
    expect tally.sorted() == slots and vacant.buckets.pop() is none
    if is_emptied {
      for slot in slots { tally.remove(edit vacant, slot) }
    }

    tally.give_back(edit vacant)
  }

  for _ in 0..4 { expect vacant.buckets.pop() is not none }
}

test "building a tally again forgets the slots that came and went" {
  var vacant = VacantBuckets.new()
  var tally = tally_of(List.filled_by(1000, slot => Slot(slot)), edit vacant)
  for slot in 900..1000 { tally.remove(edit vacant, Slot(slot)) }
  expect tally.stored > 900 and tally.buckets.size == 2
  tally = Tally.of(tally.runs())
  expect tally.stored == 900 and tally.buckets.size == 1
  expect tally.sorted() == List.filled_by(900, slot => Slot(slot))
}
