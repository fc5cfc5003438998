// Checks the store at full size, and prints how long each job takes.

import cycles { Collection, Store }
import random
import ./support/checks { check, million }
import ./support/drawing { Drawing, Object }
import ./support/timing { compare_small_and_large, timed }

// Returns the first object, which is the only one that's held.
fn insert_chain(edit store: Store<Int>, length: Size, has_back_links: Bool) -> Object {
  first = store.insert(0)
  var last = first
  for n in 1..length {
    next = store.insert_under(last, n)
    if has_back_links { store.link(next, last) }
    last = next
  }

  first
}

fn long_chains(length: Size) {
  var store = Store<Int>.new(1)
  one_way = insert_chain(edit store, length, false)
  timed("Free a chain of {length} by counting", length, () => {
    check(store.release(one_way) == length, "the whole chain is freed")
  })

  two_way = insert_chain(edit store, length, true)
  anchor = store.insert(0)
  store.link(anchor, two_way)
  store.release(two_way)
  timed("Examine a two-way chain of {length}", length, () => {
    check(store.collect() == Collection { examined: length, freed: 0 }, "the chain survives")
  })

  store.release(anchor)
  timed("Collect that chain", length, () => {
    check(store.collect().freed == length and store.size() == 0, "the whole chain is freed")
  })
}

// The suspect is so far from the anchor that the survey leaves the whole chain to the trial.
fn restore_long_chain(length: Size) {
  var store = Store<Int>.new(1)
  anchor = store.insert(0)
  var last = anchor
  for n in 0..length {
    next = store.insert_under(last, n)
    store.link(next, last)
    last = next
  }

  store.hold(last)
  store.release(last)
  timed("Subtract and restore a two-way chain of {length}", length, () => {
    check(store.collect() == Collection { examined: length, freed: 0 }, "the chain survives")
  })

  check(store.count(last) == 1 and store.count(anchor) == 2, "the counts are given back")
}

// Every group is on one page, and points back at it.
fn replace_groups(objects: Size) {
  var drawing = Drawing.new(), rng = random.new(1)
  page = drawing.page
  var groups = List.filled_by(objects / 4, _ => drawing.insert_connected_group(page))
  rounds = 250_000
  timed("Discard, collect and redraw a group of 4 among {objects}", rounds, () => {
    for _ in 0..rounds {
      at = rng.below(groups.size)
      drawing.store.unlink(page, groups[at])
      collection = drawing.store.collect()
      check(collection == Collection { examined: 4, freed: 4 }, "only the group is examined")
      groups[at] = drawing.insert_connected_group(page)
    }
  })

  drawing.store.release(page)
  timed("Collect that whole drawing", objects, () => {
    check(drawing.store.collect().freed == objects + 1, "everything is freed")
  })
}

fn draw_groups(objects: Size) -> Drawing {
  var drawing = Drawing.new()
  for _ in 0..objects / 4 { _ = drawing.insert_connected_group(drawing.page) }
  drawing
}

// Each group takes the last one's slots, so it's in the cache however large the drawing is.
fn draw_and_collect_a_group(edit drawing: Drawing) {
  group = drawing.insert_connected_group(drawing.page)
  drawing.store.unlink(drawing.page, group)
  check(drawing.store.collect().freed == 4, "the group is freed")
}

// Returns the count that a full trace finds for each object, which is 0 if it isn't reached.
fn traced_counts(targets: [List<Int>], held: [Int]) -> List<Int> {
  var counts = List.filled(targets.size, 0), references = copy held
  while references.pop() is some(object) {
    counts[object] += 1
    if counts[object] == 1 { references.extend(targets[object]) }
  }

  counts
}

fn random_tangle(objects: Size) {
  var store = Store<Int>.new(1), rng = random.new(2)
  handles = List.filled_by(objects, n => store.insert(n))

  // Links between neighbors make many small cycles, and the others join them up.
  targets = List.filled_by(objects, source => List.filled_by(rng.below(5), _ => {
    if rng.chance(0.7) {
      (source + rng.between(-2, 2)).floor_mod(objects)
    } else {
      rng.below(objects)
    }
  }))

  for source, handle in handles {
    for target in targets[source] { store.link(handle, handles[target]) }
  }

  held = List.filled_by(100, _ => rng.below(objects))
  for object in held { store.hold(handles[object]) }
  for handle in handles { store.release(handle) }
  timed("Collect a random tangle of {objects}", objects, () => {
    check(store.collect().freed > objects / 100, "there's plenty of cyclic garbage")
  })

  check(store.size() > objects / 10, "there are plenty of survivors")
  for object, count in traced_counts(targets, held) {
    expected = if count > 0 { some(count) } else { none }
    check(store.count(handles[object]) == expected, "each count is what a full trace finds")
  }
}

fn main() {
  long_chains(5 * million)
  restore_long_chain(5 * million)
  replace_groups(1000)
  replace_groups(million)
  compare_small_and_large("Small groups", draw_groups, draw_and_collect_a_group)
  random_tangle(million)
}
