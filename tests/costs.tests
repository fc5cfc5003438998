// Checks that no small collection pays for the size of the drawing, whatever its shape.
//
// What makes one stall is rebuilding or copying something large, and that takes an allocation,
// which a test can count exactly. test/stalls.stet times the real thing.

import cycles { Collection, Handle, Store }
import random
import sim

const object_count = 50_000

// This is a third of what a list of the objects' slots would take.
const most_bytes = 64_000

type Order = as_drawn | backward | shuffled

data Shape {
  style_count: Size,
  styles_per_box: Size,
  group_size: Size,
  order: Order,
  is_trimmed: Bool,
  is_recording: Bool,
  redraws: Bool,
}

fn Shape.draw(edit rng: random.Rng) -> Shape {
  Shape {
    style_count: 1 << rng.below(10),
    styles_per_box: rng.below(7),
    group_size: rng.between(1, 8),
    order: Order.all[rng.below(Order.all.size)],
    is_trimmed: rng.chance(0.5),
    is_recording: rng.chance(0.5),
    redraws: rng.chance(0.3),
  }
}

type Drawing { shape: Shape, store: Store<Int>, page: Handle<Int>, styles: List<Handle<Int>> }

fn Drawing.insert_member(edit self, edit rng: random.Rng, owner: Handle<Int>) -> Handle<Int> {
  member = @store.insert_under(owner, 0)
  @store.link(member, owner)
  for _ in 0..@shape.styles_per_box { @store.link(member, @styles[rng.below(@styles.size)]) }
  member
}

fn Drawing.insert_group(edit self, edit rng: random.Rng) -> Handle<Int> {
  group = @insert_member(edit rng, @page)
  for _ in 0..@shape.group_size { _ = @insert_member(edit rng, group) }
  group
}

test "deleting and collecting a small group never allocates in proportion to the drawing" {
  set_time_limit(120s)
  var rng = random.new(each(0..12)), store = Store<Int>.new(1)
  shape = Shape.draw(edit rng)
  styles = List.filled_by(shape.style_count, _ => store.insert(0))
  var drawing = Drawing { shape, styles, page: store.insert(0), store }
  size = shape.group_size + 1
  var groups = List.filled_by(object_count / size, _ => drawing.insert_group(edit rng))
  match shape.order {
    :as_drawn => {}
    :backward => groups.reverse()
    :shuffled => rng.shuffle(edit groups)
  }

  if shape.is_trimmed { drawing.store.trim() }
  drawing.store.record_freed(shape.is_recording)
  for group in groups {
    bytes = sim.bytes_allocated(() => {
      drawing.store.unlink(drawing.page, group)
      expect drawing.store.collect() == Collection { examined: size, freed: size }
    })

    expect bytes <= most_bytes
    if shape.redraws { _ = drawing.insert_group(edit rng) }
  }
}
