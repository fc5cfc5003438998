import random
import sim

test "an object lives until its last hold is released" {
  var store = Store<Text>.new(1)
  box = store.insert("box")
  store.hold(box)
  expect store.count(box) == 2
  expect store.release(box) == 0 and store.get(box) == "box"
  expect store.release(box) == 1 and store.size() == 0
}

test "a value can be changed in place" {
  var store = Store<Text>.new(1)
  box = store.insert("box")
  if edit store.get(box) is some(label) { label.add(" 1") }
  expect store.get(box) == "box 1"
}

test "a freed object's handle is refused, even when its slot has been reused" {
  var store = Store<Text>.new(1)
  stale = store.insert("old")
  store.release(stale)
  fresh = store.insert("new")
  expect fresh.slot == stale.slot
  expect store.get(stale) is none and store.count(stale) is none and not store.has(stale)
  expect store.hold(stale) fails :freed
  expect store.release(stale) fails :freed
  expect store.targets(stale) fails :freed
  for (source, target) in [(stale, fresh), (fresh, stale)] {
    expect store.link(source, target) fails :freed
    expect store.unlink(source, target) fails :freed
  }

  expect store.get(fresh) == "new" and store.count(fresh) == 1
}

test "a copy knows the handles from before it was made, and then goes its own way" {
  var store = Store<Text>.new(1)
  stale = store.insert("old")
  store.release(stale)
  page = store.insert("page")
  box = store.insert_under(page, "box")
  store.link(box, box)

  var snapshot = copy store
  store.unlink(page, box)
  expect store.collect().freed == 1 and snapshot.collect().freed == 0
  expect not store.has(box) and snapshot.get(box) == "box"
  expect snapshot.targets(page) == [box] and not snapshot.has(stale)
}

test "freeing an object promptly frees what only it pointed at" {
  var store = Store<Text>.new(1)
  group = store.insert("group")
  box = store.insert("box")
  style = store.insert("style")
  store.link(group, box)
  store.link(box, style)
  store.release(box)
  expect store.release(group) == 2
  expect not store.has(box) and store.count(style) == 1
}

test "each of two links to the same target counts" {
  var store = Store<Text>.new(1)
  connector = store.insert("connector")
  box = store.insert("box")
  for _ in 0..2 { store.link(connector, box) }
  store.release(box)
  expect store.targets(connector) == [box, box] and store.count(box) == 2
  expect store.unlink(connector, box) == 0
  expect store.unlink(connector, box) == 1
}

test "a caller can't give up a reference that it doesn't have" {
  var store = Store<Text>.new(1)
  group = store.insert("group")
  box = store.insert("box")
  store.link(group, box)
  store.release(box)
  expect store.release(box) fails :not_held
  expect store.unlink(box, group) fails :not_linked
  expect store.count(box) == 1 and store.count(group) == 1
}

test "a refusal says which reference is missing" {
  var store = Store<Text>.new(1), messages = List<Text>()
  page = store.insert("page")
  box = store.insert_under(page, "box")
  _ = store.release(box) catch refusal { messages.push("{refusal}") }
  _ = store.unlink(box, page) catch refusal { messages.push("{refusal}") }
  expect messages
    == ["the object has no hold to release", "there is no link from the source to the target"]
}

test "an object that survives losing a reference is a suspect, once, until it's freed" {
  var store = Store<Text>.new(1)
  group = store.insert("group")
  boxes = ["a", "b", "c"].map(label => store.insert(label))
  for box in boxes {
    for _ in 0..2 { store.link(group, box) }
  }

  expect store.suspect_count() == 0
  for box in boxes {
    store.release(box)
    store.unlink(group, box)
  }

  expect store.suspect_count() == 3
  for gone, box in boxes {
    expect store.unlink(group, box) == 1 and store.suspect_count() == 2 - gone
  }
}

type Enough {}

test "each stops at the first visit that fails" {
  var store = Store<Int>.new(1), visits = 0
  for n in 0..3 { _ = store.insert(n) }
  expect store.each((_, _) => {
    visits += 1
    if visits == 2 { fail Enough {} }
  }) fails Enough {}

  expect visits == 2
}

// Inserts objects that each point at the next, and the last at the first. Only the first is held.
fn insert_ring(edit store: Store<Int>, size: Size) -> List<Handle<Int>> {
  ring = List.filled_by(size, n => store.insert(n))
  for at, object in ring { store.link(object, ring[(at + 1) % size]) }
  for object in ring[1..] { store.release(object) }
  ring
}

test "a cycle survives while it's held, and the next collection after that frees it" {
  size = each(1, 2, 10)
  var store = Store<Int>.new(1)
  ring = insert_ring(edit store, size)
  expect store.collect().freed == 0 and store.suspect_count() == 0
  expect store.release(ring[0]) == 0 and store.size() == size
  expect store.collect() == Collection { examined: size, freed: size }
  expect store.size() == 0 and not ring.any(object => store.has(object))
}

test "what garbage points at survives if it's reachable, without the garbage's references" {
  var store = Store<Int>.new(1)
  garbage = insert_ring(edit store, 2)
  kept = insert_ring(edit store, 3)
  store.link(garbage[1], kept[0])
  store.link(garbage[1], kept[1])
  store.release(garbage[0])
  expect store.collect().freed == 2
  expect kept.map(object => store.count(object)) == [2, 1, 1]
}

test "garbage that's held again before a collection survives it" {
  var store = Store<Int>.new(1)
  ring = insert_ring(edit store, 3)
  store.release(ring[0])
  store.hold(ring[2])
  expect store.collect().freed == 0
}

test "a link from garbage doesn't save a suspect" {
  var store = Store<Int>.new(1)
  ring = insert_ring(edit store, 2)
  store.collect()
  store.release(ring[0])
  store.link(ring[1], ring[0])
  expect store.collect().freed == 2
}

test "a collection visits only what the suspects reach, and stops at what's held" {
  var store = Store<Int>.new(1)
  drawing = insert_ring(edit store, 200)
  group = insert_ring(edit store, 3)
  store.link(drawing[0], group[0])
  store.link(group[0], drawing[0])
  store.release(group[0])
  store.collect()
  expect store.collect() == Collection { examined: 0, freed: 0 }

  store.unlink(drawing[0], group[0])
  expect store.collect() == Collection { examined: 3, freed: 3 }
}

test "the slots of a large dead group are as good as new" {
  var store = Store<Int>.new(1)
  page = store.insert(0)
  group = store.insert_under(page, 0)
  for n in 0..3000 { store.link(store.insert_under(group, n), group) }
  expect store.unlink(page, group) == 0
  expect store.collect() == Collection { examined: 3001, freed: 3001 }

  for box in List.filled_by(3001, n => store.insert_under(page, n)) {
    expect store.count(box) == 1 and store.targets(box).is_empty()
    expect store.referrers(box) == [page]
  }
}

port Textures {
  unload(id: Int)
}

shared type FakeTextures { unloaded: List<Int> = [] }

FakeTextures is Textures {
  fn unload(edit self, id: Int) { @unloaded.push(id) }
}

unique type Picture { texture: Int } cleanup Textures.unload(texture)

fn unloaded() -> List<Int> { Textures.unload.calls.map(call => call.args.id) }

test "a value is dropped by the call that frees it" with Textures = FakeTextures {} {
  var store = Store<Picture>.new(1)
  looped = store.insert(Picture { texture: 1 })
  store.link(looped, looped)
  store.release(looped)
  store.release(store.insert(Picture { texture: 2 }))
  expect unloaded() == [2]
  store.collect()
  expect unloaded() == [2, 1]
  expect store.size() == 0
}

test "a cut's values are dropped by the call that ends it" with Textures = FakeTextures {} {
  var store = Store<Picture>.new(1)
  page = store.insert(Picture { texture: 0 })
  box = store.insert_under(page, Picture { texture: 1 })
  note = store.insert(Picture { texture: 2 })
  (box_cut, note_cut) = (store.cut([box]), store.cut([note]))
  expect store.release(note) == 0 and unloaded().is_empty()
  expect store.discard(box_cut) == 1 and unloaded() == [1]
  expect store.restore(note_cut) == Restoration { restored: 0, freed: 1 } and unloaded() == [1, 2]
  expect store.has(page)
}

test "dropping a store drops each value once, even if it's cut or garbage"
    with Textures = FakeTextures {} {
  var store = Store<Picture>.new(1)
  page = store.insert(Picture { texture: 0 })
  [a, b, c] = [1, 2, 3].map(texture => store.insert_under(page, Picture { texture })) else {
    panic("there are three")
  }

  _ = store.cut([a])
  store.link(b, b)
  expect store.unlink(page, b) == 0 and store.unlink(page, c) == 1 and unloaded() == [3]
  _ = take store
  expect unloaded().sorted() == [0, 1, 2, 3]
}

test "a trim runs no value's cleanup" with Textures = FakeTextures {} {
  var store = Store<Picture>.new(1)
  kept = store.insert(Picture { texture: 1 })
  store.release(store.insert(Picture { texture: 2 }))
  store.trim()
  expect unloaded() == [2] and store.get(kept)?.texture == 1
}

test "a full count refuses more references, and doesn't wrap" {
  var store = Store<Text>.new(1)
  style = store.insert("style")
  graph.hold_many(edit store.graph, style.slot, 0xffff_fffd)
  store.hold(style)
  expect store.hold(style) fails :too_many_references
  expect store.link(style, style) fails :too_many_references
  expect store.count(style) == 0xffff_ffff and store.targets(style).is_empty()
}

test "a suspect that's still held is cleared without a walk of what it reaches" {
  var store = Store<Int>.new(1)
  drawing = insert_ring(edit store, 200)
  store.collect()
  store.hold(drawing[0])
  store.release(drawing[0])
  expect store.collect() == Collection { examined: 1, freed: 0 }
}

test "drawing and discarding a group again and again takes no more memory" {
  has_back_links = each(false, true)
  var store = Store<Int>.new(1)
  allocated = List.filled_by(
    2,
    _ => sim.bytes_allocated(
      () => for _ in 0..10 {
        group = store.insert(0)
        for n in 0..20 {
          member = store.insert_under(group, n)
          if has_back_links { store.link(member, group) }
        }

        store.release(group)
        store.collect()
      }
    ),
  )

  expect allocated[1] == 0 and store.size() == 0
}

test "a trim leaves room for the next insert, so that it doesn't copy the drawing" {
  var store = Store<Int>.new(1)
  page = store.insert(0)
  for n in 0..1000 { _ = store.insert_under(page, n) }
  for _ in 0..30 {
    store.trim()
    expect sim.bytes_allocated(() => { _ = store.insert_under(page, 0) }) == 0
  }
}

test "the record has what was freed while it was on, under the handles that it had" {
  var store = Store<Int>.new(1)
  store.release(store.insert(0))
  store.record_freed(true)
  first = store.insert(1)
  store.release(first)
  store.record_freed(true)
  [second] = insert_ring(edit store, 1) else panic("it's a ring of one")
  store.release(second)
  store.collect()
  expect first.slot == second.slot and Set.of(store.take_freed()) == Set.of([first, second])
  expect store.take_freed().is_empty()
}

test "turning the record off empties it, but not a copy's" {
  var store = Store<Int>.new(1)
  store.record_freed(true)
  box = store.insert(0)
  store.release(box)
  var snapshot = copy store
  store.record_freed(false)
  store.release(store.insert(1))
  store.record_freed(true)
  expect store.take_freed().is_empty() and snapshot.take_freed() == [box]
}

test "a full count refuses a cut's hold, unless the cut takes a link from it" {
  var store = Store<Text>.new(1)
  page = store.insert("page")
  box = store.insert_under(page, "box")
  style = store.insert_under(box, "style")
  graph.hold_many(edit store.graph, style.slot, 0xffff_fffe)
  expect store.cut([box, style]) fails :too_many_references
  expect store.referrers(box) == [page] and store.count(box) == 1 and store.suspect_count() == 0

  _ = store.cut([style])
  expect store.count(style) == 0xffff_ffff and store.referrers(style).is_empty()
}

test "a restore that would overfill a count is refused, and works once there's just room" {
  var store = Store<Text>.new(1)
  page = store.insert("page")
  (box, style) = (store.insert_under(page, "box"), store.insert_under(page, "style"))
  store.link(page, style)
  cut = store.cut([box, style])
  graph.hold_many(edit store.graph, style.slot, 0xffff_fffe)
  expect store.restore(cut) fails :too_many_references
  expect store.targets(page).is_empty() and store.count(style) == 0xffff_ffff

  store.release(style)
  expect store.restore(cut) == Restoration { restored: 3, freed: 0 }
  expect store.count(style) == 0xffff_ffff and store.referrers(style) == [page, page]
}

test "a restore has room for a link in place of one from an object that it frees" {
  var store = Store<Text>.new(1)
  (page, note) = (store.insert("page"), store.insert("note"))
  style = store.insert_under(page, "style")
  store.link(page, style)
  store.link(note, style)
  cut = store.cut([style, note])
  graph.hold_many(edit store.graph, style.slot, 0xffff_fffd)
  expect store.restore(cut) fails :too_many_references
  store.release(note)
  expect store.restore(cut) == Restoration { restored: 2, freed: 1 }
  expect store.count(style) == 0xffff_ffff
}

// A copy with small counts shows what the restore would leave.
test "a restore is refused just if a count would end up above the limit" {
  var rng = random.new(each(0..4))
  for _ in 0..500 {
    var store = Store<Int>.new(1)
    objects = List.filled_by(6, n => store.insert(n))
    style = objects[0]
    for _ in 0..5 {
      store.link(objects[rng.below(6)], objects[rng.below(6)])
      store.link(objects[rng.below(6)], style)
    }

    cut = store.cut(objects[..rng.between(1, 5)])
    for object in objects[1..5] { store.release(object) }
    var expected = copy store
    restoration = expected.restore(cut)
    (before, after) = (try store.count(style), try expected.count(style))

    room = 0xffff_ffff - max(before, after)
    graph.hold_many(edit store.graph, style.slot, u32(room))
    if after > before {
      store.hold(style)
      expect store.restore(cut) fails :too_many_references
      store.release(style)
    }

    expect store.restore(cut) == restoration and store.count(style) == after + room
  }
}
