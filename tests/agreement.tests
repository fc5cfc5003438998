// Makes the same calls on a Store and on the plain model, and compares all that a caller can see.

import cycles { Cut, Handle, Store }
import random
import ./model { Link, Model }

// Objects are numbered in the order that they're inserted, and an object's value is its number.
type Pair {
  store: Store<Int> = Store.new(1),
  model: Model = Model {},
  handles: List<Handle<Int>> = [],  // Every handle so far, including the stale ones.
  cuts: List<Cut<Int>> = [],        // Every cut so far. The model names one by its position here.
}

fn Pair.insert(edit self) {
  object = @handles.size
  handle = @store.insert(object)
  expect not @handles.has(handle)
  @handles.push(handle)
  @model.alive.add(object)
  @model.holds.push(object)
}

fn Pair.insert_under(edit self, owner: Int) {
  object = @handles.size
  if not @model.alive.has(owner) {
    expect @store.insert_under(@handles[owner], object) fails :freed
  } else {
    handle = @store.insert_under(@handles[owner], object)
    expect not @handles.has(handle)
    @handles.push(handle)
    @model.alive.add(object)
    @model.links.push(Link { source: owner, target: object })
  }
}

fn Pair.hold(edit self, object: Int) {
  if not @model.alive.has(object) {
    expect @store.hold(@handles[object]) fails :freed
  } else {
    @store.hold(@handles[object])
    @model.holds.push(object)
  }
}

fn Pair.release(edit self, object: Int) {
  if not @model.alive.has(object) {
    expect @store.release(@handles[object]) fails :freed
  } else if @model.holds.find(object) is some(at) {
    @model.holds.remove(at)
    expect @store.release(@handles[object]) == @model.lose_reference(object)
  } else {
    expect @store.release(@handles[object]) fails :not_held
  }
}

fn Pair.link(edit self, source: Int, target: Int) {
  if not @model.alive.has(source) or not @model.alive.has(target) {
    expect @store.link(@handles[source], @handles[target]) fails :freed
  } else {
    @store.link(@handles[source], @handles[target])
    @model.links.push(Link { source, target })
  }
}

fn Pair.unlink(edit self, source: Int, target: Int) {
  if not @model.alive.has(source) or not @model.alive.has(target) {
    expect @store.unlink(@handles[source], @handles[target]) fails :freed
  } else if @model.links.find(Link { source, target }) is some(at) {
    @model.links.remove(at)
    expect @store.unlink(@handles[source], @handles[target]) == @model.lose_reference(target)
  } else {
    expect @store.unlink(@handles[source], @handles[target]) fails :not_linked
  }
}

fn Pair.collect(edit self) {
  collection = @store.collect()
  expect collection.examined <= @model.reachable_from(@model.suspects.keys()).size
  expect collection.examined == @model.to_examine().size
  expect collection.freed == @model.collect()
}

fn Pair.cut(edit self, objects: [Int]) {
  selection = objects.map(object => @handles[object])
  if not objects.all(object => @model.alive.has(object)) {
    expect @store.cut(selection) fails :freed
  } else {
    cut = @store.cut(selection)
    expect not @cuts.has(cut)
    @model.cut(@cuts.size, objects)
    @cuts.push(cut)
  }
}

fn Pair.restore(edit self, cut: Int) {
  if not @model.cuts.has(cut) {
    expect @store.restore(@cuts[cut]) fails :spent
  } else {
    restoration = @store.restore(@cuts[cut])
    expect (restoration.restored, restoration.freed) == @model.restore(cut)
  }
}

fn Pair.discard(edit self, cut: Int) {
  if not @model.cuts.has(cut) {
    expect @store.discard(@cuts[cut]) fails :spent
  } else {
    expect @store.discard(@cuts[cut]) == @model.discard(cut)
  }
}

fn Pair.record_freed(edit self, is_on: Bool) {
  @store.record_freed(is_on)
  @model.is_recording = is_on
  if not is_on { @model.record.clear() }
}

fn Pair.take_freed(edit self) {
  freed = @store.take_freed().map(handle => @handles.find(handle) else panic("it's made up"))
  expect freed.sorted() == @model.record.sorted()
  @model.record.clear()
}

fn Pair.expect_agreement(self) {
  expect @store.size() == @model.alive.size
  expect @store.suspect_count() == @model.suspects.size

  var visited = List<Int>()
  @store.each((handle, object) => {
    expect handle == @handles[object]
    visited.push(object)
  })

  expect visited.sorted() == @model.alive.keys().sorted()
  for object, handle in @handles {
    if not @model.alive.has(object) {
      expect @store.get(handle) is none
      expect @store.referrers(handle) fails :freed
      continue
    }

    expect @store.get(handle) == object
    expect @store.count(handle) == @model.count(object)
    expect @numbers(@store.targets(handle)) == @model.targets(object)
    expect @numbers(@store.referrers(handle)) == @model.referrers(object)
  }
}

fn Pair.numbers(self, handles: [Handle<Int>]) -> List<Int> {
  handles.map(handle => @store.get(handle) else panic("a link dangles")).sorted()
}

type Picks = List<u8> where it.size <= 6

// Each number picks among the things that the step could apply to.
type Step =
  | insert
  | insert_under(u8)
  | hold(u8)
  | release(u8)
  | release_held(u8)
  | link(u8, u8)
  | link_both_ways(u8, u8)
  | link_to_all(u8)
  | unlink(u8, u8)
  | unlink_existing(u8)
  | collect
  | cut(Picks)
  | restore(u8)
  | discard(u8)
  | record_freed(Bool)
  | take_freed
  | trim

// Picks a live object more often than not, and otherwise any that there has been.
fn Pair.pick(self, number: u8) -> Int {
  alive = @model.alive.keys()
  if number >= 224 or alive.is_empty() { return Int(number) % @handles.size }
  alive[Int(number) % alive.size]
}

// The same, for open cuts.
fn Pair.pick_cut(self, number: u8) -> Int? {
  if @cuts.is_empty() { return none }
  open = @model.cuts.keys()
  if number >= 224 or open.is_empty() { return Int(number) % @cuts.size }
  open[Int(number) % open.size]
}

fn Pair.take_step(edit self, step: Step) {
  match step {
    :insert => @insert()
    :insert_under(a) => @insert_under(@pick(a))
    :hold(a) => @hold(@pick(a))
    :release(a) => @release(@pick(a))
    :release_held(n) => if not @model.holds.is_empty() {
      @release(@model.holds[Int(n) % @model.holds.size])
    }
    :link(a, b) => @link(@pick(a), @pick(b))
    :link_both_ways(a, b) => {
      @link(@pick(a), @pick(b))
      @link(@pick(b), @pick(a))
    }
    :link_to_all(a) => for target in @model.alive.keys() { @link(@pick(a), target) }
    :unlink(a, b) => @unlink(@pick(a), @pick(b))
    :unlink_existing(n) => if not @model.links.is_empty() {
      link = @model.links[Int(n) % @model.links.size]
      @unlink(link.source, link.target)
    }
    :collect => @collect()
    :cut(picks) => @cut(picks.map(a => @pick(a)))
    :restore(n) => if @pick_cut(n) is some(cut) { @restore(cut) }
    :discard(n) => if @pick_cut(n) is some(cut) { @discard(cut) }
    :record_freed(is_on) => @record_freed(is_on)
    :take_freed => @take_freed()
    :trim => @store.trim()  // It changes nothing that the model has.
  }

  @expect_agreement()
}

test "any calls agree with the model" (steps: List<Step>) {
  var pair = Pair {}
  for _ in 0..4 { pair.insert() }
  for step in steps { pair.take_step(step) }
  pair.take_step(:collect)
  pair.take_step(:take_freed)
}

// Gives the store every handle and cut that the other has made. The model doesn't hear of these
// calls, so it only agrees afterward if they changed nothing.
fn Pair.try_handles_of(edit self, other: Pair) {
  for foreign in other.handles {
    expect @store.get(foreign) is none and @store.count(foreign) is none and not @store.has(foreign)
    expect @store.insert_under(foreign, 0) fails :wrong_store
    expect @store.hold(foreign) fails :wrong_store
    expect @store.release(foreign) fails :wrong_store
    expect @store.targets(foreign) fails :wrong_store
    expect @store.referrers(foreign) fails :wrong_store
    expect not @handles.has(foreign)
    for other_end in @handles + [foreign] {
      for (source, target) in [(foreign, other_end), (other_end, foreign)] {
        expect @store.link(source, target) fails :wrong_store
        expect @store.unlink(source, target) fails :wrong_store
        expect @store.cut([source, target]) fails :wrong_store
      }
    }
  }

  for foreign in other.cuts {
    expect @store.restore(foreign) fails :wrong_store
    expect @store.discard(foreign) fails :wrong_store
    expect not @cuts.has(foreign)
  }

  @expect_agreement()
}

// The stores' numbers differ in just one bit, since that's the easiest difference to lose.
type Bit = u32 where it < 32

// Every pair of handles is tried after each step, which would be too slow for a long session.
type StepsInBoth = List<(Step, Step)> where it.size <= 40

test "two stores refuse each other's handles, and never their own" (
  number: u32,
  bit: Bit,
  steps: StepsInBoth,
) {
  var a = Pair { store: Store.new(number) }, b = Pair { store: Store.new(number ^ (1 << bit)) }
  a.insert()
  b.insert()
  for (in_a, in_b) in steps {
    a.take_step(in_a)
    b.take_step(in_b)
    a.try_handles_of(b)
    b.try_handles_of(a)
  }
}

test "a handle is foreign even if only one of the stores has freed its slot" {
  var a = Pair { store: Store.new(0) }, b = Pair { store: Store.new(1) }
  a.insert()
  a.release(0)
  for _ in 0..2 { b.insert() }
  a.try_handles_of(b)
  b.try_handles_of(a)
}

// These odds keep a drawing going, with garbage piling up between collections.
fn random_step(edit rng: random.Rng) -> Step {
  (a, b) = (u8(rng.below(256)), u8(rng.below(256)))
  match rng.below(105) {
    0..=14 => :insert
    15..=19 => :insert_under(a)
    20..=22 => :hold(a)
    23..=25 => :release(a)
    26..=46 => :release_held(a)
    47..=59 => :link(a, b)
    60..=72 => :link_both_ways(a, b)
    73 => :link_to_all(a)
    74..=76 => :unlink(a, b)
    77..=96 => :unlink_existing(a)
    97..=99 => :collect
    100..=101 => :record_freed(a >= 64)
    else => :take_freed
  }
}

test "a long session agrees with the model, and leaves nothing behind" {
  var pair = Pair {}, rng = random.new(each(0..20))
  for _ in 0..12 { pair.insert() }
  for _ in 0..600 { pair.take_step(random_step(edit rng)) }
  while not pair.model.holds.is_empty() { pair.take_step(:release_held(0)) }
  pair.take_step(:collect)
  expect pair.store.size() == 0
}

fn random_cut_step(edit rng: random.Rng) -> Step {
  match rng.below(10) {
    0..=4 => :cut(List.filled_by(rng.below(7), _ => u8(rng.below(230))))
    5..=8 => :restore(u8(rng.below(256)))
    else => :discard(u8(rng.below(256)))
  }
}

test "a long session with cuts agrees with the model, and leaves nothing behind" {
  var pair = Pair {}, rng = random.new(each(0..20))
  for _ in 0..12 { pair.insert() }
  for _ in 0..400 {
    pair.take_step(if rng.chance(0.25) { random_cut_step(edit rng) } else { random_step(edit rng) })
  }

  while not pair.model.holds.is_empty() { pair.take_step(:release_held(0)) }
  while not pair.model.cuts.is_empty() { pair.take_step(:discard(0)) }
  pair.take_step(:collect)
  expect pair.store.size() == 0
}

// Each round fills slots that a trim has dropped, and then frees most of what it added.
test "a long session with trims agrees with the model, and never repeats a handle" {
  var pair = Pair {}, rng = random.new(each(0..20))
  for _ in 0..6 {
    for _ in 0..8 { pair.insert() }
    for _ in 0..40 {
      pair.take_step(
        if rng.chance(0.2) { random_cut_step(edit rng) } else { random_step(edit rng) }
      )
      if rng.chance(0.2) { pair.take_step(:trim) }
    }

    while pair.model.holds.size > 1 { pair.release(pair.model.holds[1]) }
    while not pair.model.cuts.is_empty() { pair.take_step(:discard(0)) }
    pair.take_step(:trim)
    pair.take_step(:collect)
    pair.take_step(:trim)
  }
}

// Three held objects, with a link for each of the nine bits that's set.
fn Pair.of_three(edges: Int) -> Pair {
  var pair = Pair {}
  for _ in 0..3 { pair.insert() }
  for edge in 0..9 {
    if (edges >> edge) & 1 == 1 { pair.link(edge / 3, edge % 3) }
  }

  pair
}

test "every graph of three objects agrees with the model as they're released" {
  collects_each_time = each(false, true)
  for edges in 0..1 << 9 {
    var pair = Pair.of_three(edges)
    for object in 0..3 {
      pair.release(object)
      if collects_each_time or object == 2 { pair.collect() }
      pair.expect_agreement()
    }
  }
}

test "two cuts in any graph of three objects agree with the model, however they end" {
  (first, second) = each(([0, 0], [0, 1]), ([0, 1], [1, 2]))
  ends_first = each(0, 1)
  is_discarded = each(false, true)
  for edges in 0..1 << 9 {
    var pair = Pair.of_three(edges)
    pair.cut(first)
    pair.cut(second)
    for object in 0..3 { pair.release(object) }
    if is_discarded { pair.discard(ends_first) } else { pair.restore(ends_first) }
    pair.expect_agreement()
    pair.take_step(:collect)
    pair.take_step(:restore(0))
    pair.take_step(:collect)
  }
}

// The survey counts modulo 32, and an object's links move at 5, 8 and 64.
test "a group lives or dies with its links from outside, however many links there are" {
  from_outside = each(0, 1, 31, 32, 33, 64, 256)
  members = each(1, 5, 9, 32, 65)
  var pair = Pair {}
  for _ in 0..2 { pair.insert() }
  (page, group) = (0, 1)
  for _ in 0..from_outside { pair.link(page, group) }
  for member in 2..2 + members {
    pair.insert_under(group)
    pair.link(member, group)
  }

  pair.release(group)
  pair.collect()
  pair.expect_agreement()
  expect pair.store.has(pair.handles[group]) == (from_outside > 0)
}

test "a group's links can be used after a trim, wherever they're kept" {
  members = each(5, 9, 64, 65, 140)
  var pair = Pair {}
  pair.insert()
  for member in 1..=members {
    pair.insert_under(0)
    pair.link(member, 0)
  }

  for member in 1..=members by 3 { pair.unlink(0, member) }
  pair.take_step(:trim)
  pair.take_step(:link_to_all(0))
  pair.release(0)
  pair.take_step(:trim)
  pair.take_step(:collect)
}

test "a collection tells garbage from survivors that are far from a link from outside" {
  var pair = Pair {}
  pair.insert()
  for link in 1..=8 {
    pair.insert_under(link - 1)
    pair.link(link, link - 1)
  }

  cut = each(0..8)
  pair.unlink(cut, cut + 1)
  pair.hold(cut)
  pair.release(cut)
  pair.collect()
  pair.expect_agreement()
  expect pair.store.size() == cut + 1
}
