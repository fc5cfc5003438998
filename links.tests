// There are more peers than fit inline, but few enough that they often repeat.
type Peer = u32 where it < 8

const object: Slot = 3  // It links to itself too.

type Step = add(Peer) | add_three(Peer) | add_forty | remove(Peer) | remove_all(Peer) | clear

fn Links.sorted_peers(self, overflow: Overflow) -> List<Slot> {
  var peers = List<Slot>()
  @each(overflow, (_, peer) => peers.push(peer))
  peers.sorted()
}

type Pair { links: Links = Links.new(object), model: List<Slot> = [] }

fn Pair.add(edit self, edit overflow: Overflow, peer: Slot) {
  @links.add(edit overflow, peer)
  @model.push(peer)
}

fn Pair.remove(edit self, edit overflow: Overflow, peer: Slot) {
  expect @links.remove(edit overflow, object, peer) == @model.has(peer)
  if @model.find(peer) is some(at) { @model.remove(at) }
}

fn Pair.take_step(edit self, edit overflow: Overflow, step: Step) {
  match step {
    :add(peer) => @add(edit overflow, peer)
    :add_three(peer) => for _ in 0..3 { @add(edit overflow, peer) }
    :add_forty => for n in 0..40 { @add(edit overflow, Slot(n % 8)) }
    :remove(peer) => @remove(edit overflow, peer)
    :remove_all(peer) => while @model.has(peer) { @remove(edit overflow, peer) }
    :clear => {
      @links.clear(edit overflow, object)
      @model.clear()
    }
  }
}

// Two objects share the overflow, so each gets blocks and tables that the other gave back.
test "links behave like a plain list of peers" (steps: List<(Bool, Step)>) {
  var overflow = Overflow.new(), pairs = [Pair {}, Pair {}]
  for (is_second, step) in steps {
    pairs[Int(is_second)].take_step(edit overflow, step)
    for pair in pairs {
      expect pair.links.sorted_peers(overflow) == pair.model.sorted()
    }
  }
}

test "blocks and hash tables are given back when they empty, and are used again" {
  size = each(6, 8, 9, 64, 65, 100)
  var overflow = Overflow.new(), pair = Pair {}, pool_sizes = Set<Int>()
  for _ in 0..3 {
    for peer in 0..size { pair.add(edit overflow, Slot(peer)) }
    for peer in 0..size {
      expect pair.links.sorted_peers(overflow) == pair.model.sorted()
      pair.remove(edit overflow, Slot(peer))
    }

    expect pair.links.place is :cells and pair.links.sorted_peers(overflow).is_empty()
    pool_sizes.add(overflow.pool.size)
  }

  expect pool_sizes.size == 1 and overflow.tables.size == Int(size > max_block)
}

test "links have no room left once they fill a block, or while they're in a table" {
  var overflow = Overflow.new(), pair = Pair {}
  for count in 0..100 {
    expect pair.links.room() == max(max_block - count, 0)
    expect pair.links.needs_table() == (count >= max_block)
    pair.add(edit overflow, Slot(count))
  }

  for peer in 1..100 { pair.remove(edit overflow, Slot(peer)) }
  expect pair.links.room() == 0 and pair.links.needs_table()
}

test "a table that has shrunk isn't freed with its last links, since it may once have been huge" {
  left = each(3, 100)
  var overflow = Overflow.new(), pair = Pair {}
  for peer in 0..200 { pair.add(edit overflow, Slot(peer)) }
  for peer in left..200 { pair.remove(edit overflow, Slot(peer)) }
  pair.take_step(edit overflow, :clear)
  expect overflow.tables[0].is_empty() == (left > max_block)

  for peer in 1000..1065 { pair.add(edit overflow, Slot(peer)) }
  expect overflow.tables.size == 1 and pair.links.sorted_peers(overflow) == pair.model
}

test "links that move to a new overflow take just the room that they need, and can still change" {
  (size, left) = each(
    (5, 5),
    (6, 6),
    (64, 6),
    (64, 9),
    (64, 64),
    (100, 1),
    (100, 6),
    (65, 64),
    (100, 65),
    (100, 100),
  )
  var stale = Overflow.new(), pairs = [Pair {}, Pair {}]
  for edit pair in pairs {
    for peer in 0..size { pair.add(edit stale, Slot(peer)) }
    for peer in left..size { pair.remove(edit stale, Slot(peer)) }
  }

  var fresh = Overflow.new()
  for edit pair in pairs { pair.links.move_to(edit fresh, edit stale, object) }
  fresh.trim()
  is_in_block = inline_capacity < left <= max_block
  expect fresh.pool.size == if is_in_block { 2 * left.round_up(block_step) } else { 0 }
  expect fresh.tables.size == if left > max_block { 2 } else { 0 }

  for step in [Step.remove(0), :add_forty, :remove_all(1), :clear] {
    pairs[0].take_step(edit fresh, step)
    for pair in pairs { expect pair.links.sorted_peers(fresh) == pair.model.sorted() }
  }
}

test "many links to one peer stay in their table when they move, since a block is larger" {
  var stale = Overflow.new(), fresh = Overflow.new(), pair = Pair {}
  for _ in 0..65 { pair.add(edit stale, 7) }
  pair.remove(edit stale, 7)
  pair.links.move_to(edit fresh, edit stale, object)
  expect fresh.pool.is_empty() and pair.links.sorted_peers(fresh) == pair.model
}

test "a position past 2^32 isn't cut short" {
  var links = Links.new(object)
  links.set_position(0x7_ffff_fff8)
  expect links.position() == 0x7_ffff_fff8
}
