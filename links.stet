// The objects that one object points at. A target may be there several times, and there's no order.
//
// Most objects have a few links, which are kept inline. A group's are in one block of a shared
// pool, which is a cache miss away. More than that go in a hash table, so that taking one member
// out of a page of a million doesn't mean searching for it.

import ./arena { Slot }

// With five, a Links takes 24 bytes.
pub const inline_capacity = 5

const block_step = 8  // A block's capacity is a multiple of this.
const max_block = 64

pub type Place = cells | block | table

pub type Links {
  pub readonly place: Place = :cells,
  pub readonly size: u8 = 0,  // With a table, this just stays at `max_block`.
  capacity: u8 = 0,           // This is only used with a block.

  // The targets, and then the source's own slot in each spare cell, so that a traversal can go
  // through them all. If the targets are elsewhere, the first two cells are the halves of their
  // position.
  pub readonly cells: [Slot; inline_capacity],
}
  // The links fit in the place where they are, and are only in a block if they don't fit inline.
  claim match @place {
    :cells => @size <= inline_capacity and @capacity == 0
    :block => inline_capacity < @size <= @capacity <= max_block and @capacity % block_step == 0
    :table => @size == max_block
  }

// The links that don't fit inline. Every call on a Links has to be given the same one.
pub type Overflow {
  pool: List<Slot> = [],
  vacant_blocks: List<List<Size>> = [],  // Where they start, with a list for each capacity.
  tables: List<Map<Slot, u32>> = [],     // Each has the number of links to each target.
  vacant_tables: List<Size> = [],
}

pub fn Links.new(source: Slot) -> Links { Links { cells: [source; inline_capacity] } }

pub fn Overflow.new() -> Overflow { Overflow {} }

// Where the block starts in the pool, or which table it is.
fn Links.position(self) -> Int { Int(@cells[0]) | Int(@cells[1]) << 32 }

fn Links.set_position(edit self, position: Size) {
  claim @position() == position

  @cells[0] = u32(position & 0xffff_ffff)
  @cells[1] = u32(position >> 32)
}

pub fn Links.block(self, overflow: Overflow) -> [Slot] {
  require @place is :block

  overflow.pool[@position()..@position() + @size]
}

pub fn Links.prefetch(self, overflow: Overflow) {
  overflow.pool.prefetch(@position())
  overflow.pool.prefetch(@position() + @size - 1)
}

pub inline fn Links.add(edit self, edit overflow: Overflow, target: Slot) {
  if @place is :cells and @size < inline_capacity {
    @cells[@size] = target
    @size += 1
  } else if @place is :block and @size < @capacity {
    overflow.pool[@position() + @size] = target
    @size += 1
  } else {
    @grow_and_add(edit overflow, target)
  }
}

fn Links.grow_and_add(edit self, edit overflow: Overflow, target: Slot) {
  proved require @place is :table or @size == max(@capacity, inline_capacity)

  if @place is :block and @size == max_block { @move_to_table(edit overflow) }
  if @place is :table {
    overflow.tables[@position()].get_or_insert(target, 0) += 1
    return
  }

  capacity = @capacity + block_step
  start = overflow.take_block(capacity)
  if @place is :cells {
    overflow.pool[start..start + inline_capacity].copy_from(@cells)
  } else {
    overflow.pool.copy_items(@position(), start, @size)
    overflow.give_back(self)
  }

  overflow.pool[start + @size] = target
  @set_position(start)
  @place = :block
  @capacity = capacity
  @size += 1
}

fn Links.move_to_table(edit self, edit overflow: Overflow) {
  proved require @place is :block and @size == max_block

  var table = Map<Slot, u32>()
  for target in @block(overflow) { table.get_or_insert(target, 0) += 1 }
  overflow.give_back(self)
  position = overflow.vacant_tables.pop() else {
    overflow.tables.push(Map())
    overflow.tables.size - 1
  }

  overflow.tables[position] = table
  @set_position(position)
  @place = :table
}

// Removes one link to the target, or returns false if there's none.
pub fn Links.remove(edit self, edit overflow: Overflow, source: Slot, target: Slot) -> Bool {
  match @place {
    :cells => {
      at = @cells[..@size].find(target) else return false
      @size -= 1
      @cells[at] = @cells[@size]
      @cells[@size] = source
    }
    :block => {
      start = @position()
      at = @block(overflow).find(target) else return false
      overflow.pool[start + at] = overflow.pool[start + @size - 1]
      if @size - 1 > inline_capacity {
        @size -= 1
      } else {
        @clear(edit overflow, source)
        @cells.copy_from(overflow.pool[start..start + inline_capacity])
        @size = inline_capacity
      }
    }
    :table => {
      edit table = overflow.tables[@position()]
      edit times = table.get(target) else return false
      times -= 1
      if times == 0 { table.swap_remove(target) }
      if table.is_empty() { @clear(edit overflow, source) }
    }
  }

  true
}

pub inline fn Links.clear(edit self, edit overflow: Overflow, source: Slot) {
  if @place is not :cells { overflow.give_back(self) }
  self = Links.new(source)
}

// Calls `visit` once for each link.
pub inline fn Links.each<E>(self, overflow: Overflow, visit: fn(Slot) fails E) fails E {
  match @place {
    :cells => for target in @cells[..@size] { visit(target) }
    :block => for target in @block(overflow) { visit(target) }
    :table => for target, times in overflow.tables[@position()] {
      for _ in 0..times { visit(target) }
    }
  }
}

// Returns where the block starts.
fn Overflow.take_block(edit self, capacity: Size) -> Size {
  while @vacant_blocks.size <= capacity / block_step { @vacant_blocks.push([]) }
  if @vacant_blocks[capacity / block_step].pop() is some(start) { return start }
  @pool.grow_by(capacity, 0)
  @pool.size - capacity
}

// Takes back the block or the table that some links were in. A block's contents are left as they
// are.
fn Overflow.give_back(edit self, links: Links) {
  if links.place is :block {
    @vacant_blocks[links.capacity / block_step].push(links.position())
  } else {
    @tables[links.position()] = Map()
    @vacant_tables.push(links.position())
  }
}
