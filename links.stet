// One object's links in one direction. Its peers are the objects at their other ends, so they're
// its targets in graph.stet, and its sources in referrers.stet. A peer may be there several times,
// and there's no order.
//
// Most objects have a few links, which are kept inline. A group's are in one block of a shared
// pool, which is a cache miss away. More than that go in a hash table, so that taking one member
// out of a page of a million doesn't mean searching for it. overflow.stet has the pool and the
// tables.

part overflow
part repacking
part proofs/links

import ./arena { Slot }
import ./capacities { trim_list, trim_maps }
import ./pile { Pile }
import ./runs { fit_in, runs_of, spell_out }

// With five, a Links takes 24 bytes.
pub const inline_capacity = 5

const block_step = 8  // A block's capacity is a multiple of this.
const max_block = 64

pub type Place = cells | block | table

pub type Links {
  pub readonly place: Place = :cells,
  pub readonly used_cells: u8 = 0,       // One for each link, unless they're in a table.
  capacity: u8 = 0,                      // This is only used with a block.
  pub readonly object: ProofOnly<Slot>,  // Whose links these are.

  // The peers, and then the object's own slot in each unused cell, so that a traversal can go
  // through them all. If the peers are elsewhere, the first two cells are the halves of their
  // position.
  pub readonly cells: [Slot; inline_capacity],
}
  // The links fit in the place where they are, and are only in a block if they don't fit inline.
  claim match @place {
    :cells => @used_cells <= inline_capacity and @capacity == 0
    :block =>
      inline_capacity < @used_cells <= @capacity <= max_block and @capacity % block_step == 0
    :table => @used_cells == 0
  }

pub fn Links.new(object: Slot) -> Links {
  Links { object: proof_only(object), cells: [object; inline_capacity] }
}

// Whether one more link would be kept in a hash table.
pub fn Links.needs_table(self) -> Bool {
  match @place {
    :cells => false
    :block => @used_cells == max_block
    :table => true
  }
}

// How many more links would fit without one.
pub fn Links.room(self) -> u8 {
  if @place is :table { 0 } else { max_block - @used_cells }
}

// Where the block starts in the pool, or which table it is.
fn Links.position(self) -> Int {
  proved require @start() <= 1 << 56
  claim never panics
  claim result == @start()

  Int(@cells[0]) | Int(@cells[1]) << 32
}

fn Links.set_position(edit self, position: Size) {
  claim @start() == position

  @cells[0] = u32(position & 0xffff_ffff)
  @cells[1] = u32(position >> 32)
}

pub fn Links.block(self, overflow: Overflow) -> [Slot] {
  require @place is :block
  proved require @is_kept_in(overflow)
  claim never panics
  claim result == @peers(overflow)

  overflow.pool[@position()..@position() + @used_cells]
}

pub fn Links.prefetch_block(self, overflow: Overflow) {
  proved require @is_kept_in(overflow) and @place is :block
  claim never panics

  overflow.pool.prefetch(@position())
  overflow.pool.prefetch(@position() + @used_cells - 1)
}

pub inline fn Links.add(edit self, edit overflow: Overflow, peer: Slot) {
  proved require @is_kept_in(overflow)
  proved require @peers(overflow).count_of(peer) < 0xffff_ffff
  claim never panics
  claim @is_edit_of(old self, overflow, old overflow)
  claim is_one_more(@peers(overflow), (old self).peers(old overflow), peer)

  if @place is :cells and @used_cells < inline_capacity {
    @cells[@used_cells] = peer
    @used_cells += 1
  } else if @place is :block and @used_cells < @capacity {
    overflow.pool[@position() + @used_cells] = peer
    @used_cells += 1
  } else {
    @grow_and_add(edit overflow, peer)
  }
}

fn Links.grow_and_add(edit self, edit overflow: Overflow, peer: Slot) {
  proved require @is_kept_in(overflow)
  proved require @place is :table or @used_cells == max(@capacity, inline_capacity)
  proved require @peers(overflow).count_of(peer) < 0xffff_ffff
  claim never panics
  claim @is_edit_of(old self, overflow, old overflow)
  claim is_one_more(@peers(overflow), (old self).peers(old overflow), peer)

  if @place is :block and @used_cells == max_block { @move_to_table(edit overflow) }
  if @place is :table {
    add_to_table(edit overflow.tables[@position()], peer)
  } else {
    @move_to_larger_block(edit overflow, peer)
  }
}

// The new link takes the first of the new cells.
inline fn Links.move_to_larger_block(edit self, edit overflow: Overflow, peer: Slot) {
  proved require @is_kept_in(overflow)
  proved require @place is not :table and @used_cells == max(@capacity, inline_capacity) < max_block
  claim @is_edit_of(old self, overflow, old overflow)
  claim @peers(overflow) == (old self).peers(old overflow) + [peer]

  capacity = @capacity + block_step
  start = overflow.take_block(capacity, @object)
  if @place is :cells {
    overflow.pool[start..start + inline_capacity].copy_from(@cells)
  } else {
    overflow.pool.copy_items(@position(), start, @used_cells)
    overflow.give_back(self)
  }

  overflow.pool[start + @used_cells] = peer
  @set_position(start)
  @place = :block
  @capacity = capacity
  @used_cells += 1
}

fn Links.move_to_table(edit self, edit overflow: Overflow) {
  proved require @is_kept_in(overflow) and @place is :block and @used_cells == max_block
  claim @is_edit_of(old self, overflow, old overflow) and @place is :table
  claim every peer: Slot {
    @peers(overflow).count_of(peer) == (old self).peers(old overflow).count_of(peer)
  }

  var table = Map<Slot, u32>()
  block = @block(overflow)
  for at, peer in block {
    invariant every other: Slot { listed(table).count_of(other) == block[..at].count_of(other) }

    add_to_table(edit table, peer)
  }

  overflow.give_back(self)
  @set_position(overflow.keep_table(table, @object))
  @place = :table
  @used_cells = 0
}

// Removes one link to the peer, or returns false if there's none.
pub fn Links.remove(edit self, edit overflow: Overflow, object: Slot, peer: Slot) -> Bool {
  proved require @is_kept_in(overflow) and object == @object
  claim result == (old self).peers(old overflow).has(peer)
  claim if result {
    @is_edit_of(old self, overflow, old overflow)
      and is_one_more((old self).peers(old overflow), @peers(overflow), peer)
  } else {
    identical(self, old self) and identical(overflow, old overflow)
  }

  match @place {
    :cells => {
      at = @cells[..@used_cells].find(peer) else return false
      @used_cells -= 1
      @cells[at] = @cells[@used_cells]
      @cells[@used_cells] = object
    }
    :block => {
      start = @position()
      at = @block(overflow).find(peer) else return false
      overflow.pool[start + at] = overflow.pool[start + @used_cells - 1]
      if @used_cells - 1 > inline_capacity {
        @used_cells -= 1
      } else {
        @clear(edit overflow, object)
        @cells.copy_from(overflow.pool[start..start + inline_capacity])
        @used_cells = inline_capacity
      }
    }
    :table => {
      edit table = overflow.tables[@position()]
      if not remove_from_table(edit table, peer) { return false }
      if table.is_empty() { @clear(edit overflow, object) }
    }
  }

  true
}

pub inline fn Links.clear(edit self, edit overflow: Overflow, object: Slot) {
  proved require @is_kept_in(overflow) and object == @object
  claim @is_edit_of(old self, overflow, old overflow) and @peers(overflow).is_empty()

  if @place is not :cells { overflow.give_back(self) }
  self = Links.new(object)
}

pub fn Links.add_all(edit self, edit overflow: Overflow, more: [Slot]) {
  proved require @is_kept_in(overflow)
  proved require every peer: Slot {
    @peers(overflow).count_of(peer) + more.count_of(peer) <= 0xffff_ffff
  }

  claim never panics
  claim @is_edit_of(old self, overflow, old overflow)
  claim has_same_peers(@peers(overflow), (old self).peers(old overflow) + more)

  for done, peer in more {
    invariant @is_edit_of(old self, overflow, old overflow)
    invariant has_same_peers(@peers(overflow), (old self).peers(old overflow) + more[..done])

    prove more[..done + 1].count_of(peer) <= more.count_of(peer)
    @add(edit overflow, peer)
  }
}

// Calls `visit` once for each link. It's also given the number of links so far, so that its
// invariant can say which are done.
pub inline fn Links.each<E>(self, overflow: Overflow, visit: fn(Int, Slot) fails E) fails E {
  proved require @is_kept_in(overflow)

  match @place {
    :cells => for done, peer in @cells[..@used_cells] { visit(done, peer) }
    :block => for done, peer in @block(overflow) { visit(done, peer) }
    :table => {
      table = overflow.tables[@position()]
      spec entries = table.entry_list()
      var done = 0
      for at in 0..table.size {
        invariant done == spelled_out(entries[..at]).size

        peer = table.key_at(at)
        proof entry_is_spelled_out(entries, at)
        for repeat in 0..table.value_at(at) {
          invariant done == spelled_out(entries[..at]).size + repeat

          prove done < @peers(overflow).size and @peers(overflow)[done] == peer
          visit(done, peer)
          done = count_link(done)
        }
      }

      prove done == @peers(overflow).size
    }
  }
}

// This only overflows if one object has 2^63 links. It's a function so that the claims that a call
// never panics can leave out just this.
pub fn count_link(done: Int) -> Int { done + 1 }
