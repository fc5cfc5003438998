// One object's links in one direction. Its peers are the objects at their other ends, so they're
// its targets in graph.stet, and its sources in referrers.stet. A peer may be there several times,
// and there's no order.
//
// Most objects have a few links, which are kept inline. A group's are in one block of a shared
// pool, which is a cache miss away. More than that go in a hash table, so that taking one member
// out of a page of a million doesn't mean searching for it.

part proofs/links

import ./arena { Slot }
import ./pile { Pile }
import ./shelf { Shelf }
import ./spare { room_for, trim_list }

// With five, a Links takes 24 bytes.
pub const inline_capacity = 5

const block_step = 8  // A block's capacity is a multiple of this.
const max_block = 64

pub type Place = cells | block | table

pub type Links {
  pub readonly place: Place = :cells,
  pub readonly used_cells: u8 = 0,       // One for each link, unless they're in a table.
  capacity: u8 = 0,                      // This is only used with a block.
  pub readonly object: ProofOnly<Slot>,  // Whose links these are.

  // The peers, and then the object's own slot in each unused cell, so that a traversal can go
  // through them all. If the peers are elsewhere, the first two cells are the halves of their
  // position.
  pub readonly cells: [Slot; inline_capacity],
}
  // The links fit in the place where they are, and are only in a block if they don't fit inline.
  claim match @place {
    :cells => @used_cells <= inline_capacity and @capacity == 0
    :block =>
      inline_capacity < @used_cells <= @capacity <= max_block and @capacity % block_step == 0
    :table => @used_cells == 0
  }

// The links that don't fit inline. Every call on a Links has to be given the same one.
pub type Overflow {
  pool: List<Slot> = [],
  vacant_blocks: List<Pile<Size>> = [],  // Where they start, with a list for each capacity.
  tables: List<Map<Slot, u32>> = [],     // Each has the number of links to each peer.
  vacant_tables: Pile<Size> = Pile.new(),

  // Whose each cell of the pool is, and each table. Nothing can have two owners, which is why a
  // change to one object's links leaves the others alone.
  cell_owners: ProofOnly<List<Owner>> = proof_only([]),
  table_owners: ProofOnly<List<Owner>> = proof_only([]),
}
  claim @cell_owners.size == @pool.size and @table_owners.size == @tables.size
  claim every steps, starts in @vacant_blocks {
    every at, start in starts.items {
      owns(@cell_owners, start, steps * block_step, :vacant(steps, at))
    }
  }
  claim every at, position in @vacant_tables.items {
    owns(@table_owners, position, 1, :vacant(0, at))
  }

pub fn Links.new(object: Slot) -> Links {
  Links { object: proof_only(object), cells: [object; inline_capacity] }
}

pub fn Overflow.new() -> Overflow { Overflow {} }

// Whether one more link would be kept in a hash table.
pub fn Links.needs_table(self) -> Bool { @place is :table or @used_cells == max_block }

// How many more links would fit without one.
pub fn Links.room(self) -> u8 {
  if @place is :table { 0 } else { max_block - @used_cells }
}

// Where the block starts in the pool, or which table it is.
fn Links.position(self) -> Int {
  proved require @start() <= 1 << 56
  claim never panics
  claim result == @start()

  Int(@cells[0]) | Int(@cells[1]) << 32
}

fn Links.set_position(edit self, position: Size) {
  claim @start() == position

  @cells[0] = u32(position & 0xffff_ffff)
  @cells[1] = u32(position >> 32)
}

pub fn Links.block(self, overflow: Overflow) -> [Slot] {
  require @place is :block
  proved require @is_kept_in(overflow)
  claim never panics
  claim result == @peers(overflow)

  overflow.pool[@position()..@position() + @used_cells]
}

pub fn Links.prefetch_block(self, overflow: Overflow) {
  proved require @is_kept_in(overflow) and @place is :block
  claim never panics

  overflow.pool.prefetch(@position())
  overflow.pool.prefetch(@position() + @used_cells - 1)
}

pub inline fn Links.add(edit self, edit overflow: Overflow, peer: Slot) {
  proved require @is_kept_in(overflow)
  proved require @peers(overflow).count_of(peer) < 0xffff_ffff
  claim never panics
  claim @is_edit_of(old self, overflow, old overflow)
  claim is_one_more(@peers(overflow), (old self).peers(old overflow), peer)

  if @place is :cells and @used_cells < inline_capacity {
    @cells[@used_cells] = peer
    @used_cells += 1
  } else if @place is :block and @used_cells < @capacity {
    overflow.pool[@position() + @used_cells] = peer
    @used_cells += 1
  } else {
    @grow_and_add(edit overflow, peer)
  }
}

fn Links.grow_and_add(edit self, edit overflow: Overflow, peer: Slot) {
  proved require @is_kept_in(overflow)
  proved require @place is :table or @used_cells == max(@capacity, inline_capacity)
  proved require @peers(overflow).count_of(peer) < 0xffff_ffff
  claim never panics
  claim @is_edit_of(old self, overflow, old overflow)
  claim is_one_more(@peers(overflow), (old self).peers(old overflow), peer)

  if @place is :block and @used_cells == max_block { @move_to_table(edit overflow) }
  if @place is :table {
    add_to_table(edit overflow.tables[@position()], peer)
  } else {
    @move_to_larger_block(edit overflow, peer)
  }
}

inline fn add_to_table(edit table: Map<Slot, u32>, peer: Slot) {
  proved require listed(table).count_of(peer) < 0xffff_ffff
  claim never panics
  claim is_one_more(listed(table), listed(old table), peer)
  claim if has_no_zeros(old table) { has_no_zeros(table) }

  proof listed_counts(table)
  table.get_or_insert(peer, 0) += 1
  proof listed_counts(table)
}

// The new link takes the first of the new cells.
inline fn Links.move_to_larger_block(edit self, edit overflow: Overflow, peer: Slot) {
  proved require @is_kept_in(overflow)
  proved require @place is not :table and @used_cells == max(@capacity, inline_capacity) < max_block
  claim @is_edit_of(old self, overflow, old overflow)
  claim @peers(overflow) == (old self).peers(old overflow) + [peer]

  capacity = @capacity + block_step
  start = overflow.take_block(capacity, @object)
  if @place is :cells {
    overflow.pool[start..start + inline_capacity].copy_from(@cells)
  } else {
    overflow.pool.copy_items(@position(), start, @used_cells)
    overflow.give_back(self)
  }

  overflow.pool[start + @used_cells] = peer
  @set_position(start)
  @place = :block
  @capacity = capacity
  @used_cells += 1
}

fn Links.move_to_table(edit self, edit overflow: Overflow) {
  proved require @is_kept_in(overflow) and @place is :block and @used_cells == max_block
  claim @is_edit_of(old self, overflow, old overflow) and @place is :table
  claim every peer: Slot {
    @peers(overflow).count_of(peer) == (old self).peers(old overflow).count_of(peer)
  }

  var table = Map<Slot, u32>()
  block = @block(overflow)
  for at, peer in block {
    invariant every other: Slot { listed(table).count_of(other) == block[..at].count_of(other) }

    add_to_table(edit table, peer)
  }

  overflow.give_back(self)
  @set_position(overflow.keep_table(table, @object))
  @place = :table
  @used_cells = 0
}

// Removes one link to the peer, or returns false if there's none.
pub fn Links.remove(edit self, edit overflow: Overflow, object: Slot, peer: Slot) -> Bool {
  proved require @is_kept_in(overflow) and object == @object
  claim result == (old self).peers(old overflow).has(peer)
  claim if result {
    @is_edit_of(old self, overflow, old overflow)
      and is_one_more((old self).peers(old overflow), @peers(overflow), peer)
  } else {
    identical(self, old self) and identical(overflow, old overflow)
  }

  match @place {
    :cells => {
      at = @cells[..@used_cells].find(peer) else return false
      @used_cells -= 1
      @cells[at] = @cells[@used_cells]
      @cells[@used_cells] = object
    }
    :block => {
      start = @position()
      at = @block(overflow).find(peer) else return false
      overflow.pool[start + at] = overflow.pool[start + @used_cells - 1]
      if @used_cells - 1 > inline_capacity {
        @used_cells -= 1
      } else {
        @clear(edit overflow, object)
        @cells.copy_from(overflow.pool[start..start + inline_capacity])
        @used_cells = inline_capacity
      }
    }
    :table => {
      edit table = overflow.tables[@position()]
      if not remove_from_table(edit table, peer) { return false }
      if table.is_empty() { @clear(edit overflow, object) }
    }
  }

  true
}

inline fn remove_from_table(edit table: Map<Slot, u32>, peer: Slot) -> Bool {
  claim result == listed(old table).has(peer)
  claim if has_no_zeros(old table) { has_no_zeros(table) }
  claim if result {
    is_one_more(listed(old table), listed(table), peer)
  } else {
    identical(table, old table)
  }

  proof listed_counts(table)
  edit times = table.get(peer) else return false
  times -= 1
  if times == 0 { table.swap_remove(peer) }
  proof listed_counts(table)
  true
}

pub inline fn Links.clear(edit self, edit overflow: Overflow, object: Slot) {
  proved require @is_kept_in(overflow) and object == @object
  claim @is_edit_of(old self, overflow, old overflow) and @peers(overflow).is_empty()

  if @place is not :cells { overflow.give_back(self) }
  self = Links.new(object)
}

// Moves the links to another overflow, where they take no more room than they need. So they leave a
// table that they've shrunk out of.
pub fn Links.move_to(edit self, edit fresh: Overflow, edit stale: Overflow, object: Slot) {
  proved require @is_kept_in(stale) and object == @object
  claim never panics
  claim @is_edit_of(old self, fresh, old fresh) and stale.keeps_all_but(@object, old stale)
  claim has_same_peers(@peers(fresh), (old self).peers(old stale))

  if @place is :table { @leave_table(edit stale, object) }
  match @place {
    :cells => {}
    :block => {
      capacity = Int(@used_cells).round_up(block_step)
      start = fresh.take_block(capacity, @object)
      fresh.pool[start..start + @used_cells].copy_from(@block(stale))
      @set_position(start)
      @capacity = u8(capacity)
    }
    :table => {
      table = replace(edit stale.tables[@position()], Map())
      @set_position(fresh.keep_table(table, @object))
    }
  }
}

// Moves the links out of their table, if a block or the cells would take less room.
fn Links.leave_table(edit self, edit overflow: Overflow, object: Slot) {
  proved require @is_kept_in(overflow) and @place is :table and object == @object
  claim never panics
  claim @is_edit_of(old self, overflow, old overflow)
  claim has_same_peers(@peers(overflow), (old self).peers(old overflow))

  table = overflow.tables[@position()]
  if not is_smaller_as_list(table) { return }
  proof listed_counts(table)
  peers = list_of(table)
  @clear(edit overflow, object)
  @add_all(edit overflow, peers)
}

// Whether a table's links would fit in a block, and take less room there. They may not if they have
// few different peers. A table takes the room of at least 6 cells for each, and 12 more.
fn is_smaller_as_list(table: Map<Slot, u32>) -> Bool {
  table.size <= max_block
    and table.values().sum(times => Int(times)) <= min(max_block, 6 * table.size + 12)
}

fn list_of(table: Map<Slot, u32>) -> List<Slot> {
  claim every peer: Slot { result.count_of(peer) == (table.get(peer) else 0) }

  var peers = List<Slot>()
  for next, times in table {
    invariant every peer: Slot {
      peers.count_of(peer) == if _rest.has(peer) { 0 } else { table.get(peer) else 0 }
    }

    peers.grow_by(times, next)
  }

  peers
}

pub fn Links.add_all(edit self, edit overflow: Overflow, more: [Slot]) {
  proved require @is_kept_in(overflow)
  proved require every peer: Slot {
    @peers(overflow).count_of(peer) + more.count_of(peer) <= 0xffff_ffff
  }

  claim never panics
  claim @is_edit_of(old self, overflow, old overflow)
  claim has_same_peers(@peers(overflow), (old self).peers(old overflow) + more)

  for done, peer in more {
    invariant @is_edit_of(old self, overflow, old overflow)
    invariant has_same_peers(@peers(overflow), (old self).peers(old overflow) + more[..done])

    prove more[..done + 1].count_of(peer) <= more.count_of(peer)
    @add(edit overflow, peer)
  }
}

// Calls `visit` once for each link. It's also given the number of links so far, so that its
// invariant can say which are done.
pub inline fn Links.each<E>(self, overflow: Overflow, visit: fn(Int, Slot) fails E) fails E {
  proved require @is_kept_in(overflow)

  match @place {
    :cells => for done, peer in @cells[..@used_cells] { visit(done, peer) }
    :block => for done, peer in @block(overflow) { visit(done, peer) }
    :table => {
      table = overflow.tables[@position()]
      spec entries = table.entry_list()
      var done = 0
      for at in 0..table.size {
        invariant done == spelled_out(entries[..at]).size

        peer = table.key_at(at)
        proof entry_is_spelled_out(entries, at)
        for repeat in 0..table.value_at(at) {
          invariant done == spelled_out(entries[..at]).size + repeat

          prove done < @peers(overflow).size and @peers(overflow)[done] == peer
          visit(done, peer)
          done = count_link(done)
        }
      }

      prove done == @peers(overflow).size
    }
  }
}

// This only overflows if one object has 2^63 links. It's a function so that the claims that a call
// never panics can leave out just this.
pub fn count_link(done: Int) -> Int { done + 1 }

// Gives back the room that was set aside as it grew.
pub fn Overflow.trim(edit self) {
  claim never panics
  claim every links: Links {
    if links.is_kept_in(old self) { links.is_same_as(links, self, old self) }
  }

  trim_list(edit @pool)
  rebuild(edit @tables)
}

fn rebuild(edit tables: List<Map<Slot, u32>>) {
  claim never panics
  claim tables.size == old tables.size
    and every at, table in tables { table.entry_list() == (old tables)[at].entry_list() }

  var shelf = Shelf<MapEntry<Slot, u32>>.new()
  for done, table in tables {
    invariant shelf.lists.size == done
      and every at in 0..done { shelf.lists[at] == tables[at].entry_list() }

    shelf.put(table.entry_list())
  }

  for edit table in tables { table = Map() }
  trim_list(edit tables)
  for at, edit table in tables { table = table_of(shelf.get(at), shelf.item_count()) }
}

fn table_of(entries: [MapEntry<Slot, u32>], total: Size) -> Map<Slot, u32> {
  claim if entries.all_distinct(entry => entry.key) { result.entry_list() == entries }

  var table = Map<Slot, u32>()
  table.reserve(room_for(entries.size, total))
  for entry in entries { table[entry.key] = entry.value }

  table
}

// Returns where the block starts.
fn Overflow.take_block(edit self, capacity: Size, object: ProofOnly<Slot>) -> Size {
  proved require capacity % block_step == 0
  claim owns(@cell_owners, result, capacity, :object(object))
  claim @vacant_blocks.size >= max(old @vacant_blocks.size, capacity / block_step + 1)
  claim @pool.size >= old @pool.size and every cell, owner in old @cell_owners {
    if owner is :object(_) {
      not (result <= cell < result + capacity)
        and @cell_owners[cell] == owner
        and @pool[cell] == (old @pool)[cell]
    }
  }

  claim identical(@tables, old @tables) and @table_owners == old @table_owners

  while @vacant_blocks.size <= capacity / block_step { @vacant_blocks.push(Pile.new()) }
  start = @vacant_blocks[capacity / block_step].pop() else {
    @pool.grow_by(capacity, 0)
    @pool.size - capacity
  }

  @cell_owners = proof_only(given_to(@cell_owners, start, capacity, :object(object)))
  start
}

// Returns the table's position.
fn Overflow.keep_table(edit self, take table: Map<Slot, u32>, object: ProofOnly<Slot>) -> Size {
  claim owns(@table_owners, result, 1, :object(object)) and identical(@tables[result], table)
  claim @keeps_all_but(object, old self)

  position = @vacant_tables.pop() else {
    @tables.push(Map())
    @tables.size - 1
  }

  @tables[position] = table
  @table_owners = proof_only(given_to(@table_owners, position, 1, :object(object)))
  position
}

// Takes back the block or the table that some links were in. A block's contents are left as they
// are. So are a table's if it has shrunk, since freeing it would cost as much as it once held.
fn Overflow.give_back(edit self, links: Links) {
  proved require links.is_kept_in(self) and links.place is not :cells
  claim not links.is_kept_in(self)
  claim @keeps_all_but(links.object, old self) and @pool == old @pool
  claim if links.place is :block {
    every cell, owner in old @cell_owners {
      links.start() <= cell < links.start() + links.capacity or @cell_owners[cell] == owner
    }
  }

  position = links.position()
  if links.place is :block {
    steps = links.capacity / block_step
    spec owner = Owner.vacant(steps, @vacant_blocks.get(steps)?.items.size else 0)
    @vacant_blocks[steps].push(position)
    @cell_owners = proof_only(given_to(@cell_owners, position, links.capacity, owner))
  } else {
    spec owner = Owner.vacant(0, @vacant_tables.items.size)
    if @tables[position].size > max_block { @tables[position] = Map() }
    @vacant_tables.push(position)
    @table_owners = proof_only(given_to(@table_owners, position, 1, owner))
  }
}
