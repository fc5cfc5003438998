// Keeps the blocks and the tables of the links that don't fit inline, and uses them again.

part of links

// Every call on a Links has to be given the same one.
pub type Overflow {
  pool: List<Slot> = [],
  vacant_blocks: List<Pile<Size>> = [],  // Where they start, with a list for each capacity.
  tables: List<Map<Slot, u32>> = [],     // Each has the number of links to each peer.
  vacant_tables: Pile<Size> = Pile.new(),

  // Whose each cell of the pool is, and each table. Nothing can have two owners, which is why a
  // change to one object's links leaves the others alone.
  cell_owners: ProofOnly<List<Owner>> = proof_only([]),
  table_owners: ProofOnly<List<Owner>> = proof_only([]),
}
  claim @cell_owners.size == @pool.size and @table_owners.size == @tables.size
  claim every steps, starts in @vacant_blocks {
    every at, start in starts.items {
      owns(@cell_owners, start, steps * block_step, :vacant(steps, at))
    }
  }
  claim every at, position in @vacant_tables.items {
    owns(@table_owners, position, 1, :vacant(0, at))
  }

pub fn Overflow.new() -> Overflow { Overflow {} }

// Returns where the block starts.
fn Overflow.take_block(edit self, capacity: Size, object: ProofOnly<Slot>) -> Size {
  proved require capacity % block_step == 0
  claim owns(@cell_owners, result, capacity, :object(object))
  claim @vacant_blocks.size >= max(old @vacant_blocks.size, capacity / block_step + 1)
  claim @pool.size >= old @pool.size and every cell, owner in old @cell_owners {
    if owner is :object(_) {
      not (result <= cell < result + capacity)
        and @cell_owners[cell] == owner
        and @pool[cell] == (old @pool)[cell]
    }
  }

  claim identical(@tables, old @tables) and @table_owners == old @table_owners

  while @vacant_blocks.size <= capacity / block_step { @vacant_blocks.push(Pile.new()) }
  start = @vacant_blocks[capacity / block_step].pop() else {
    @pool.grow_by(capacity, 0)
    @pool.size - capacity
  }

  @cell_owners = proof_only(given_to(@cell_owners, start, capacity, :object(object)))
  start
}

// Returns the table's position.
fn Overflow.keep_table(edit self, take table: Map<Slot, u32>, object: ProofOnly<Slot>) -> Size {
  claim owns(@table_owners, result, 1, :object(object)) and identical(@tables[result], table)
  claim @keeps_all_but(object, old self)

  position = @vacant_tables.pop() else {
    @tables.push(Map())
    @tables.size - 1
  }

  @tables[position] = table
  @table_owners = proof_only(given_to(@table_owners, position, 1, :object(object)))
  position
}

// Takes back the block or the table that some links were in. A block's contents are left as they
// are. So are a table's if it has shrunk, since freeing it would cost as much as it once held.
fn Overflow.give_back(edit self, links: Links) {
  proved require links.is_kept_in(self) and links.place is not :cells
  claim not links.is_kept_in(self)
  claim @keeps_all_but(links.object, old self) and @pool == old @pool
  claim if links.place is :block {
    every cell, owner in old @cell_owners {
      links.start() <= cell < links.start() + links.capacity or @cell_owners[cell] == owner
    }
  }

  position = links.position()
  if links.place is :block {
    steps = links.capacity / block_step
    spec owner = Owner.vacant(steps, @vacant_blocks.get(steps)?.items.size else 0)
    @vacant_blocks[steps].push(position)
    @cell_owners = proof_only(given_to(@cell_owners, position, links.capacity, owner))
  } else {
    spec owner = Owner.vacant(0, @vacant_tables.items.size)
    if @tables[position].size > max_block { @tables[position] = Map() }
    @vacant_tables.push(position)
    @table_owners = proof_only(given_to(@table_owners, position, 1, owner))
  }
}

inline fn add_to_table(edit table: Map<Slot, u32>, peer: Slot) {
  proved require listed(table).count_of(peer) < 0xffff_ffff
  claim never panics
  claim is_one_more(listed(table), listed(old table), peer)
  claim if has_no_zeros(old table) { has_no_zeros(table) }

  proof listed_counts(table)
  table.get_or_insert(peer, 0) += 1
  proof listed_counts(table)
}

inline fn remove_from_table(edit table: Map<Slot, u32>, peer: Slot) -> Bool {
  claim result == listed(old table).has(peer)
  claim if has_no_zeros(old table) { has_no_zeros(table) }
  claim if result {
    is_one_more(listed(old table), listed(table), peer)
  } else {
    identical(table, old table)
  }

  proof listed_counts(table)
  edit times = table.get(peer) else return false
  times -= 1
  if times == 0 { table.swap_remove(peer) }
  proof listed_counts(table)
  true
}
