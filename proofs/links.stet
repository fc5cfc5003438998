// What the claims in links.stet and its parts mean, and the lemmas that their proofs use.

part of links

// The peer of each link, in the order that `each` visits them.
pub spec fn Links.peers(self, overflow: Overflow) -> [Slot] {
  match @place {
    :cells => @cells[..@used_cells]
    :block => if @start() + @used_cells <= overflow.pool.size {
      overflow.pool[@start()..@start() + @used_cells]
    } else {
      []
    }
    :table => if @start() < overflow.tables.size { listed(overflow.tables[@start()]) } else { [] }
  }
}

// Whether `more` has the links that `fewer` has, in any order, and one more to this peer.
pub spec fn is_one_more(more: [Slot], fewer: [Slot], peer: Slot) -> Bool {
  every other: Slot {
    more.count_of(other) == fewer.count_of(other) + Int(other == peer)
  }
}

spec fn Links.start(self) -> Int { @cells[0] + @cells[1] * 0x1_0000_0000 }

spec fn listed(table: Map<Slot, u32>) -> [Slot] { spelled_out(table.entry_list()) }

spec fn has_no_zeros(table: Map<Slot, u32>) -> Bool {
  every _, times in table { times > 0 }
}

spec fn spelled_out(entries: [MapEntry<Slot, u32>]) -> [Slot] {
  entries.flat_map(entry => copies(entry.key, entry.value))
}

spec fn copies(peer: Slot, times: Int) -> [Slot] {
  claim result.size == max(times, 0) and every slot in result { slot == peer }

  if times <= 0 { [] } else { copies(peer, times - 1) + [peer] }
}

// A vacant block belongs to its entry in `vacant_blocks`, and a vacant table to its own entry.
spec type Owner = object(Slot) | vacant(Int, Int)

spec fn owns(owners: [Owner], start: Int, size: Int, owner: Owner) -> Bool {
  0 <= start
    and start + size <= owners.size
    and every at in start..start + size { owners[at] == owner }
}

// The owners after a range has changed hands, or been added at the end.
spec fn given_to(owners: [Owner], start: Int, size: Int, owner: Owner) -> [Owner] {
  opaque

  claim result.size == max(owners.size, start + size)
  claim every at in 0..result.size {
    result[at]
      == if at < owners.size and not (start <= at < start + size) { owners[at] } else { owner }
  }

  range_list(0, max(owners.size, start + size)).map(at => {
    if at < owners.size and not (start <= at < start + size) { owners[at] } else { owner }
  })
}

// Whether the object owns its block or its table, or else is in each of its unused cells.
pub spec fn Links.is_kept_in(self, overflow: Overflow) -> Bool {
  match @place {
    :cells => every at in @used_cells..inline_capacity { @cells[at] == @object }
    :block => owns(overflow.cell_owners, @start(), @capacity, :object(@object))
      and @capacity / block_step < overflow.vacant_blocks.size
    :table => owns(overflow.table_owners, @start(), 1, :object(@object))
      and has_no_zeros(overflow.tables[@start()])
  }
}

// Whether every other object still has the cells and tables that it had, with the same contents.
pub spec fn Overflow.keeps_all_but(self, object: Slot, earlier: Overflow) -> Bool {
  @pool.size >= earlier.pool.size
    and @tables.size >= earlier.tables.size
    and @vacant_blocks.size >= earlier.vacant_blocks.size
    and (every at, owner in earlier.cell_owners {
      if owner is :object(other) and other != object {
        @cell_owners[at] == owner and @pool[at] == earlier.pool[at]
      }
    })
    and every at, owner in earlier.table_owners {
      if owner is :object(other) and other != object {
        @table_owners[at] == owner and identical(@tables[at], earlier.tables[at])
      }
    }
}

// Whether these are still the same object's links, and no other object's were touched.
pub spec fn Links.is_edit_of(self, was: Links, overflow: Overflow, earlier: Overflow) -> Bool {
  @object == was.object and @is_kept_in(overflow) and overflow.keeps_all_but(@object, earlier)
}

// Whether these are still the same object's links to the same peers, wherever they're now kept.
pub spec fn Links.is_same_as(self, was: Links, overflow: Overflow, earlier: Overflow) -> Bool {
  @object == was.object
    and @is_kept_in(overflow)
    and has_same_peers(@peers(overflow), was.peers(earlier))
}

// The same, for an item that has links and other fields.
pub spec fn is_same_item<T: HasLinks>(
  item: T,
  was: T,
  overflow: Overflow,
  earlier: Overflow,
) -> Bool {
  item.has_same_other_fields(was)
    and item.get_links().is_same_as(was.get_links(), overflow, earlier)
}

pub spec fn has_same_peers(peers: [Slot], earlier: [Slot]) -> Bool {
  every peer: Slot { peers.count_of(peer) == earlier.count_of(peer) }
}

proof fn listed_counts(table: Map<Slot, u32>) {
  claim every peer: Slot { listed(table).count_of(peer) == (table.get(peer) else 0) }

  prove every peer: Slot { listed(table).count_of(peer) == (table.get(peer) else 0) } by {
    spelled_out_counts(table.entry_list(), peer)
  }
}

proof fn spelled_out_counts(entries: [MapEntry<Slot, u32>], peer: Slot) {
  require entries.all_distinct(entry => entry.key)
  claim every entry in entries {
    if entry.key == peer { spelled_out(entries).count_of(peer) == entry.value }
  }

  claim if every entry in entries { entry.key != peer } { spelled_out(entries).count_of(peer) == 0 }

  decreases entries.size

  if entries.last() is some(last) {
    rest = entries[..entries.size - 1]
    spelled_out_counts(rest, peer)
    copies_count(last.key, last.value, peer)
  }
}

proof fn entry_is_spelled_out(entries: [MapEntry<Slot, u32>], at: Int) {
  require 0 <= at < entries.size

  spec start = spelled_out(entries[..at]).size
  spec end = start + entries[at].value
  claim spelled_out(entries[..at + 1]).size == end <= spelled_out(entries).size
  claim every k in start..end { spelled_out(entries)[k] == entries[at].key }
}

proof fn copies_count(peer: Slot, times: Int, other: Slot) {
  claim copies(peer, times).count_of(other) == if other == peer { max(times, 0) } else { 0 }
}

pub proof fn unused_cells_are_the_object(links: Links, overflow: Overflow) {
  require links.place is :cells, links.is_kept_in(overflow)
  claim every slot: Slot {
    unused = if slot == links.object { inline_capacity - links.used_cells } else { 0 }
    links.cells[..].count_of(slot) == links.peers(overflow).count_of(slot) + unused
  }
}

pub proof fn counts_leave_room(links: Links, overflow: Overflow) {
  require links.is_kept_in(overflow)
  claim every peer: Slot {
    links.peers(overflow).count_of(peer) + links.room() <= 0xffff_ffff
  }

  if links.place is :table { listed_counts(overflow.tables[links.start()]) }
}
