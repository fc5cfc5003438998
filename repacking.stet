// Gives back the memory that links no longer need, by moving them to a new overflow.

part of links

// The item that a list keeps for each slot. It's a Links, or a record that has one.
pub trait HasLinks {
  get_links(self) -> Links
  set_links(edit self, links: Links)
  spec has_same_other_fields(self, was: Self) -> Bool
}

pub Links is HasLinks {
  fn get_links(self) -> Links { self }
  fn set_links(edit self, links: Links) { self = links }
  spec fn has_same_other_fields(self, _was: Links) -> Bool { true }
}

// Moves every slot's links to a new overflow, which has no vacant blocks or tables.
pub fn repack<T: HasLinks>(edit items: [T], edit overflow: Overflow) {
  proved require every slot, item in items {
    item.get_links().object == slot and item.get_links().is_kept_in(overflow)
  }

  claim never panics
  claim items.size == old items.size and every slot, item in items {
    is_same_item(item, (old items)[slot], overflow, old overflow)
  }

  var stale = replace(edit overflow, Overflow.new())
  for at in 0..items.size {
    invariant items.size == old items.size and every slot, item in items {
      is_same_item(item, (old items)[slot], if slot < at { overflow } else { stale }, old overflow)
    }

    var links = items[at].get_links()
    if links.place is :cells { continue }
    links.move_to(edit overflow, edit stale, Slot(at))
    items[at].set_links(links)
  }

  overflow.trim()
}

// Moves the links to another overflow, where they take no more room than they need. So they leave a
// table that they've shrunk out of.
fn Links.move_to(edit self, edit fresh: Overflow, edit stale: Overflow, object: Slot) {
  proved require @is_kept_in(stale) and object == @object
  claim never panics
  claim @is_edit_of(old self, fresh, old fresh) and stale.keeps_all_but(@object, old stale)
  claim has_same_peers(@peers(fresh), (old self).peers(old stale))

  if @place is :table { @leave_table(edit stale, object) }
  match @place {
    :cells => {}
    :block => {
      capacity = Int(@used_cells).round_up(block_step)
      start = fresh.take_block(capacity, @object)
      fresh.pool[start..start + @used_cells].copy_from(@block(stale))
      @set_position(start)
      @capacity = u8(capacity)
    }
    :table => {
      table = replace(edit stale.tables[@position()], Map())
      @set_position(fresh.keep_table(table, @object))
    }
  }
}

// Moves the links out of their table, if a block or the cells would take less room.
fn Links.leave_table(edit self, edit overflow: Overflow, object: Slot) {
  proved require @is_kept_in(overflow) and @place is :table and object == @object
  claim never panics
  claim @is_edit_of(old self, overflow, old overflow)
  claim has_same_peers(@peers(overflow), (old self).peers(old overflow))

  table = overflow.tables[@position()]
  if table.size > max_block { return }

  // A table takes the room of at least 6 cells for each of its peers, and 12 more. So it can be
  // smaller than a block if it has many links to a few peers.
  runs = runs_of(table)
  if not fit_in(runs, u8(min(max_block, 6 * table.size + 12))) { return }
  proof listed_counts(table)
  @clear(edit overflow, object)
  @add_all(edit overflow, spell_out(runs))
}

// Gives back the room that was set aside as it grew.
fn Overflow.trim(edit self) {
  claim never panics
  claim every links: Links {
    if links.is_kept_in(old self) { links.is_same_as(links, self, old self) }
  }

  trim_list(edit @pool)
  trim_maps(edit @tables)
}
