// Gives back the memory that the graph no longer needs.

part of graph

// Drops the slots from `slot_count` on, which have to be vacant.
pub fn Graph.trim(edit self, slot_count: Size) {
  proved require @is_sound() and slot_count <= min(@slot_count(), 0xffff_ffff)
  proved require every slot: Slot { slot < slot_count or @model.references(slot) == 0 }
  claim never panics except [keep_suspects, mark_suspects]
  claim @is_sound() and @slot_count() == slot_count
  claim @model == old @model and @suspect_slots() == (old self).suspect_slots()

  @suspects.trim(edit @marks)
  @nodes.truncate(slot_count)
  @marks.truncate(slot_count)
  @referrers.trim(slot_count)
  trim_list(edit @nodes)
  trim_list(edit @marks)
  @on_trial = []
  @pending = []
  repack(edit @nodes, edit @overflow, @model)
  proof stays_covered(@model, @marks, @model, old @marks)
}

// Moves all of the links to a new overflow, which has no vacant blocks or tables.
fn repack(edit nodes: [Node], edit overflow: Overflow, model: ProofOnly<Model>) {
  proved require stores_links(nodes, overflow, model) and nodes.size <= 0xffff_ffff
  claim never panics
  claim nodes.size == old nodes.size and stores_links(nodes, overflow, model)
  claim every slot, was in old nodes {
    nodes[slot].count == was.count and nodes[slot].holds == was.holds
  }

  var stale = replace(edit overflow, Overflow.new())
  for at in 0..nodes.size {
    invariant nodes.size == old nodes.size and every slot, node in nodes {
      was = (old nodes)[slot]
      node.count == was.count
        and node.holds == was.holds
        and node.links.is_same_as(was.links, if slot < at { overflow } else { stale }, old overflow)
    }

    nodes[at].links.move_to(edit overflow, edit stale, Slot(at))
  }

  overflow.trim()
}
