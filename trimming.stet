// Gives back the memory that the graph no longer needs.

part of graph

// Drops the slots from `slot_count` on, which have to be vacant.
pub fn Graph.trim(edit self, slot_count: Size) {
  proved require @is_sound() and slot_count <= min(@slot_count(), 0xffff_ffff)
  proved require every slot: Slot { slot < slot_count or @model.references(slot) == 0 }
  claim never panics
  claim @is_sound() and @slot_count() == slot_count
  claim @model == old @model and @suspect_slots() == (old self).suspect_slots()

  @suspects.trim(edit @marks)
  @nodes.truncate(slot_count)
  @marks.truncate(slot_count)
  @referrers.trim(slot_count)
  trim_list(edit @nodes)
  trim_list(edit @marks)
  @on_trial = []
  @pending = []
  repack(edit @nodes, edit @overflow)
  proof stays_covered(@model, @marks, @model, old @marks)
}

Node is HasLinks {
  fn get_links(self) -> Links { @links }
  fn set_links(edit self, links: Links) { @links = links }
  spec fn has_same_other_fields(self, was: Node) -> Bool {
    @count == was.count and @holds == was.holds
  }
}
