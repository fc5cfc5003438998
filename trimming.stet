// Gives back the memory that the graph no longer needs.

part of graph

// Drops the slots from `slot_count` on, which have to be vacant.
pub fn Graph.trim(edit self, slot_count: Size) {
  @suspects.trim(edit @marks)
  @nodes.truncate(slot_count)
  @marks.truncate(slot_count)
  @referrers.trim(slot_count)
  trim_list(edit @nodes)
  trim_list(edit @marks)
  @on_trial = []
  @pending = []

  var fresh = Overflow.new()
  for edit node in @nodes { node.links.move_to(edit fresh, edit @overflow) }
  @overflow = fresh
}
