// Adds many holds at once, so that a test can fill a count without making four billion calls.
pub fn hold_many(edit graph: Graph, slot: Slot, times: u32) {
  graph.nodes[slot].count += times
  graph.nodes[slot].holds += times
  graph.marks[slot].hold()
}
