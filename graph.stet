// Counts the references to each object, and decides when it's freed. It knows objects only by their
// slots, and its caller checks that those are in use.

import ./arena { Slot }

// `count` is all of the references to an object, and `holds` is those from outside the store.
type Node { count: u32 = 0, holds: u32 = 0 }

pub type Graph { nodes: List<Node> }

pub fn Graph.new() -> Graph { Graph { nodes: [] } }

// Makes room for a new object, which the caller then gives its first reference. A slot that's being
// reused was left blank when it was freed.
pub fn Graph.add(edit self, slot: Slot) {
  if slot == @nodes.size { @nodes.push(Node {}) }
}

pub fn Graph.count(self, slot: Slot) -> Size { @nodes[slot].count }

pub fn Graph.holds(self, slot: Slot) -> Size { @nodes[slot].holds }

// Whether one more reference would overflow the object's count.
pub fn Graph.is_saturated(self, slot: Slot) -> Bool { @nodes[slot].count == u32.max_value() }

pub fn Graph.hold(edit self, slot: Slot) {
  @nodes[slot].count += 1
  @nodes[slot].holds += 1
}

// Calls `free` for each object that this frees, and returns how many there were.
pub fn Graph.release(edit self, slot: Slot, free: fn(Slot)) -> Size {
  @nodes[slot].holds -= 1
  @nodes[slot].count -= 1
  if @nodes[slot].count > 0 { return 0 }
  free(slot)
  1
}
