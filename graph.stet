// Counts the references to each object, and decides when it's freed. It knows objects only by their
// slots, and its caller checks that those are in use.

part trial, rules

import ./arena { Slot }
import ./links { Links, Overflow }

// There are too few slots for this to be a position among the suspects.
const nowhere: u32 = 0xffff_ffff

type Node {
  count: u32 = 0,             // All of the references to the object. It's 0 in a vacant slot.
  holds: u32 = 0,             // Those of them that come from outside the store.
  suspect_at: u32 = nowhere,  // Its position in `Graph.suspects`.
}

fn Node.is_suspect(self) -> Bool { @suspect_at != nowhere }

pub type Graph {
  nodes: List<Node>,
  links: List<Links>,  // These are apart from the nodes so that more counts fit in the cache.
  overflow: Overflow,

  // The objects that have lost a reference since the last collection, and are still there. Whatever
  // is garbage can be reached from one of them. A new reference doesn't clear a suspect, as it does
  // in some collectors, because the caller can link to it from an object that's garbage too.
  suspects: List<Slot>,

  // The work that a traversal has left, in place of recursion. It's empty between calls, and is
  // only kept to save allocating it again.
  pending: List<Slot>,
}

pub fn Graph.new() -> Graph {
  Graph { nodes: [], links: [], overflow: Overflow.new(), suspects: [], pending: [] }
}

// Makes room for a new object, which the caller then gives its first reference. A slot that's being
// reused was left blank when it was freed.
pub fn Graph.add(edit self, slot: Slot) {
  if slot < @nodes.size { return }
  @nodes.push(Node {})
  @links.push(Links.new())
}

pub fn Graph.count(self, slot: Slot) -> Size { @nodes[slot].count }

pub fn Graph.holds(self, slot: Slot) -> Size { @nodes[slot].holds }

pub fn Graph.suspect_count(self) -> Size { @suspects.size }

// Whether one more reference would overflow the object's count.
pub fn Graph.is_saturated(self, slot: Slot) -> Bool { @nodes[slot].count == u32.max_value() }

pub fn Graph.hold(edit self, slot: Slot) {
  @nodes[slot].count += 1
  @nodes[slot].holds += 1
}

pub fn Graph.link(edit self, source: Slot, target: Slot) {
  @links[source].add(edit @overflow, target)
  @nodes[target].count += 1
}

pub fn Graph.each_target<E>(self, source: Slot, visit: fn(Slot) fails E) fails E {
  @links[source].each(@overflow, visit)
}

// Calls `free` for each object that this frees, and returns how many there were.
pub fn Graph.release(edit self, slot: Slot, free: fn(Slot)) -> Size {
  tested claim if (old self).is_sound() { @is_sound() }

  @nodes[slot].holds -= 1
  @drop_reference(slot, free)
}

// This frees as `release` does, but returns none if there's no such link.
pub fn Graph.unlink(edit self, source: Slot, target: Slot, free: fn(Slot)) -> Size? {
  tested claim if (old self).is_sound() { @is_sound() }

  if not @links[source].remove(edit @overflow, target) { return none }
  @drop_reference(target, free)
}

// Takes one from an object's count. If that frees it, its own references are dropped in turn.
fn Graph.drop_reference(edit self, slot: Slot, free: fn(Slot)) -> Size {
  var freed: Size = 0
  decrement(edit @nodes, edit @suspects, edit @pending, slot)
  while @pending.pop() is some(dead) {
    @links[dead].each(@overflow, target => {
      decrement(edit @nodes, edit @suspects, edit @pending, target)
    })

    @links[dead].clear(edit @overflow)
    free(dead)
    freed += 1
  }

  freed
}

// These take just the parts that they change, so that they can be called while links are being
// read.
fn decrement(edit nodes: [Node], edit suspects: List<Slot>, edit pending: List<Slot>, slot: Slot) {
  nodes[slot].count -= 1
  if nodes[slot].count > 0 {
    add_suspect(edit suspects, edit nodes[slot], slot)
  } else {
    remove_suspect(edit suspects, edit nodes, slot)
    pending.push(slot)
  }
}

fn add_suspect(edit suspects: List<Slot>, edit node: Node, slot: Slot) {
  if node.is_suspect() { return }
  node.suspect_at = u32(suspects.size)
  suspects.push(slot)
}

fn remove_suspect(edit suspects: List<Slot>, edit nodes: [Node], slot: Slot) {
  if not nodes[slot].is_suspect() { return }
  at = replace(edit nodes[slot].suspect_at, nowhere)
  suspects.swap_remove(at)
  if suspects.get(at) is some(moved) { nodes[moved].suspect_at = at }
}
