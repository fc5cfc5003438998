// Counts the references to each object, and decides when it's freed. It knows objects only by their
// slots, and its caller checks that those are in use.

part survey, trial, rules

import ./arena { Arena, Slot }
import ./links { Links, Overflow, inline_capacity }
import ./marks { Mark }
import ./suspects { Suspects, keep_suspects, mark_suspects }

// This takes 32 bytes, so that one cache miss brings in an object's count and its links.
type Node {
  count: u32 = 0,  // All of the references to the object. It's 0 in a vacant slot.
  holds: u32 = 0,  // Those of them that come from outside the store.
  links: Links,
}

pub type Graph {
  nodes: List<Node> = [],
  marks: List<Mark> = [],
  overflow: Overflow = Overflow.new(),

  // The objects that have lost a reference since the last collection, and are still there. Whatever
  // is garbage can be reached from one of them. A new reference doesn't clear a suspect, as it does
  // in some collectors, because the caller can link to it from an object that's garbage too.
  suspects: Suspects = Suspects.new(),

  // These two are empty between calls, and are only kept to save allocating them again.
  on_trial: List<Slot> = [],  // The objects that a collection is looking at.
  pending: List<Slot> = [],   // The work that a traversal has left, in place of recursion.
}

pub fn Graph.new() -> Graph { Graph {} }

// Makes room for a new object, which the caller then gives its first reference. A slot that's being
// reused was left blank when it was freed.
pub fn Graph.add(edit self, slot: Slot) {
  if slot < @nodes.size { return }
  @nodes.push(Node { links: Links.new(slot) })
  @marks.push(Mark.new())
}

pub fn Graph.count(self, slot: Slot) -> Size { @nodes[slot].count }

pub fn Graph.holds(self, slot: Slot) -> Size { @nodes[slot].holds }

pub fn Graph.suspect_count(self) -> Size { @suspects.size }

// Whether one more reference would overflow the object's count.
pub fn Graph.is_saturated(self, slot: Slot) -> Bool { @nodes[slot].count == u32.max_value() }

pub fn Graph.hold(edit self, slot: Slot) {
  @nodes[slot].count += 1
  @nodes[slot].holds += 1
  @marks[slot].hold()
}

pub inline fn Graph.link(edit self, source: Slot, target: Slot) {
  @nodes[source].links.add(edit @overflow, target)
  @nodes[target].count += 1
}

pub fn Graph.each_target<E>(self, source: Slot, visit: fn(Slot) fails E) fails E {
  @nodes[source].links.each(@overflow, visit)
}

// Takes each object that this frees out of the arena too, and returns how many there were.
pub fn Graph.release<T: Owned>(edit self, edit arena: Arena<T>, slot: Slot) -> Size {
  claim arena.only_freed(old arena) and result == old arena.size - arena.size
  tested claim if (old self).is_sound() { @is_sound() }

  @prefetch_around(slot)
  @nodes[slot].holds -= 1
  if @nodes[slot].holds == 0 { @marks[slot].release() }
  @drop_reference(edit arena, slot)
}

// This frees as `release` does, but returns none if there's no such link.
pub fn Graph.unlink<T: Owned>(
  edit self,
  edit arena: Arena<T>,
  source: Slot,
  target: Slot,
) -> Size? {
  claim if result is some(freed) {
    arena.only_freed(old arena) and freed == old arena.size - arena.size
  } else {
    identical(self, old self) and identical(arena, old arena)
  }

  tested claim if (old self).is_sound() { @is_sound() }

  @prefetch_around(target)
  if not @nodes[source].links.remove(edit @overflow, source, target) { return none }
  @drop_reference(edit arena, target)
}

// Objects that were drawn together are mostly in nearby slots, so a collection from this one is
// likely to want its neighbors. It's a guess, and is only made while there are no other suspects.
fn Graph.prefetch_around(self, slot: Slot) {
  if @suspects.size > 0 { return }
  for line in -6..=6 { @nodes.prefetch(slot + 2 * line) }
}

// Takes one from an object's count. If that frees it, its own references are dropped in turn.
inline fn Graph.drop_reference<T: Owned>(edit self, edit arena: Arena<T>, slot: Slot) -> Size {
  decrement(edit @nodes, edit @marks, edit @suspects, edit @pending, slot)
  if @pending.is_empty() { 0 } else { @free_pending(edit arena) }
}

fn Graph.free_pending<T: Owned>(edit self, edit arena: Arena<T>) -> Size {
  claim arena.only_freed(old arena) and result == old arena.size - arena.size

  var freed: Size = 0
  while @pending.pop() is some(dead) {
    invariant arena.only_freed(old arena) and freed == old arena.size - arena.size

    links = @nodes[dead].links
    links.each(@overflow, target => {
      decrement(edit @nodes, edit @marks, edit @suspects, edit @pending, target)
    })

    @nodes[dead].links.clear(edit @overflow, dead)
    arena.free(dead)
    freed += 1
  }

  freed
}

// This takes just the parts that it changes, so that it can be called while links are being read.
inline fn decrement(
  edit nodes: [Node],
  edit marks: [Mark],
  edit suspects: Suspects,
  edit dead: List<Slot>,
  slot: Slot,
) {
  nodes[slot].count -= 1
  if nodes[slot].count > 0 {
    suspects.add(edit marks, slot)
  } else {
    suspects.remove(edit marks, slot)
    dead.push(slot)
  }
}
