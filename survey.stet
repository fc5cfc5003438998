// The first, quick round of trial deletion. It visits all that the suspects reach, and usually
// shows that it's alive. Whatever it leaves in doubt goes on to trial.stet, which is exact.
//
// It subtracts the internal references from a balance in each object's mark, and not from its
// count. So the nodes are only read, and there's nothing to give back to the survivors. The balance
// is modulo 32, which can hide a reference from outside, but can't make one up.

part of graph

// A block with more links than this is worth waiting for, since it brings in a group's members all
// at once. Smaller ones are fetched while other objects are visited.
const large_block = 8

// Subtracts the links of the objects that are on trial, and puts their targets on trial too.
//
// A held object is alive, and so is all that it reaches, so its links are neither followed nor
// subtracted. That's what keeps a link back to the page from costing a walk of the whole drawing.
fn survey(
  nodes: [Node],
  overflow: Overflow,
  edit marks: [Mark],
  edit on_trial: List<Slot>,
  edit postponed: List<Slot>,
) {
  require marks.size == nodes.size

  var next: Size = 0
  loop {
    while on_trial.get(next) is some(slot) {
      next += 1
      node = nodes[slot]
      if node.links.place is not :cells {
        node.links.prefetch(overflow)
        postponed.push(slot)
        if node.links.size > large_block { break }
        continue
      }

      // It's faster to go through every cell than to guess how many are in use. The spare ones
      // point at this object, and so are added to its balance to make up for being subtracted.
      marks[slot].add_references(Int(node.count) + inline_capacity - node.links.size)
      for k in 0..inline_capacity {
        follow(nodes, edit marks, edit on_trial, node.links.cells[k])
      }
    }

    slot = postponed.pop() else return
    node = nodes[slot]
    marks[slot].add_references(node.count)
    if node.links.place is :block {
      follow_all(nodes, edit marks, edit on_trial, node.links.block(overflow))
    } else {
      node.links.each(overflow, (_, target) => follow(nodes, edit marks, edit on_trial, target))
    }
  }
}

inline fn follow(nodes: [Node], edit marks: [Mark], edit on_trial: List<Slot>, target: Slot) {
  marks[target].subtract_reference()
  if marks[target].is_reached() { return }
  marks[target].reach()
  nodes.prefetch(target)
  on_trial.push(target)
}

// This is `follow` without its branch, as there's no telling which of a group's members are new.
inline fn follow_all(
  nodes: [Node],
  edit marks: [Mark],
  edit on_trial: List<Slot>,
  targets: [Slot],
) {
  var size = on_trial.size
  on_trial.grow_by(targets.size, 0)
  for target in targets {
    nodes.prefetch(target)
    on_trial[size] = target
    size += Int(not marks[target].is_reached())
    marks[target].subtract_reference()
    marks[target].reach()
  }

  on_trial.truncate(size)
}

// Dismisses the objects that are plainly alive: those with a reference from outside, and their
// targets. If that covers the suspects, which come first, then all that they reach is alive too.
fn dismiss_survivors(
  nodes: [Node],
  overflow: Overflow,
  edit marks: [Mark],
  edit on_trial: List<Slot>,
  suspect_count: Size,
) {
  var cleared: Size = 0
  for slot in on_trial {
    if not marks[slot].has_balance() { continue }
    marks[slot].set_alive()
    nodes[slot].links.each(overflow, (_, target) => marks[target].set_alive())
    while cleared < suspect_count and marks[on_trial[cleared]].is_alive() { cleared += 1 }
    if cleared == suspect_count { break }
  }

  if cleared == suspect_count {
    for slot in on_trial { marks[slot] = Mark.new() }
    on_trial.clear()
  } else {
    on_trial.retain(slot => not replace(edit marks[slot], Mark.new()).is_alive())
  }
}
