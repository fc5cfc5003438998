// Why adding and dropping references keeps the graph sound.

part of graph

// An edit to one object's links leaves the others as the model has them.
proof fn only_one_was_edited(
  nodes: [Node],
  overflow: Overflow,
  model: Model,
  earlier_nodes: [Node],
  earlier_overflow: Overflow,
  earlier_model: Model,
  source: Slot,
) {
  require stores_links(earlier_nodes, earlier_overflow, earlier_model)
  require source < nodes.size == earlier_nodes.size
  require nodes[source].links.is_edit_of(earlier_nodes[source].links, overflow, earlier_overflow)
  require every target: Slot {
    nodes[source].links.peers(overflow).count_of(target) == model.links_between(source, target)
  }

  require every other in 0..nodes.size {
    other == source or identical(nodes[other].links, earlier_nodes[other].links)
  }

  require every other: Slot {
    every target: Slot {
      other == source
        or model.links_between(other, target) == earlier_model.links_between(other, target)
    }
  }

  claim stores_links(nodes, overflow, model)

  prove every other: Slot {
    if other < nodes.size and other != source {
      nodes[other].links.is_kept_in(overflow)
        and targets_of(nodes, overflow, other) == targets_of(earlier_nodes, earlier_overflow, other)
    }
  }
}

proof fn covered_is_closed(model: Model, marks: [Mark]) {
  claim every slot: Slot {
    if is_root(model, marks, slot) { is_covered(model, marks, slot) }
  }

  claim model.is_closed(slot => is_covered(model, marks, slot))

  paths_extend(model)
}

// If all is covered, a set of objects that has the roots, and that no link leaves, has them all.
proof fn all_is_inside(model: Model, marks: [Mark], is_inside: fn(Slot) -> Bool) {
  require is_all_covered(model, marks), model.is_closed(is_inside)
  require every slot: Slot {
    if is_root(model, marks, slot) { is_inside(slot) }
  }

  claim every slot: Slot { is_inside(slot) }

  paths_stay_inside(model, is_inside)
}

proof fn an_empty_graph_is_covered() {
  claim is_all_covered(Model {}, [])

  covered_is_closed(Model {}, [])
}

// No garbage is lost track of, so long as the target of each link that's dropped becomes a root.
proof fn stays_covered(model: Model, marks: [Mark], earlier: Model, earlier_marks: [Mark]) {
  require is_all_covered(earlier, earlier_marks)
  require every slot: Slot {
    if is_root(earlier, earlier_marks, slot) { is_root(model, marks, slot) }
  }

  require every source: Slot {
    every target: Slot {
      if earlier.links_between(source, target) > 0 {
        model.links_between(source, target) > 0 or is_root(model, marks, target)
      }
    }
  }

  claim is_all_covered(model, marks)

  covered_is_closed(model, marks)
  all_is_inside(earlier, earlier_marks, slot => is_covered(model, marks, slot))
}

// A new object stops being a root when it gets its first link, but its owner then leads to it.
proof fn a_link_stays_covered(earlier: Model, marks: [Mark], source: Slot, target: Slot) {
  require is_all_covered(earlier, marks), earlier.references(source) > 0
  require every other: Slot {
    if earlier.links_between(target, other) > 0 { earlier.references(target) > 0 }
  }

  claim is_all_covered(earlier.with_link(source, target), marks)

  model = earlier.with_link(source, target)
  covered_is_closed(model, marks)
  all_is_inside(
    earlier,
    marks,
    slot => is_covered(model, marks, slot) or (slot == target and earlier.references(target) == 0),
  )
}

pub proof fn suspects_are_counted(graph: Graph) {
  require graph.is_sound()
  claim graph.suspect_count() == every_slot().count(slot => graph.is_suspect(slot))

  size_is_number_of(graph.suspects.members, slot => graph.is_suspect(slot))
}

proof fn targets_have_slots(nodes: [Node], overflow: Overflow, model: Model, source: Slot) {
  require stores_links(nodes, overflow, model), counts_fit(model, nodes.size)
  claim are_below(targets_of(nodes, overflow, source), nodes.size)
}
