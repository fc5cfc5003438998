// What the claims in graph.stet mean, and why adding and dropping references keeps the graph sound.
// The graph's other parts use these terms too.

part of graph

// What's true between calls.
pub spec fn Graph.is_sound(self) -> Bool { @is_consistent() and @pending.is_empty() }

// This also holds while the objects in `pending`, which have lost their last reference, wait to
// have their own links dropped.
spec fn Graph.is_consistent(self) -> Bool {
  @on_trial.is_empty()
    and @suspects.agrees_with(@marks)
    and is_all_covered(@model, @marks)
    and every slot: Slot {
      is_in_use = @model.references(slot) > 0
      node_count(@nodes, slot) == @model.references(slot)
        and is_ready_for_survey(mark_of(@marks, slot), @model.is_held(slot))
        and (if is_in_use {
          @pending.count_of(slot) == 0
        } else {
          not mark_of(@marks, slot).is_suspect
        })
        and every target: Slot {
          if @model.links_between(slot, target) > 0 { is_in_use or @pending.count_of(slot) > 0 }
        }
    }
}

// Whether the arena has a value for just the objects that have a reference, or are about to be
// freed.
pub spec fn Graph.matches<T: Owned>(self, arena: Arena<T>) -> Bool {
  @slot_count() == arena.slot_count() and every slot: Slot {
    Int(arena.is_used(slot)) == Int(@model.references(slot) > 0) + @pending.count_of(slot)
  }
}

pub spec fn Graph.slot_count(self) -> Int { @nodes.size }

pub spec fn Graph.suspect_slots(self) -> [Slot] { @suspects.members }

pub spec fn Graph.is_suspect(self, slot: Slot) -> Bool { @suspects.members.count_of(slot) > 0 }

// Whether the suspects are the objects in use that were suspects in `earlier`, or have lost a
// reference since.
pub spec fn Graph.has_noted_suspects(self, earlier: Graph) -> Bool {
  every slot: Slot {
    references = @model.references(slot)
    @is_suspect(slot)
      == (references > 0
        and (earlier.is_suspect(slot) or references < earlier.model.references(slot)))
  }
}

pub spec fn Graph.targets(self, source: Slot) -> [Slot] { targets_of(@nodes, @overflow, source) }

spec fn is_ready_for_survey(mark: Meaning, is_held: Bool) -> Bool {
  mark.is_reached == is_held and mark.is_alive == is_held and (is_held or mark.balance == 0)
}

// Whether the suspects lead to all of the garbage.
spec fn is_all_covered(model: Model, marks: [Mark]) -> Bool {
  opaque

  every slot: Slot { is_covered(model, marks, slot) }
}

spec fn is_covered(model: Model, marks: [Mark], slot: Slot) -> Bool {
  opaque

  any root: Slot { is_root(model, marks, root) and model.leads(root, slot) }
}

// An object with no references is a root too, since its targets become suspects as it's freed.
spec fn is_root(model: Model, marks: [Mark], slot: Slot) -> Bool {
  model.is_held(slot) or mark_of(marks, slot).is_suspect or model.references(slot) == 0
}

spec fn stores_links(nodes: [Node], overflow: Overflow, model: Model) -> Bool {
  every source: Slot {
    (if source < nodes.size {
      nodes[source].links.object == source and nodes[source].links.is_kept_in(overflow)
    })
      and every target: Slot {
        targets_of(nodes, overflow, source).count_of(target) == model.links_between(source, target)
      }
  }
}

spec fn mirrors_links(referrers: Referrers, model: Model) -> Bool {
  referrers.is_valid() and every source: Slot {
    every target: Slot {
      referrers.links_between(source, target) == model.links_between(source, target)
    }
  }
}

// Whether `forget_source` has dealt with the dead object's links to these targets.
spec fn has_forgotten(
  referrers: Referrers,
  earlier: Referrers,
  dead: Slot,
  targets: [Slot],
  nodes: [Node],
  skips_garbage: Bool,
) -> Bool {
  referrers.is_valid() and referrers.slot_count() == earlier.slot_count() and every source: Slot {
    every target: Slot {
      is_forgotten = source == dead and (not skips_garbage or node_count(nodes, target) > 0)
      referrers.links_between(source, target)
        == earlier.links_between(source, target)
          - if is_forgotten { targets.count_of(target) } else { 0 }
    }
  }
}

// These three also cover the slots that haven't been used yet.

spec fn node_count(nodes: [Node], slot: Slot) -> Int {
  if slot < nodes.size { nodes[slot].count } else { 0 }
}

spec fn node_holds(nodes: [Node], slot: Slot) -> Int {
  if slot < nodes.size { nodes[slot].holds } else { 0 }
}

spec fn targets_of(nodes: [Node], overflow: Overflow, slot: Slot) -> [Slot] {
  if slot < nodes.size { nodes[slot].links.peers(overflow) } else { [] }
}

spec fn only_counts_differ(nodes: [Node], earlier: [Node]) -> Bool {
  nodes.size == earlier.size and every slot in 0..nodes.size {
    nodes[slot].holds == earlier[slot].holds and identical(nodes[slot].links, earlier[slot].links)
  }
}

// Whether each object that has lost its last reference since `earlier` was added to `pending`, and
// just the `cleared` ones were taken out.
spec fn Graph.has_queued_the_dead(self, earlier: Graph, cleared: [Slot]) -> Bool {
  @nodes.size == earlier.nodes.size and every slot: Slot {
    has_died = earlier.model.references(slot) > 0 and @model.references(slot) == 0
    @pending.count_of(slot)
      == earlier.pending.count_of(slot) + Int(has_died) - cleared.count_of(slot)
  }
}

// Whether `decrement` has been called once for each of these slots since `earlier`.
spec fn Graph.has_decremented(self, earlier: Graph, slots: [Slot]) -> Bool {
  only_counts_differ(@nodes, earlier.nodes)
    and only_suspects_differ(@marks, earlier.marks)
    and @suspects.agrees_with(@marks)
    and every slot: Slot {
      times = slots.count_of(slot)
      count = node_count(@nodes, slot)
      count == node_count(earlier.nodes, slot) - times
        and mark_of(@marks, slot).is_suspect
          == (if times > 0 { count > 0 } else { mark_of(earlier.marks, slot).is_suspect })
        and @pending.count_of(slot)
          == earlier.pending.count_of(slot) + Int(times > 0 and count == 0)
    }
}

spec fn has_exact_counts(nodes: [Node], model: Model) -> Bool {
  every slot: Slot { node_count(nodes, slot) == model.references(slot) }
}

// Whether each object has a slot, and no more references than its count can hold.
spec fn counts_fit(model: Model, slot_count: Int) -> Bool {
  every slot: Slot {
    model.references(slot) <= if slot < slot_count { 0xffff_ffff } else { 0 }
  }
}

// Whether only the objects that have a reference have links.
spec fn has_no_stray_links(model: Model) -> Bool {
  every source: Slot {
    every target: Slot {
      if model.links_between(source, target) > 0 { model.references(source) > 0 }
    }
  }
}

spec fn are_at_rest(model: Model, marks: [Mark]) -> Bool {
  every slot: Slot {
    not mark_of(marks, slot).is_suspect
      and is_ready_for_survey(mark_of(marks, slot), model.is_held(slot))
  }
}

spec fn Graph.has_no_suspects(self) -> Bool {
  @suspects.size == 0
    and @suspects.agrees_with(@marks)
    and are_at_rest(@model, @marks)
    and @pending.is_empty()
}

// Whether these objects are in use, are listed once, and include all of the garbage.
spec fn is_reachable_but_for(model: Model, slots: [Slot]) -> Bool {
  every slot: Slot {
    slots.count_of(slot) <= Int(model.references(slot) > 0)
      and if model.references(slot) > 0 and slots.count_of(slot) == 0 { model.is_reachable(slot) }
  }
}

// The same, and subtracting their links won't take any other object's count to 0.
spec fn is_left_in_doubt(model: Model, slots: [Slot]) -> Bool {
  is_reachable_but_for(model, slots) and every slot: Slot {
    if model.references(slot) > 0 and slots.count_of(slot) == 0 {
      model.links_from(slots, slot) < model.references(slot)
    }
  }
}

// An edit to one object's links leaves the others as the model has them.
proof fn only_one_was_edited(
  nodes: [Node],
  overflow: Overflow,
  model: Model,
  earlier_nodes: [Node],
  earlier_overflow: Overflow,
  earlier_model: Model,
  source: Slot,
) {
  require stores_links(earlier_nodes, earlier_overflow, earlier_model)
  require source < nodes.size == earlier_nodes.size
  require nodes[source].links.is_edit_of(earlier_nodes[source].links, overflow, earlier_overflow)
  require every target: Slot {
    nodes[source].links.peers(overflow).count_of(target) == model.links_between(source, target)
  }

  require every other in 0..nodes.size {
    other == source or identical(nodes[other].links, earlier_nodes[other].links)
  }

  require every other: Slot {
    every target: Slot {
      other == source
        or model.links_between(other, target) == earlier_model.links_between(other, target)
    }
  }

  claim stores_links(nodes, overflow, model)

  prove every other: Slot {
    if other < nodes.size and other != source {
      nodes[other].links.is_kept_in(overflow)
        and targets_of(nodes, overflow, other) == targets_of(earlier_nodes, earlier_overflow, other)
    }
  }
}

proof fn covered_is_closed(model: Model, marks: [Mark]) {
  claim every slot: Slot {
    if is_root(model, marks, slot) { is_covered(model, marks, slot) }
  }

  claim model.is_closed(slot => is_covered(model, marks, slot))

  paths_extend(model)
}

// If all is covered, a set of objects that has the roots, and that no link leaves, has them all.
proof fn all_is_inside(model: Model, marks: [Mark], is_inside: fn(Slot) -> Bool) {
  require is_all_covered(model, marks), model.is_closed(is_inside)
  require every slot: Slot {
    if is_root(model, marks, slot) { is_inside(slot) }
  }

  claim every slot: Slot { is_inside(slot) }

  paths_stay_inside(model, is_inside)
}

proof fn an_empty_graph_is_covered() {
  claim is_all_covered(Model {}, [])

  covered_is_closed(Model {}, [])
}

// No garbage is lost track of, so long as the target of each link that's dropped becomes a root.
proof fn stays_covered(model: Model, marks: [Mark], earlier: Model, earlier_marks: [Mark]) {
  require is_all_covered(earlier, earlier_marks)
  require every slot: Slot {
    if is_root(earlier, earlier_marks, slot) { is_root(model, marks, slot) }
  }

  require every source: Slot {
    every target: Slot {
      if earlier.links_between(source, target) > 0 {
        model.links_between(source, target) > 0 or is_root(model, marks, target)
      }
    }
  }

  claim is_all_covered(model, marks)

  covered_is_closed(model, marks)
  all_is_inside(earlier, earlier_marks, slot => is_covered(model, marks, slot))
}

// A new object stops being a root when it gets its first link, but its owner then leads to it.
proof fn a_link_stays_covered(earlier: Model, marks: [Mark], source: Slot, target: Slot) {
  require is_all_covered(earlier, marks), earlier.references(source) > 0
  require every other: Slot {
    if earlier.links_between(target, other) > 0 { earlier.references(target) > 0 }
  }

  claim is_all_covered(earlier.with_link(source, target), marks)

  model = earlier.with_link(source, target)
  covered_is_closed(model, marks)
  all_is_inside(
    earlier,
    marks,
    slot => is_covered(model, marks, slot) or (slot == target and earlier.references(target) == 0),
  )
}

pub proof fn suspects_are_counted(graph: Graph) {
  require graph.is_sound()
  claim graph.suspect_count() == every_slot().count(slot => graph.is_suspect(slot))

  size_is_number_of(graph.suspects.members, slot => graph.is_suspect(slot))
}

proof fn targets_have_slots(nodes: [Node], overflow: Overflow, model: Model, source: Slot) {
  require stores_links(nodes, overflow, model), counts_fit(model, nodes.size)
  claim are_below(targets_of(nodes, overflow, source), nodes.size)
}
