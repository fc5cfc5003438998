// Why the trial frees all of the garbage and nothing else, and leaves each count right.

part of graph

// Whether each count lacks just the links that come from these objects.
spec fn has_subtracted(nodes: [Node], model: Model, sources: [Slot]) -> Bool {
  every slot: Slot {
    node_count(nodes, slot) == model.references(slot) - model.links_from(sources, slot)
  }
}

spec fn has_added(nodes: [Node], earlier: [Node], change: Int, targets: [Slot]) -> Bool {
  only_counts_differ(nodes, earlier) and every slot: Slot {
    node_count(nodes, slot) == node_count(earlier, slot) + change * targets.count_of(slot)
  }
}

spec fn have_no_count(nodes: [Node], slots: [Slot]) -> Bool {
  every slot: Slot {
    if slots.count_of(slot) > 0 { node_count(nodes, slot) == 0 }
  }
}

spec fn lists_the_emptied(slots: [Slot], nodes: [Node], model: Model) -> Bool {
  every slot: Slot {
    slots.count_of(slot) == Int(model.references(slot) > 0 and node_count(nodes, slot) == 0)
  }
}

// These two give the trial's meaning to the bit that it borrows from the suspects.

spec fn is_undecided(marks: [Mark], slot: Slot) -> Bool { mark_of(marks, slot).is_suspect }

spec fn only_undecided_differ(marks: [Mark], earlier: [Mark]) -> Bool {
  only_suspects_differ(marks, earlier)
}

spec fn undecided(marks: [Mark]) -> [Slot] {
  opaque

  claim every slot: Slot { result.count_of(slot) == Int(is_undecided(marks, slot)) }

  every_slot().filter(slot => is_undecided(marks, slot))
}

spec fn undecided_have_no_count(nodes: [Node], marks: [Mark], slots: [Slot]) -> Bool {
  every slot: Slot {
    if slots.count_of(slot) > 0 and is_undecided(marks, slot) { node_count(nodes, slot) == 0 }
  }
}

// What's true while survivors are restored. Those in `pending` have been found alive, but haven't
// had their links given back.
spec fn is_restoring(
  nodes: [Node],
  marks: [Mark],
  model: Model,
  on_trial: [Slot],
  pending: [Slot],
) -> Bool {
  has_subtracted(nodes, model, undecided(marks) + pending) and every slot: Slot {
    Int(is_undecided(marks, slot)) + pending.count_of(slot)
        <= on_trial.count_of(slot)
        <= Int(model.references(slot) > 0)
      and if model.references(slot) > 0 and not is_undecided(marks, slot) {
        model.is_reachable(slot)
      }
  }
}

spec fn has_restored(
  nodes: [Node],
  marks: [Mark],
  pending: [Slot],
  was_nodes: [Node],
  was_marks: [Mark],
  was_pending: [Slot],
  model: Model,
  source: Slot,
) -> Bool {
  every slot: Slot {
    times = model.links_between(source, slot)
    was_undecided = is_undecided(was_marks, slot)
    node_count(nodes, slot) == node_count(was_nodes, slot) + times
      and is_undecided(marks, slot) == (was_undecided and times == 0)
      and pending.count_of(slot) == was_pending.count_of(slot) + Int(was_undecided and times > 0)
  }
}

// What's left in its count is a hold, or a link from an object that's known to be alive.
proof fn a_count_means_alive(
  nodes: [Node],
  marks: [Mark],
  was_marks: [Mark],
  model: Model,
  on_trial: [Slot],
  slot: Slot,
) {
  require is_restoring(nodes, was_marks, model, on_trial, []), has_no_stray_links(model)
  require is_undecided(was_marks, slot), node_count(nodes, slot) > 0
  require is_change_of_one(marks, was_marks, slot, false)
  claim is_restoring(nodes, marks, model, on_trial, [slot])

  links_left_over(model, undecided(was_marks) + [], slot)
  reachable_is_closed(model)
  same_sources(model, undecided(was_marks) + [], undecided(marks) + [slot])
}

proof fn restoring_goes_on(
  nodes: [Node],
  marks: [Mark],
  pending: [Slot],
  was_nodes: [Node],
  was_marks: [Mark],
  rest: [Slot],
  model: Model,
  on_trial: [Slot],
  survivor: Slot,
) {
  require is_restoring(was_nodes, was_marks, model, on_trial, rest + [survivor])
  require has_restored(nodes, marks, pending, was_nodes, was_marks, rest, model, survivor)
  claim is_restoring(nodes, marks, model, on_trial, pending)
  claim (undecided(marks) + pending).size <= (undecided(was_marks) + rest).size

  fewer_is_shorter(undecided(marks) + pending, undecided(was_marks) + rest)
  reachable_is_closed(model)
  one_more_source(
    model,
    undecided(was_marks) + (rest + [survivor]),
    undecided(marks) + pending,
    survivor,
  )
}

// Whether the links of just these objects have been taken out of the model.
spec fn has_cleared(model: Model, earlier: Model, sources: [Slot]) -> Bool {
  model.holds == earlier.holds
    and (every target: Slot {
      model.links_to(target) == earlier.links_to(target) - earlier.links_from(sources, target)
    })
    and every source: Slot {
      every target: Slot {
        model.links_between(source, target)
          == if sources.count_of(source) > 0 { 0 } else { earlier.links_between(source, target) }
      }
    }
}

// While garbage is cleared, a survivor's referrers are exact, and the `cleared` have none.
spec fn is_clearing_referrers(
  referrers: Referrers,
  model: Model,
  garbage: [Slot],
  cleared: [Slot],
) -> Bool {
  every source: Slot {
    every target: Slot {
      times = referrers.links_between(source, target)
      (if garbage.count_of(target) == 0 { times == model.links_between(source, target) })
        and if cleared.count_of(target) > 0 { times == 0 }
    }
  }
}

// If some objects' only references are from each other, no path from a held object enters them.
proof fn no_count_means_garbage(nodes: [Node], model: Model, slots: [Slot]) {
  require has_subtracted(nodes, model, slots),
    have_no_count(nodes, slots),
    is_reachable_but_for(model, slots)
  claim every slot: Slot {
    model.is_reachable(slot) == (model.references(slot) > 0 and slots.count_of(slot) == 0)
  }

  claim every slot: Slot { model.is_reachable(slot) == (node_count(nodes, slot) > 0) }

  reachable_is_inside(model, slot => slots.count_of(slot) == 0 and node_count(nodes, slot) > 0)
}

// With only reachable objects left, the held ones lead to them all.
proof fn survivors_are_covered(model: Model, marks: [Mark], earlier: Model) {
  require model.has_kept_links_in_use(earlier)
  require every slot: Slot { (model.references(slot) > 0) == earlier.is_reachable(slot) }
  claim is_all_covered(model, marks)

  covered_is_closed(model, marks)
  reachable_is_inside(
    earlier,
    slot => earlier.is_reachable(slot) and is_covered(model, marks, slot),
  )
}
