// Why the survey never dismisses garbage, and examines just what the suspects reach.

part of graph

// What's true while the survey runs, when it has subtracted the links of the `visited` objects.
spec fn is_surveying(model: Model, marks: [Mark], on_trial: [Slot], visited: [Slot]) -> Bool {
  every slot: Slot {
    mark = mark_of(marks, slot)
    credit = if visited.count_of(slot) > 0 { model.references(slot) } else { 0 }
    not mark.is_suspect
      and mark.is_alive == model.is_held(slot)
      and on_trial.count_of(slot) == Int(mark.is_reached) - Int(model.is_held(slot))
      and (if mark.is_reached { model.references(slot) > 0 } else { mark.balance == 0 })
      and (model.is_held(slot)
        or mark.balance == (credit - model.links_from(visited, slot)).floor_mod(32))
      and every target: Slot {
        if visited.count_of(slot) > 0 and model.links_between(slot, target) > 0 {
          mark_of(marks, target).is_reached
        }
      }
  }
}

spec fn is_surveyed(model: Model, marks: [Mark], on_trial: [Slot]) -> Bool {
  is_surveying(model, marks, on_trial, on_trial)
}

// Whether each object before `next` has been either visited or postponed.
spec fn is_queued(on_trial: [Slot], next: Int, visited: [Slot], postponed: [Slot]) -> Bool {
  0 <= next <= on_trial.size and every slot: Slot {
    on_trial[..next].count_of(slot) == visited.count_of(slot) + postponed.count_of(slot)
  }
}

spec fn number_left_out(slots: [Slot]) -> Int {
  opaque

  claim result >= 0

  every_slot().count(slot => slots.count_of(slot) == 0)
}

proof fn one_fewer_is_left_out(slots: [Slot], added: Slot) {
  require slots.count_of(added) == 0
  claim number_left_out(slots + [added]) < number_left_out(slots)

  prove number_left_out(slots + [added]) + every_slot().count_of(added) == number_left_out(slots)
}

spec fn are_examined(model: Model, suspects: [Slot], slots: [Slot]) -> Bool {
  every slot: Slot {
    if slots.count_of(slot) > 0 { model.is_examined(suspects, slot) }
  }
}

// Whether each of these targets has had a reference subtracted, and is now on trial unless it's
// held.
spec fn has_followed(
  marks: [Mark],
  on_trial: [Slot],
  was_marks: [Mark],
  was_on_trial: [Slot],
  targets: [Slot],
) -> Bool {
  was_on_trial.is_prefix_of(on_trial) and every slot: Slot {
    was = mark_of(was_marks, slot)
    times = targets.count_of(slot)
    mark_of(marks, slot) == Meaning {
      ..was,
      is_reached: was.is_reached or times > 0,
      balance: (was.balance - times).floor_mod(32),
    }
      and on_trial.count_of(slot)
        == was_on_trial.count_of(slot) + Int(times > 0 and not was.is_reached)
  }
}

// The same for all of an object's targets, and its own count has been added to its balance.
spec fn has_visited(
  model: Model,
  marks: [Mark],
  on_trial: [Slot],
  was_marks: [Mark],
  was_on_trial: [Slot],
  source: Slot,
) -> Bool {
  was_on_trial.is_prefix_of(on_trial) and every slot: Slot {
    was = mark_of(was_marks, slot)
    times = model.links_between(source, slot)
    credit = if slot == source { model.references(slot) } else { 0 }
    mark_of(marks, slot) == Meaning {
      ..was,
      is_reached: was.is_reached or times > 0,
      balance: (was.balance + credit - times).floor_mod(32),
    }
      and on_trial.count_of(slot)
        == was_on_trial.count_of(slot) + Int(times > 0 and not was.is_reached)
  }
}

proof fn a_survey_starts(model: Model, suspects: [Slot], marks: [Mark], on_trial: [Slot]) {
  require every slot: Slot { on_trial.count_of(slot) <= suspects.count_of(slot) }
  claim are_examined(model, suspects, on_trial)

  examined_is_closed(model, suspects)
}

proof fn one_more_is_taken(on_trial: [Slot], next: Int, visited: [Slot], postponed: [Slot]) {
  require is_queued(on_trial, next, visited, postponed), next < on_trial.size
  require on_trial.count_of(on_trial[next]) <= 1
  claim is_queued(on_trial, next + 1, visited, postponed + [on_trial[next]])
  claim number_left_out(on_trial[..next + 1]) < number_left_out(on_trial[..next])

  one_fewer_is_left_out(on_trial[..next], on_trial[next])
}

proof fn a_visit_goes_on(
  model: Model,
  suspects: [Slot],
  marks: [Mark],
  on_trial: [Slot],
  was_marks: [Mark],
  was_on_trial: [Slot],
  next: Int,
  visited: [Slot],
  postponed: [Slot],
  source: Slot,
) {
  require is_surveying(model, was_marks, was_on_trial, visited)
  require are_examined(model, suspects, was_on_trial)
  require is_queued(was_on_trial, next, visited, postponed + [source])
  require if mark_of(was_marks, source).is_reached {
    has_visited(model, marks, on_trial, was_marks, was_on_trial, source)
  }

  claim is_surveying(model, marks, on_trial, visited + [source])
  claim are_examined(model, suspects, on_trial)
  claim is_queued(on_trial, next, visited + [source], postponed)
    and was_on_trial.is_prefix_of(on_trial)
  claim on_trial[..next] == was_on_trial[..next]
  claim number_left_out(visited + [source]) < number_left_out(visited)

  prove was_on_trial.count_of(source) == 1 and visited.count_of(source) == 0
  prove mark_of(was_marks, source).is_reached and not model.is_held(source)
  prove on_trial[..next] == was_on_trial[..next]

  one_fewer_is_left_out(visited, source)
  one_more_source(model, visited + [source], visited, source)
  examined_is_closed(model, suspects)
}

proof fn a_survey_ends(model: Model, marks: [Mark], on_trial: [Slot], next: Int, visited: [Slot]) {
  require is_surveying(model, marks, on_trial, visited), is_queued(on_trial, next, visited, [])
  require next >= on_trial.size
  claim is_surveyed(model, marks, on_trial)

  same_sources(model, on_trial, visited)
}

// The `first` objects on trial are the suspects that aren't held.
proof fn what_was_examined(
  model: Model,
  suspects: [Slot],
  marks: [Mark],
  on_trial: [Slot],
  first: [Slot],
) {
  require is_surveyed(model, marks, on_trial), are_examined(model, suspects, on_trial)
  require first.is_prefix_of(on_trial)
  require every slot: Slot {
    suspects.count_of(slot) <= 1
      and first.count_of(slot) == if model.is_held(slot) { 0 } else { suspects.count_of(slot) }
  }

  claim model.number_examined(suspects) == suspects.size + on_trial.size - first.size
  claim every slot: Slot {
    if suspects.count_of(slot) > 0 { mark_of(marks, slot).is_reached }
  }

  examined_is_closed(model, suspects)
  examined_is_inside(
    model,
    suspects,
    slot => suspects.count_of(slot) > 0 or on_trial.count_of(slot) > 0,
  )
  size_is_number_of(suspects + on_trial[first.size..], slot => model.is_examined(suspects, slot))
}

// Garbage can only be where the survey has been, since the suspects lead to all of it.
proof fn the_rest_is_reachable(model: Model, was_marks: [Mark], marks: [Mark], on_trial: [Slot]) {
  require is_all_covered(model, was_marks),
    has_no_stray_links(model),
    is_surveyed(model, marks, on_trial)
  require every slot: Slot {
    if mark_of(was_marks, slot).is_suspect { mark_of(marks, slot).is_reached }
  }

  claim is_reachable_but_for(model, on_trial)

  reachable_is_closed(model)
  all_is_inside(
    model,
    was_marks,
    slot => model.references(slot) == 0 or on_trial.count_of(slot) > 0 or model.is_reachable(slot),
  )
}

proof fn live_suspects_mean_no_garbage(model: Model, marks: [Mark]) {
  require is_all_covered(model, marks), has_no_stray_links(model)
  require every slot: Slot {
    if mark_of(marks, slot).is_suspect { model.is_reachable(slot) }
  }

  claim is_reachable_but_for(model, [])

  reachable_is_closed(model)
  all_is_inside(model, marks, slot => model.references(slot) == 0 or model.is_reachable(slot))
}

// However often the balance has wrapped, it's only left above 0 by a real link from off trial.
proof fn a_balance_is_never_made_up(model: Model, marks: [Mark], on_trial: [Slot], slot: Slot) {
  require is_surveyed(model, marks, on_trial), on_trial.count_of(slot) > 0
  claim if mark_of(marks, slot).balance != 0 {
    any source: Slot {
      on_trial.count_of(source) == 0 and model.links_between(source, slot) > 0
    }
  }

  links_left_over(model, on_trial, slot)
}

spec fn is_in_doubt(mark: Meaning) -> Bool { mark.is_reached and not mark.is_alive }

// Whether an object has a reference that the trial won't subtract.
spec fn is_anchored(model: Model, marks: [Mark], slot: Slot) -> Bool {
  model.is_held(slot) or any source: Slot {
    model.links_between(source, slot) > 0 and not is_in_doubt(mark_of(marks, source))
  }
}

// What's true while survivors are marked as alive.
spec fn is_dismissing(model: Model, marks: [Mark], surveyed: [Mark]) -> Bool {
  every slot: Slot {
    (mark, was) = (mark_of(marks, slot), mark_of(surveyed, slot))
    mark == Meaning { ..was, is_alive: mark.is_alive or was.is_alive }
      and if mark.is_alive {
        mark.is_reached and model.is_reachable(slot) and is_anchored(model, marks, slot)
      }
  }
}

spec fn has_set_alive(model: Model, marks: [Mark], was_marks: [Mark], source: Slot) -> Bool {
  every slot: Slot {
    was = mark_of(was_marks, slot)
    mark_of(marks, slot) == Meaning {
      ..was,
      is_alive: was.is_alive or slot == source or model.links_between(source, slot) > 0,
    }
  }
}

spec fn has_wiped(marks: [Mark], was_marks: [Mark], slots: [Slot]) -> Bool {
  every slot: Slot {
    mark_of(marks, slot)
      == if slots.count_of(slot) > 0 { blank() } else { mark_of(was_marks, slot) }
  }
}

proof fn a_dismissal_goes_on(
  model: Model,
  marks: [Mark],
  was_marks: [Mark],
  surveyed: [Mark],
  on_trial: [Slot],
  slot: Slot,
) {
  require is_surveyed(model, surveyed, on_trial),
    is_reachable_but_for(model, on_trial),
    has_no_stray_links(model)
  require is_dismissing(model, was_marks, surveyed), has_set_alive(model, marks, was_marks, slot)
  require on_trial.count_of(slot) > 0, mark_of(was_marks, slot).balance != 0
  claim is_dismissing(model, marks, surveyed)

  a_balance_is_never_made_up(model, surveyed, on_trial, slot)
  reachable_is_closed(model)
}

proof fn dismissing_ends(
  model: Model,
  marks: [Mark],
  surveyed: [Mark],
  kept: [Slot],
  on_trial: [Slot],
) {
  require is_surveyed(model, surveyed, on_trial), is_reachable_but_for(model, on_trial)
  require is_dismissing(model, marks, surveyed)
  require every slot: Slot {
    kept.count_of(slot) == if mark_of(marks, slot).is_alive { 0 } else { on_trial.count_of(slot) }
  }

  claim is_left_in_doubt(model, kept)

  prove every slot: Slot {
    if model.references(slot) > 0 and kept.count_of(slot) == 0 {
      model.links_from(kept, slot) < model.references(slot)
    }
  } by {
    links_left_over(model, [], slot)
  }
}

pub proof fn no_suspects_mean_no_garbage(graph: Graph) {
  require graph.is_sound(), graph.suspect_count() == 0
  claim every slot: Slot {
    if graph.model.references(slot) > 0 { graph.model.is_reachable(slot) }
  }

  live_suspects_mean_no_garbage(graph.model, graph.marks)
}
