// The first, quick round of trial deletion. It visits all that the suspects reach, and usually
// shows that it's alive. Whatever it leaves in doubt goes on to trial.stet, which is exact.
//
// It subtracts the internal references from a balance in each object's mark, and not from its
// count. So the nodes are only read, and there's nothing to give back to the survivors. The balance
// is modulo 32, which can hide a reference from outside, but can't make one up. That's proved by
// `a_balance_is_never_made_up`, in proofs/survey.stet.

part of graph

// A block with more links than this is worth waiting for, since it brings in a group's members all
// at once. So is a table. Smaller blocks are fetched while other objects are visited.
const large_block = 8

// Clears the suspects, and leaves on trial all of the garbage and perhaps some survivors. Returns
// how many objects it examined.
inline fn Graph.survey_suspects(edit self) -> Size {
  proved require @is_sound()
  claim never panics except [count_link]
  claim @has_no_suspects() and is_left_in_doubt(@model, @on_trial)
  claim result == @model.number_examined(old @suspects.members)

  suspect_count = @suspects.size
  suspects = @suspects.members
  @suspects.drain(edit @marks, edit @on_trial)
  spec first = @on_trial
  not_held = @on_trial.size
  proof a_survey_starts(@model, suspects, @marks, @on_trial)
  survey(@nodes, @overflow, edit @marks, edit @on_trial, edit @pending, @model, suspects)
  examined = suspect_count + @on_trial.size - not_held
  proof what_was_examined(@model, suspects, @marks, @on_trial, first)
  proof the_rest_is_reachable(@model, old @marks, @marks, @on_trial)
  dismiss_survivors(@nodes, @overflow, edit @marks, edit @on_trial, not_held, @model)
  proof if every at in 0..not_held { @model.is_reachable(first[at]) } {
    live_suspects_mean_no_garbage(@model, old @marks)
  }

  examined
}

// Subtracts the links of the objects that are on trial, and puts their targets on trial too.
//
// A held object is alive, and so is all that it reaches, so its links are neither followed nor
// subtracted. That's what keeps a link back to the page from costing a walk of the whole drawing.
fn survey(
  nodes: [Node],
  overflow: Overflow,
  edit marks: [Mark],
  edit on_trial: List<Slot>,
  edit postponed: List<Slot>,
  model: ProofOnly<Model>,
  suspects: ProofOnly<List<Slot>>,
) {
  require marks.size == nodes.size
  proved require stores_links(nodes, overflow, model) and has_exact_counts(nodes, model)
  proved require is_surveying(model, marks, on_trial, []) and postponed.is_empty()
  proved require are_examined(model, suspects, on_trial)
  claim never panics except [count_link]
  claim is_surveyed(model, marks, on_trial) and are_examined(model, suspects, on_trial)
  claim postponed.is_empty() and (old on_trial).is_prefix_of(on_trial)

  var next: Size = 0
  spec var visited: List<Slot> = []
  loop {
    invariant is_surveying(model, marks, on_trial, visited)
      and are_examined(model, suspects, on_trial)

    // Each object is taken from the list once, so each pass visits at least one that's new.
    invariant is_queued(on_trial, next, visited, postponed)
      and (old on_trial).is_prefix_of(on_trial)
    decreases number_left_out(visited)

    spec unvisited = number_left_out(visited)
    while on_trial.get(next) is some(slot) {
      invariant is_surveying(model, marks, on_trial, visited)
        and are_examined(model, suspects, on_trial)
      invariant number_left_out(visited) <= unvisited
      decreases number_left_out(on_trial[..next])

      proof one_more_is_taken(on_trial, next, visited, postponed)
      next += 1
      node = nodes[slot]
      if node.links.place is not :cells {
        postponed.push(slot)
        if node.links.place is :table { break }
        node.links.prefetch_block(overflow)
        if node.links.used_cells > large_block { break }
        continue
      }

      spec (was_marks, was_on_trial) = (marks, on_trial)
      visit_cells(nodes, edit marks, edit on_trial, slot, proof_only(overflow), model)
      proof a_visit_goes_on(
        model, suspects, marks, on_trial, was_marks, was_on_trial, next, visited, postponed, slot,
      )
      spec visited = visited + [slot]
    }

    slot = postponed.pop() else {
      proof a_survey_ends(model, marks, on_trial, next, visited)
      return
    }

    spec (was_marks, was_on_trial) = (marks, on_trial)
    visit_overflow(nodes, overflow, edit marks, edit on_trial, slot, model)
    proof a_visit_goes_on(
      model, suspects, marks, on_trial, was_marks, was_on_trial, next, visited, postponed, slot,
    )
    spec visited = visited + [slot]
  }
}

// It's faster to go through every cell than to guess how many are in use. The unused ones point at
// this object, and so are added to its balance to make up for being subtracted.
inline fn visit_cells(
  nodes: [Node],
  edit marks: [Mark],
  edit on_trial: List<Slot>,
  slot: Slot,
  overflow: ProofOnly<Overflow>,
  model: ProofOnly<Model>,
) {
  proved require stores_links(nodes, overflow, model) and has_exact_counts(nodes, model)
  proved require slot < nodes.size and nodes[slot].links.place is :cells
  proved require marks.size == nodes.size
  claim never panics
  claim if mark_of(old marks, slot).is_reached {
    has_visited(model, marks, on_trial, old marks, old on_trial, slot)
  }

  node = nodes[slot]
  marks[slot].add_references(Int(node.count) + inline_capacity - node.links.used_cells)
  spec credited = marks
  spec cells = node.links.cells[..]
  proof unused_cells_are_the_object(node.links, overflow)
  proof targets_have_slots(nodes, overflow, model, slot)
  prove are_below(cells, nodes.size)
  for k in 0..inline_capacity {
    invariant has_followed(marks, on_trial, credited, old on_trial, cells[..k])

    prove cells[..k + 1] == cells[..k] + [cells[k]]
    follow(nodes, edit marks, edit on_trial, node.links.cells[k])
  }
}

inline fn visit_overflow(
  nodes: [Node],
  overflow: Overflow,
  edit marks: [Mark],
  edit on_trial: List<Slot>,
  slot: Slot,
  model: ProofOnly<Model>,
) {
  proved require stores_links(nodes, overflow, model) and has_exact_counts(nodes, model)
  proved require slot < nodes.size == marks.size
  claim never panics except [count_link]
  claim has_visited(model, marks, on_trial, old marks, old on_trial, slot)

  node = nodes[slot]
  marks[slot].add_references(node.count)
  spec credited = marks
  spec targets = node.links.peers(overflow)
  proof targets_have_slots(nodes, overflow, model, slot)
  if node.links.place is :block {
    follow_all(nodes, edit marks, edit on_trial, node.links.block(overflow))
  } else {
    node.links.each(overflow, (_done, target) => {
      invariant 0 <= _done <= targets.size
        and has_followed(marks, on_trial, credited, old on_trial, targets[.._done])

      prove _done < targets.size and targets[.._done + 1] == targets[.._done] + [target]
      follow(nodes, edit marks, edit on_trial, target)
    })
  }

  prove has_followed(marks, on_trial, credited, old on_trial, targets)
}

inline fn follow(nodes: [Node], edit marks: [Mark], edit on_trial: List<Slot>, target: Slot) {
  claim has_followed(marks, on_trial, old marks, old on_trial, [target])

  marks[target].subtract_reference()
  if marks[target].is_reached() { return }
  marks[target].reach()
  nodes.prefetch(target)
  on_trial.push(target)
}

// This is `follow` without its branch, as there's no telling which of a group's members are new.
inline fn follow_all(
  nodes: [Node],
  edit marks: [Mark],
  edit on_trial: List<Slot>,
  targets: [Slot],
) {
  proved require are_below(targets, marks.size)
  claim never panics
  claim has_followed(marks, on_trial, old marks, old on_trial, targets)

  var size = on_trial.size
  on_trial.grow_by(targets.size, 0)
  for done, target in targets {
    invariant has_followed(marks, on_trial[..size], old marks, old on_trial, targets[..done])

    spec (was_marks, was_on_trial) = (marks, on_trial[..size])
    nodes.prefetch(target)
    on_trial[size] = target
    size += Int(not marks[target].is_reached())
    marks[target].subtract_reference()
    marks[target].reach()
    prove on_trial[..size]
      == if mark_of(was_marks, target).is_reached { was_on_trial } else { was_on_trial + [target] }
  }

  on_trial.truncate(size)
}

// Dismisses the objects that are plainly alive: those with a reference from outside, and their
// targets. If that covers the suspects, which come first, then all that they reach is alive too.
fn dismiss_survivors(
  nodes: [Node],
  overflow: Overflow,
  edit marks: [Mark],
  edit on_trial: List<Slot>,
  suspect_count: Size,
  model: ProofOnly<Model>,
) {
  proved require stores_links(nodes, overflow, model) and has_no_stray_links(model)
  proved require is_surveyed(model, marks, on_trial) and is_reachable_but_for(model, on_trial)
  proved require suspect_count <= on_trial.size
  proved require has_exact_counts(nodes, model) and marks.size == nodes.size
  claim never panics except [count_link]
  claim are_at_rest(model, marks)
  claim is_left_in_doubt(model, on_trial)
    or (on_trial.is_empty()
      and every at in 0..suspect_count { model.is_reachable((old on_trial)[at]) })

  var cleared: Size = 0
  for slot in on_trial {
    // Whatever is marked as alive really is, and so are the suspects before `cleared`.
    invariant is_dismissing(model, marks, old marks)
      and cleared <= suspect_count
      and every at in 0..cleared { model.is_reachable(on_trial[at]) }

    if not marks[slot].has_balance() { continue }
    spec was_marks = marks
    set_alive_with_targets(nodes, overflow, edit marks, slot, model)
    proof a_dismissal_goes_on(model, marks, was_marks, old marks, on_trial, slot)
    while cleared < suspect_count and marks[on_trial[cleared]].is_alive() {
      invariant cleared <= suspect_count
        and every at in 0..cleared { model.is_reachable(on_trial[at]) }

      cleared += 1
    }

    if cleared == suspect_count { break }
  }

  spec dismissed = marks
  if cleared == suspect_count {
    for done, slot in on_trial {
      invariant has_wiped(marks, dismissed, on_trial[..done])

      marks[slot] = Mark.new()
    }

    on_trial.clear()
  } else {
    keep_doubtful(edit on_trial, edit marks)
    proof dismissing_ends(model, dismissed, old marks, on_trial, old on_trial)
  }
}

inline fn set_alive_with_targets(
  nodes: [Node],
  overflow: Overflow,
  edit marks: [Mark],
  source: Slot,
  model: ProofOnly<Model>,
) {
  proved require stores_links(nodes, overflow, model)
  proved require has_exact_counts(nodes, model) and source < nodes.size == marks.size
  claim never panics except [count_link]
  claim has_set_alive(model, marks, old marks, source)

  marks[source].set_alive()
  spec targets = targets_of(nodes, overflow, source)
  proof targets_have_slots(nodes, overflow, model, source)
  nodes[source].links.each(overflow, (_done, target) => {
    invariant 0 <= _done <= targets.size and every slot: Slot {
      was = mark_of(old marks, slot)
      mark_of(marks, slot) == Meaning {
        ..was,
        is_alive: was.is_alive or slot == source or targets[.._done].count_of(slot) > 0,
      }
    }

    prove _done < targets.size and targets[.._done + 1] == targets[.._done] + [target]
    marks[target].set_alive()
  })
}

// Wipes these objects' marks, and keeps those that weren't marked as alive.
inline fn keep_doubtful(edit slots: List<Slot>, edit marks: [Mark]) {
  proved require every slot: Slot { slots.count_of(slot) <= 1 }
  proved require are_below(slots, marks.size)
  claim never panics
  claim has_wiped(marks, old marks, old slots)
  claim every slot: Slot {
    slots.count_of(slot)
      == if mark_of(old marks, slot).is_alive { 0 } else { (old slots).count_of(slot) }
  }

  var kept: Size = 0
  for at in 0..slots.size {
    invariant kept <= at and slots.size == old slots.size and slots[at..] == (old slots)[at..]
    invariant has_wiped(marks, old marks, (old slots)[..at])
    invariant every slot: Slot {
      slots[..kept].count_of(slot)
        == if mark_of(old marks, slot).is_alive { 0 } else { (old slots)[..at].count_of(slot) }
    }

    next = slots[at]
    if replace(edit marks[next], Mark.new()).is_alive() { continue }
    spec before = slots[..kept]
    slots[kept] = next
    kept += 1
    prove slots[..kept] == before + [next]
  }

  slots.truncate(kept)
}
