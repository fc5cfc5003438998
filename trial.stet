// Trial deletion, which frees the cycles that counting alone would leak.
//
// The survey goes first, and leaves on trial all of the garbage and perhaps some survivors. Those
// are then told apart on their real counts.

part of graph

// What a collection did. `examined` is the suspects and the objects that it followed links into.
pub data Collection { examined: Size, freed: Size }

// Frees each object that no held object can reach, here and in the arena.
pub fn Graph.collect<T: Owned>(edit self, edit arena: Arena<T>) -> Collection {
  proved require @is_sound() and @matches(arena)
  claim @is_sound() and @matches(arena) and @model.is_rest_of(old @model) and @suspect_count() == 0
  claim every slot: Slot {
    (@model.references(slot) > 0) == (old @model).is_reachable(slot)
  }

  claim result.examined == (old @model).number_examined((old self).suspect_slots())
  claim arena.only_freed(old arena) and result.freed == old arena.size - arena.size

  if @suspects.size == 0 {
    proof live_suspects_mean_no_garbage(@model, @marks)
    return Collection { examined: 0, freed: 0 }
  }

  examined = @survey_suspects()
  if @on_trial.is_empty() {
    proof survivors_are_covered(@model, @marks, @model)
    return Collection { examined, freed: 0 }
  }

  if @subtract_internal_references() < @on_trial.size { @restore_survivors() }
  Collection { examined, freed: @free_garbage(edit arena) }
}

// Afterward, each count has only the references that don't come from an object on trial. Returns
// how many objects are left with none. Those are all on trial, since the others are known to be
// alive.
fn Graph.subtract_internal_references(edit self) -> Size {
  proved require has_exact_counts(@nodes, @model) and is_left_in_doubt(@model, @on_trial)
  claim never panics except [count_link]
  claim has_subtracted(@nodes, @model, @on_trial)
  claim if result >= @on_trial.size { have_no_count(@nodes, @on_trial) }

  var unreferenced: Size = 0
  spec var emptied: List<Slot> = []
  for at, source in @on_trial {
    invariant only_counts_differ(@nodes, old @nodes)
      and has_subtracted(@nodes, @model, @on_trial[..at])

    proof one_more_source(@model, @on_trial[..at + 1], @on_trial[..at], source)
    spec before = @nodes
    links = @nodes[source].links
    spec targets = links.peers(@overflow)
    links.each(@overflow, (_done, target) => {
      invariant 0 <= _done <= targets.size and has_added(@nodes, before, -1, targets[.._done])
      invariant unreferenced == emptied.size and lists_the_emptied(emptied, @nodes, @model)

      prove _done < targets.size and targets[.._done + 1] == targets[.._done] + [target]
      prove node_count(@nodes, target) <= @model.references(target)
      prove targets[.._done + 1].count_of(target) <= targets.count_of(target)
      prove node_count(@nodes, target) > 0
      proof fewer_is_shorter(emptied, every_slot())
      @nodes[target].count -= 1
      unreferenced += Int(@nodes[target].count == 0)
      spec emptied = if @nodes[target].count == 0 { emptied + [target] } else { emptied }
    })

    prove has_added(@nodes, before, -1, targets)
  }

  proof if unreferenced >= @on_trial.size { as_many_is_all(emptied, @on_trial) }
  unreferenced
}

// An object on trial is undecided until it's found to be alive. A mark has no bit of its own for
// that, so these three borrow the suspects' bit. It's free because the survey has cleared every
// suspect, and `keep_undecided` clears it again. Nothing here makes an object a real suspect.

inline fn mark_undecided(slots: [Slot], edit marks: [Mark]) { mark_suspects(slots, edit marks) }

// Returns whether the object was undecided until now.
inline fn decide_alive(edit mark: Mark) -> Bool { mark.acquit() }

inline fn keep_undecided(edit slots: List<Slot>, edit marks: [Mark]) {
  keep_suspects(edit slots, edit marks)
}

// An object that still has a reference is alive. This takes it and all that it reaches off trial,
// and gives back the references that were subtracted for their links.
fn Graph.restore_survivors(edit self) {
  proved require @has_no_suspects() and has_no_stray_links(@model)
  proved require has_subtracted(@nodes, @model, @on_trial)
    and is_reachable_but_for(@model, @on_trial)
  proved require counts_fit(@model, @nodes.size)
  claim never panics except [count_link]
  claim @has_no_suspects()
  claim has_subtracted(@nodes, @model, @on_trial) and is_reachable_but_for(@model, @on_trial)
  claim have_no_count(@nodes, @on_trial)

  mark_undecided(@on_trial, edit @marks)
  proof same_sources(@model, @on_trial, undecided(@marks) + @pending)
  for at, slot in @on_trial {
    invariant only_counts_differ(@nodes, old @nodes) and only_undecided_differ(@marks, old @marks)
    invariant is_restoring(@nodes, @marks, @model, @on_trial, @pending) and @pending.is_empty()
    invariant undecided_have_no_count(@nodes, @marks, @on_trial[..at])

    spec before = @marks
    if @nodes[slot].count == 0 or not decide_alive(edit @marks[slot]) { continue }
    @pending.push(slot)
    proof a_count_means_alive(@nodes, @marks, before, @model, @on_trial, slot)
    loop {
      invariant only_counts_differ(@nodes, old @nodes) and only_undecided_differ(@marks, old @marks)

      // An undecided object that's been passed over has no count, since gaining one decides it.
      invariant is_restoring(@nodes, @marks, @model, @on_trial, @pending)
        and undecided_have_no_count(@nodes, @marks, @on_trial[..at + 1])
      decreases (undecided(@marks) + @pending).size

      spec (was_nodes, was_marks, was_pending) = (@nodes, @marks, @pending)
      survivor = @pending.pop() else break
      spec rest = @pending
      proof one_more_source(
        @model,
        undecided(@marks) + was_pending,
        undecided(@marks) + rest,
        survivor,
      )
      restore_links(edit @nodes, @overflow, edit @marks, edit @pending, survivor, @model)
      proof restoring_goes_on(
        @nodes, @marks, @pending, was_nodes, was_marks, rest, @model, @on_trial, survivor,
      )
    }
  }

  spec restored = @marks
  keep_undecided(edit @on_trial, edit @marks)
  proof same_sources(@model, @on_trial, undecided(restored) + @pending)
}

// Gives back a survivor's references, and queues each target that was undecided.
inline fn restore_links(
  edit nodes: [Node],
  overflow: Overflow,
  edit marks: [Mark],
  edit pending: List<Slot>,
  survivor: Slot,
  model: ProofOnly<Model>,
) {
  proved require stores_links(nodes, overflow, model)
  proved require survivor < nodes.size == marks.size and counts_fit(model, nodes.size)
  proved require every slot: Slot {
    node_count(nodes, slot) + model.links_between(survivor, slot) <= model.references(slot)
  }

  claim never panics except [count_link]
  claim only_counts_differ(nodes, old nodes) and only_undecided_differ(marks, old marks)
  claim has_restored(nodes, marks, pending, old nodes, old marks, old pending, model, survivor)

  links = nodes[survivor].links
  spec targets = links.peers(overflow)
  proof targets_have_slots(nodes, overflow, model, survivor)
  links.each(overflow, (_done, target) => {
    invariant 0 <= _done <= targets.size and has_added(nodes, old nodes, 1, targets[.._done])
    invariant every slot: Slot {
      was_undecided = is_undecided(old marks, slot)
      is_found = was_undecided and targets[.._done].count_of(slot) > 0
      is_undecided(marks, slot) == (was_undecided and not is_found)
        and pending.count_of(slot) == (old pending).count_of(slot) + Int(is_found)
    }

    prove _done < targets.size and targets[.._done + 1] == targets[.._done] + [target]
    prove targets[.._done + 1].count_of(target) <= targets.count_of(target)
    prove node_count(nodes, target) < model.references(target)
    nodes[target].count += 1
    if decide_alive(edit marks[target]) { pending.push(target) }
  })
}

// The garbage's links were subtracted and never given back, so the counts are already right.
fn Graph.free_garbage<T: Owned>(edit self, edit arena: Arena<T>) -> Size {
  proved require @has_no_suspects() and has_no_stray_links(@model) and @matches(arena)
  proved require has_subtracted(@nodes, @model, @on_trial)
    and is_reachable_but_for(@model, @on_trial)
  proved require have_no_count(@nodes, @on_trial) and counts_fit(@model, @nodes.size)
  claim never panics except [count_link]
  claim @is_sound() and @matches(arena) and @model.is_rest_of(old @model) and @suspect_count() == 0
  claim every slot: Slot {
    (@model.references(slot) > 0) == (old @model).is_reachable(slot)
  }

  claim arena.only_freed(old arena) and result == old arena.size - arena.size

  // In a loop of their own, the cache misses on the values overlap.
  for done, dead in @on_trial {
    invariant every slot: Slot {
      arena.is_used(slot) == ((old arena).is_used(slot) and @on_trial[..done].count_of(slot) == 0)
    }

    arena.free(dead)
  }

  freed = @on_trial.size
  @clear_garbage()
  freed
}

inline fn Graph.clear_garbage(edit self) {
  proved require @has_no_suspects() and has_no_stray_links(@model)
  proved require has_subtracted(@nodes, @model, @on_trial)
    and is_reachable_but_for(@model, @on_trial)
  proved require have_no_count(@nodes, @on_trial) and counts_fit(@model, @nodes.size)
  claim @is_sound() and @model.is_rest_of(old @model) and @slot_count() == (old self).slot_count()
  claim every slot: Slot {
    is_kept = (old @model).references(slot) > 0 and (old @on_trial).count_of(slot) == 0
    (@model.references(slot) > 0) == is_kept and (old @model).is_reachable(slot) == is_kept
  }

  proof no_count_means_garbage(@nodes, @model, @on_trial)
  for at, dead in @on_trial {
    invariant stores_links(@nodes, @overflow, @model)
      and has_cleared(@model, old @model, @on_trial[..at])
    invariant @referrers.slot_count() == @nodes.size
      and every slot: Slot { node_count(@nodes, slot) == node_count(old @nodes, slot) }
    invariant @referrers.is_valid()
      and is_clearing_referrers(@referrers, @model, @on_trial, @on_trial[..at])

    spec (was_nodes, was_overflow, was_model) = (@nodes, @overflow, @model)
    proof targets_have_slots(@nodes, @overflow, @model, dead)
    prove every target: Slot {
      if @model.links_between(dead, target) > 0 and @on_trial.count_of(target) == 0 {
        node_count(@nodes, target) > 0
      }
    }

    prove @on_trial.count_of(dead) > 0
    forget_source(@nodes, @overflow, edit @referrers, dead, skips_garbage: true)
    @referrers.clear(dead)
    @nodes[dead].links.clear(edit @overflow, dead)
    @model = proof_only(@model.without_links_from(dead))
    proof only_one_was_edited(@nodes, @overflow, @model, was_nodes, was_overflow, was_model, dead)
    proof one_more_source(old @model, @on_trial[..at + 1], @on_trial[..at], dead)
  }

  proof survivors_are_covered(@model, @marks, old @model)
  @on_trial.clear()
}
