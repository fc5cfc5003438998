// Counts the references to each object, and decides when it's freed. It knows objects only by their
// slots, and its caller checks that those are in use.

part survey
part trial
part cut_and_restore
part rehearsal
part trimming
part proofs/cut_and_restore
part proofs/graph
part proofs/rehearsal
part proofs/survey
part proofs/trial

import ./arena { Arena, Handle, Slot, are_below }
import ./capacities { trim_list }
import ./links {
  HasLinks, Links, Overflow, count_link, inline_capacity, repack, unused_cells_are_the_object,
}
import ./marks { Mark, Meaning, blank, mark_of, only_suspects_differ }
import ./open_cuts {
  Selected, has_no_repeats, just_one_selected, links_taken, one_more_selected, times_selected,
}
import ./proofs/model {
  Model, as_many_is_all, cycles_stay, cycles_still_stay, every_slot, examined_is_closed,
  examined_is_inside, fewer_is_shorter, links_left_over, one_more_source, paths_extend,
  paths_stay_inside, reachable_is_closed, reachable_is_inside, same_sources, size_is_number_of,
}
import ./referrers { Referrers }
import ./suspects { Suspects, is_change_of_one, keep_suspects, mark_suspects }

// This takes 32 bytes, so that one cache miss brings in an object's count and its links.
type Node {
  count: u32 = 0,  // All of the references to the object. It's 0 in a vacant slot.
  holds: u32 = 0,  // Those of them that come from outside the store.
  links: Links,    // Its peers are the object's targets.
}

pub type Graph {
  nodes: List<Node> = [],
  marks: List<Mark> = [],
  overflow: Overflow = Overflow.new(),
  pub readonly referrers: Referrers = Referrers.new(),

  // The objects that have lost a reference since the last collection, and are still there. Whatever
  // is garbage can be reached from one of them. A new reference doesn't clear a suspect, as it does
  // in some collectors, because the caller can link to it from an object that's garbage too.
  suspects: Suspects = Suspects.new(),

  // These two are empty between calls, and are only kept to save allocating them again.
  on_trial: List<Slot> = [],  // The objects that a collection is looking at.
  pending: List<Slot> = [],   // The work that a traversal has left, in place of recursion.

  pub readonly model: ProofOnly<Model> = proof_only(Model {}),
}
  claim @marks.size == @nodes.size == @referrers.slot_count()
  // The model has just the holds and the links that are really stored.
  claim every slot: Slot { node_holds(@nodes, slot) == @model.holds_on(slot) }
  claim stores_links(@nodes, @overflow, @model)
  claim mirrors_links(@referrers, @model)

pub fn Graph.new() -> Graph {
  claim result.is_sound()
    and result.slot_count() == 0
    and result.model == Model {}
    and result.suspect_count() == 0
  claim every slot: Slot { result.model.references(slot) == 0 }

  proof an_empty_graph_is_covered()
  Graph {}
}

// Makes room for a new object, which the caller then gives its first reference. A slot that's being
// reused was left blank when it was freed.
pub fn Graph.add(edit self, slot: Slot) {
  proved require @is_sound() and slot <= @slot_count()
  claim @has_noted_suspects(old self)
  claim @is_sound()
    and @model == old @model
    and @slot_count() == max((old self).slot_count(), slot + 1)

  if slot < @nodes.size { return }
  @nodes.push(Node { links: Links.new(slot) })
  @marks.push(Mark.new())
  @referrers.add_slot(slot)
  proof stays_covered(@model, @marks, @model, old @marks)
}

pub fn Graph.count(self, slot: Slot) -> Size {
  proved require slot < @slot_count()
  claim never panics
  claim if @is_sound() { result == @model.references(slot) }

  @nodes[slot].count
}

pub fn Graph.holds(self, slot: Slot) -> Size {
  proved require slot < @slot_count()
  claim never panics
  claim result == @model.holds_on(slot)

  @nodes[slot].holds
}

pub fn Graph.suspect_count(self) -> Size { @suspects.size }

// Whether one more reference would overflow the object's count.
pub fn Graph.is_saturated(self, slot: Slot) -> Bool {
  claim if @is_sound() { result == (@model.references(slot) == u32.max_value()) }

  @nodes[slot].count == u32.max_value()
}

pub fn Graph.hold(edit self, slot: Slot) {
  proved require @is_sound()
  claim @has_noted_suspects(old self)
  claim @is_sound() and @model == (old @model).with_hold(slot)
  claim @slot_count() == (old self).slot_count()

  @nodes[slot].count += 1
  @nodes[slot].holds += 1
  @marks[slot].hold()
  @model = proof_only(@model.with_hold(slot))
  proof stays_covered(@model, @marks, old @model, old @marks)
}

pub inline fn Graph.link(edit self, source: Slot, target: Slot) {
  proved require @is_sound() and @model.references(source) > 0
  proved require target < @slot_count() and @model.references(target) < 0xffff_ffff
  claim never panics
  claim @has_noted_suspects(old self)
  claim @is_sound() and @model == (old @model).with_link(source, target)
  claim @slot_count() == (old self).slot_count()

  @nodes[source].links.add(edit @overflow, target)
  @nodes[target].count += 1
  @referrers.add(source, target)
  @model = proof_only(@model.with_link(source, target))
  proof only_one_was_edited(
    @nodes,
    @overflow,
    @model,
    old @nodes,
    old @overflow,
    old @model,
    source,
  )
  proof a_link_stays_covered(old @model, @marks, source, target)
}

pub inline fn Graph.each_target<E>(self, source: Slot, visit: fn(Int, Slot) fails E) fails E {
  @nodes[source].links.each(@overflow, visit)
}

// Takes each object that this frees out of the arena too, and returns how many there were.
pub fn Graph.release<T: Owned>(edit self, edit arena: Arena<T>, slot: Slot) -> Size {
  proved require @is_sound() and @matches(arena) and @model.is_held(slot)
  claim @has_noted_suspects(old self) and @model.has_no_more_references(old @model)
  claim @is_sound() and @matches(arena) and @model.is_rest_of((old @model).without_hold(slot))
  claim @model.keeps_cycles((old @model).without_hold(slot))
  claim arena.only_freed(old arena) and result == old arena.size - arena.size

  @prefetch_around(slot)
  @drop_hold(slot)
  if @pending.is_empty() { 0 } else { @free_pending(edit arena) }
}

// This frees as `release` does, but returns none if there's no such link.
pub fn Graph.unlink<T: Owned>(
  edit self,
  edit arena: Arena<T>,
  source: Slot,
  target: Slot,
) -> Size? {
  proved require @is_sound() and @matches(arena) and source < @slot_count()
  claim @has_noted_suspects(old self)
  claim (result is none) == ((old @model).links_between(source, target) == 0)
  claim if result is some(freed) {
    @is_sound()
      and @matches(arena)
      and @model.is_rest_of((old @model).without_link(source, target))
      and @model.keeps_cycles((old @model).without_link(source, target))
      and arena.only_freed(old arena)
      and freed == old arena.size - arena.size
  } else {
    identical(self, old self) and identical(arena, old arena)
  }

  @prefetch_around(target)
  if not @drop_link(source, target) { return none }
  if @pending.is_empty() { 0 } else { @free_pending(edit arena) }
}

// Objects that were drawn together are mostly in nearby slots, so a collection from this one is
// likely to want its neighbors. It's a guess, and is only made while there are no other suspects.
fn Graph.prefetch_around(self, slot: Slot) {
  if @suspects.size > 0 { return }
  for line in -6..=6 { @nodes.prefetch(slot + 2 * line) }
}

inline fn Graph.drop_hold(edit self, slot: Slot) {
  proved require @is_sound() and @model.is_held(slot)
  claim @has_noted_suspects(old self)
  claim @is_consistent() and @model == (old @model).without_hold(slot)
  claim @has_queued_the_dead(old self, [])

  @nodes[slot].holds -= 1
  if @nodes[slot].holds == 0 { @marks[slot].release() }
  decrement(edit @nodes, edit @marks, edit @suspects, edit @pending, slot)
  @model = proof_only(@model.without_hold(slot))
  proof stays_covered(@model, @marks, old @model, old @marks)
}

// Returns false if there's no such link.
inline fn Graph.drop_link(edit self, source: Slot, target: Slot) -> Bool {
  proved require @is_sound() and source < @slot_count()
  claim @has_noted_suspects(old self)
  claim result == ((old @model).links_between(source, target) > 0)
  claim if result {
    @is_consistent()
      and @model == (old @model).without_link(source, target)
      and @has_queued_the_dead(old self, [])
  } else {
    identical(self, old self)
  }

  proof count_of_positive(targets_of(@nodes, @overflow, source), target)
  if not @nodes[source].links.remove(edit @overflow, object: source, peer: target) { return false }
  prove @referrers.links_between(source, target) > 0
  @referrers.remove(source, target)
  decrement(edit @nodes, edit @marks, edit @suspects, edit @pending, target)
  @model = proof_only(@model.without_link(source, target))
  proof only_one_was_edited(
    @nodes,
    @overflow,
    @model,
    old @nodes,
    old @overflow,
    old @model,
    source,
  )
  proof stays_covered(@model, @marks, old @model, old @marks)
  true
}

// Frees the objects that have lost their last reference, and any that this leaves with none.
fn Graph.free_pending<T: Owned>(edit self, edit arena: Arena<T>) -> Size {
  proved require @is_consistent() and @matches(arena)
  claim never panics except [count_link]
  claim @has_noted_suspects(old self) and @model.has_no_more_references(old @model)
  claim @is_sound() and @matches(arena) and @model.is_rest_of(old @model)
  claim @model.keeps_cycles(old @model)
  claim arena.only_freed(old arena) and result == old arena.size - arena.size

  var freed: Size = 0
  while not @pending.is_empty() {
    invariant @is_consistent() and @matches(arena) and @model.has_kept_links_in_use(old @model)
    invariant @has_noted_suspects(old self) and @model.has_no_more_references(old @model)

    // Only an object with no references is freed, and that's never part of a cycle.
    invariant @model.keeps_cycles(old @model)
    decreases arena.size

    spec was_model = @model
    dead = @clear_next_pending()
    proof cycles_stay(was_model, old @model, dead)
    arena.free(dead)
    freed += 1
  }

  freed
}

// Drops the links of one object that has lost its last reference, and returns its slot.
inline fn Graph.clear_next_pending(edit self) -> Slot {
  proved require @is_consistent() and not @pending.is_empty() and are_below(@pending, @slot_count())
  claim @has_noted_suspects(old self)
  claim @is_consistent() and @model == (old @model).without_links_from(result)
  claim (old @pending).count_of(result) > 0 and @has_queued_the_dead(old self, [result])

  dead = @pending.pop() else panic("nothing is pending")
  proof targets_have_slots(@nodes, @overflow, @model, dead)
  @decrement_targets(dead)
  forget_source(@nodes, @overflow, edit @referrers, dead, skips_garbage: false)
  @nodes[dead].links.clear(edit @overflow, dead)
  @model = proof_only(@model.without_links_from(dead))
  proof only_one_was_edited(@nodes, @overflow, @model, old @nodes, old @overflow, old @model, dead)
  proof stays_covered(@model, @marks, old @model, old @marks)
  dead
}

inline fn Graph.decrement_targets(edit self, source: Slot) {
  proved require @suspects.agrees_with(@marks)
  proved require source < @slot_count() and has_exact_counts(@nodes, @model)
  claim never panics except [count_link]
  claim @has_decremented(old self, targets_of(old @nodes, @overflow, source))

  links = @nodes[source].links
  spec targets = links.peers(@overflow)
  prove links.is_kept_in(@overflow)
  links.each(@overflow, (_done, target) => {
    invariant 0 <= _done <= targets.size and @has_decremented(old self, targets[.._done])

    prove _done < targets.size and targets[.._done + 1] == targets[.._done] + [target]
    prove targets[.._done + 1].count_of(target) <= targets.count_of(target)
    prove node_count(@nodes, target) > 0
    prove @suspects.agrees_with(@marks) and target < @marks.size
    prove if mark_of(@marks, target).is_suspect { @suspects.size > 0 }
    decrement(edit @nodes, edit @marks, edit @suspects, edit @pending, target)
  })
}

// Takes a dead object out of its targets' referrers. A collection skips the targets that have no
// count, since it clears theirs all at once.
inline fn forget_source(
  nodes: [Node],
  overflow: Overflow,
  edit referrers: Referrers,
  dead: Slot,
  skips_garbage: Bool,
) {
  proved require dead < nodes.size and nodes[dead].links.is_kept_in(overflow)
  spec targets = targets_of(nodes, overflow, dead)
  proved require are_below(targets, nodes.size)
  proved require referrers.is_valid() and referrers.slot_count() == nodes.size
  proved require every target: Slot {
    if not skips_garbage or node_count(nodes, target) > 0 {
      referrers.links_between(dead, target) == targets.count_of(target)
    }
  }

  claim never panics except [count_link]
  claim has_forgotten(referrers, old referrers, dead, targets, nodes, skips_garbage)

  nodes[dead].links.each(overflow, (_done, target) => {
    invariant 0 <= _done <= targets.size
      and has_forgotten(referrers, old referrers, dead, targets[.._done], nodes, skips_garbage)

    prove _done < targets.size and targets[.._done + 1] == targets[.._done] + [target]
    prove targets[.._done + 1].count_of(target) <= targets.count_of(target)
    prove target < referrers.slot_count()
    if not skips_garbage or nodes[target].count > 0 { referrers.remove(dead, target) }
  })
}

// This takes just the parts that it changes, so that it can be called while links are being read.
inline fn decrement(
  edit nodes: [Node],
  edit marks: [Mark],
  edit suspects: Suspects,
  edit dead: List<Slot>,
  slot: Slot,
) {
  proved require suspects.agrees_with(marks) and slot < marks.size
  claim suspects.agrees_with(marks)
  claim only_counts_differ(nodes, old nodes)
  claim every other: Slot {
    node_count(nodes, other) == node_count(old nodes, other) - Int(other == slot)
  }

  claim is_change_of_one(marks, old marks, slot, node_count(nodes, slot) > 0)
  claim every other: Slot {
    dead.count_of(other)
      == (old dead).count_of(other) + Int(other == slot and node_count(nodes, slot) == 0)
  }

  nodes[slot].count -= 1
  if nodes[slot].count > 0 {
    suspects.add(edit marks, slot)
  } else {
    suspects.remove(edit marks, slot)
    dead.push(slot)
  }
}
