// Decides whether a restore would leave a count above the limit.
//
// A count that's too high with its links put back may still end up within the limit, because it
// loses the links of the objects that the restore frees. Freeing can't be undone, so such a restore
// is rehearsed first.

part of graph

// Returns the objects that have to be freed to make room for the cut's links, each after those that
// point at it, or none if that wouldn't be enough.
pub fn Graph.plan_restore<T: Owned>(self, arena: Arena<T>, selection: [Selected<T>]) -> Set<Slot>? {
  proved require @is_sound() and every object in selection { object.slot < @slot_count() }
  claim if every object in selection {
    @model.references(object.slot) + arena.number_live(object.sources) - 1 <= 0xffff_ffff
  } {
    result is not none
  }

  if @has_room_to_restore(arena, selection) { Set() } else { @rehearse(arena, selection) }
}

fn Graph.has_room_to_restore<T: Owned>(self, arena: Arena<T>, selection: [Selected<T>]) -> Bool {
  proved require every object in selection { object.slot < @slot_count() }

  selection.all(object => @count_once_restored(arena, object) <= u32.max_value())
}

fn Graph.count_once_restored<T: Owned>(self, arena: Arena<T>, object: Selected<T>) -> Int {
  proved require object.slot < @slot_count()

  @count(object.slot) + arena.count_live(object.sources) - 1
}

type Rehearsal {
  counts: Map<Slot, Int> = Map(),  // Just those that would change.
  doomed: Set<Slot> = Set(),       // In the order that they'd reach zero.
}

fn Rehearsal.set_count(edit self, slot: Slot, count: Int) {
  @counts[slot] = count
  if count == 0 { @doomed.add(slot) }
}

fn Rehearsal.drop_link_to(edit self, nodes: [Node], target: Slot) {
  claim if (old self).is_within(nodes.size) { @is_within(nodes.size) }

  real_count = Int(nodes[target].count)
  @set_count(target, (@counts.get(target) else real_count) - 1)
}

fn Graph.rehearse<T: Owned>(self, arena: Arena<T>, selection: [Selected<T>]) -> Set<Slot>? {
  proved require @is_sound() and every object in selection { object.slot < @slot_count() }
  claim terminates
  claim never panics except [count_link, Rehearsal.drop_link_to]

  var rehearsal = Rehearsal {}, regained = Map<Slot, List<Slot>>()
  for object in selection {
    invariant rehearsal.is_within(@slot_count())

    rehearsal.set_count(object.slot, @count_once_restored(arena, object))
    for source in arena.live_slots(object.sources) {
      regained.get_or_insert(source, []).push(object.slot)
    }
  }

  var next: Size = 0
  while next < rehearsal.doomed.size {
    invariant rehearsal.is_within(@slot_count())
    decreases (1 << 56) - next

    dead = rehearsal.doomed.key_at(next)
    next += 1
    spec targets = @targets(dead)
    proof targets_have_slots(@nodes, @overflow, @model, dead)
    @each_target(dead, (_done, target) => {
      invariant rehearsal.is_within(@slot_count())

      prove 0 <= _done < targets.size and targets[_done] == target
      rehearsal.drop_link_to(@nodes, target)
    })

    for target in regained.swap_remove(dead) else [] {
      invariant rehearsal.is_within(@slot_count())

      rehearsal.drop_link_to(@nodes, target)
    }
  }

  if rehearsal.counts.any((_, count) => count > u32.max_value()) { none } else { rehearsal.doomed }
}
