// What the claims in cut_and_restore.stet mean, and the lemmas that their proofs use.

part of graph

spec fn are_in_use(model: Model, slots: Set<Slot>) -> Bool {
  every slot: Slot {
    if slots.has(slot) { model.references(slot) > 0 }
  }
}

spec fn can_link(model: Model, sources: [Slot]) -> Bool {
  every slot: Slot {
    if sources.count_of(slot) > 0 { model.references(slot) > 0 }
  }
}

spec fn has_links(model: Model, sources: [Slot], target: Slot) -> Bool {
  every source: Slot {
    sources.count_of(source) <= model.links_between(source, target)
  }
}

spec fn has_holds_for<T>(model: Model, selection: [Selected<T>]) -> Bool {
  has_no_repeats(selection)
    and every slot: Slot { times_selected(selection, slot) <= model.holds_on(slot) }
}

// Whether the graph is sound, and all that has changed since `earlier` is that the target has
// gained `holds` holds, and `links` links from each source. If it lost any, it's a suspect.
spec fn Graph.has_traded(
  self,
  earlier: Graph,
  holds: Int,
  links: Int,
  sources: [Slot],
  target: Slot,
) -> Bool {
  has_lost = holds < 0 or (links < 0 and sources.size > 0)
  @is_sound()
    and @slot_count() == earlier.slot_count()
    and (every slot: Slot {
      @model.holds_on(slot)
          == earlier.model.holds_on(slot) + (if slot == target { holds } else { 0 })
        and @model.links_to(slot)
          == earlier.model.links_to(slot) + (if slot == target { links * sources.size } else { 0 })
        and @is_suspect(slot) == (earlier.is_suspect(slot) or (slot == target and has_lost))
    })
    and every from: Slot {
      every to: Slot {
        @model.links_between(from, to)
          == earlier.model.links_between(from, to)
            + if to == target { links * sources.count_of(from) } else { 0 }
      }
    }
}

// Whether the selection has each of these objects once, with its links from outside them.
pub spec fn is_plan<T: Owned>(
  selection: [Selected<T>],
  model: Model,
  arena: Arena<T>,
  slots: Set<Slot>,
) -> Bool {
  every target: Slot {
    times_selected(selection, target) == Int(slots.has(target))
      and if slots.has(target) { has_links_in(selection, model, arena, slots, target) }
  }
}

spec fn has_links_in<T: Owned>(
  selection: [Selected<T>],
  model: Model,
  arena: Arena<T>,
  slots: Set<Slot>,
  target: Slot,
) -> Bool {
  every source: Handle<T> {
    links_taken(selection, source, target)
      == if arena.get(source) is none { 0 } else { model.links_in(slots, source.slot, target) }
  }
}

// Whether each object that's `done` has traded its links from outside these slots for a hold.
pub spec fn Graph.has_cut<T>(self, earlier: Graph, slots: Set<Slot>, done: [Selected<T>]) -> Bool {
  (every slot: Slot {
    times = times_selected(done, slot)
    @model.holds_on(slot) == earlier.model.holds_on(slot) + times
      and (times > 0 or @model.links_to(slot) == earlier.model.links_to(slot))
      and @is_suspect(slot)
        == (earlier.is_suspect(slot) or (times > 0 and earlier.model.has_link_in(slots, slot)))
  })
    and every source: Slot {
      every target: Slot {
        taken = if times_selected(done, target) > 0 {
          earlier.model.links_in(slots, source, target)
        } else {
          0
        }

        @model.links_between(source, target) == earlier.model.links_between(source, target) - taken
      }
    }
}

// Whether the graph is sound, and each of these objects has lost one hold since `earlier`. Those
// that survive are suspects, as is any other object that has lost a reference.
pub spec fn Graph.has_let_go<T>(self, earlier: Graph, done: [Selected<T>]) -> Bool {
  @is_sound() and @model.keeps_cycles(earlier.model) and every slot: Slot {
    times = times_selected(done, slot)
    (references, had) = (@model.references(slot), earlier.model.references(slot))
    @model.holds_on(slot) == earlier.model.holds_on(slot) - times
      and (times > 0 or references <= had)
      and @is_suspect(slot)
        == (references > 0 and (earlier.is_suspect(slot) or times > 0 or references < had))
  }
}

// Whether each object in use has the links that it had in `earlier`, and those that were taken from
// it.
pub spec fn has_put_back<T: Owned>(
  model: Model,
  earlier: Model,
  arena: Arena<T>,
  done: [Selected<T>],
) -> Bool {
  every source: Slot {
    every target: Slot {
      if model.references(source) > 0 {
        arena.is_used(source)
          and model.links_between(source, target)
            == earlier.links_between(source, target)
              + links_taken(done, arena.handle(source), target)
      }
    }
  }
}

pub spec fn number_restorable<T: Owned>(arena: Arena<T>, selection: [Selected<T>]) -> Int {
  selection.sum(object => arena.number_live(object.sources))
}

proof fn links_in_are_listed(model: Model, slots: Set<Slot>, sources: [Slot], target: Slot) {
  require every source: Slot {
    sources.count_of(source) == model.links_in(slots, source, target)
  }

  claim (sources.size > 0) == model.has_link_in(slots, target)
}
