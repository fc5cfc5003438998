// The references in a store, as the claims see them: a list of holds and a list of links, with no
// counts. It ends with lemmas about paths and counts, which hold for any Model.

import ../arena { Slot }

pub spec data Link { source: Slot, target: Slot }

// A reference is here as many times as it was made.
pub spec data Model { holds: List<Slot> = [], links: List<Link> = [] }

pub spec fn Model.holds_on(self, slot: Slot) -> Int { @holds.count_of(slot) }

pub spec fn Model.is_held(self, slot: Slot) -> Bool { @holds_on(slot) > 0 }

pub spec fn Model.links_between(self, source: Slot, target: Slot) -> Int {
  opaque

  claim 0 <= result <= @links_to(target)

  @links.count(link => link.source == source and link.target == target)
}

pub spec fn Model.links_to(self, target: Slot) -> Int {
  opaque

  claim result >= 0

  @links.count(link => link.target == target)
}

// What an object's count should be.
pub spec fn Model.references(self, slot: Slot) -> Int { @holds_on(slot) + @links_to(slot) }

// The number of links from the source to the target that enter a selection from outside.
pub spec fn Model.links_in(self, selection: Set<Slot>, source: Slot, target: Slot) -> Int {
  if selection.has(target) and not selection.has(source) {
    @links_between(source, target)
  } else {
    0
  }
}

pub spec fn Model.has_link_in(self, selection: Set<Slot>, target: Slot) -> Bool {
  opaque

  any source: Slot { @links_in(selection, source, target) > 0 }
}

pub spec fn Model.has_room_for_cut_hold(self, selection: Set<Slot>, slot: Slot) -> Bool {
  @references(slot) < 0xffff_ffff or @has_link_in(selection, slot)
}

pub spec fn Model.has_room_to_cut(self, selection: Set<Slot>) -> Bool {
  every slot: Slot {
    if selection.has(slot) { @has_room_for_cut_hold(selection, slot) }
  }
}

spec data Path { slots: List<Slot> }

spec fn Model.is_path(self, slots: [Slot], start: Slot, end: Slot) -> Bool {
  slots.size > 0
    and slots[0] == start
    and slots[slots.size - 1] == end
    and every at in 1..slots.size { @links_between(slots[at - 1], slots[at]) > 0 }
}

// Whether zero or more links lead from one object to another.
pub spec fn Model.leads(self, start: Slot, end: Slot) -> Bool {
  opaque

  any path: Path { @is_path(path.slots, start, end) }
}

// Whether a full trace from the held objects would find this one.
pub spec fn Model.is_reachable(self, slot: Slot) -> Bool {
  opaque

  any held: Slot { @is_held(held) and @leads(held, slot) }
}

// Whether this is a suspect, or one reaches it without entering or leaving a held object.
pub spec fn Model.is_examined(self, suspects: [Slot], slot: Slot) -> Bool {
  opaque

  any suspect: Slot {
    suspects.count_of(suspect) > 0 and @among_unheld().leads(suspect, slot)
  }
}

pub spec fn Model.number_examined(self, suspects: [Slot]) -> Int {
  every_slot().count(slot => @is_examined(suspects, slot))
}

pub spec fn every_slot() -> [Slot] {
  opaque

  claim every slot: Slot { result.count_of(slot) == 1 }
  claim result.size == 1 << 32

  slots_below(1 << 32)
}

spec fn slots_below(end: Int) -> [Slot] {
  require 0 <= end <= 1 << 32
  claim every slot: Slot { result.count_of(slot) == Int(slot < end) }
  claim result.size == end

  if end == 0 { [] } else { slots_below(end - 1) + [Slot(end - 1)] }
}

// Whether this has all the references that `earlier` did, but for the links of the objects that now
// have no references.
pub spec fn Model.is_rest_of(self, earlier: Model) -> Bool {
  @has_kept_links_in_use(earlier) and every source: Slot {
    every target: Slot {
      if @links_between(source, target) > 0 { @references(source) > 0 }
    }
  }
}

// The same, but some of those objects may still have their links.
pub spec fn Model.has_kept_links_in_use(self, earlier: Model) -> Bool {
  @holds == earlier.holds and every source: Slot {
    every target: Slot {
      @links_between(source, target) == earlier.links_between(source, target)
        or (@links_between(source, target) == 0 and @references(source) == 0)
    }
  }
}

spec data Group { slots: List<Slot> }

// Whether each of these objects has a link from one of them, as in a cycle and all that it reaches.
spec fn Model.is_self_supporting(self, group: Group) -> Bool {
  every slot: Slot {
    if group.slots.count_of(slot) > 0 {
      any source: Slot {
        group.slots.count_of(source) > 0 and @links_between(source, slot) > 0
      }
    }
  }
}

// Whether each such group in `earlier` is still one, whether or not it can be reached.
pub spec fn Model.keeps_cycles(self, earlier: Model) -> Bool {
  opaque

  claim if self == earlier { result }

  every group: Group {
    if earlier.is_self_supporting(group) { @is_self_supporting(group) }
  }
}

pub spec fn Model.has_no_more_references(self, earlier: Model) -> Bool {
  every slot: Slot { @references(slot) <= earlier.references(slot) }
}

pub spec fn Model.with_hold(self, slot: Slot) -> Model {
  opaque

  claim result.has_changed_by(self, 1, slot)

  Model { ..self, holds: @holds + [slot] }
}

pub spec fn Model.without_hold(self, slot: Slot) -> Model {
  opaque

  claim if @is_held(slot) { result.has_changed_by(self, -1, slot) }

  at = @holds.find(slot) else return self
  Model { ..self, holds: @holds.without(at) }
}

pub spec fn Model.with_link(self, source: Slot, target: Slot) -> Model {
  opaque

  claim result.has_link_changed_by(self, 1, source, target)

  Model { ..self, links: @links + [Link { source, target }] }
}

pub spec fn Model.without_link(self, source: Slot, target: Slot) -> Model {
  opaque

  claim if @links_between(source, target) > 0 {
    result.has_link_changed_by(self, -1, source, target)
  }

  at = @links.find(Link { source, target }) else return self
  Model { ..self, links: @links.without(at) }
}

pub spec fn Model.without_links_from(self, source: Slot) -> Model {
  opaque

  claim result.holds == @holds
  claim every from: Slot {
    every to: Slot {
      result.links_between(from, to) == if from == source { 0 } else { @links_between(from, to) }
    }
  }

  claim every to: Slot {
    result.links_to(to) == @links_to(to) - @links_between(source, to)
  }

  Model { ..self, links: @links.filter(link => link.source != source) }
}

// Leaves out each link that enters or leaves a held object.
pub spec fn Model.among_unheld(self) -> Model {
  opaque

  claim every from: Slot {
    every to: Slot {
      result.links_between(from, to)
        == if @is_held(from) or @is_held(to) { 0 } else { @links_between(from, to) }
    }
  }

  Model { links: @links.filter(link => not @is_held(link.source) and not @is_held(link.target)) }
}

pub spec fn Model.has_changed_by(self, was: Model, change: Int, slot: Slot) -> Bool {
  (every other: Slot {
    @holds_on(other) == was.holds_on(other) + if other == slot { change } else { 0 }
  })
    and (every from: Slot {
      every to: Slot { @links_between(from, to) == was.links_between(from, to) }
    })
    and every to: Slot { @links_to(to) == was.links_to(to) }
}

pub spec fn Model.has_link_changed_by(
  self,
  was: Model,
  change: Int,
  source: Slot,
  target: Slot,
) -> Bool {
  @holds == was.holds
    and (every from: Slot {
      every to: Slot {
        @links_between(from, to)
          == was.links_between(from, to) + if from == source and to == target { change } else { 0 }
      }
    })
    and every to: Slot {
      @links_to(to) == was.links_to(to) + if to == target { change } else { 0 }
    }
}

pub spec fn Model.is_closed(self, is_inside: fn(Slot) -> Bool) -> Bool {
  every source: Slot {
    every target: Slot {
      if is_inside(source) and @links_between(source, target) > 0 { is_inside(target) }
    }
  }
}

pub proof fn paths_extend(model: Model) {
  claim every slot: Slot { model.leads(slot, slot) }
  claim every start: Slot { model.is_closed(slot => model.leads(start, slot)) }

  prove every slot: Slot { model.leads(slot, slot) } by { path_leads(model, [slot], slot, slot) }
  prove every start: Slot { model.is_closed(slot => model.leads(start, slot)) } by {
    prove every source: Slot {
      every target: Slot {
        if model.leads(start, source) and model.links_between(source, target) > 0 {
          model.leads(start, target)
        }
      }
    } by {
      path_extends(model, start, source, target)
    }
  }
}

proof fn path_leads(model: Model, slots: [Slot], start: Slot, end: Slot) {
  require model.is_path(slots, start, end)
  claim model.leads(start, end)
}

proof fn path_extends(model: Model, start: Slot, source: Slot, target: Slot) {
  require model.leads(start, source), model.links_between(source, target) > 0
  claim model.leads(start, target)

  prove every path: Path {
    if model.is_path(path.slots, start, source) { model.leads(start, target) }
  } by {
    path_leads(model, path.slots + [target], start, target)
  }
}

// If no link leaves a set of objects, then no path does.
pub proof fn paths_stay_inside(model: Model, is_inside: fn(Slot) -> Bool) {
  require model.is_closed(is_inside)
  claim every start: Slot {
    every end: Slot {
      if is_inside(start) and model.leads(start, end) { is_inside(end) }
    }
  }

  prove every start: Slot {
    every end: Slot {
      if is_inside(start) and model.leads(start, end) { is_inside(end) }
    }
  } by {
    prove every path: Path {
      if model.is_path(path.slots, start, end) { is_inside(end) }
    } by {
      prove every at in 0..path.slots.size { is_inside(path.slots[at]) }
    }
  }
}

pub proof fn reachable_is_closed(model: Model) {
  claim every slot: Slot {
    if model.is_held(slot) { model.is_reachable(slot) }
  }

  claim model.is_closed(slot => model.is_reachable(slot))

  paths_extend(model)
}

pub proof fn reachable_is_inside(model: Model, is_inside: fn(Slot) -> Bool) {
  require model.is_closed(is_inside),
    every slot: Slot {
      if model.is_held(slot) { is_inside(slot) }
    }

  claim every slot: Slot {
    if model.is_reachable(slot) { is_inside(slot) }
  }

  paths_stay_inside(model, is_inside)
}

// The number of links to the target that come from any of these objects.
pub spec fn Model.links_from(self, sources: [Slot], target: Slot) -> Int {
  opaque

  claim 0 <= result <= @links_to(target)
  claim if sources.is_empty() { result == 0 }

  @links.count(link => link.target == target and sources.count_of(link.source) > 0)
}

pub proof fn one_more_source(model: Model, more: [Slot], fewer: [Slot], source: Slot) {
  require fewer.count_of(source) == 0
  require every slot: Slot {
    (more.count_of(slot) > 0) == (slot == source or fewer.count_of(slot) > 0)
  }

  claim every target: Slot {
    model.links_from(more, target)
      == model.links_from(fewer, target) + model.links_between(source, target)
  }
}

pub proof fn same_sources(model: Model, a: [Slot], b: [Slot]) {
  require every slot: Slot { (a.count_of(slot) > 0) == (b.count_of(slot) > 0) }
  claim every target: Slot { model.links_from(a, target) == model.links_from(b, target) }
}

// Some links are left over exactly when one comes from outside the sources.
pub proof fn links_left_over(model: Model, sources: [Slot], target: Slot) {
  claim (model.links_from(sources, target) < model.links_to(target)) == any source: Slot {
    sources.count_of(source) == 0 and model.links_between(source, target) > 0
  }
}

pub proof fn examined_is_closed(model: Model, suspects: [Slot]) {
  claim every slot: Slot {
    if suspects.count_of(slot) > 0 { model.is_examined(suspects, slot) }
  }

  claim model.among_unheld().is_closed(slot => model.is_examined(suspects, slot))

  paths_extend(model.among_unheld())
}

pub proof fn examined_is_inside(model: Model, suspects: [Slot], is_inside: fn(Slot) -> Bool) {
  require model.among_unheld().is_closed(is_inside)
  require every slot: Slot {
    if suspects.count_of(slot) > 0 { is_inside(slot) }
  }

  claim every slot: Slot {
    if model.is_examined(suspects, slot) { is_inside(slot) }
  }

  paths_stay_inside(model.among_unheld(), is_inside)
}

pub proof fn fewer_is_shorter(fewer: [Slot], more: [Slot]) {
  require every slot: Slot { fewer.count_of(slot) <= more.count_of(slot) }
  claim fewer.size <= more.size
  decreases fewer.size

  if fewer.last() is some(last) {
    fewer_is_shorter(fewer[..fewer.size - 1], more.without(more.find(last) else 0))
  }
}

pub proof fn size_is_number_of(slots: [Slot], is_listed: fn(Slot) -> Bool) {
  require every slot: Slot { slots.count_of(slot) == Int(is_listed(slot)) }
  claim slots.size == every_slot().count(is_listed)

  fewer_is_shorter(slots, every_slot().filter(is_listed))
  fewer_is_shorter(every_slot().filter(is_listed), slots)
}

pub proof fn as_many_is_all(part: [Slot], whole: [Slot]) {
  require part.size >= whole.size, every slot: Slot { part.count_of(slot) <= whole.count_of(slot) }
  claim every slot: Slot { part.count_of(slot) == whole.count_of(slot) }

  prove every slot: Slot { part.count_of(slot) == whole.count_of(slot) } by {
    fewer_is_shorter(part + [slot], whole)
  }
}

// Taking away only the links of unreferenced objects leaves each reachable one with a reference.
pub proof fn the_rest_has_all_reachable(model: Model, earlier: Model) {
  require model.is_rest_of(earlier)
  claim every slot: Slot {
    if earlier.is_reachable(slot) { model.references(slot) > 0 }
  }

  reachable_is_inside(earlier, slot => model.references(slot) > 0)
}

// An object with no references is in no cycle, so none needs its links.
pub proof fn cycles_stay(model: Model, earlier: Model, dead: Slot) {
  require model.keeps_cycles(earlier), model.references(dead) == 0
  claim model.without_links_from(dead).keeps_cycles(earlier)
}

// Going from `fewer` to `more` only adds links, which breaks no cycle.
pub proof fn cycles_still_stay(model: Model, more: Model, fewer: Model, earlier: Model) {
  require model.keeps_cycles(more), fewer.keeps_cycles(earlier)
  require every source: Slot {
    every target: Slot {
      more.links_between(source, target) >= fewer.links_between(source, target)
    }
  }

  claim model.keeps_cycles(earlier)
}
