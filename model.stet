// The references in a store, as the claims see them: a list of holds and a list of links, with no
// counts. No build includes this.

part proofs/model

import ./arena { Slot }

pub spec data Link { source: Slot, target: Slot }

// A reference is here as many times as it was made.
pub spec data Model { holds: List<Slot> = [], links: List<Link> = [] }

pub spec fn Model.holds_on(self, slot: Slot) -> Int { @holds.count_of(slot) }

pub spec fn Model.is_held(self, slot: Slot) -> Bool { @holds_on(slot) > 0 }

pub spec fn Model.links_between(self, source: Slot, target: Slot) -> Int {
  opaque

  claim 0 <= result <= @links_to(target)

  @links.count(link => link.source == source and link.target == target)
}

pub spec fn Model.links_to(self, target: Slot) -> Int {
  opaque

  claim result >= 0

  @links.count(link => link.target == target)
}

// What an object's count should be.
pub spec fn Model.references(self, slot: Slot) -> Int { @holds_on(slot) + @links_to(slot) }

// The number of links from the source to the target that enter a selection from outside.
pub spec fn Model.links_in(self, selection: Set<Slot>, source: Slot, target: Slot) -> Int {
  if selection.has(target) and not selection.has(source) {
    @links_between(source, target)
  } else {
    0
  }
}

pub spec fn Model.has_link_in(self, selection: Set<Slot>, target: Slot) -> Bool {
  opaque

  any source: Slot { @links_in(selection, source, target) > 0 }
}

pub spec fn Model.has_room_for_cut_hold(self, selection: Set<Slot>, slot: Slot) -> Bool {
  @references(slot) < 0xffff_ffff or @has_link_in(selection, slot)
}

pub spec fn Model.has_room_to_cut(self, selection: Set<Slot>) -> Bool {
  every slot: Slot {
    if selection.has(slot) { @has_room_for_cut_hold(selection, slot) }
  }
}

spec data Path { slots: List<Slot> }

spec fn Model.is_path(self, slots: [Slot], start: Slot, end: Slot) -> Bool {
  slots.size > 0
    and slots[0] == start
    and slots[slots.size - 1] == end
    and every at in 1..slots.size { @links_between(slots[at - 1], slots[at]) > 0 }
}

// Whether zero or more links lead from one object to another.
pub spec fn Model.leads(self, start: Slot, end: Slot) -> Bool {
  opaque

  any path: Path { @is_path(path.slots, start, end) }
}

// Whether a full trace from the held objects would find this one.
pub spec fn Model.is_reachable(self, slot: Slot) -> Bool {
  opaque

  any held: Slot { @is_held(held) and @leads(held, slot) }
}

// Whether this is a suspect, or one reaches it without entering or leaving a held object.
pub spec fn Model.is_examined(self, suspects: [Slot], slot: Slot) -> Bool {
  opaque

  any suspect: Slot {
    suspects.count_of(suspect) > 0 and @among_unheld().leads(suspect, slot)
  }
}

pub spec fn Model.number_examined(self, suspects: [Slot]) -> Int {
  every_slot().count(slot => @is_examined(suspects, slot))
}

pub spec fn every_slot() -> [Slot] {
  opaque

  claim every slot: Slot { result.count_of(slot) == 1 }
  claim result.size == 1 << 32

  slots_below(1 << 32)
}

spec fn slots_below(end: Int) -> [Slot] {
  require 0 <= end <= 1 << 32
  claim every slot: Slot { result.count_of(slot) == Int(slot < end) }
  claim result.size == end

  if end == 0 { [] } else { slots_below(end - 1) + [Slot(end - 1)] }
}

// Whether this has all the references that `earlier` did, but for the links of the objects that now
// have no references.
pub spec fn Model.is_rest_of(self, earlier: Model) -> Bool {
  @has_kept_links_in_use(earlier) and every source: Slot {
    every target: Slot {
      if @links_between(source, target) > 0 { @references(source) > 0 }
    }
  }
}

// The same, but some of those objects may still have their links.
pub spec fn Model.has_kept_links_in_use(self, earlier: Model) -> Bool {
  @holds == earlier.holds and every source: Slot {
    every target: Slot {
      @links_between(source, target) == earlier.links_between(source, target)
        or (@links_between(source, target) == 0 and @references(source) == 0)
    }
  }
}

spec data Group { slots: List<Slot> }

// Whether each of these objects has a link from one of them, as in a cycle and all that it reaches.
spec fn Model.is_self_supporting(self, group: Group) -> Bool {
  every slot: Slot {
    if group.slots.count_of(slot) > 0 {
      any source: Slot {
        group.slots.count_of(source) > 0 and @links_between(source, slot) > 0
      }
    }
  }
}

// Whether each such group in `earlier` is still one, whether or not it can be reached.
pub spec fn Model.keeps_cycles(self, earlier: Model) -> Bool {
  opaque

  claim if self == earlier { result }

  every group: Group {
    if earlier.is_self_supporting(group) { @is_self_supporting(group) }
  }
}

pub spec fn Model.has_no_more_references(self, earlier: Model) -> Bool {
  every slot: Slot { @references(slot) <= earlier.references(slot) }
}

pub spec fn Model.with_hold(self, slot: Slot) -> Model {
  opaque

  claim result.has_changed_by(self, 1, slot)

  Model { ..self, holds: @holds + [slot] }
}

pub spec fn Model.without_hold(self, slot: Slot) -> Model {
  opaque

  claim if @is_held(slot) { result.has_changed_by(self, -1, slot) }

  at = @holds.find(slot) else return self
  Model { ..self, holds: @holds.without(at) }
}

pub spec fn Model.with_link(self, source: Slot, target: Slot) -> Model {
  opaque

  claim result.has_link_changed_by(self, 1, source, target)

  Model { ..self, links: @links + [Link { source, target }] }
}

pub spec fn Model.without_link(self, source: Slot, target: Slot) -> Model {
  opaque

  claim if @links_between(source, target) > 0 {
    result.has_link_changed_by(self, -1, source, target)
  }

  at = @links.find(Link { source, target }) else return self
  Model { ..self, links: @links.without(at) }
}

pub spec fn Model.without_links_from(self, source: Slot) -> Model {
  opaque

  claim result.holds == @holds
  claim every from: Slot {
    every to: Slot {
      result.links_between(from, to) == if from == source { 0 } else { @links_between(from, to) }
    }
  }

  claim every to: Slot {
    result.links_to(to) == @links_to(to) - @links_between(source, to)
  }

  Model { ..self, links: @links.filter(link => link.source != source) }
}

// Leaves out each link that enters or leaves a held object.
pub spec fn Model.among_unheld(self) -> Model {
  opaque

  claim every from: Slot {
    every to: Slot {
      result.links_between(from, to)
        == if @is_held(from) or @is_held(to) { 0 } else { @links_between(from, to) }
    }
  }

  Model { links: @links.filter(link => not @is_held(link.source) and not @is_held(link.target)) }
}

pub spec fn Model.has_changed_by(self, was: Model, change: Int, slot: Slot) -> Bool {
  (every other: Slot {
    @holds_on(other) == was.holds_on(other) + if other == slot { change } else { 0 }
  })
    and (every from: Slot {
      every to: Slot { @links_between(from, to) == was.links_between(from, to) }
    })
    and every to: Slot { @links_to(to) == was.links_to(to) }
}

pub spec fn Model.has_link_changed_by(
  self,
  was: Model,
  change: Int,
  source: Slot,
  target: Slot,
) -> Bool {
  @holds == was.holds
    and (every from: Slot {
      every to: Slot {
        @links_between(from, to)
          == was.links_between(from, to) + if from == source and to == target { change } else { 0 }
      }
    })
    and every to: Slot {
      @links_to(to) == was.links_to(to) + if to == target { change } else { 0 }
    }
}
