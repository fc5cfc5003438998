// Lemmas about paths and counts, which hold for any Model.

part of model

pub spec fn Model.is_closed(self, is_inside: fn(Slot) -> Bool) -> Bool {
  every source: Slot {
    every target: Slot {
      if is_inside(source) and @links_between(source, target) > 0 { is_inside(target) }
    }
  }
}

pub proof fn paths_extend(model: Model) {
  claim every slot: Slot { model.leads(slot, slot) }
  claim every start: Slot { model.is_closed(slot => model.leads(start, slot)) }

  prove every slot: Slot { model.leads(slot, slot) } by { path_leads(model, [slot], slot, slot) }
  prove every start: Slot { model.is_closed(slot => model.leads(start, slot)) } by {
    prove every source: Slot {
      every target: Slot {
        if model.leads(start, source) and model.links_between(source, target) > 0 {
          model.leads(start, target)
        }
      }
    } by {
      path_extends(model, start, source, target)
    }
  }
}

proof fn path_leads(model: Model, slots: [Slot], start: Slot, end: Slot) {
  require model.is_path(slots, start, end)
  claim model.leads(start, end)
}

proof fn path_extends(model: Model, start: Slot, source: Slot, target: Slot) {
  require model.leads(start, source), model.links_between(source, target) > 0
  claim model.leads(start, target)

  prove every path: Path {
    if model.is_path(path.slots, start, source) { model.leads(start, target) }
  } by {
    path_leads(model, path.slots + [target], start, target)
  }
}

// If no link leaves a set of objects, then no path does.
pub proof fn paths_stay_inside(model: Model, is_inside: fn(Slot) -> Bool) {
  require model.is_closed(is_inside)
  claim every start: Slot {
    every end: Slot {
      if is_inside(start) and model.leads(start, end) { is_inside(end) }
    }
  }

  prove every start: Slot {
    every end: Slot {
      if is_inside(start) and model.leads(start, end) { is_inside(end) }
    }
  } by {
    prove every path: Path {
      if model.is_path(path.slots, start, end) { is_inside(end) }
    } by {
      prove every at in 0..path.slots.size { is_inside(path.slots[at]) }
    }
  }
}

pub proof fn reachable_is_closed(model: Model) {
  claim every slot: Slot {
    if model.is_held(slot) { model.is_reachable(slot) }
  }

  claim model.is_closed(slot => model.is_reachable(slot))

  paths_extend(model)
}

pub proof fn reachable_is_inside(model: Model, is_inside: fn(Slot) -> Bool) {
  require model.is_closed(is_inside),
    every slot: Slot {
      if model.is_held(slot) { is_inside(slot) }
    }

  claim every slot: Slot {
    if model.is_reachable(slot) { is_inside(slot) }
  }

  paths_stay_inside(model, is_inside)
}

// The number of links to the target that come from any of these objects.
pub spec fn Model.links_from(self, sources: [Slot], target: Slot) -> Int {
  opaque

  claim 0 <= result <= @links_to(target)
  claim if sources.is_empty() { result == 0 }

  @links.count(link => link.target == target and sources.count_of(link.source) > 0)
}

pub proof fn one_more_source(model: Model, more: [Slot], fewer: [Slot], source: Slot) {
  require fewer.count_of(source) == 0
  require every slot: Slot {
    (more.count_of(slot) > 0) == (slot == source or fewer.count_of(slot) > 0)
  }

  claim every target: Slot {
    model.links_from(more, target)
      == model.links_from(fewer, target) + model.links_between(source, target)
  }
}

pub proof fn same_sources(model: Model, a: [Slot], b: [Slot]) {
  require every slot: Slot { (a.count_of(slot) > 0) == (b.count_of(slot) > 0) }
  claim every target: Slot { model.links_from(a, target) == model.links_from(b, target) }
}

// Some links are left over exactly when one comes from outside the sources.
pub proof fn links_left_over(model: Model, sources: [Slot], target: Slot) {
  claim (model.links_from(sources, target) < model.links_to(target)) == any source: Slot {
    sources.count_of(source) == 0 and model.links_between(source, target) > 0
  }
}

pub proof fn examined_is_closed(model: Model, suspects: [Slot]) {
  claim every slot: Slot {
    if suspects.count_of(slot) > 0 { model.is_examined(suspects, slot) }
  }

  claim model.among_unheld().is_closed(slot => model.is_examined(suspects, slot))

  paths_extend(model.among_unheld())
}

pub proof fn examined_is_inside(model: Model, suspects: [Slot], is_inside: fn(Slot) -> Bool) {
  require model.among_unheld().is_closed(is_inside)
  require every slot: Slot {
    if suspects.count_of(slot) > 0 { is_inside(slot) }
  }

  claim every slot: Slot {
    if model.is_examined(suspects, slot) { is_inside(slot) }
  }

  paths_stay_inside(model.among_unheld(), is_inside)
}

pub proof fn fewer_is_shorter(fewer: [Slot], more: [Slot]) {
  require every slot: Slot { fewer.count_of(slot) <= more.count_of(slot) }
  claim fewer.size <= more.size
  decreases fewer.size

  if fewer.last() is some(last) {
    fewer_is_shorter(fewer[..fewer.size - 1], more.without(more.find(last) else 0))
  }
}

pub proof fn size_is_number_of(slots: [Slot], is_listed: fn(Slot) -> Bool) {
  require every slot: Slot { slots.count_of(slot) == Int(is_listed(slot)) }
  claim slots.size == every_slot().count(is_listed)

  fewer_is_shorter(slots, every_slot().filter(is_listed))
  fewer_is_shorter(every_slot().filter(is_listed), slots)
}

pub proof fn as_many_is_all(part: [Slot], whole: [Slot]) {
  require part.size >= whole.size, every slot: Slot { part.count_of(slot) <= whole.count_of(slot) }
  claim every slot: Slot { part.count_of(slot) == whole.count_of(slot) }

  prove every slot: Slot { part.count_of(slot) == whole.count_of(slot) } by {
    fewer_is_shorter(part + [slot], whole)
  }
}

// Taking away only the links of unreferenced objects leaves each reachable one with a reference.
pub proof fn the_rest_has_all_reachable(model: Model, earlier: Model) {
  require model.is_rest_of(earlier)
  claim every slot: Slot {
    if earlier.is_reachable(slot) { model.references(slot) > 0 }
  }

  reachable_is_inside(earlier, slot => model.references(slot) > 0)
}

// An object with no references is in no cycle, so none needs its links.
pub proof fn cycles_stay(model: Model, earlier: Model, dead: Slot) {
  require model.keeps_cycles(earlier), model.references(dead) == 0
  claim model.without_links_from(dead).keeps_cycles(earlier)
}

// Going from `fewer` to `more` only adds links, which breaks no cycle.
pub proof fn cycles_still_stay(model: Model, more: Model, fewer: Model, earlier: Model) {
  require model.keeps_cycles(more), fewer.keeps_cycles(earlier)
  require every source: Slot {
    every target: Slot {
      more.links_between(source, target) >= fewer.links_between(source, target)
    }
  }

  claim model.keeps_cycles(earlier)
}
