// Takes a selection out of the graph, by trading the links into it for holds, and ends that again.

part of graph

// Finds the links into each of these objects from outside them. Returns none if cutting them would
// leave a count above the limit.
pub fn Graph.plan_cut<T: Owned>(self, arena: Arena<T>, slots: Set<Slot>) -> List<Selected<T>>? {
  var selection = List<Selected<T>>()
  selection.reserve(slots.size)
  for slot in slots {
    sources = @referrers.list(slot, except: slots)
    if sources.is_empty() and @is_saturated(slot) { return none }
    selection.push(Selected { slot, sources: arena.handles(sources) })
  }

  selection
}

pub fn Graph.cut<T: Owned>(edit self, arena: Arena<T>, selection: [Selected<T>]) {
  for object in selection {
    @trade_links_for_hold(arena.live_slots(object.sources), object.slot)
  }
}

// The hold comes first, so that the count never touches zero, unless a link has to make room for
// it.
fn Graph.trade_links_for_hold(edit self, sources: [Slot], target: Slot) {
  early = Int(@is_saturated(target))
  @drop_links(sources[..early], target)
  @hold(target)
  @drop_links(sources[early..], target)
}

fn Graph.drop_links(edit self, sources: [Slot], target: Slot) {
  for source in sources { _ = @drop_link(source, target) }
}

// Gives up the cut's holds, and returns how many objects that freed.
pub fn Graph.discard<T: Owned>(edit self, edit arena: Arena<T>, selection: [Selected<T>]) -> Size {
  var freed: Size = 0
  for object in selection { freed += @release(edit arena, object.slot) }
  freed
}
