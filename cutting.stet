// Takes a selection out of the graph, by trading the links into it for holds, and ends that again.

part of graph

// What a restore did. `restored` includes any links from objects that it then freed.
pub data Restoration { restored: Size, freed: Size }

// Finds the links into each of these objects from outside them. Returns none if cutting them would
// leave a count above the limit.
pub fn Graph.plan_cut<T: Owned>(self, arena: Arena<T>, slots: Set<Slot>) -> List<Selected<T>>? {
  var selection = List<Selected<T>>()
  selection.reserve(slots.size)
  for slot in slots {
    sources = @referrers.list(slot, except: slots)
    if sources.is_empty() and @is_saturated(slot) { return none }
    selection.push(Selected { slot, sources: arena.handles(sources) })
  }

  selection
}

pub fn Graph.cut<T: Owned>(edit self, arena: Arena<T>, selection: [Selected<T>]) {
  for object in selection {
    @trade_links_for_hold(arena.live_slots(object.sources), object.slot)
  }
}

// The hold comes first, so that the count never touches zero, unless a link has to make room for
// it.
fn Graph.trade_links_for_hold(edit self, sources: [Slot], target: Slot) {
  early = Int(@is_saturated(target))
  @drop_links(sources[..early], target)
  @hold(target)
  @drop_links(sources[early..], target)
}

fn Graph.drop_links(edit self, sources: [Slot], target: Slot) {
  for source in sources { _ = @drop_link(source, target) }
}

pub fn Graph.restore<T: Owned>(
  edit self,
  edit arena: Arena<T>,
  selection: [Selected<T>],
) -> Restoration {
  restored = count_restorable(arena, selection)
  var freed: Size = 0
  for object in selection {
    sources = arena.live_slots(object.sources)
    if sources.is_empty() {
      freed += @release(edit arena, object.slot)
    } else {
      @trade_hold_for_links(sources, object.slot)
    }
  }

  Restoration { restored, freed }
}

// This only overflows if one cut has 2^56 links.
pub fn count_restorable<T: Owned>(arena: Arena<T>, selection: [Selected<T>]) -> Size {
  selection.sum(object => arena.count_live(object.sources))
}

// The hold goes last, so that the count never touches zero, unless a link needs its room.
fn Graph.trade_hold_for_links(edit self, sources: [Slot], target: Slot) {
  early = min(sources.size, u32.max_value() - @count(target))
  @add_links(sources[..early], target)
  @drop_hold(target)
  @add_links(sources[early..], target)
}

fn Graph.add_links(edit self, sources: [Slot], target: Slot) {
  for source in sources { @link(source, target) }
}

// Gives up the cut's holds, and returns how many objects that freed.
pub fn Graph.discard<T: Owned>(edit self, edit arena: Arena<T>, selection: [Selected<T>]) -> Size {
  var freed: Size = 0
  for object in selection { freed += @release(edit arena, object.slot) }
  freed
}
