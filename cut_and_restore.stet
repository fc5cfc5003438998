// Takes a selection out of the graph, by trading the links into it for holds, and ends that again.

part of graph

// What a restore did. `restored` includes any links from objects that it then freed.
pub data Restoration { restored: Size, freed: Size }

// Returns the links that it took. If that would leave a count above the limit, it returns none and
// changes nothing.
pub fn Graph.cut<T: Owned>(edit self, arena: Arena<T>, slots: Set<Slot>) -> List<Selected<T>>? {
  proved require @is_sound() and @matches(arena) and are_in_use(@model, slots)
  claim never panics except [count_link]
  claim (result is not none) == (old @model).has_room_to_cut(slots)
  claim if result is some(selection) {
    @has_cut(old self, slots, selection) and is_plan(selection, old @model, arena, slots)
  } else {
    identical(self, old self)
  }

  claim @is_sound() and @matches(arena)

  selection = try @plan_cut(arena, slots)
  for at, object in selection {
    invariant @is_sound() and @matches(arena) and @has_cut(old self, slots, selection[..at])

    proof one_more_selected(selection, at)
    sources = arena.live_slots(object.sources)
    proof links_in_are_listed(old @model, slots, sources, object.slot)
    @trade_links_for_hold(sources, object.slot)
  }

  selection
}

fn Graph.plan_cut<T: Owned>(self, arena: Arena<T>, slots: Set<Slot>) -> List<Selected<T>>? {
  proved require @is_sound() and @matches(arena) and are_in_use(@model, slots)
  claim never panics except [count_link]
  claim (result is not none) == @model.has_room_to_cut(slots)
  claim if result is some(selection) { is_plan(selection, @model, arena, slots) }

  var selection = List<Selected<T>>()
  selection.reserve(slots.size)
  for slot in slots {
    invariant every target: Slot {
      is_done = slots.has(target) and not _rest.has(target)
      times_selected(selection, target) == Int(is_done)
        and if is_done {
          @model.has_room_for_cut_hold(slots, target)
            and has_links_in(selection, @model, arena, slots, target)
        }
    }

    sources = @referrers.list(slot, except: slots)
    proof links_in_are_listed(@model, slots, sources, slot)
    if sources.is_empty() and @is_saturated(slot) { return none }
    spec before = selection
    selection.push(Selected { slot, sources: arena.handles(sources) })
    prove selection[..before.size] == before and selection[..before.size + 1] == selection
    proof one_more_selected(selection, before.size)
  }

  selection
}

// The hold comes first, so that the count never touches zero, unless it needs a link's room.
fn Graph.trade_links_for_hold(edit self, sources: [Slot], target: Slot) {
  proved require @is_sound()
    and @model.references(target) > 0
    and has_links(@model, sources, target)
  proved require sources.size > 0 or @model.references(target) < 0xffff_ffff
  claim never panics
  claim @has_traded(old self, 1, -1, sources, target)

  early = Int(@is_saturated(target))
  prove sources[..early] + sources[early..] == sources
  @drop_links(sources[..early], target)
  @hold(target)
  @drop_links(sources[early..], target)
}

fn Graph.drop_links(edit self, sources: [Slot], target: Slot) {
  proved require @is_sound() and has_links(@model, sources, target)
  proved require @model.is_held(target) or sources.size < @model.references(target)
  claim never panics
  claim @has_traded(old self, 0, -1, sources, target)

  for at, source in sources {
    invariant @has_traded(old self, 0, -1, sources[..at], target)

    prove sources[..at + 1].count_of(source) <= sources.count_of(source)
    prove @model.links_between(source, target) > 0
    _ = @drop_link(source, target)
    prove every slot: Slot { @pending.count_of(slot) == 0 }
  }
}

// The order of the selection makes no difference to the outcome, only to how high the counts go on
// the way. See rehearsal.stet.
pub fn Graph.restore<T: Owned>(
  edit self,
  edit arena: Arena<T>,
  selection: [Selected<T>],
) -> Restoration {
  proved require @is_sound() and @matches(arena) and has_holds_for(@model, selection)
  claim never panics except [count_link, count_restorable, out_of_room]
  claim @has_let_go(old self, selection) and @matches(arena)
  claim has_put_back(@model, old @model, old arena, selection)
  claim arena.only_freed(old arena) and result.freed == old arena.size - arena.size
  claim result.restored == number_restorable(old arena, selection)

  restored = count_restorable(arena, selection)
  var freed: Size = 0
  for at, object in selection {
    invariant @has_let_go(old self, selection[..at]) and @matches(arena)
    invariant has_put_back(@model, old @model, old arena, selection[..at])
    invariant arena.only_freed(old arena) and freed == old arena.size - arena.size

    proof one_more_selected(selection, at)
    proof just_one_selected(object)
    spec was_model = @model
    freed += @restore_one(edit arena, object)
    proof cycles_still_stay(@model, was_model, was_model, old @model)
  }

  Restoration { restored, freed }
}

// Returns how many objects that freed.
fn Graph.restore_one<T: Owned>(edit self, edit arena: Arena<T>, object: Selected<T>) -> Size {
  proved require @is_sound() and @matches(arena) and @model.is_held(object.slot)
  claim never panics except [count_link, out_of_room]
  claim @has_let_go(old self, [object]) and @matches(arena)
  claim has_put_back(@model, old @model, old arena, [object])
  claim arena.only_freed(old arena) and result == old arena.size - arena.size

  proof just_one_selected(object)
  sources = arena.live_slots(object.sources)
  if sources.is_empty() {
    freed = @release(edit arena, object.slot)
    proof cycles_still_stay(@model, (old @model).without_hold(object.slot), old @model, old @model)
    return freed
  }

  @trade_hold_for_links(sources, object.slot)
  proof cycles_still_stay(@model, @model, old @model, old @model)
  0
}

// This only overflows if one cut has 2^56 links.
pub fn count_restorable<T: Owned>(arena: Arena<T>, selection: [Selected<T>]) -> Size {
  claim result == number_restorable(arena, selection)

  var total: Size = 0
  for object in selection { total += arena.count_live(object.sources) }
  total
}

// The hold goes last, so that the count never touches zero, unless a link needs its room.
fn Graph.trade_hold_for_links(edit self, sources: [Slot], target: Slot) {
  proved require @is_sound() and @model.is_held(target)
  proved require sources.size > 0 and can_link(@model, sources)
  claim never panics except [Suspects.remove, keep_suspects, mark_suspects, out_of_room]
  claim @has_traded(old self, -1, 1, sources, target)

  room = u32.max_value() - @count(target)
  if sources.size > room + 1 { out_of_room() }
  early = min(sources.size, room)
  @add_links(sources[..early], target)
  @drop_hold(target)
  @add_links(sources[early..], target)
}

// It's a function so that the claims that a call never panics can leave out just this.
pub fn out_of_room() -> never { panic("a restore has less room than was planned") }

fn Graph.add_links(edit self, sources: [Slot], target: Slot) {
  proved require @is_sound() and can_link(@model, sources)
  proved require 0 < @model.references(target) <= 0xffff_ffff - sources.size
  claim never panics
  claim @has_traded(old self, 0, 1, sources, target)

  for at, source in sources {
    invariant @has_traded(old self, 0, 1, sources[..at], target)

    prove sources[..at + 1] == sources[..at] + [source] and sources.count_of(source) > 0
    @link(source, target)
  }
}

// Gives up the cut's holds, and returns how many objects that freed.
pub fn Graph.discard<T: Owned>(edit self, edit arena: Arena<T>, selection: [Selected<T>]) -> Size {
  proved require @is_sound() and @matches(arena) and has_holds_for(@model, selection)
  claim never panics except [count_link]
  claim @has_let_go(old self, selection) and @matches(arena)
  claim has_put_back(@model, old @model, old arena, []) and @has_noted_suspects(old self)
  claim arena.only_freed(old arena) and result == old arena.size - arena.size

  var freed: Size = 0
  for at, object in selection {
    invariant @has_let_go(old self, selection[..at]) and @matches(arena)
    invariant has_put_back(@model, old @model, old arena, [])
    invariant @has_noted_suspects(old self) and @model.has_no_more_references(old @model)
    invariant arena.only_freed(old arena) and freed == old arena.size - arena.size

    proof one_more_selected(selection, at)
    spec was_model = @model
    freed += @release(edit arena, object.slot)
    proof cycles_still_stay(@model, was_model.without_hold(object.slot), was_model, old @model)
  }

  freed
}
