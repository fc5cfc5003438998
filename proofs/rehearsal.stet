// What the claims in rehearsal.stet mean.

part of graph

spec fn Rehearsal.is_within(self, slot_count: Int) -> Bool {
  every slot: Slot {
    if @doomed.has(slot) { slot < slot_count }
  }
}
