// What the claims in suspects.stet mean.

part of suspects

// Whether the members are the objects that are marked as suspects, and each has an entry.
pub spec fn Suspects.agrees_with(self, marks: [Mark]) -> Bool {
  @size <= @entries.size <= 2 * @size and are_below(@entries, marks.size) and every slot: Slot {
    @members.count_of(slot) == Int(mark_of(marks, slot).is_suspect)
      and @members.count_of(slot) <= @entries.count_of(slot)
  }
}

pub spec fn is_change_of_one(marks: [Mark], earlier: [Mark], slot: Slot, is_suspect: Bool) -> Bool {
  marks.size == earlier.size and every other: Slot {
    was = mark_of(earlier, other)
    mark_of(marks, other) == if other == slot { Meaning { ..was, is_suspect } } else { was }
  }
}

// Whether the suspects among these slots are no longer marked, and `acquitted` has each once.
pub spec fn has_acquitted(
  marks: [Mark],
  earlier: [Mark],
  slots: [Slot],
  acquitted: [Slot],
) -> Bool {
  every slot: Slot {
    was_suspect = mark_of(earlier, slot).is_suspect
    is_listed = slots.count_of(slot) > 0
    acquitted.count_of(slot) == Int(was_suspect and is_listed)
      and mark_of(marks, slot).is_suspect == (was_suspect and not is_listed)
  }
}

pub spec fn has_drained(
  marks: [Mark],
  earlier: [Mark],
  reached: [Slot],
  was_reached: [Slot],
  slots: [Slot],
) -> Bool {
  marks.size == earlier.size and every slot: Slot {
    was = mark_of(earlier, slot)
    is_drained = was.is_suspect and slots.count_of(slot) > 0
    mark_of(marks, slot)
        == (if is_drained { Meaning { ..was, is_suspect: false, is_reached: true } } else { was })
      and reached.count_of(slot)
        == was_reached.count_of(slot) + Int(is_drained and not was.is_reached)
  }
}
