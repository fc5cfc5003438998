type SmallSlot = u32 where it < 6

test "suspects behave like a set, and stale entries never outnumber them" (
  steps: List<(Bool, SmallSlot)>,
) {
  var suspects = Suspects.new(), marks = List.filled(6, Mark.new()), model = Set<Slot>()
  for (adds, slot) in steps {
    if adds {
      suspects.add(edit marks, slot)
      model.add(slot)
    } else {
      suspects.remove(edit marks, slot)
      model.swap_remove(slot)
    }

    expect suspects.size == model.size and suspects.entries.size <= 2 * model.size
  }

  var drained = List<Slot>()
  suspects.drain(edit marks, edit drained)
  expect drained.sorted() == model.keys().sorted()
  expect suspects.size == 0 and not marks.any(mark => mark.is_suspect())
}
