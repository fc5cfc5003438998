type SmallSlot = u32 where it < 6

test "a table's runs spell out the slots that it counts" (slots: List<SmallSlot>, room: u8) {
  var table = Map<Slot, u32>()
  for slot in slots { table.get_or_insert(slot, 0) += 1 }
  runs = runs_of(table)
  expect spell_out(runs).sorted() == slots.map(slot => Slot(slot)).sorted()
  expect fit_in(runs, room) == (slots.size <= room)
}
