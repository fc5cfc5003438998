// The buffer of suspects.

import ./arena { Slot }
import ./marks { Mark }

// An object's mark says whether it's a suspect. Nothing says where it is in the list, so a suspect
// that's freed leaves its entry behind, and a slot that's reused may be there twice. Those entries
// are swept out before they outnumber the suspects, so that they don't add to a collection's cost.
pub type Suspects { pub readonly entries: List<Slot>, pub readonly size: Size }

pub fn Suspects.new() -> Suspects { Suspects { entries: [], size: 0 } }

pub fn Suspects.add(edit self, edit marks: [Mark], slot: Slot) {
  if marks[slot].is_suspect() { return }
  marks[slot].suspect()
  @entries.push(slot)
  @size += 1
}

pub fn Suspects.remove(edit self, edit marks: [Mark], slot: Slot) {
  if not marks[slot].acquit() { return }
  @size -= 1
  if @entries.size > 2 * @size { @sweep(edit marks) }
}

fn Suspects.sweep(edit self, edit marks: [Mark]) {
  @entries.retain(slot => marks[slot].acquit())
  for slot in @entries { marks[slot].suspect() }
}

// Empties the buffer, and calls `visit` once with each suspect, which is then no longer one.
pub fn Suspects.drain(edit self, edit marks: [Mark], visit: fn(Slot, edit Mark)) {
  for slot in @entries {
    if marks[slot].acquit() { visit(slot, edit marks[slot]) }
  }

  @entries.clear()
  @size = 0
}
