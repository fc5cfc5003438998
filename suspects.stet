// The buffer of suspects.

part proofs/suspects

import ./arena { Slot, are_below }
import ./capacities { trim_list }
import ./marks { Mark, Meaning, mark_of, only_suspects_differ }

// An object's mark says whether it's a suspect. Nothing says where it is in the list, so a suspect
// that's freed leaves its entry behind, and a slot that's reused may be there twice. Those entries
// are swept out before they outnumber the suspects, so that they don't add to a collection's cost.
pub type Suspects {
  entries: List<Slot>,
  pub readonly size: Size,
  pub readonly members: ProofOnly<List<Slot>>,
}
  claim @size == @members.size

pub fn Suspects.new() -> Suspects { Suspects { entries: [], size: 0, members: proof_only([]) } }

pub fn Suspects.add(edit self, edit marks: [Mark], slot: Slot) {
  claim if (old self).agrees_with(old marks) { @agrees_with(marks) }
  claim is_change_of_one(marks, old marks, slot, true)

  if marks[slot].is_suspect() { return }
  marks[slot].suspect()
  @entries.push(slot)
  @size += 1
  @members = proof_only(@members + [slot])
}

pub fn Suspects.remove(edit self, edit marks: [Mark], slot: Slot) {
  proved require @agrees_with(marks) and slot < marks.size
  claim never panics
  claim @agrees_with(marks)
  claim is_change_of_one(marks, old marks, slot, false)

  if not marks[slot].acquit() { return }
  @size -= 1
  @members = proof_only(@members.without(@members.find(slot) else 0))
  if @entries.size > 2 * @size {
    sweep(edit @entries, edit marks)
    prove is_permutation(@entries, @members)
  }
}

// Afterward, no entry is left for a slot that has been freed.
pub fn Suspects.trim(edit self, edit marks: [Mark]) {
  proved require @agrees_with(marks)
  claim never panics
  claim @members == old @members and marks.size == old marks.size
  claim every slot: Slot { mark_of(marks, slot) == mark_of(old marks, slot) }
  claim @agrees_with(marks)
    and every slot: Slot { @entries.count_of(slot) == @members.count_of(slot) }

  sweep(edit @entries, edit marks)
  prove is_permutation(@entries, @members)
  trim_list(edit @entries)
}

fn sweep(edit entries: List<Slot>, edit marks: [Mark]) {
  proved require are_below(entries, marks.size)
  claim never panics
  claim marks.size == old marks.size
  claim every slot: Slot {
    was = mark_of(old marks, slot)
    mark_of(marks, slot) == was
      and entries.count_of(slot) == Int(was.is_suspect and (old entries).count_of(slot) > 0)
  }

  keep_suspects(edit entries, edit marks)
  mark_suspects(entries, edit marks)
}

pub inline fn mark_suspects(slots: [Slot], edit marks: [Mark]) {
  claim only_suspects_differ(marks, old marks)
  claim every slot: Slot {
    mark_of(marks, slot).is_suspect
      == (mark_of(old marks, slot).is_suspect or slots.count_of(slot) > 0)
  }

  for at, next in slots {
    invariant every slot: Slot {
      mark_of(marks, slot).is_suspect
        == (mark_of(old marks, slot).is_suspect or slots[..at].count_of(slot) > 0)
    }

    marks[next].suspect()
  }
}

// Keeps each slot that's marked as a suspect, once, and takes that mark off.
pub inline fn keep_suspects(edit slots: List<Slot>, edit marks: [Mark]) {
  claim only_suspects_differ(marks, old marks)
  claim has_acquitted(marks, old marks, old slots, slots)

  var kept: Size = 0
  for at in 0..slots.size {
    invariant kept <= at and slots.size == old slots.size and slots[at..] == (old slots)[at..]
    invariant has_acquitted(marks, old marks, (old slots)[..at], slots[..kept])

    slot = slots[at]
    if not marks[slot].acquit() { continue }
    spec before = slots[..kept]
    slots[kept] = slot
    kept += 1
    prove slots[..kept] == before + [slot]
  }

  slots.truncate(kept)
}

// Empties the buffer, and marks each suspect as reached. Those that weren't already are added to
// `reached`.
pub fn Suspects.drain(edit self, edit marks: [Mark], edit reached: List<Slot>) {
  proved require @agrees_with(marks)
  claim @size == 0 and @agrees_with(marks)
  claim has_drained(marks, old marks, reached, old reached, old @members)

  for at, slot in @entries {
    invariant has_drained(marks, old marks, reached, old reached, @entries[..at])

    if not marks[slot].acquit() { continue }
    if not marks[slot].is_reached() { reached.push(slot) }
    marks[slot].reach()
  }

  @entries.clear()
  @size = 0
  @members = proof_only([])
}
