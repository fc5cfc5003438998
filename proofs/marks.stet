// What the claims in marks.stet mean.

part of marks

// What the bits mean. Other modules' proofs use this, and never look at the bits.
pub spec data Meaning { is_suspect: Bool, is_reached: Bool, is_alive: Bool, balance: Int }

pub spec fn Mark.meaning(self) -> Meaning {
  opaque

  claim 0 <= result.balance < 32

  Meaning {
    is_suspect: @bits & suspect_bit != 0,
    is_reached: @bits & reached_bit != 0,
    is_alive: @bits & alive_bit != 0,
    balance: @bits / balance_unit,
  }
}

pub spec fn blank() -> Meaning {
  Meaning { is_suspect: false, is_reached: false, is_alive: false, balance: 0 }
}

// The mark of any slot, even one that hasn't been used yet.
pub spec fn mark_of(marks: [Mark], slot: Slot) -> Meaning {
  if slot < marks.size { marks[slot].meaning() } else { blank() }
}

pub spec fn only_suspects_differ(marks: [Mark], earlier: [Mark]) -> Bool {
  marks.size == earlier.size and every slot: Slot {
    mark_of(marks, slot)
      == Meaning { ..mark_of(earlier, slot), is_suspect: mark_of(marks, slot).is_suspect }
  }
}
