// What the collector knows about an object. It's one byte, so that a million stay in the cache.

part proofs/marks

import ./arena { Slot }

// trial.stet borrows this during a collection, once there are no suspects.
const suspect_bit: u8 = 1
const reached_bit: u8 = 2
const alive_bit: u8 = 4

// The other five bits are the survey's balance, which wraps by design. See survey.stet.
const balance_unit: u8 = 8

// Between collections, a held object is reached and alive, and its balance means nothing. Any other
// object is neither, and has a balance of 0.
pub type Mark { bits: u8 }

pub fn Mark.new() -> Mark {
  claim result.meaning() == blank()

  Mark { bits: 0 }
}

pub fn Mark.is_suspect(self) -> Bool {
  claim result == @meaning().is_suspect

  @bits & suspect_bit != 0
}

pub fn Mark.suspect(edit self) {
  claim @meaning() == Meaning { ..(old self).meaning(), is_suspect: true }

  @bits |= suspect_bit
}

// Returns whether it was a suspect.
pub fn Mark.acquit(edit self) -> ignorable Bool {
  claim result == (old self).meaning().is_suspect
  claim @meaning() == Meaning { ..(old self).meaning(), is_suspect: false }
  claim result or self == old self

  was_suspect = @is_suspect()
  @bits &= ~suspect_bit
  was_suspect
}

// The survey treats a held object as one that it has already dealt with, and so stops there.
pub fn Mark.hold(edit self) {
  claim @meaning() == Meaning { ..(old self).meaning(), is_reached: true, is_alive: true }

  @bits |= reached_bit | alive_bit
}

pub fn Mark.release(edit self) {
  claim @meaning() == Meaning { ..blank(), is_suspect: (old self).meaning().is_suspect }

  @bits &= suspect_bit
}

pub fn Mark.is_reached(self) -> Bool {
  claim result == @meaning().is_reached

  @bits & reached_bit != 0
}

pub fn Mark.reach(edit self) {
  claim @meaning() == Meaning { ..(old self).meaning(), is_reached: true }

  @bits |= reached_bit
}

pub fn Mark.is_alive(self) -> Bool {
  claim result == @meaning().is_alive

  @bits & alive_bit != 0
}

pub fn Mark.set_alive(edit self) {
  claim @meaning() == Meaning { ..(old self).meaning(), is_alive: true }

  @bits |= alive_bit
}

pub fn Mark.add_references(edit self, count: Size) {
  spec was = (old self).meaning()
  claim @meaning() == Meaning { ..was, balance: (was.balance + count).floor_mod(32) }

  @bits +%= u8.wrap(count) *% balance_unit
}

pub fn Mark.subtract_reference(edit self) {
  spec was = (old self).meaning()
  claim @meaning() == Meaning { ..was, balance: (was.balance - 1).floor_mod(32) }

  @bits -%= balance_unit
}

// If this is true, some references weren't subtracted. If it's false, a multiple of 32 may be left.
pub fn Mark.has_balance(self) -> Bool {
  claim result == (@meaning().balance != 0)

  @bits >= balance_unit
}
