// What the collector knows about an object. It's one byte, so that a million stay in the cache.

const suspect_bit: u8 = 1

pub type Mark { bits: u8 }

pub fn Mark.new() -> Mark { Mark { bits: 0 } }

pub fn Mark.is_suspect(self) -> Bool { @bits & suspect_bit != 0 }

pub fn Mark.suspect(edit self) { @bits |= suspect_bit }

// Returns whether it was a suspect.
pub fn Mark.acquit(edit self) -> ignorable Bool {
  was_suspect = @is_suspect()
  @bits &= ~suspect_bit
  was_suspect
}
