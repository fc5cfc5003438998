// What every script needs. Only the files that are directly in test/ are run.

pub const million = 1_000_000

pub fn check(holds: Bool, what: Str) {
  if not holds { panic("expected that {what}") }
}
