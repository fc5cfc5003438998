// Reads how much memory the script is using, and how a trim changes that.

import runtime
import tasks
import unix { Process }
import ./checks { check }
import ./drawing { Drawing }

pub const megabyte = 1_000_000

// This leaves out the freed memory that the runtime keeps for the program to use again, but for up
// to 4 MB of what was freed in the last second or two. So it may be too high, and is never too low.
pub fn memory_in_use() -> Int {
  _ = tasks.sleep(30ms)  // The figure is sampled every 10 ms.
  runtime.read(:memory) else panic("there's no figure to read")
}

// This leaves out all of the freed memory.
pub fn settled_memory() -> Int {
  _ = tasks.sleep(3s)
  memory_in_use()
}

// Is over the limit just when `settled_memory` is, but only waits where that could matter.
pub fn memory_to_compare(limit: Int) -> Int {
  figure = memory_in_use()
  if figure <= limit { figure } else { settled_memory() }
}

pub fn peak_memory() -> Int {
  :ok(_, _, peak) = Process.resource_usage() else panic("there's no peak to read")
  peak
}

// Trims a drawing, and checks that no more than `most_megabytes` is in use beyond the earlier
// reading `before`. That limit includes 2 MB for noise.
pub fn trim_within(edit drawing: Drawing, job: Str, before: Int, most_megabytes: Int) {
  drawing.store.trim()
  growth = memory_to_compare(before + most_megabytes * megabyte) - before
  Console.print("{job}: {before / megabyte} MB before, and {growth / 1000} kB more after the trim")
  check(growth <= most_megabytes * megabyte, "it's at most {most_megabytes} MB larger")
  check_is_open(drawing)
}

// Call this after a reading, so that the drawing can't have been dropped before it.
pub fn check_is_open(drawing: Drawing) {
  check(drawing.store.has(drawing.page), "the drawing is still open")
}
