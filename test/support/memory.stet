// Reads how much memory the script is using.

import runtime
import tasks
import unix { Process }

pub const megabyte = 1_000_000

// This leaves out the freed memory that the runtime keeps for the program to use again, but for up
// to 4 MB of what was freed in the last second or two. So it may be too high, and is never too low.
pub fn memory_in_use() -> Int {
  _ = tasks.sleep(30ms)  // The figure is sampled every 10 ms.
  runtime.read(:memory) else panic("there's no figure to read")
}

// This leaves out all of the freed memory.
pub fn settled_memory() -> Int {
  _ = tasks.sleep(3s)
  memory_in_use()
}

// Is over the limit just when `settled_memory` is, but only waits where that could matter.
pub fn memory_to_compare(limit: Int) -> Int {
  figure = memory_in_use()
  if figure <= limit { figure } else { settled_memory() }
}

pub fn peak_memory() -> Int {
  :ok(_, _, peak) = Process.resource_usage() else panic("there's no peak to read")
  peak
}
