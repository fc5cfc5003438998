// Runs the editing session at full size, and checks the sums of its answers.

import /bench/editor { Totals, run_session }

// These came from the first, plain version of the store.
const expected = Totals {
  examined: 30_849_464,
  freed: 2_371_060,
  suspects: 1_005_384,
  read: 189_858_060,
}

fn main() {
  totals = run_session(1_000_000, 0, (part, editor) => {
    Console.print("{part}: {editor.store.size()} objects")
  })

  if totals != expected { panic("expected {expected}, and got {totals}") }
}
