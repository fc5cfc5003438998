// Checks that a trim adds little to a large drawing that has nothing to give back, and prints the
// figures.

import ./support/checks { check }
import ./support/drawing { Drawing }
import ./support/memory { memory_in_use, trim_within }
import ./support/timing { keep_best_time }

fn trim_a_large_page() {
  var best = 1h
  for _ in 0..3 {
    var drawing = Drawing.with_large_page()
    trim_within(edit drawing, "A page of 1,040,000", memory_in_use(), 7)
    keep_best_time(edit best, () => drawing.insert_boxes(drawing.page, 1))
    check(drawing.store.size() == 1_040_002, "the box is added")
  }

  check(best < 5ms, "the next insert takes under 5 ms")
}

fn trim_large_groups() {
  var drawing = Drawing.with_large_groups()
  trim_within(edit drawing, "Groups of 100", memory_in_use(), 8)
}

fn main() {
  trim_a_large_page()
  trim_large_groups()
}
