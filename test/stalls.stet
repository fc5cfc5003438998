// Checks that no single step stalls as a large drawing is deleted a group at a time, and prints the
// slowest.

import cycles { Collection }
import ./support/checks { check, million }
import ./support/drawing { Drawing, Object }
import ./support/timing { keep_best_time }

const step_limit = 5ms

// The group and its three boxes each link to their owner and to the style.
fn insert_group(edit drawing: Drawing) -> Object {
  group = drawing.insert_styled_member(drawing.page)
  for _ in 0..3 { _ = drawing.insert_styled_member(group) }
  group
}

// Each step's time is its best of three runs, so that a busy machine can't fail the test.
fn delete_groups(group_count: Size, redraws: Bool) {
  var unlinks = List.filled(group_count, 1h), collections = copy unlinks, drawings = copy unlinks
  for _ in 0..3 {
    var drawing = Drawing.new()
    style = drawing.store.insert(0)
    drawing.styles = [style]
    for at, group in List.filled_by(group_count, _ => insert_group(edit drawing)) {
      keep_best_time(edit unlinks[at], () => {
        check(drawing.store.unlink(drawing.page, group) == 0, "the unlink frees nothing")
      })

      keep_best_time(edit collections[at], () => {
        collection = drawing.store.collect()
        check(collection == Collection { examined: 4, freed: 4 }, "just the group is collected")
      })

      keep_best_time(edit drawings[at], () => if redraws { _ = insert_group(edit drawing) })
    }

    left = if redraws { 4 * group_count } else { 0 }
    check(drawing.store.size() == left + 2, "the page, the style and any new groups are left")
    check(drawing.store.referrers(style).size == left, "each of those links to the style")
  }

  check_steps("unlink among {group_count} groups", unlinks)
  check_steps("collection", collections)
  if redraws { check_steps("new group", drawings) }
}

fn check_steps(kind: Str, times: [Duration]) {
  slowest = times.max() else panic("there were no steps")
  Console.print("The slowest {kind} takes {slowest}")
  check(slowest <= step_limit, "no {kind} takes over {step_limit}")
}

fn main() {
  for group_count in [million / 4, million] {
    for redraws in [false, true] { delete_groups(group_count, redraws) }
  }
}
