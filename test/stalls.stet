// Checks that no single step stalls as a large drawing is deleted a group at a time, and prints the
// slowest.

import cycles { Collection, Handle, Store }
import ./support/checks { check, million }
import ./support/timing { keep_best_time }

const step_limit = 5ms

type Drawing { store: Store<Int>, page: Handle<Int>, style: Handle<Int> }

// The group and its three boxes each link to their owner and to the style.
fn Drawing.insert_group(edit self) -> Handle<Int> {
  group = @insert_member(@page)
  for _ in 0..3 { _ = @insert_member(group) }
  group
}

fn Drawing.insert_member(edit self, owner: Handle<Int>) -> Handle<Int> {
  member = @store.insert_under(owner, 0)
  @store.link(member, owner)
  @store.link(member, @style)
  member
}

// Each step's time is its best of three runs, so that a busy machine can't fail the test.
fn delete_groups(group_count: Size, redraws: Bool) {
  var unlinks = List.filled(group_count, 1h), collections = copy unlinks, drawings = copy unlinks
  for _ in 0..3 {
    var store = Store<Int>.new(1)
    var drawing = Drawing { page: store.insert(0), style: store.insert(0), store }
    for at, group in List.filled_by(group_count, _ => drawing.insert_group()) {
      keep_best_time(edit unlinks[at], () => {
        check(drawing.store.unlink(drawing.page, group) == 0, "the unlink frees nothing")
      })

      keep_best_time(edit collections[at], () => {
        collection = drawing.store.collect()
        check(collection == Collection { examined: 4, freed: 4 }, "just the group is collected")
      })

      keep_best_time(edit drawings[at], () => if redraws { _ = drawing.insert_group() })
    }

    left = if redraws { 4 * group_count } else { 0 }
    check(drawing.store.size() == left + 2, "the page, the style and any new groups are left")
    check(drawing.store.referrers(drawing.style).size == left, "each of those links to the style")
  }

  check_steps("unlink among {group_count} groups", unlinks)
  check_steps("collection", collections)
  if redraws { check_steps("new group", drawings) }
}

fn check_steps(kind: Str, times: [Duration]) {
  slowest = times.max() else panic("there were no steps")
  Console.print("The slowest {kind} takes {slowest}")
  check(slowest <= step_limit, "no {kind} takes over {step_limit}")
}

fn main() {
  for group_count in [million / 4, million] {
    for redraws in [false, true] { delete_groups(group_count, redraws) }
  }
}
