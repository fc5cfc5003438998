// Checks that deleting and undoing stay cheap at full size, and prints how long each job takes.

import cycles { Restoration }
import ./support/checks { check, million }
import ./support/drawing { Drawing }
import ./support/timing { compare_small_and_large, timed }

// The page has one style and the boxes under it. Each box links to the page and to the style.
fn draw_styled_boxes(count: Size) -> Drawing {
  var drawing = Drawing.new()
  drawing.add_styles(1)
  drawing.boxes = List.filled_by(count, _ => drawing.insert_styled_member(drawing.page))
  drawing
}

fn cut_boxes_and_their_style() {
  start = Clock.monotonic()
  var Drawing { store, page, styles, boxes, .. } = draw_styled_boxes(million)
  style = styles[0]
  timed("Find a box's referrers, cut it, restore it and collect", 100_000, () => {
    for at in 0..million by 10 {
      check(store.referrers(boxes[at]) == [page], "only the page points at a box")
      cut = store.cut([boxes[at]])
      check(store.restore(cut) == Restoration { restored: 1, freed: 0 }, "its link is restored")
      check(store.collect().freed == 0, "there's no garbage")
    }
  })

  timed("Cut and restore the style of {million} boxes", million, () => {
    cut = store.cut([style])
    check(store.count(style) == 1, "only the cut has the style")
    check(store.restore(cut).restored == million + 1, "all of its links are restored")
  })

  check(Clock.monotonic() - start < 10s, "all of that takes less than 10s")
  store.record_freed(true)
  timed("Cut and discard all {million} boxes, and take the record", million, () => {
    check(store.discard(store.cut(boxes)) == million, "every box is freed")
    check(store.take_freed().size == million, "every box is recorded")
  })

  check(store.referrers(style) == [page], "the boxes no longer point at the style")
}

// This has much that a small cut mustn't pay for: open cuts, links to the style that are gone,
// links from the style to itself, and a record that was once long.
fn draw_clutter(box_count: Size) -> Drawing {
  var drawing = draw_styled_boxes(box_count)
  edit store = drawing.store
  style = drawing.styles[0]
  store.record_freed(true)
  for box in drawing.boxes {
    _ = store.cut([box])
    store.unlink(box, style)
    store.unlink(box, drawing.page)
    store.link(style, style)
    store.release(store.insert(0))
  }

  _ = store.take_freed()
  drawing
}

fn make_small_cuts(edit drawing: Drawing) {
  edit store = drawing.store
  check(store.referrers(drawing.page).is_empty(), "nothing points at the page")
  check(store.restore(store.cut(drawing.styles)).restored == 1, "the page's link is restored")
  box = store.insert_under(drawing.page, 0)
  store.discard(store.cut([box]))
  check(store.take_freed() == [box], "the box is recorded")
}

fn main() {
  cut_boxes_and_their_style()
  compare_small_and_large("Small cuts", draw_clutter, make_small_cuts)
}
