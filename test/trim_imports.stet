// Checks how much of a deleted import's memory a trim gives back, and prints the figures.

import cycles { Cut, Restoration }
import ./support/checks { check, million }
import ./support/drawing { Drawing, Object }
import ./support/memory {
  check_is_open, megabyte, memory_in_use, peak_memory, settled_memory, trim_within,
}
import ./support/timing { time_of }

fn draw_members(count: Size) -> Drawing {
  var drawing = Drawing.new()
  drawing.boxes = List.filled_by(count, _ => drawing.insert_member(drawing.page))
  drawing
}

// Adds a layer of a million objects in groups of four, and returns it.
fn import_groups(edit drawing: Drawing) -> Object {
  layer = drawing.insert_member(drawing.page)
  for _ in 0..million / 4 { _ = drawing.insert_connected_group(layer) }
  layer
}

fn delete_groups(edit drawing: Drawing, layer: Object) {
  check(drawing.store.discard(drawing.store.cut([layer])) == 1, "the discard frees the layer")
  check(drawing.store.collect().freed == million, "the collection frees the groups")
}

// Trims a drawing from which an import has been deleted. `before` is the memory that was in use
// before the import. Returns the percentage of the rest that's given back.
fn trim_and_measure(edit drawing: Drawing, job: Str, before: Int) -> Int {
  taken = memory_in_use() - before
  drawing.store.trim()
  kept = memory_in_use() - before
  Console.print("{job}: {taken / megabyte} MB before the trim, and {kept / megabyte} MB after")
  check_is_open(drawing)
  100 * (taken - kept) / taken
}

fn trim_three_quarters(edit drawing: Drawing, job: Str, before: Int) {
  percentage = trim_and_measure(edit drawing, job, before)
  check(percentage >= 75, "at least three quarters of the memory comes back")
}

// This has to run first, since the peak is the whole script's.
fn keep_ten_drawings_open() {
  var drawings = List<Drawing>(), slowest = 0s
  for _ in 0..10 {
    var drawing = draw_members(1)
    delete_groups(edit drawing, import_groups(edit drawing))
    slowest = max(slowest, time_of(() => drawing.store.trim()))
    drawings.push(drawing)
  }

  Console.print("Ten drawings peak at {peak_memory() / megabyte} MB, and a trim takes {slowest}")
  check(drawings.all(drawing => drawing.store.size() == 2), "two objects are left in each")
  check(slowest < 1s, "a trim takes under a second")
  check(peak_memory() < 300 * megabyte, "the memory peaks below 300 MB")
}

fn import_again_and_again() {
  var drawing = draw_members(1)
  before = memory_in_use()
  for _ in 0..3 {
    delete_groups(edit drawing, import_groups(edit drawing))
    trim_three_quarters(edit drawing, "Groups of four", before)
  }
}

// The note keeps the import's slots, but the box that's added after the first trim doesn't.
fn add_a_note_after_the_import() {
  var drawing = draw_members(1)
  before = memory_in_use()
  layer = import_groups(edit drawing)
  note = drawing.insert_member(drawing.page)
  delete_groups(edit drawing, layer)
  _ = trim_and_measure(edit drawing, "Groups of four, and then a note that stays", before)
  _ = drawing.insert_member(drawing.page)
  drawing.store.unlink(drawing.page, note)
  trim_three_quarters(edit drawing, "The same once the note is deleted", before)
}

// The page outlives the import, and so does its table of links.
fn unlink_boxes_from_the_page() {
  var drawing = draw_members(1)
  before = memory_in_use()
  for box in List.filled_by(million, _ => drawing.insert_member(drawing.page)) {
    drawing.store.unlink(drawing.page, box)
  }

  trim_three_quarters(edit drawing, "Boxes under the page", before)
}

// The import's objects have few links each, but the boxes that they point at get many.
fn import_links_to_old_boxes() {
  box_count = 100_000
  var drawing = draw_members(box_count)
  before = memory_in_use()
  layer = drawing.insert_member(drawing.page)
  for n in 0..million {
    connector = drawing.insert_box(layer)
    for end in 0..5 {
      drawing.store.link(connector, drawing.boxes[(5 * n + end) % box_count])
    }
  }

  check(drawing.store.unlink(drawing.page, layer) == million + 1, "the import is freed")
  trim_three_quarters(edit drawing, "Connectors to {box_count} older boxes", before)
}

// Each style has four times as many older referrers as the import adds, so its tally is still large
// once the import has gone.
fn import_links_to_popular_styles() {
  var drawing = draw_members(million)
  drawing.styles = List.filled_by(5, _ => drawing.insert_member(drawing.page))
  for at in 0..million { drawing.link_to_all_styles(drawing.boxes[at]) }
  drawing.store.trim()
  before = memory_in_use()
  layer = drawing.insert_member(drawing.page)
  for _ in 0..million / 4 { drawing.link_to_all_styles(drawing.insert_box(layer)) }
  drawing.store.unlink(drawing.page, layer)
  trim_three_quarters(edit drawing, "Boxes in five popular styles", before)
}

fn cut_boxes(boxes_per_cut: Size) {
  var drawing = draw_members(1)
  before = memory_in_use()
  drawing.store.record_freed(true)
  cut_and_discard_new_boxes(edit drawing, boxes_per_cut)
  trim_three_quarters(edit drawing, "Boxes in cuts of {boxes_per_cut}, with the record on", before)
  check(drawing.store.take_freed().size == million, "the record has every box")
}

// The lists of boxes and cuts are dropped as this returns, and so aren't measured.
fn cut_and_discard_new_boxes(edit drawing: Drawing, boxes_per_cut: Size) {
  boxes = List.filled_by(million, _ => drawing.insert_member(drawing.page))
  var cuts = List<Cut<Int>>()
  for selection in boxes.chunks(boxes_per_cut) { cuts.push(drawing.store.cut(selection)) }
  for cut in cuts { drawing.store.discard(cut) }
}

fn import_a_layer_beside(job: Str, take drawing: Drawing) {
  before = memory_in_use()
  layer = drawing.insert_plain_group(million)
  check(drawing.store.unlink(drawing.page, layer) == million + 1, "the import is freed")
  drawing.store.collect()
  trim_within(edit drawing, job, before, 27)
}

fn import_into_full_groups() {
  var drawing = Drawing.new()
  groups = List.filled_by(16_000, _ => drawing.insert_plain_group(64))
  members = groups.map(group => drawing.store.targets(group))
  drawing.store.trim()
  before = memory_in_use()
  for at, box in groups.map(group => drawing.insert_box(group)) {
    check(drawing.store.unlink(groups[at], box) == 1, "the box is freed")
  }

  drawing.store.collect()
  trim_within(edit drawing, "A box in each group of 64", before, 19)
  for at, group in groups {
    targets = drawing.store.targets(group)
    check(targets.size == 64 and Set.of(targets) == Set.of(members[at]), "a group has its boxes")
    drawing.insert_boxes(group, 1)
  }

  check(drawing.store.size() == 1_056_001, "the groups can grow again")
}

// Adds a group whose boxes each link to five styles. `first` is the number of such boxes so far.
fn insert_styled_boxes(edit drawing: Drawing, first: Int, count: Size) -> Object {
  group = drawing.insert_box(drawing.page)
  for n in first..first + count { drawing.link_to_next_styles(drawing.insert_box(group), n, 5) }
  group
}

fn free_an_import_while_its_styles_are_cut() {
  var drawing = Drawing.new()
  drawing.add_styles(5)
  before = memory_in_use()
  layer = insert_styled_boxes(edit drawing, 0, million)
  cut = drawing.store.cut(drawing.styles)
  check(drawing.store.unlink(drawing.page, layer) == million + 1, "the import is freed")
  trim_within(edit drawing, "Boxes whose styles are cut", before, 39)
  drawing.insert_boxes(drawing.page, million)
  restoration = drawing.store.restore(cut)
  check(restoration == Restoration { restored: 5, freed: 0 }, "just the page's links come back")
  for style in drawing.styles {
    check(drawing.store.referrers(style) == [drawing.page], "only the page points at a style")
  }
}

fn import_a_few_styled_boxes(style_count: Size) {
  var drawing = Drawing.new()
  drawing.add_styles(style_count)
  for first in 0..million by 4 { _ = insert_styled_boxes(edit drawing, first, 4) }
  drawing.store.trim()
  before = settled_memory()  // What the trim has just freed could be more than the whole limit.
  layer = insert_styled_boxes(edit drawing, million, 8000)
  check(drawing.store.unlink(drawing.page, layer) == 8001, "the import is freed")
  drawing.store.collect()
  trim_within(edit drawing, "8,000 boxes in {style_count} older styles", before, 3)
  for style in drawing.styles {
    sources = drawing.store.referrers(style)
    check(sources.size == 5 * million / style_count + 1, "a style has its older referrers")
  }
}

fn main() {
  keep_ten_drawings_open()
  import_again_and_again()
  add_a_note_after_the_import()
  unlink_boxes_from_the_page()
  import_links_to_old_boxes()
  import_links_to_popular_styles()
  cut_boxes(1)
  cut_boxes(million)
  import_a_layer_beside("A layer beside a page of 1,040,000", Drawing.with_large_page())
  import_a_layer_beside("A layer beside groups of 100", Drawing.with_large_groups())
  import_into_full_groups()
  free_an_import_while_its_styles_are_cut()
  import_a_few_styled_boxes(40_000)
  import_a_few_styled_boxes(5)
}
