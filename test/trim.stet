// Checks how much of a deleted import's memory a trim gives back, and prints the figures.

import cycles { Cut, Handle, Store }
import ./support/checks { check, million }
import ./support/memory { megabyte, memory_in_use, peak_memory }
import ./support/timing { time_of }

type Object = Handle<Int>

// A held page, with boxes under it.
type Drawing { store: Store<Int>, page: Object, boxes: List<Object> = [] }

fn Drawing.new(box_count: Size) -> Drawing {
  var store = Store<Int>.new(1)
  var drawing = Drawing { page: store.insert(0), store }
  drawing.boxes = List.filled_by(box_count, _ => drawing.insert_member(drawing.page))
  drawing
}

fn Drawing.insert_member(edit self, owner: Object) -> Object {
  member = @store.insert_under(owner, 0)
  @store.link(member, owner)
  member
}

// Adds a layer of a million objects in groups of four, and returns it.
fn Drawing.import_groups(edit self) -> Object {
  layer = @insert_member(@page)
  for _ in 0..million / 4 {
    group = @insert_member(layer)
    connector = @insert_member(group)
    for _ in 0..2 {
      box = @insert_member(group)
      @store.link(box, connector)
      @store.link(connector, box)
    }
  }

  layer
}

fn Drawing.delete_groups(edit self, layer: Object) {
  check(@store.discard(@store.cut([layer])) == 1, "the discard frees the layer")
  check(@store.collect().freed == million, "the collection frees the groups")
}

fn keep_ten_drawings_open() {
  var drawings = List<Drawing>(), slowest = 0s
  for _ in 0..10 {
    var drawing = Drawing.new(1)
    drawing.delete_groups(drawing.import_groups())
    slowest = max(slowest, time_of(() => drawing.store.trim()))
    drawings.push(drawing)
  }

  Console.print("Ten drawings peak at {peak_memory() / megabyte} MB, and a trim takes {slowest}")
  check(drawings.all(drawing => drawing.store.size() == 2), "two objects are left in each")
  check(slowest < 1s, "a trim takes under a second")
  check(peak_memory() < 300 * megabyte, "the memory peaks below 300 MB")
}

// Trims a drawing from which an import has been deleted. `before` is the memory that was in use
// before the import. Returns the percentage of the rest that's given back.
fn Drawing.measure_trim(edit self, job: Str, before: Int) -> Int {
  taken = memory_in_use() - before
  @store.trim()
  kept = memory_in_use() - before
  Console.print("{job}: {taken / megabyte} MB before the trim, and {kept / megabyte} MB after")
  check(@store.has(@page), "the drawing is still open")
  100 * (taken - kept) / taken
}

fn Drawing.check_trim(edit self, job: Str, before: Int) {
  check(@measure_trim(job, before) >= 75, "at least three quarters of the memory comes back")
}

fn import_again_and_again() {
  var drawing = Drawing.new(1)
  before = memory_in_use()
  for _ in 0..3 {
    drawing.delete_groups(drawing.import_groups())
    drawing.check_trim("Groups of four", before)
  }
}

// The note keeps the import's slots, but the box that's added after the first trim doesn't.
fn add_a_note_after_the_import() {
  var drawing = Drawing.new(1)
  before = memory_in_use()
  layer = drawing.import_groups()
  note = drawing.insert_member(drawing.page)
  drawing.delete_groups(layer)
  _ = drawing.measure_trim("Groups of four, and then a note that stays", before)
  _ = drawing.insert_member(drawing.page)
  drawing.store.unlink(drawing.page, note)
  drawing.check_trim("The same once the note is deleted", before)
}

// The page outlives the import, and so does its table of links.
fn unlink_boxes_from_the_page() {
  var drawing = Drawing.new(1)
  before = memory_in_use()
  for box in List.filled_by(million, _ => drawing.insert_member(drawing.page)) {
    drawing.store.unlink(drawing.page, box)
  }

  drawing.check_trim("Boxes under the page", before)
}

// The import's objects have few links each, but the boxes that they point at get many.
fn import_links_to_old_boxes() {
  box_count = 100_000
  var drawing = Drawing.new(box_count)
  before = memory_in_use()
  layer = drawing.insert_member(drawing.page)
  for n in 0..million {
    connector = drawing.store.insert_under(layer, 0)
    for end in 0..5 {
      drawing.store.link(connector, drawing.boxes[(5 * n + end) % box_count])
    }
  }

  check(drawing.store.unlink(drawing.page, layer) == million + 1, "the import is freed")
  drawing.check_trim("Connectors to {box_count} older boxes", before)
}

// Each style has four times as many older referrers as the import adds, so its tally is still large
// once the import has gone.
fn import_links_to_popular_styles() {
  var drawing = Drawing.new(million)
  styles = List.filled_by(5, _ => drawing.insert_member(drawing.page))
  for box in drawing.boxes {
    for style in styles { drawing.store.link(box, style) }
  }

  drawing.store.trim()
  before = memory_in_use()
  layer = drawing.insert_member(drawing.page)
  for _ in 0..million / 4 {
    box = drawing.store.insert_under(layer, 0)
    for style in styles { drawing.store.link(box, style) }
  }

  drawing.store.unlink(drawing.page, layer)
  drawing.check_trim("Boxes in five popular styles", before)
}

fn cut_boxes(boxes_per_cut: Size) {
  var drawing = Drawing.new(1)
  before = memory_in_use()
  drawing.store.record_freed(true)
  drawing.cut_and_discard(
    List.filled_by(million, _ => drawing.insert_member(drawing.page)),
    boxes_per_cut,
  )
  drawing.check_trim("Boxes in cuts of {boxes_per_cut}, with the record on", before)
  check(drawing.store.take_freed().size == million, "the record has every box")
}

fn Drawing.cut_and_discard(edit self, boxes: [Object], boxes_per_cut: Size) {
  var cuts = List<Cut<Int>>()
  for at in 0..boxes.size by boxes_per_cut { cuts.push(@store.cut(boxes[at..at + boxes_per_cut])) }
  for cut in cuts { @store.discard(cut) }
}

fn main() {
  keep_ten_drawings_open()
  import_again_and_again()
  add_a_note_after_the_import()
  unlink_boxes_from_the_page()
  import_links_to_old_boxes()
  import_links_to_popular_styles()
  cut_boxes(1)
  cut_boxes(million)
}
