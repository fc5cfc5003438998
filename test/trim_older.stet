// Checks what a trim does to the memory of a large drawing that stays, and prints the figures. Each
// limit includes 2 MB for noise.

import cycles { Handle, Restoration, Store }
import ./support/checks { check, million }
import ./support/memory { megabyte, memory_in_use, memory_to_compare, settled_memory }
import ./support/timing { keep_best_time }

type Object = Handle<Int>

type Drawing { store: Store<Int>, page: Object }

fn Drawing.new() -> Drawing {
  var store = Store<Int>.new(1)
  Drawing { page: store.insert(0), store }
}

fn Drawing.insert_boxes(edit self, owner: Object, count: Size) {
  for _ in 0..count { _ = @store.insert_under(owner, 0) }
}

fn Drawing.insert_group(edit self, size: Size) -> Object {
  group = @store.insert_under(@page, 0)
  @insert_boxes(group, size)
  group
}

// `before` is the memory that was in use at the point that the limit counts from.
fn Drawing.check_trim(edit self, job: Str, before: Int, most_megabytes: Int) {
  @store.trim()
  growth = memory_to_compare(before + most_megabytes * megabyte) - before
  Console.print("{job}: {before / megabyte} MB before, and {growth / 1000} kB more after the trim")
  check(growth <= most_megabytes * megabyte, "it's at most {most_megabytes} MB larger")
  check(@store.has(@page), "the drawing is still open")
}

fn Drawing.with_large_page() -> Drawing {
  var drawing = Drawing.new()
  drawing.insert_boxes(drawing.page, 1_040_000)
  drawing
}

fn Drawing.with_large_groups() -> Drawing {
  var drawing = Drawing.new()
  for _ in 0..10_000 { _ = drawing.insert_group(100) }
  drawing
}

fn trim_a_large_page() {
  var best = 1h
  for _ in 0..3 {
    var drawing = Drawing.with_large_page()
    drawing.check_trim("A page of 1,040,000", memory_in_use(), 7)
    keep_best_time(edit best, () => drawing.insert_boxes(drawing.page, 1))
    check(drawing.store.size() == 1_040_002, "the box is added")
  }

  check(best < 5ms, "the next insert takes under 5 ms")
}

fn trim_large_groups() {
  var drawing = Drawing.with_large_groups()
  drawing.check_trim("Groups of 100", memory_in_use(), 8)
}

fn import_a_layer_beside(job: Str, take drawing: Drawing) {
  before = memory_in_use()
  layer = drawing.insert_group(million)
  check(drawing.store.unlink(drawing.page, layer) == million + 1, "the import is freed")
  drawing.store.collect()
  drawing.check_trim(job, before, 27)
}

fn import_into_full_groups() {
  var drawing = Drawing.new()
  groups = List.filled_by(16_000, _ => drawing.insert_group(64))
  members = groups.map(group => drawing.store.targets(group))
  drawing.store.trim()
  before = memory_in_use()
  for at, box in groups.map(group => drawing.store.insert_under(group, 0)) {
    check(drawing.store.unlink(groups[at], box) == 1, "the box is freed")
  }

  drawing.store.collect()
  drawing.check_trim("A box in each group of 64", before, 19)
  for at, group in groups {
    targets = drawing.store.targets(group)
    check(targets.size == 64 and Set.of(targets) == Set.of(members[at]), "a group has its boxes")
    drawing.insert_boxes(group, 1)
  }

  check(drawing.store.size() == 1_056_001, "the groups can grow again")
}

// Each box links to five styles, which are taken in turn. `first` is the number of boxes so far.
fn Drawing.insert_styled_boxes(edit self, styles: [Object], first: Int, count: Size) -> Object {
  owner = @store.insert_under(@page, 0)
  for n in first..first + count {
    box = @store.insert_under(owner, 0)
    for k in 0..5 { @store.link(box, styles[(5 * n + k) % styles.size]) }
  }

  owner
}

fn free_an_import_while_its_styles_are_cut() {
  var drawing = Drawing.new()
  styles = List.filled_by(5, _ => drawing.insert_group(0))
  before = memory_in_use()
  layer = drawing.insert_styled_boxes(styles, 0, million)
  cut = drawing.store.cut(styles)
  check(drawing.store.unlink(drawing.page, layer) == million + 1, "the import is freed")
  drawing.check_trim("Boxes whose styles are cut", before, 39)
  drawing.insert_boxes(drawing.page, million)
  restoration = drawing.store.restore(cut)
  check(restoration == Restoration { restored: 5, freed: 0 }, "just the page's links come back")
  for style in styles {
    check(drawing.store.referrers(style) == [drawing.page], "only the page points at a style")
  }
}

fn import_a_few_styled_boxes(style_count: Size) {
  var drawing = Drawing.new()
  styles = List.filled_by(style_count, _ => drawing.insert_group(0))
  for first in 0..million by 4 { _ = drawing.insert_styled_boxes(styles, first, 4) }
  drawing.store.trim()
  before = settled_memory()  // What the trim has just freed could be more than the whole limit.
  layer = drawing.insert_styled_boxes(styles, million, 8000)
  check(drawing.store.unlink(drawing.page, layer) == 8001, "the import is freed")
  drawing.store.collect()
  drawing.check_trim("8,000 boxes in {style_count} older styles", before, 3)
  for style in styles {
    sources = drawing.store.referrers(style)
    check(sources.size == 5 * million / style_count + 1, "a style has its older referrers")
  }
}

fn main() {
  trim_a_large_page()
  trim_large_groups()
  import_a_layer_beside("A layer beside a page of 1,040,000", Drawing.with_large_page())
  import_a_layer_beside("A layer beside groups of 100", Drawing.with_large_groups())
  import_into_full_groups()
  free_an_import_while_its_styles_are_cut()
  import_a_few_styled_boxes(40_000)
  import_a_few_styled_boxes(5)
}
