// Checks the rules about a trim's memory on random drawings. To try more of them than the gate
// does, give the first seed and the number of seeds as arguments.

import cycles { Handle, Store }
import random
import ./support/checks { check }
import ./support/memory { megabyte, memory_in_use, memory_to_compare }

const noise = 2 * megabyte

type Object = Handle<Int>

// How much room a drawing has to spare depends on what was last done with it.
type History = drawn | trimmed | trimmed_and_grown | copied

data Plan {
  box_count: Size,
  group_size: Size,
  style_count: Size,
  styles_per_box: Size,
  has_back_links: Bool,
  history: History,
}

fn pick<T: Copy + Owned>(edit rng: random.Rng, choices: [T]) -> T {
  choices[rng.below(choices.size)]
}

// Containers grow at powers of two, so a size is often at one, or just short of it.
fn pick_size(edit rng: random.Rng, low_bits: Int, high_bits: Int) -> Size {
  power = 1 << rng.between(low_bits, high_bits)
  pick(edit rng, [power, power - power / 100, power + rng.below(power)])
}

fn Plan.draw(edit rng: random.Rng) -> Plan {
  box_count = pick_size(edit rng, 17, 18)
  Plan {
    box_count,
    group_size: pick(edit rng, [pick_size(edit rng, 2, 8), pick_size(edit rng, 6, 7), box_count]),
    style_count: pick(edit rng, [5, box_count / pick_size(edit rng, 0, 6)]),
    styles_per_box: rng.below(5),
    has_back_links: rng.chance(0.5),
    history: pick(edit rng, History.all),
  }
}

type Drawing {
  plan: Plan,
  store: Store<Int>,
  page: Object,
  styles: List<Object> = [],
  groups: List<Object> = [],
  boxes: List<Object> = [],
}

fn Drawing.new(plan: Plan) -> Drawing {
  var store = Store<Int>.new(1)
  var drawing = Drawing { plan, page: store.insert(0), store }
  for _ in 0..plan.style_count {
    drawing.styles.push(drawing.store.insert_under(drawing.page, 0))
  }

  while drawing.boxes.size < plan.box_count { drawing.add_box() }
  match plan.history {
    :drawn => {}
    :trimmed => _ = drawing.trim()
    :trimmed_and_grown => {
      _ = drawing.trim()
      for _ in 0..plan.box_count / 200 { drawing.add_box() }
    }
    :copied => {
      var snapshot = copy drawing.store
      swap(edit snapshot, edit drawing.store)
    }
  }

  drawing
}

fn Drawing.add_box(edit self) {
  n = @boxes.size
  if n % @plan.group_size == 0 { @groups.push(@store.insert_under(@page, 0)) }
  @boxes.push(@insert_box(@groups[n / @plan.group_size], n, @plan.styles_per_box))
}

fn Drawing.insert_box(edit self, owner: Object, n: Int, style_count: Size) -> Object {
  box = @store.insert_under(owner, 0)
  if @plan.has_back_links { @store.link(box, owner) }
  for k in 0..style_count {
    @store.link(box, @styles[(n * style_count + k) % @styles.size])
  }

  box
}

// Returns the memory that's in use afterward.
fn Drawing.trim(edit self) -> Int {
  found = memory_in_use()
  limit = found + found / 20 + noise
  @store.trim()
  left = memory_to_compare(limit)
  Console.print("  A trim finds {found / 1000} kB, and leaves {left / 1000} kB")
  check(left <= limit, "a trim adds no more than a twentieth")
  check(@store.has(@page), "the drawing is still open")
  left
}

type Cutting = nothing | all_styles | each_style | every_other_style

// No imported box has more than five links in, or more than five out.
data Import {
  size: Size,
  is_in_groups: Bool,  // Otherwise it has a layer of its own.
  styles_per_box: Size,
  links_from_older_boxes: Size,
  cutting: Cutting,  // This comes while the import is there.
  is_restored: Bool,
}

fn Import.draw(edit rng: random.Rng) -> Import {
  Import {
    size: pick_size(edit rng, 12, 17),
    is_in_groups: rng.chance(0.5),
    styles_per_box: rng.below(5),
    links_from_older_boxes: rng.below(3),
    cutting: pick(edit rng, Cutting.all),
    is_restored: rng.chance(0.5),
  }
}

// Returns all that it adds.
fn Drawing.import_boxes(edit self, job: Import) -> List<Object> {
  layer = @store.insert_under(@page, 0)
  var added: List<Object> = [layer]
  for n in 0..job.size {
    owner = if job.is_in_groups { @groups[n % @groups.size] } else { layer }
    box = @insert_box(owner, n, job.styles_per_box)
    for k in 0..job.links_from_older_boxes { @store.link(@boxes[(2 * n + k) % @boxes.size], box) }
    added.push(box)
  }

  added
}

fn Drawing.cut_styles(edit self, job: Import) {
  cuts = match job.cutting {
    :nothing => []
    :all_styles => [@store.cut(@styles)].list()
    :each_style => @styles.map(style => @store.cut([style]))
    :every_other_style => @styles.chunks(2).map(pair => @store.cut(pair[..1]))
  }

  if job.is_restored {
    for cut in cuts { @store.restore(cut) }
  }
}

fn memory_without_import(plan: Plan, job: Import) -> Int {
  var drawing = Drawing.new(plan)
  drawing.cut_styles(job)
  drawing.trim()
}

// This is trimmed too, so that the import isn't credited with the room that lists take as they
// grow.
fn memory_with_import(plan: Plan, job: Import) -> Int {
  var drawing = Drawing.new(plan)
  _ = drawing.import_boxes(job)
  drawing.cut_styles(job)
  drawing.trim()
}

fn check_import(plan: Plan, job: Import) {
  plain = memory_without_import(plan, job)
  taken = memory_with_import(plan, job) - plain
  var drawing = Drawing.new(plan)
  var added = drawing.import_boxes(job)
  drawing.cut_styles(job)
  drawing.store.discard(drawing.store.cut(added.take()))
  drawing.store.collect()
  _ = drawing.trim()
  most_kept = taken / 4 + noise
  kept = memory_to_compare(plain + most_kept) - plain
  Console.print("  The import took {taken / 1000} kB, and {kept / 1000} kB of that is kept")
  check(kept <= most_kept, "at least three quarters of the import comes back")
  check(drawing.store.has(drawing.page), "the drawing is still open")
}

fn main() {
  first = Env.args().get(0)?.to_int() else 0
  for seed in first..first + (Env.args().get(1)?.to_int() else 30) {
    var rng = random.new(seed)
    var (plan, job) = (Plan.draw(edit rng), Import.draw(edit rng))

    // A trim that adds a little for each older link only shows with a small import in a large
    // drawing.
    if seed % 5 == 0 {
      box_count = 4 * plan.box_count
      style_count = box_count / rng.between(20, 40)
      plan = Plan { ..plan, box_count, style_count, styles_per_box: 4 }
      job = Import { ..job, size: style_count / 4, styles_per_box: 4, cutting: :nothing }
    }

    Console.print("Seed {seed}: {plan}, {job}")
    check_import(plan, job)
  }
}
