// Checks the rules about a trim's memory on random drawings. To try more of them than the gate
// does, give the first seed and the number of seeds as arguments.

import random
import ./support/checks { check }
import ./support/drawing { Drawing, Object }
import ./support/memory { check_is_open, megabyte, memory_in_use, memory_to_compare }

const noise = 2 * megabyte

// How much room a drawing has to spare depends on what was last done with it.
type History = drawn | trimmed | trimmed_and_grown | copied

data Plan {
  box_count: Size,
  group_size: Size,
  style_count: Size,
  styles_per_box: Size,
  has_back_links: Bool,
  history: History,
}

fn pick<T: Copy + Owned>(edit rng: random.Rng, choices: [T]) -> T {
  choices[rng.below(choices.size)]
}

// Containers grow at powers of two, so a size is often at one, or just short of it.
fn pick_size(edit rng: random.Rng, low_bits: Int, high_bits: Int) -> Size {
  power = 1 << rng.between(low_bits, high_bits)
  pick(edit rng, [power, power - power / 100, power + rng.below(power)])
}

fn Plan.pick(edit rng: random.Rng) -> Plan {
  box_count = pick_size(edit rng, 17, 18)
  Plan {
    box_count,
    group_size: pick(edit rng, [pick_size(edit rng, 2, 8), pick_size(edit rng, 6, 7), box_count]),
    style_count: pick(edit rng, [5, box_count / pick_size(edit rng, 0, 6)]),
    styles_per_box: rng.below(5),
    has_back_links: rng.chance(0.5),
    history: pick(edit rng, History.all),
  }
}

fn Plan.draw(self) -> Drawing {
  var drawing = Drawing.new()
  drawing.add_styles(@style_count)
  while drawing.boxes.size < @box_count { @add_box(edit drawing) }
  match @history {
    :drawn => {}
    :trimmed => _ = trim_within_a_twentieth(edit drawing)
    :trimmed_and_grown => {
      _ = trim_within_a_twentieth(edit drawing)
      for _ in 0..@box_count / 200 { @add_box(edit drawing) }
    }
    :copied => {
      var snapshot = copy drawing.store
      swap(edit snapshot, edit drawing.store)
    }
  }

  drawing
}

fn Plan.add_box(self, edit drawing: Drawing) {
  n = drawing.boxes.size
  if n % @group_size == 0 { drawing.groups.push(drawing.insert_box(drawing.page)) }
  box = @insert_box(edit drawing, drawing.groups[n / @group_size])
  drawing.link_to_next_styles(box, n, @styles_per_box)
  drawing.boxes.push(box)
}

fn Plan.insert_box(self, edit drawing: Drawing, owner: Object) -> Object {
  if @has_back_links { drawing.insert_member(owner) } else { drawing.insert_box(owner) }
}

// Returns the memory that's in use afterward.
fn trim_within_a_twentieth(edit drawing: Drawing) -> Int {
  found = memory_in_use()
  limit = found + found / 20 + noise
  drawing.store.trim()
  left = memory_to_compare(limit)
  Console.print("  A trim finds {found / 1000} kB, and leaves {left / 1000} kB")
  check(left <= limit, "a trim adds no more than a twentieth")
  check_is_open(drawing)
  left
}

type Cutting = nothing | all_styles | each_style | every_other_style

// No imported box has more than five links in, or more than five out.
data Import {
  size: Size,
  is_in_groups: Bool,  // Otherwise it has a layer of its own.
  styles_per_box: Size,
  links_from_older_boxes: Size,
  cutting: Cutting,  // This comes while the import is there.
  is_restored: Bool,
}

fn Import.pick(edit rng: random.Rng) -> Import {
  Import {
    size: pick_size(edit rng, 12, 17),
    is_in_groups: rng.chance(0.5),
    styles_per_box: rng.below(5),
    links_from_older_boxes: rng.below(3),
    cutting: pick(edit rng, Cutting.all),
    is_restored: rng.chance(0.5),
  }
}

// Returns all that it adds.
fn Import.add_to(self, edit drawing: Drawing, plan: Plan) -> List<Object> {
  layer = drawing.insert_box(drawing.page)
  var added: List<Object> = [layer]
  for n in 0..@size {
    owner = if @is_in_groups { drawing.groups[n % drawing.groups.size] } else { layer }
    box = plan.insert_box(edit drawing, owner)
    drawing.link_to_next_styles(box, n, @styles_per_box)
    for k in 0..@links_from_older_boxes {
      drawing.store.link(drawing.boxes[(2 * n + k) % drawing.boxes.size], box)
    }

    added.push(box)
  }

  added
}

fn Import.cut_styles(self, edit drawing: Drawing) {
  edit store = drawing.store
  cuts = match @cutting {
    :nothing => []
    :all_styles => [store.cut(drawing.styles)].list()
    :each_style => drawing.styles.map(style => store.cut([style]))
    :every_other_style => drawing.styles.chunks(2).map(pair => store.cut(pair[..1]))
  }

  if @is_restored {
    for cut in cuts { store.restore(cut) }
  }
}

fn memory_without_import(plan: Plan, job: Import) -> Int {
  var drawing = plan.draw()
  job.cut_styles(edit drawing)
  trim_within_a_twentieth(edit drawing)
}

// This is trimmed too, so that the import isn't credited with the room that lists take as they
// grow.
fn memory_with_import(plan: Plan, job: Import) -> Int {
  var drawing = plan.draw()
  _ = job.add_to(edit drawing, plan)
  job.cut_styles(edit drawing)
  trim_within_a_twentieth(edit drawing)
}

fn check_import(plan: Plan, job: Import) {
  plain = memory_without_import(plan, job)
  taken = memory_with_import(plan, job) - plain
  var drawing = plan.draw()
  var added = job.add_to(edit drawing, plan)
  job.cut_styles(edit drawing)
  drawing.store.discard(drawing.store.cut(added.take()))
  drawing.store.collect()
  _ = trim_within_a_twentieth(edit drawing)
  most_kept = taken / 4 + noise
  kept = memory_to_compare(plain + most_kept) - plain
  Console.print("  The import took {taken / 1000} kB, and {kept / 1000} kB of that is kept")
  check(kept <= most_kept, "at least three quarters of the import comes back")
  check_is_open(drawing)
}

fn main() {
  first = Env.args().get(0)?.to_int() else 0
  for seed in first..first + (Env.args().get(1)?.to_int() else 30) {
    var rng = random.new(seed)
    var (plan, job) = (Plan.pick(edit rng), Import.pick(edit rng))

    // A trim that adds a little for each older link only shows with a small import in a large
    // drawing.
    if seed % 5 == 0 {
      box_count = 4 * plan.box_count
      style_count = box_count / rng.between(20, 40)
      plan = Plan { ..plan, box_count, style_count, styles_per_box: 4 }
      job = Import { ..job, size: style_count / 4, styles_per_box: 4, cutting: :nothing }
    }

    Console.print("Seed {seed}: {plan}, {job}")
    check_import(plan, job)
  }
}
