// Checks the rules about a trim's memory on random drawings. To try more of them than the gate
// does, give the first seed and the number of seeds as arguments.

import cycles { Handle, Store }
import random
import ./scale { check }
import ./trim { megabyte, memory_in_use }

const noise = 2 * megabyte

type Object = Handle<Int>

// How much room a drawing has to spare depends on what was last done with it.
type History = drawn | trimmed | trimmed_and_grown | copied

data Plan {
  box_count: Size,
  group_size: Size,
  style_count: Size,
  styles_per_box: Size,
  has_back_links: Bool,
  history: History,
}

fn pick<T: Copy + Owned>(edit rng: random.Rng, choices: [T]) -> T {
  choices[rng.below(choices.size)]
}

// Containers grow at powers of two, so a size is often at one, or just short of it.
fn pick_size(edit rng: random.Rng, low_bits: Int, high_bits: Int) -> Size {
  power = 1 << rng.between(low_bits, high_bits)
  pick(edit rng, [power, power - power / 100, power + rng.below(power)])
}

fn Plan.draw(edit rng: random.Rng) -> Plan {
  box_count = pick_size(edit rng, 17, 18)
  Plan {
    box_count,
    group_size: pick(edit rng, [pick_size(edit rng, 2, 8), pick_size(edit rng, 6, 7), box_count]),
    style_count: pick(edit rng, [5, box_count / pick_size(edit rng, 0, 6)]),
    styles_per_box: rng.below(5),
    has_back_links: rng.chance(0.5),
    history: pick(edit rng, History.all),
  }
}

type Drawing {
  plan: Plan,
  store: Store<Int>,
  page: Object,
  styles: List<Object> = [],
  groups: List<Object> = [],
  boxes: List<Object> = [],
}

fn Drawing.new(plan: Plan) -> Drawing {
  var store = Store<Int>.new(1)
  var drawing = Drawing { plan, page: store.insert(0), store }
  for _ in 0..plan.style_count {
    drawing.styles.push(drawing.store.insert_under(drawing.page, 0))
  }

  while drawing.boxes.size < plan.box_count { drawing.add_box() }
  match plan.history {
    :drawn => {}
    :trimmed => _ = drawing.trim()
    :trimmed_and_grown => {
      _ = drawing.trim()
      for _ in 0..plan.box_count / 200 { drawing.add_box() }
    }
    :copied => {
      var snapshot = copy drawing.store
      swap(edit snapshot, edit drawing.store)
    }
  }

  drawing
}

fn Drawing.add_box(edit self) {
  n = @boxes.size
  if n % @plan.group_size == 0 { @groups.push(@store.insert_under(@page, 0)) }
  @boxes.push(@insert_box(@groups[n / @plan.group_size], n, @plan.styles_per_box))
}

fn Drawing.insert_box(edit self, owner: Object, n: Int, style_count: Size) -> Object {
  box = @store.insert_under(owner, 0)
  if @plan.has_back_links { @store.link(box, owner) }
  for k in 0..style_count {
    @store.link(box, @styles[(n * style_count + k) % @styles.size])
  }

  box
}

// Returns the memory that's in use afterward.
fn Drawing.trim(edit self) -> Int {
  found = memory_in_use()
  @store.trim()
  left = memory_in_use()
  Console.print("  A trim finds {found / 1000} kB, and leaves {left / 1000} kB")
  check(left <= found + found / 20 + noise, "a trim adds no more than a twentieth")
  check(@store.has(@page), "the drawing is still open")
  left
}

fn main() {
  first = Env.args().get(0)?.to_int() else 0
  for seed in first..first + (Env.args().get(1)?.to_int() else 40) {
    var rng = random.new(seed)
    plan = Plan.draw(edit rng)
    Console.print("Seed {seed}: {plan}")
    var drawing = Drawing.new(plan)
    _ = drawing.trim()
  }
}
