// There are more targets than fit inline, but few enough that they often repeat.
type Target = u32 where it < 8
type Step = add(Target) | add_three(Target) | remove(Target)

fn Links.sorted_targets(self) -> List<Slot> {
  var targets = List<Slot>()
  @each(target => targets.push(target))
  targets.sorted()
}

test "links behave like a plain list of targets" (steps: List<Step>) {
  var links = Links.new(), model = List<Slot>()
  for step in steps {
    match step {
      :add(target) => {
        links.add(target)
        model.push(target)
      }
      :add_three(target) => for _ in 0..3 {
        links.add(target)
        model.push(target)
      }
      :remove(target) => {
        expect links.remove(target) == model.has(target)
        if model.find(target) is some(at) { model.remove(at) }
      }
    }

    expect links.sorted_targets() == model.sorted()
  }
}

test "the hash table is given back when it empties" {
  var links = Links.new()
  for target in 0..100 { links.add(Slot(target)) }
  for target in 0..100 { expect links.remove(Slot(target)) }
  expect links.overflow is none and links.sorted_targets().is_empty()
}
