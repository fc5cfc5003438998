// Few enough that they often repeat.
type Source = u32 where it < 8

type Step = add(Source) | add_forty | remove(Source) | remove_all(Source) | clear | trim

test "referrers behave like a plain list of sources for each target" (steps: List<(Bool, Step)>) {
  var referrers = Referrers.new(), models = [List<Slot>(), List<Slot>()]
  for slot in 0..2 { referrers.add_slot(Slot(slot)) }
  for (is_second, step) in steps {
    target = Slot(is_second)
    edit model = models[target]
    match step {
      :add(source) => referrers.add_to_both(edit model, source, target)
      :add_forty => for n in 0..40 { referrers.add_to_both(edit model, Slot(n % 8), target) }
      :remove(source) => if model.has(source) {
        referrers.remove_from_both(edit model, source, target)
      }
      :remove_all(source) => while model.has(source) {
        referrers.remove_from_both(edit model, source, target)
      }
      :clear => {
        referrers.clear(target)
        model.clear()
      }
      :trim => referrers.trim(2)
    }

    for slot, sources in models {
      expect referrers.list(Slot(slot)).sorted() == sources.sorted()
    }
  }
}

fn Referrers.add_to_both(edit self, edit model: List<Slot>, source: Slot, target: Slot) {
  @add(source, target)
  model.push(source)
}

fn Referrers.remove_from_both(edit self, edit model: List<Slot>, source: Slot, target: Slot) {
  @remove(source, target)
  model.remove(model.find(source) else panic("there's no such link"))
}

test "a tally is dropped with its last source" {
  var referrers = Referrers.new()
  referrers.add_slot(0)
  for source in 0..500 { referrers.add(Slot(source), 0) }
  expect referrers.tallies.size == 1
  for source in 0..500 { referrers.remove(Slot(source), 0) }
  expect referrers.tallies.is_empty() and referrers.list(0).is_empty()
}

test "a trim drops a tally just if its sources fit in the block" {
  left = each(1, 64, 65)
  var referrers = Referrers.new()
  referrers.add_slot(0)
  for source in 0..200 { referrers.add(Slot(source), 0) }
  for source in 0..200 - left { referrers.remove(Slot(source), 0) }
  referrers.trim(1)
  expect referrers.tallies.size == Int(left > 64)
  expect referrers.list(0).sorted() == List.filled_by(left, n => Slot(200 - left + n))
}
