// A large bag of slots, which is often changed and seldom read, such as a style's referrers.
//
// A change is only written down, and the changes are added up once there are enough to pay for it.
// With a hash table here, the editing session took about 15% more time and memory.

import ./arena { Slot }
import ./spare { trim_list }

// This saves a small tally from being added up after every addition.
const min_additions = 64

data Run { slot: Slot, times: u32 }

pub type Tally { settled: List<Run> = [], added: List<Slot> = [], removed: List<Slot> = [] }
  claim every slot: Slot { net_times(@settled, @added, @removed, slot) <= 0xffff_ffff }

pub fn Tally.new() -> Tally {
  claim every slot: Slot { result.times(slot) == 0 }

  Tally {}
}

pub fn Tally.is_empty(self) -> Bool {
  claim if result and @is_valid() {
    every slot: Slot { @times(slot) == 0 }
  }

  @settled.is_empty() and @added.is_empty()
}

pub fn Tally.add(edit self, slot: Slot) {
  proved require @is_valid() and @times(slot) < 0xffff_ffff
  claim every other: Slot {
    @times(other) == (old self).times(other) + Int(other == slot)
  }

  @added.push(slot)
  if @added.size > max(@settled.size, min_additions) { @settle() }
}

// At least half of the settled slots are always still in the bag, so reading it costs no more than
// its different slots, however large it once was.
pub fn Tally.remove(edit self, slot: Slot) {
  claim never panics
  claim if (old self).is_valid() and (old self).times(slot) > 0 {
    every other: Slot {
      @times(other) == (old self).times(other) - Int(other == slot)
    }
  }

  @removed.push(slot)
  if @removed.size > @settled.size / 2 { @settle() }
}

// Returns each slot as many times as it's in the bag.
pub fn Tally.list(self, except: Set<Slot>) -> List<Slot> {
  proved require @is_valid()
  claim never panics
  claim every slot: Slot {
    result.count_of(slot) == if except.has(slot) { 0 } else { @times(slot) }
  }

  var slots = List<Slot>()
  counts = @counts()
  for next, times in counts {
    invariant every slot: Slot {
      slots.count_of(slot)
        == if except.has(slot) or _rest.has(slot) { 0 } else { counts.get(slot) else 0 }
    }

    if not except.has(next) { slots.grow_by(times, next) }
  }

  slots
}

// Forgets what was added and then removed. With nothing removed, settling would only take more
// room.
pub fn Tally.trim(edit self) {
  claim never panics
  claim if (old self).is_valid() {
    every slot: Slot { @times(slot) == (old self).times(slot) }
  }

  if not @removed.is_empty() { @settle() }
  trim_list(edit @settled)
}

// Returns how many times each slot is in the bag. Some may be 0.
fn Tally.counts(self) -> Map<Slot, Int> {
  claim never panics
  claim every slot: Slot { (result.get(slot) else 0) == @times(slot) }

  var counts = Map<Slot, Int>()
  counts.reserve(@settled.size + @added.size)
  for run in @settled { counts.get_or_insert(run.slot, 0) += run.times }
  for slot in @added { counts.get_or_insert(slot, 0) += 1 }
  for slot in @removed { counts.get_or_insert(slot, 0) -= 1 }
  counts
}

fn Tally.settle(edit self) {
  claim never panics
  claim every slot: Slot { @times(slot) == max((old self).times(slot), 0) }

  counts = @counts()
  var settled = List<Run>()
  settled.reserve(counts.size)
  for slot, times in counts {
    if times > 0 { settled.push(Run { slot, times: u32(times) }) }
  }

  self = Tally { settled }
}

pub spec fn Tally.times(self, slot: Slot) -> Int {
  opaque

  claim result <= 0xffff_ffff

  net_times(@settled, @added, @removed, slot)
}

// Whether only slots that were in the bag have been removed.
pub spec fn Tally.is_valid(self) -> Bool {
  every slot: Slot { @times(slot) >= 0 }
}

spec fn net_times(settled: [Run], added: [Slot], removed: [Slot], slot: Slot) -> Int {
  times_in(settled, slot) + added.count_of(slot) - removed.count_of(slot)
}

spec fn times_in(runs: [Run], slot: Slot) -> Int {
  runs.sum(run => if run.slot == slot { Int(run.times) } else { 0 })
}
