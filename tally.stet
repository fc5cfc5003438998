// A large bag of slots, which is often changed and seldom read, such as a style's referrers.
//
// No change costs more than a bucket or two, however large the tally is or was. It grows by
// splitting one bucket and shrinks by merging one, which is known as linear hashing. With a Map
// here, the editing session took about 15% more time and memory.

part proofs/tally

import ./arena { Slot }
import ./bucket { Bucket }
import ./pile { Pile }
import ./runs { Run, one_more_run, runs_of, times_in }

// A bucket has between these many slots on average. Smaller ones would be quicker to search, but
// the runtime is slow to give back the pages of many small lists, so a trim would keep more.
const max_load = 900
const min_load = max_load / 4

// One slot mustn't fill its bucket, so once it has many copies there, the rest are only counted.
// Looking takes a search, so it's only done at some of a bucket's sizes.
const many_copies = 8
const sizes_between_looks = 64

pub type Tally {
  buckets: List<Bucket>,
  stored: Int = 0,  // The total size of the buckets' lists.
  surplus: Map<Slot, u32> = Map(),
}
  claim @buckets.size > 0 and @stored == total_size(@buckets) <= max_load * @buckets.size
  claim every _, times in @surplus { times > 0 }

// The buckets that tallies have finished with. If they were freed, the runtime would now and then
// stall a collection to give their pages back to the system.
pub type VacantBuckets { buckets: Pile<Bucket> = Pile.new() }
  claim every bucket in @buckets.items { bucket.is_blank() }

pub fn VacantBuckets.new() -> VacantBuckets { VacantBuckets {} }

fn VacantBuckets.take(edit self) -> Bucket {
  claim result.is_blank()

  @buckets.pop() else Bucket.new()
}

fn VacantBuckets.keep(edit self, take bucket: Bucket) {
  bucket.clear()
  @buckets.push(bucket)
}

pub fn Tally.new(edit vacant: VacantBuckets) -> Tally {
  claim result.is_valid() and every slot: Slot { result.times(slot) == 0 }

  Tally { buckets: [vacant.take()] }
}

// Makes a tally that has no unused capacity.
pub fn Tally.of(runs: [Run]) -> Tally {
  proved require every slot: Slot { times_in(runs, slot) <= 0xffff_ffff }
  claim never panics
  claim result.is_valid() and every slot: Slot { result.times(slot) == times_in(runs, slot) }

  var tally = Tally { buckets: buckets_for(runs) }, vacant = VacantBuckets.new()
  for done, run in runs {
    invariant tally.is_valid()
      and every slot: Slot { tally.times(slot) == times_in(runs[..done], slot) }

    proof one_more_run(runs, done)
    if run.times == 1 {
      tally.add_to_bucket(edit vacant, run.slot)
    } else if run.times > 1 {
      tally.add_to_surplus(run)
    }
  }

  tally
}

// Returns empty buckets, with just the capacity for the runs of one.
fn buckets_for(runs: [Run]) -> List<Bucket> {
  claim never panics
  claim result.size > 0 and every bucket in result { bucket.is_blank() }

  count = max(runs.count(run => run.times == 1).ceil_div(max_load), 1)
  var sizes = List<Size>.filled(count, 0)
  for run in runs {
    if run.times == 1 { sizes[bucket_of(run.slot, count)] += 1 }
  }

  sizes.map(size => Bucket.new(size))
}

pub fn Tally.give_back(take self, edit vacant: VacantBuckets) {
  for bucket in take @buckets { vacant.keep(bucket) }
}

pub fn Tally.is_empty(self) -> Bool {
  claim if result and @is_valid() {
    every slot: Slot { @times(slot) == 0 }
  }

  @stored == 0 and @surplus.is_empty()
}

pub fn Tally.add(edit self, edit vacant: VacantBuckets, slot: Slot) {
  proved require @is_valid() and @times(slot) < 0xffff_ffff
  claim never panics
  claim @has_changed_by(old self, 1, slot)

  slots = @buckets[bucket_of(slot, @buckets.size)].slots
  is_time_to_look = slots.size % sizes_between_looks == 0
  if @surplus.has(slot)
      or (is_time_to_look and slots.count(other => other == slot) >= many_copies) {
    @add_to_surplus(Run { slot, times: 1 })
  } else {
    @add_to_bucket(edit vacant, slot)
  }
}

fn Tally.add_to_surplus(edit self, run: Run) {
  proved require @is_valid() and run.times > 0 and @times(run.slot) + run.times <= 0xffff_ffff
  claim never panics
  claim @has_changed_by(old self, run.times, run.slot)

  @surplus.get_or_insert(run.slot, 0) += run.times
}

inline fn Tally.add_to_bucket(edit self, edit vacant: VacantBuckets, slot: Slot) {
  proved require @is_valid() and @times(slot) < 0xffff_ffff
  claim never panics
  claim @has_changed_by(old self, 1, slot)

  @buckets[bucket_of(slot, @buckets.size)].add(slot)
  @stored += 1
  if @stored > max_load * @buckets.size { @stored -= split(edit @buckets, edit vacant) }
}

pub fn Tally.remove(edit self, edit vacant: VacantBuckets, slot: Slot) {
  claim never panics
  claim if (old self).is_valid() and (old self).times(slot) > 0 {
    @has_changed_by(old self, -1, slot)
  }

  if edit @surplus.get(slot) is some(times) {
    times -= 1
    if times == 0 { @surplus.swap_remove(slot) }
    return
  }

  edit bucket = @buckets[bucket_of(slot, @buckets.size)]
  @stored -= bucket.slots.size
  bucket.remove(slot)
  @stored += bucket.slots.size
  if @stored < min_load * (@buckets.size - 1) { @stored -= merge(edit @buckets, edit vacant) }
}

pub fn Tally.runs(self) -> List<Run> {
  proved require @is_valid()
  claim never panics
  claim every slot: Slot { times_in(result, slot) == @times(slot) }

  var runs = List<Run>()
  runs.reserve(@stored)
  for done, bucket in @buckets {
    invariant every slot: Slot {
      times_in(runs, slot)
        == if bucket_of(slot, @buckets.size) < done { copies_in(@buckets, slot) } else { 0 }
    }

    push_each(edit runs, bucket.list())
  }

  runs.append(runs_of(@surplus))
  runs
}

fn push_each(edit runs: List<Run>, slots: [Slot]) {
  claim every slot: Slot {
    times_in(runs, slot) == times_in(old runs, slot) + slots.count_of(slot)
  }

  for slot in slots { runs.push(Run { slot, times: 1 }) }
}

// Adds a bucket, which takes about half of its parent's slots. That makes the parent's waiting
// removals, so it returns how much the lists have shrunk.
fn split(edit buckets: List<Bucket>, edit vacant: VacantBuckets) -> Size {
  proved require are_in_their_buckets(buckets)
  claim never panics
  claim buckets.size == old buckets.size + 1 and has_same_slots(buckets, old buckets)
  claim result == total_size(old buckets) - total_size(buckets)

  last = buckets.size
  proof only_the_parent_is_split(last)
  edit parent = buckets[parent_of(last)]
  slots = parent.list()
  dropped = parent.slots.size - slots.size
  parent.clear()
  var child = vacant.take()
  for done, next in slots {
    invariant parent.slots.size + child.slots.size == done and every slot: Slot {
      times = slots[..done].count_of(slot)
      moved = if bucket_of(slot, last + 1) == last { times } else { 0 }
      child.times(slot) == moved and parent.times(slot) == times - moved
    }

    if bucket_of(next, last + 1) == last { child.add(next) } else { parent.add(next) }
  }

  buckets.push(child)
  dropped
}

// Gives the last bucket's slots back to its parent, and returns how much the lists have shrunk.
fn merge(edit buckets: List<Bucket>, edit vacant: VacantBuckets) -> Size {
  proved require buckets.size > 1
  claim never panics
  claim buckets.size == old buckets.size - 1
  claim if are_in_their_buckets(old buckets) { has_same_slots(buckets, old buckets) }
  claim result == total_size(old buckets) - total_size(buckets)

  last = buckets.size - 1
  proof only_the_parent_is_split(last)
  child = buckets.remove(last)
  slots = child.list()
  dropped = child.slots.size - slots.size
  vacant.keep(child)
  edit parent = buckets[parent_of(last)]
  spec was = parent
  for done, next in slots {
    invariant parent.slots.size == was.slots.size + done and every slot: Slot {
      parent.times(slot) == was.times(slot) + slots[..done].count_of(slot)
    }

    parent.add(next)
  }

  dropped
}

fn bucket_of(slot: Slot, bucket_count: Size) -> Size {
  require bucket_count > 0
  claim never panics

  bucket_of_hash(hash(slot), bucket_count)
}

// A bucket's number is the low bits of its slots' hashes, with one bit fewer until it's split.
fn bucket_of_hash(bits: u32, bucket_count: Size) -> Size {
  require bucket_count > 0
  claim result < bucket_count

  bucket = Int(bits) & (2 * top_bit(bucket_count) - 1)
  if bucket < bucket_count { bucket } else { bucket - top_bit(bucket_count) }
}

fn parent_of(bucket: Size) -> Size {
  require bucket > 0
  claim result < bucket

  bucket - top_bit(bucket)
}

fn top_bit(n: Size) -> Size {
  require n > 0

  1 << (n.bit_width() - 1)
}

// Eight neighbors share a hash, so that a cut that goes through them seldom misses the cache.
fn hash(slot: Slot) -> u32 {
  var bits = (slot >> 3) *% 0x9e37_79b1
  bits = (bits ^ (bits >> 16)) *% 0x85eb_ca6b
  bits ^ (bits >> 13)
}
