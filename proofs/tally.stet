// What the claims in tally.stet mean, and the lemmas that their proofs use.

part of tally

pub spec fn Tally.times(self, slot: Slot) -> Int {
  opaque

  claim if @is_valid() { 0 <= result <= 0xffff_ffff }

  copies_in(@buckets, slot) + (@surplus.get(slot) else 0)
}

// Whether only slots that were in the tally have been removed, and none is there too many times.
pub spec fn Tally.is_valid(self) -> Bool {
  opaque

  are_in_their_buckets(@buckets) and every slot: Slot {
    copies_in(@buckets, slot) + (@surplus.get(slot) else 0) <= 0xffff_ffff
  }
}

pub spec fn Tally.has_changed_by(self, was: Tally, change: Int, slot: Slot) -> Bool {
  @is_valid() and every other: Slot {
    @times(other) == was.times(other) + if other == slot { change } else { 0 }
  }
}

spec fn copies_in(buckets: [Bucket], slot: Slot) -> Int {
  if not has_buckets(buckets) { return 0 }
  buckets[bucket_of(slot, buckets.size)].times(slot)
}

spec fn has_buckets(buckets: [Bucket]) -> Bool { 0 < buckets.size <= 1 << 56 }

spec fn total_size(buckets: [Bucket]) -> Int { buckets.sum(bucket => bucket.slots.size) }

spec fn are_in_their_buckets(buckets: [Bucket]) -> Bool {
  has_buckets(buckets) and every at, bucket in buckets {
    every slot: Slot {
      bucket.times(slot) == 0 or (bucket.times(slot) > 0 and bucket_of(slot, buckets.size) == at)
    }
  }
}

spec fn has_same_slots(buckets: [Bucket], earlier: [Bucket]) -> Bool {
  are_in_their_buckets(buckets)
    and every slot: Slot { copies_in(buckets, slot) == copies_in(earlier, slot) }
}

// Adding a bucket leaves each slot where it was, or moves it there from that bucket's parent.
proof fn only_the_parent_is_split(child: Size) {
  require 0 < child < 1 << 56
  claim every slot: Slot {
    later = bucket_of(slot, child + 1)
    bucket_of(slot, child) == if later == child { parent_of(child) } else { later }
  } by {
    one_hash_is_split(hash(slot), child)
  }
}

proof fn one_hash_is_split(bits: u32, child: Size) {
  require 0 < child < 1 << 56

  spec later = bucket_of_hash(bits, child + 1)
  claim bucket_of_hash(bits, child) == if later == child { parent_of(child) } else { later } by bits
}
