// The part of a table of names that leads from a hash to the places where its name may be.
import masks
import ./names { Place, nowhere, shard_count }

pub const bucket_slots = 16

// A slot is 0, or has a place in the bits of `place_mask` and some of the hash in the others.
// A name is in the first slot that was free, starting from the bucket that its hash picks.
pub type Index {
  pub readonly slots: List<u32>,
  pub readonly place_mask: Mask,
  pub readonly spots: ProofOnly<SpecMap<Place, Spot>>,
}
  claim @slots.size % bucket_slots == 0
  claim is_filled_by(@slots, @place_mask, @spots)
  claim has_no_gaps(@slots, @spots)

pub type Mask = u32 where it & (it +% 1) == 0

pub data Spot { hash: u32, slot: Size }

// Each place is in its slot, and the other slots are 0.
spec fn is_filled_by(slots: [u32], mask: u32, spots: SpecMap<Place, Spot>) -> Bool {
  (every place, spot in spots {
    nowhere < place <= mask
      and spot.slot < slots.size
      and slots[spot.slot] == entry(spot.hash, place, mask)
  })
    and every i, slot in slots {
      slot == 0 or (spots.get(slot & mask) is some(spot) and spot.slot == i)
    }
}

// A search for a place meets no free slot before it.
spec fn has_no_gaps(slots: [u32], spots: SpecMap<Place, Spot>) -> Bool {
  every _, spot in spots {
    every i, slot in slots {
      if is_between(home_in(slots.size, spot.hash), i, spot.slot) { slot != 0 }
    }
  }
}

// Whether `i` is in `from..to`, which may wrap around.
spec fn is_between(from: Int, i: Int, to: Int) -> Bool {
  if from <= to { from <= i < to } else { from <= i or i < to }
}

spec fn home_in(size: Int, hash: u32) -> Int {
  opaque

  claim result >= 0 and result % bucket_slots == 0 and (size <= 0 or result < size)

  if 0 < size <= Size.largest() { (Int(hash) * bucket_slots) & (size - 1) } else { 0 }
}

spec fn entry(hash: u32, place: Place, mask: u32) -> u32 { ((hash *% shard_count) & ~mask) | place }

pub spec fn has_bit(bits: u16, k: Int) -> Bool { 0 <= k < 16 and (bits >> k) & 1 == 1 }

pub fn Index.new(size: Size, place_mask: Mask) -> Index {
  require size % bucket_slots == 0
  claim result.slots.size == size and result.spots.is_empty()

  Index { slots: List.filled(size, 0), place_mask, spots: proof_only(SpecMap<Place, Spot>()) }
}

// Each entry is a hash and a place.
pub inline fn Index.of(entries: [(u32, Place)], size: Size, place_mask: Mask) -> Index {
  proved require entries.all_distinct(entry => entry.1)
    and every (_, place) in entries { place != nowhere }
  claim result.slots.size == size
  claim every (hash, place) in entries { result.spots.get(place)?.hash == hash }
  claim every place, _ in result.spots {
    any entry in entries { entry.1 == place }
  }

  var index = Index.new(size, place_mask)
  for done, (hash, place) in entries {
    invariant index.slots.size == size
    invariant every i in 0..done { index.spots.get(entries[i].1)?.hash == entries[i].0 }
    invariant every added, _ in index.spots {
      any i in 0..done { entries[i].1 == added }
    }

    index.add(hash, place)
  }

  index
}

pub spec fn Index.is_dropped(self) -> Bool { @slots.size == 0 }

pub inline fn Index.is_crowded(self, count: Size) -> Bool { 5 * count >= 4 * @slots.size }

// Returns where the hash's own bucket starts.
pub inline fn Index.home(self, hash: u32) -> Size {
  claim result % bucket_slots == 0
  claim @is_dropped() or result == home_in(@slots.size, hash)

  (Int(hash) * bucket_slots) & (@slots.size - 1)
}

pub inline fn Index.after(self, bucket: Size) -> Size {
  if bucket + bucket_slots < @slots.size { bucket + bucket_slots } else { 0 }
}

// The hash's top bits are left out, since they're the same throughout a shard.
inline fn Index.tag(self, hash: u32) -> u32 { (hash *% shard_count) & ~@place_mask }

pub inline fn Index.prefetch(self, hash: u32) { @slots.prefetch(@home(hash)) }

pub inline fn Index.place_in(self, slot: Size) -> Place { (@slots.get(slot) else 0) & @place_mask }

// Returns a place in the hash's own bucket that has its tag, or else `nowhere`.
pub inline fn Index.guess(self, hash: u32) -> Place {
  claim not @is_dropped() and (result == nowhere or @spots.has(result))

  home = @home(hash)
  (bucket, tag) = (@slots[home..home + bucket_slots], @tag(hash))
  var least = u32.max_value()
  for j in 0..bucket_slots {
    invariant j == 0 or any i in 0..j { least == bucket[i] ^ tag }
    invariant j > 0 or least == u32.max_value()

    least = min(least, bucket[j] ^ tag)
  }

  prove every j in 0..bucket_slots {
    bucket[j] ^ tag > @place_mask or bucket[j] ^ tag == @slots[home + j] & @place_mask
  }

  if least <= @place_mask { least } else { nowhere }
}

// A search that has got to this bucket has yet to pass the place.
pub spec fn Index.is_on_the_way(self, bucket: Int, place: Place) -> Bool {
  @spots.get(place) is some(spot)
    and (bucket == spot.slot or is_between(home_in(@slots.size, spot.hash), bucket, spot.slot))
}

// Returns a bit for each of the bucket's slots that has the hash's tag, and whether it's full.
pub inline fn Index.look_in(self, at: Size, hash: u32) -> (u16, Bool) {
  proved require at % bucket_slots == 0
  claim not @is_dropped()
  claim every k in 0..bucket_slots {
    if has_bit(result.0, k) { @spots.has(@place_in(at + k)) }
  }

  claim every place, spot in @spots {
    if spot.hash == hash and @is_on_the_way(at, place) {
      (has_bit(result.0, spot.slot - at) and @place_in(spot.slot) == place)
        or (result.1 and @is_on_the_way(@after(at), place))
    }
  }

  (bucket, tag) = (@slots[at..at + bucket_slots], @tag(hash))
  empty = masks.bitmask_x16(k => bucket[k] == 0)
  matches = masks.bitmask_x16(k => bucket[k] ^ tag <= @place_mask) & ~empty

  prove every place, spot in @spots {
    if spot.hash == hash and at <= spot.slot < at + bucket_slots {
      has_bit(matches, spot.slot - at) and @place_in(spot.slot) == place
    }
  } by {
    entry_matches(spot.hash, place, @place_mask)
  }

  (matches, empty == 0)
}

pub inline fn Index.add(edit self, hash: u32, place: Place) {
  proved require place != nowhere and not @spots.has(place)
  claim @slots.size == old @slots.size and @spots.get(place)?.hash == hash
  claim every other: Place {
    other == place or @spots.get(other) == (old @spots).get(other)
  }

  while place > @place_mask { @widen_places() }
  slot = @free_slot(hash)
  @slots[slot] = @tag(hash) | place
  @spots = proof_only(@spots.with_entry(place, Spot { hash, slot }))
}

// Gives the tags' lowest bit to the places.
fn Index.widen_places(edit self) {
  claim @slots.size == old @slots.size and identical(@spots, old @spots)

  bit = @place_mask + 1
  for edit slot in @slots { slot &= ~bit }
  proof widened(old @slots, @slots, @place_mask, @spots)
  @place_mask |= bit
}

inline fn Index.free_slot(self, hash: u32) -> Size {
  claim result < @slots.size and @slots[result] == 0
  claim every i, slot in @slots {
    if is_between(home_in(@slots.size, hash), i, result) { slot != 0 }
  }

  var at = @home(hash)
  loop {
    invariant every i, slot in @slots {
      if is_between(home_in(@slots.size, hash), i, at) { slot != 0 }
    }

    bucket = @slots[at..at + bucket_slots]
    empty = masks.bitmask_x16(k => bucket[k] == 0)
    if empty != 0 { return at + empty.trailing_zeros() }
    at = @after(at)
  }
}

proof fn widened(before: [u32], slots: [u32], mask: Mask, spots: SpecMap<Place, Spot>) {
  require mask < u32.max_value(), is_filled_by(before, mask, spots), has_no_gaps(before, spots)
  require slots.size == before.size, every i, slot in slots { slot == before[i] & ~(mask +% 1) }
  claim is_filled_by(slots, mask | (mask +% 1), spots) and has_no_gaps(slots, spots)

  wide = mask | (mask +% 1)
  prove every place, spot in spots {
    slots[spot.slot] == entry(spot.hash, place, wide)
      and slots[spot.slot] & wide == place
      and place <= wide
  } by {
    entry_widened(spot.hash, place, mask)
  }

  prove every i, slot in slots {
    (slot == 0) == (before[i] == 0) and slot & wide == before[i] & mask
  }
}

proof fn entry_widened(hash: u32, place: Place, mask: Mask) {
  require place <= mask < u32.max_value()

  spec wide = mask | (mask +% 1)
  claim entry(hash, place, mask) & ~(mask +% 1) == entry(hash, place, wide)
  claim entry(hash, place, wide) & wide == place and place <= wide
}

proof fn entry_matches(hash: u32, place: Place, mask: Mask) {
  require nowhere < place <= mask
  claim entry(hash, place, mask) & mask == place and entry(hash, place, mask) != 0
  claim entry(hash, place, mask) ^ ((hash *% shard_count) & ~mask) == place
}
