// Why a Table finds each name that it was given, and no other.
part of names

// Mixes in the bytes, 64 at a time.
spec fn Hasher.mixed(self, hash: u64, bytes: [u8]) -> u64 {
  decreases bytes.size

  if bytes.size <= 64 { return @with_words(hash, words_of(bytes)) }
  @mixed(@with_words(hash, words_of(bytes[..64])), bytes[64..])
}

// Up to 64 bytes as little-endian words, filled out with zeros.
spec fn words_of(bytes: [u8]) -> [u64; 8] {
  opaque

  claim every k in 0..8 { result[k] == word_of(bytes, k) }

  [
    word_of(bytes, 0),
    word_of(bytes, 1),
    word_of(bytes, 2),
    word_of(bytes, 3),
    word_of(bytes, 4),
    word_of(bytes, 5),
    word_of(bytes, 6),
    word_of(bytes, 7),
  ]
}

spec fn word_of(bytes: [u8], k: Int) -> u64 {
  opaque
  at = 8 * k
  u64(byte_of(bytes, at))
    | (u64(byte_of(bytes, at + 1)) << 8)
    | (u64(byte_of(bytes, at + 2)) << 16)
    | (u64(byte_of(bytes, at + 3)) << 24)
    | (u64(byte_of(bytes, at + 4)) << 32)
    | (u64(byte_of(bytes, at + 5)) << 40)
    | (u64(byte_of(bytes, at + 6)) << 48)
    | (u64(byte_of(bytes, at + 7)) << 56)
}

spec fn byte_of(bytes: [u8], at: Int) -> u8 { bytes.get(at) else 0 }

proof fn masked_word(block: [u8], kept: [u8], size: Size, k: Int) {
  require block.size == 64, kept.size == 64, size <= 64, 0 <= k < 8
  require every i in 0..64 {
    kept[i] == if i < size { 255 } else { 0 }
  }

  claim block.load_le64(8 * k) & kept.load_le64(8 * k) == word_of(block[..size], k)
}

spec fn are_distinct(known: Names) -> Bool {
  every place, name in known {
    every other, other_name in known { other == place or other_name != name }
  }
}

spec fn belong_to(known: Names, hasher: Hasher, shard: Int) -> Bool {
  every _, name in known { hasher.shard_for(name) == shard }
}

spec fn is_index_of(spots: SpecMap<Place, Spot>, known: Names, hasher: Hasher) -> Bool {
  (every place, name in known { spots.get(place)?.hash == hasher.hash_of(name) })
    and every place, _ in spots { known.has(place) }
}

spec fn name_start(place: Int, size: Int, n: Int) -> Int {
  unit * place + n + if size < long_name { 1 } else { 9 }
}

spec fn record_end(place: Int, size: Int, n: Int) -> Int {
  (name_start(place, size, n) + size + unit - 1) / unit * unit
}

spec fn value_in(records: [u8], place: Int, n: Size) -> [u8] {
  if 0 <= unit * place <= records.size - n {
    records[unit * place..unit * place + n]
  } else {
    repeated_byte(0, n)
  }
}

spec fn is_record(records: [u8], place: Int, name: [u8], n: Size) -> Bool {
  at = unit * place + n
  place >= 0
    and record_end(place, name.size, n) <= records.size <= Size.largest()
    and records[at] == min(name.size, long_name)
    and (name.size < long_name or records.load_le64(at + 1) == name.size)
    and appears_at(records, name, name_start(place, name.size, n))
}

spec fn are_zeros_from(records: [u8], at: Int) -> Bool {
  every i, byte in records { i < at or byte == 0 }
}

// Each name has a record between the margin and `end`, and no two of those overlap.
spec fn are_stored(known: Names, records: [u8], end: Int, n: Size) -> Bool {
  margin <= end <= records.size
    and end % unit == 0
    and are_zeros_from(records, end)
    and (every place, name in known {
      margin <= unit * place
        and record_end(place, name.size, n) <= end
        and is_record(records, place, name, n)
    })
    and every place, name in known {
      every later, _ in known {
        later <= place or record_end(place, name.size, n) <= unit * later
      }
    }
}

// The list has each place once, and each record starts where the last one ended.
spec fn are_end_to_end(order: [Place], known: Names, end: Int, n: Size) -> Bool {
  order.all_distinct(place => place)
    and (every place, _ in known { order.has(place) })
    and margin == (if order.size > 0 { unit * order[0] } else { end })
    and every i, place in order {
      known.get(place) is some(name)
        and record_end(place, name.size, n)
          == if i + 1 < order.size { unit * order[i + 1] } else { end }
    }
}

proof fn value_changed(known: Names, before: [u8], records: [u8], end: Int, n: Size, place: Place) {
  require are_stored(known, before, end, n), known.has(place), records.size == before.size
  require every i, byte in records { unit * place <= i < unit * place + n or byte == before[i] }
  claim are_stored(known, records, end, n)
  claim every other, _ in known {
    other == place or value_in(records, other, n) == value_in(before, other, n)
  }
}

proof fn record_added(
  known: Names,
  order: [Place],
  before: [u8],
  at: Int,
  records: [u8],
  end: Int,
  n: Size,
  place: Place,
  name: List<u8>,
) {
  require are_stored(known, before, at, n), are_end_to_end(order, known, at, n), at == unit * place
  require name.size <= Size.max_items()
  require before.size <= records.size, every i in 0..at { records[i] == before[i] }
  require is_record(records, place, name, n),
    end == record_end(place, name.size, n),
    are_zeros_from(records, end)
  claim not known.has(place)
  claim are_stored(known.with_entry(place, name), records, end, n)
  claim are_end_to_end(order + [place], known.with_entry(place, name), end, n)
  claim every other, _ in known { value_in(records, other, n) == value_in(before, other, n) }
}
