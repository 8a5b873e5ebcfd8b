// A hash table from names to a few bytes each, for millions of names.
//
// Nearly every lookup in such a table misses the cache. So a name and its bytes are stored side by
// side, and names are looked up in batches, which lets many misses overlap.
import masks
import random
import cpu/simd512

part proofs/names

// A name is read as one vector, so its text needs this many bytes to spare before and after it.
pub const margin = 64

// The names are divided among this many tables by their hashes, so that cores can share the work.
pub const shard_count = 16

// The name is `text[start..start + size]`, in a text that's passed beside the row. It isn't empty.
pub data Row<T> { start: Size, size: Size, hash: u32, value: T }

pub fn shard_of(hash: u32) -> Size { (Int(hash) * shard_count) >> 32 }

// Rows that have been dealt out by shard.
pub type Batches<T> { by_shard: List<List<Row<T>>> }

pub fn Batches.new<T: Plain>() -> Batches<T> { Batches { by_shard: List.filled(shard_count, []) } }

pub fn Batches.clear<T>(edit self) {
  for edit rows in @by_shard { rows.clear() }
}

// Dealing each row as it's made would hold up the next one's work until its hash was known.
pub simd fn Batches.deal<T: Plain>(edit self, rows: [Row<T>]) {
  for row in rows { @by_shard[shard_of(row.hash)].push(row) }
}

pub fn Batches.of<T>(self, shard: Size) -> [Row<T>] { @by_shard[shard] }

pub type Hasher { keys: [u64; 8] }

pub fn Hasher.new(seed: Int) -> Hasher {
  var rng = random.new(seed), keys = [u64(0); 8]
  for edit key in keys {
    key = u64(rng.below(1 << 32)) << 32 | u64(rng.below(1 << 32))
  }

  Hasher { keys }
}

const kept_bytes: List<u8> = List.filled(64, u8(255)) + List.filled(64, u8(0))

pub inline fn Hasher.hash(self, text: [u8], start: Size, size: Size) -> u32 {
  // The bytes around a name don't count.
  claim start + size <= text.size and result == @hash_of(text[start..start + size])

  var hash = u64(size), at = start, left = size
  while left > 64 {
    invariant at + left == start + size and start <= at
    invariant if start + size <= text.size {
      @mixed(hash, text[at..at + left]) == @mixed(u64(size), text[start..start + size])
    }

    hash = @with_block(hash, text[at..at + 64], 64)
    (at, left) = (at + 64, left - 64)
  }

  u32(@with_block(hash, text[at..at + 64], left) >> 32)
}

pub spec fn Hasher.hash_of(self, name: [u8]) -> u32 {
  opaque
  u32(@mixed(u64.wrap(name.size), name) >> 32)
}

// Mixes in the block's first `size` bytes.
inline fn Hasher.with_block(self, hash: u64, block: [u8], size: Size) -> u64 {
  require block.size == 64, size <= 64
  claim result == @with_words(hash, words_of(block[..size]))

  kept = kept_bytes[64 - size..128 - size]
  var words = [u64(0); 8]
  for k in 0..8 {
    invariant every j in 0..k { words[j] == word_of(block[..size], j) }

    proof masked_word(block, kept, size, k)
    words[k] = block.load_le64(8 * k) & kept.load_le64(8 * k)
  }

  prove words == words_of(block[..size])
  @with_words(hash, words)
}

// As in UMAC, it adds up the products of keyed pairs.
inline fn Hasher.with_words(self, hash: u64, block: [u64; 8]) -> u64 {
  claim never panics

  var words = block, sum: u64 = 0
  for k in 0..8 { words[k] ^= @keys[k] }
  for k in 0..8 { words[k] = (words[k] & 0xffff_ffff) * (words[k] >> 32) }
  for k in 0..8 { sum +%= words[k] }
  sum +%= hash
  (sum ^ (sum >> 32)) *% 0x9e37_79b9_7f4a_7c15
}

// Where a name's record starts, in units of `unit` bytes, which is room for 16 GB in each table.
// There are only zeros at `nowhere`.
pub type Place = u32
pub const nowhere: Place = 0
const unit = 4

// A name that's at least this long has its size in 8 more bytes.
const long_name = 255

const bucket_slots = 16

// Each record has `n` bytes for the caller, one for the name's size, and then the name.
pub type Table<n> {
  hasher: Hasher,
  pub readonly count: Size = 0,
  records: List<u8> = List.filled(2 * margin, u8(0)),
  end: Size = margin,  // Of the last record. Only zeros follow, at least `margin` of them.

  // A slot is 0, or has a place in the bits of `place_mask` and some of the hash in the others.
  // A name is in the first bucket that had room, starting from the one that its hash picks.
  slots: List<u32> = List.filled(2 * bucket_slots, u32(0)),
  place_mask: u32 = 255,
}

pub fn Table.new<n>(hasher: Hasher) -> Table<n> { Table { hasher } }

// The caller's bytes, which start as zeros.
pub inline fn Table.value<n>(self, place: Place) -> [u8] {
  @records[unit * Int(place)..unit * Int(place) + n]
}

pub inline fn Table.edit_value<n>(edit self, place: Place, change: fn(edit [u8])) {
  change(edit @records[unit * Int(place)..unit * Int(place) + n])
}

// Returns where the name starts in `text()`, and its size.
pub inline fn Table.name_span<n>(self, place: Place) -> (Size, Size) {
  at = unit * Int(place) + n
  size = Int(@records[at])
  if size < long_name { (at + 1, size) } else { (at + 9, Size(@records.load_le64(at + 1))) }
}

pub inline fn Table.text<n>(self) -> [u8] { @records[..] }

pub inline fn Table.name<n>(self, place: Place) -> [u8] {
  (start, size) = @name_span(place)
  @records[start..start + size]
}

// Visits the names in the order in which they were added.
pub inline fn Table.each<n>(self, visit: fn(Place)) {
  var place: Place = margin / unit
  while unit * Int(place) < @end {
    visit(place)
    (start, size) = @name_span(place)
    place = u32((start + size + unit - 1) / unit)
  }
}

pub inline fn Table.prefetch<n>(self, place: Place) {
  @records.prefetch(unit * Int(place))
  @records.prefetch(unit * Int(place) + 63)
}

// For a name that's about to be read as a whole vector.
pub inline fn Table.prefetch_name<n>(self, place: Place) {
  @prefetch(place)
  @records.prefetch(unit * Int(place) + n + 64)
}

// Frees the memory that only lookups need. Nothing can be looked up or added after this.
pub fn Table.drop_index<n>(edit self) { @slots = [] }

// Calls `found` for each row whose name is here.
pub inline fn Table.find_all<n, T>(self, text: [u8], rows: [Row<T>], found: fn(T, Place)) {
  var guesses = @start_loads(text, rows)
  for start in 0..rows.size by group_rows {
    @look_ahead(text, rows, start + lead, edit guesses)
    for k, row in rows[start..].first_items(group_rows) {
      var place = guesses[(start + k) % guesses.size]
      if not @is_at(place, text, row) {
        place = @find(text[row.start..row.start + row.size], row.hash)
      }

      if place != nowhere { found(row.value, place) }
    }
  }
}

// Returns the place of the name in `rows[i]`, after adding it if it's new. It's quick if the rows
// are taken in order, with the guesses that `start_loads` gave for them.
pub inline fn Table.place_of<n, T>(
  edit self,
  text: [u8],
  rows: [Row<T>],
  i: Size,
  edit guesses: Guesses,
) -> Place {
  if i % group_rows == 0 { @look_ahead(text, rows, i + lead, edit guesses) }
  (row, guess) = (rows[i], guesses[i % guesses.size])
  if @is_at(guess, text, row) { return guess }
  @find_or_add(text[row.start..row.start + row.size], row.hash)
}

// Loads are started in bursts, for this many rows, since each holds up what follows it until its
// address has been translated.
const group_rows = 16

// A row's bucket is requested this many rows before its record, and that as many before it's used.
const lead = 2 * group_rows

// A ring, with the place that each row's bucket points to. That's nearly always its name's.
pub type Guesses = [Place; 2 * lead]

pub inline fn Table.start_loads<n, T>(self, text: [u8], rows: [Row<T>]) -> Guesses {
  simd512.enable()
  var guesses = [nowhere; 2 * lead]
  for row in rows.first_items(lead) { @slots.prefetch(@home(row.hash)) }
  for start in 0..lead by group_rows { @look_ahead(text, rows, start, edit guesses) }
  guesses
}

inline fn Table.look_ahead<n, T>(
  self,
  text: [u8],
  rows: [Row<T>],
  start: Size,
  edit guesses: Guesses,
) {
  if start >= rows.size { return }

  edit found = guesses.chunk(start % guesses.size / group_rows, group_rows)
  for k, row in rows[start..].first_items(group_rows) {
    home = @home(row.hash)
    (bucket, tag) = (@slots[home..home + bucket_slots], @tag(row.hash))
    var least = u32.max_value()
    for j in 0..bucket_slots { least = min(least, bucket[j] ^ tag) }
    found[k] = if least <= @place_mask { least } else { nowhere }
    text.prefetch(row.start - (n + 1))
    text.prefetch(row.start - (n + 1) + 63)
  }

  for row in rows[min(start + lead, rows.size)..].first_items(group_rows) {
    @slots.prefetch(@home(row.hash))
  }

  for guess in found { @prefetch(guess) }
}

// It's also false of a name that's too long to compare as one vector.
inline fn Table.is_at<n, T>(self, place: Place, text: [u8], row: Row<T>) -> Bool {
  stored = @records[unit * Int(place)..unit * Int(place) + 64]
  wanted = text[row.start - (n + 1)..row.start - (n + 1) + 64]
  differences = (masks.bitmask_x64(k => stored[k] != wanted[k]) >> (n + 1)) | (1 << (63 - n))
  Int(stored[n]) == row.size and differences.trailing_zeros() >= row.size
}

inline fn Table.home<n>(self, hash: u32) -> Size { (Int(hash) * bucket_slots) & (@slots.size - 1) }

// The hash's top bits are left out, since they're the same throughout a shard.
inline fn Table.tag<n>(self, hash: u32) -> u32 { (hash *% shard_count) & ~@place_mask }

simd fn Table.find<n>(self, name: [u8], hash: u32) -> Place {
  var at = @home(hash)
  tag = @tag(hash)
  loop {
    bucket = @slots[at..at + bucket_slots]
    empty = masks.bitmask_x16(k => bucket[k] == 0)
    var matches = masks.bitmask_x16(k => bucket[k] ^ tag <= @place_mask) & ~empty
    while matches != 0 {
      place = bucket[matches.trailing_zeros()] & @place_mask
      if @name(place) == name { return place }
      matches &= matches - 1
    }

    if empty != 0 { return nowhere }
    at = (at + bucket_slots) & (@slots.size - 1)
  }
}

simd fn Table.find_or_add<n>(edit self, name: [u8], hash: u32) -> Place {
  found = @find(name, hash)
  if found != nowhere { return found }

  if 5 * @count >= 4 * @slots.size { @grow_index() }
  place = @append(name)
  while place > @place_mask {
    for edit slot in @slots { slot &= ~(@place_mask + 1) }
    @place_mask = 2 * @place_mask + 1
  }

  @add_slot(hash, place)
  place
}

inline fn Table.append<n>(edit self, name: [u8]) -> Place {
  at = @end
  start = at + n + (if name.size < long_name { 1 } else { 9 })
  @end = (start + name.size).round_up(unit)
  if @end + margin > @records.size { @records.grow_to(@end + margin + min(@end, 4096), 0) }
  @records[at + n] = u8(min(name.size, long_name))
  if name.size >= long_name { @records.store_le64(at + n + 1, u64(name.size)) }
  @records[start..start + name.size].copy_from(name)
  @count += 1
  u32(at / unit)
}

inline fn Table.add_slot<n>(edit self, hash: u32, place: Place) {
  var at = @home(hash)
  loop {
    bucket = @slots[at..at + bucket_slots]
    empty = masks.bitmask_x16(k => bucket[k] == 0)
    if empty != 0 {
      @slots[at + empty.trailing_zeros()] = @tag(hash) | place
      return
    }

    at = (at + bucket_slots) & (@slots.size - 1)
  }
}

// Every name has to be hashed again, so the index grows faster while its memory doesn't matter.
simd fn Table.grow_index<n>(edit self) {
  var entries = List<(u32, Place)>()
  entries.reserve(@count)
  @each(place => {
    (start, size) = @name_span(place)
    entries.push((@hasher.hash(@records, start, size), place))
  })

  @slots = List.filled(@slots.size * (if @slots.size < 1 << 16 { 4 } else { 2 }), 0)
  for (hash, place) in entries { @add_slot(hash, place) }
}
