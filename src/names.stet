// A hash table from names to a few bytes each, for millions of names.
//
// Nearly every lookup in such a table misses the cache. So a name and its bytes are stored side by
// side, and names are looked up in batches, which lets many misses overlap.
import masks
import random
import cpu/simd512
import ./index { Index, Spot, bucket_slots, has_bit }

part proofs/names

// A name is read as one vector, so its text needs this many bytes to spare before and after it.
pub const margin = 64

// The names are divided among this many tables by their hashes, so that cores can share the work.
pub const shard_count = 16

// The name is `text[start..start + size]`, in a text that's passed beside the row. It isn't empty.
pub data Row<T> { start: Size, size: Size, hash: u32, value: T }

pub spec fn Row.name_in<T>(self, text: [u8]) -> [u8] {
  if @start + @size <= text.size { text[@start..@start + @size] } else { [] }
}

pub fn shard_of(hash: u32) -> Size { (Int(hash) * shard_count) >> 32 }

// Rows that have been dealt out by shard.
pub type Batches<T> {
  by_shard: List<List<Row<T>>>,
  pub readonly dealt: ProofOnly<List<Row<T>>> = proof_only([]),
}
  claim @by_shard.size == shard_count
  claim every shard, rows in @by_shard { rows == rows_for(shard, @dealt) }

pub spec fn rows_for<T>(shard: Int, rows: [Row<T>]) -> [Row<T>] {
  rows.filter(row => shard_of(row.hash) == shard)
}

pub fn Batches.new<T: Plain>() -> Batches<T> {
  claim result.dealt.is_empty()

  Batches { by_shard: List.filled(shard_count, []) }
}

pub fn Batches.clear<T>(edit self) {
  claim @dealt.is_empty()

  for edit rows in @by_shard { rows.clear() }
  @dealt = proof_only([])
}

// Dealing each row as it's made would hold up the next one's work until its hash was known.
pub simd fn Batches.deal<T: Plain>(edit self, rows: [Row<T>]) {
  claim @dealt == old @dealt + rows

  for row in rows { @by_shard[shard_of(row.hash)].push(row) }

  @dealt = proof_only(@dealt + rows)
}

pub fn Batches.of<T>(self, shard: Size) -> [Row<T>] {
  claim result == rows_for(shard, @dealt)

  @by_shard[shard]
}

pub type Hasher { keys: [u64; 8] }

pub fn Hasher.new(seed: Int) -> Hasher {
  var rng = random.new(seed), keys = [u64(0); 8]
  for edit key in keys {
    key = u64(rng.below(1 << 32)) << 32 | u64(rng.below(1 << 32))
  }

  Hasher { keys }
}

const kept_bytes: List<u8> = List.filled(64, u8(255)) + List.filled(64, u8(0))

pub inline fn Hasher.hash(self, text: [u8], start: Size, size: Size) -> u32 {
  // The bytes around a name don't count.
  claim start + size <= text.size and result == @hash_of(text[start..start + size])

  var hash = u64(size), at = start, left = size
  while left > 64 {
    invariant if start + size <= text.size {
      @mixed(hash, text[at..at + left]) == @mixed(u64(size), text[start..start + size])
    }

    hash = @with_block(hash, text[at..at + 64], 64)
    (at, left) = (at + 64, left - 64)
  }

  u32(@with_block(hash, text[at..at + 64], left) >> 32)
}

pub spec fn Hasher.hash_of(self, name: [u8]) -> u32 {
  opaque
  u32(@mixed(u64.wrap(name.size), name) >> 32)
}

pub spec fn Hasher.shard_for(self, name: [u8]) -> Int { shard_of(@hash_of(name)) }

// Mixes in the block's first `size` bytes.
inline fn Hasher.with_block(self, hash: u64, block: [u8], size: Size) -> u64 {
  require block.size == 64, size <= 64
  claim result == @with_words(hash, words_of(block[..size]))

  kept = kept_bytes[64 - size..128 - size]
  var words = [u64(0); 8]
  for k in 0..8 {
    invariant every j in 0..k { words[j] == word_of(block[..size], j) }

    proof masked_word(block, kept, size, k)
    words[k] = block.load_le64(8 * k) & kept.load_le64(8 * k)
  }

  @with_words(hash, words)
}

// As in UMAC, it adds up the products of keyed pairs.
inline fn Hasher.with_words(self, hash: u64, block: [u64; 8]) -> u64 {
  claim never panics

  var words = block, sum: u64 = 0
  for k in 0..8 { words[k] ^= @keys[k] }
  for k in 0..8 { words[k] = (words[k] & 0xffff_ffff) * (words[k] >> 32) }
  for k in 0..8 { sum +%= words[k] }
  sum +%= hash
  (sum ^ (sum >> 32)) *% 0x9e37_79b9_7f4a_7c15
}

// Where a name's record starts, in units of `unit` bytes, which is room for 16 GB in each table.
// There are only zeros at `nowhere`.
pub type Place = u32
pub const nowhere: Place = 0
const unit = 4

// A name that's at least this long has its size in 8 more bytes.
const long_name = 255

// Each record has `n` bytes for the caller, one for the name's size, and then the name.
pub type Table<n> {
  pub readonly hasher: Hasher,
  pub readonly shard: Size,
  pub readonly count: Size = 0,
  records: List<u8> = List.filled(2 * margin, u8(0)),
  end: Size = margin,  // Of the last record. Only zeros follow, at least `margin` of them.
  index: Index = Index.new(2 * bucket_slots, 255),

  // The name at each place, and the places in the order in which they were added.
  pub readonly known: ProofOnly<Names> = proof_only(Names()),
  pub readonly order: ProofOnly<List<Place>> = proof_only([]),
}
  // No name is here twice, and none belongs to another shard.
  claim are_distinct(@known) and belong_to(@known, @hasher, @shard)
  claim are_stored(@known, @records, @end, n) and @order.size == @count
  claim are_end_to_end(@order, @known, @end, n)
  claim @index.is_dropped() or is_index_of(@index.spots, @known, @hasher)

pub type Names = SpecMap<Place, List<u8>>

pub fn Table.new<n>(hasher: Hasher, shard: Size) -> Table<n> {
  claim result.hasher == hasher and result.shard == shard and result.known.is_empty()

  Table { hasher, shard }
}

pub spec fn Table.value_at<n>(self, place: Place) -> [u8] {
  opaque

  claim result.size == n

  value_in(@records, place, n)
}

// The caller's bytes, which start as zeros.
pub inline fn Table.value<n>(self, place: Place) -> [u8] {
  claim result == @value_at(place)

  @records[unit * Int(place)..unit * Int(place) + n]
}

pub inline fn Table.edit_value<n>(edit self, place: Place, change: fn(edit [u8])) {
  proved require @known.has(place)
  claim @has_same_names(old self)
  claim every other, _ in @known {
    other == place or @value_at(other) == (old self).value_at(other)
  }

  spec before = @records
  change(edit @records[unit * Int(place)..unit * Int(place) + n])
  proof value_changed(@known, before, @records, @end, n, place)
}

pub spec fn Table.has_same_names<n>(self, other: Table<n>) -> Bool {
  identical(@known, other.known)
    and @order == other.order
    and @hasher == other.hasher
    and @shard == other.shard
}

// Returns where the name starts in `text()`, and its size.
pub inline fn Table.name_span<n>(self, place: Place) -> (Size, Size) {
  claim if @known.get(place) is some(name) {
    result.1 == name.size
      and result.0 == name_start(place, name.size, n)
      and appears_at(@text(), name, result.0)
  }

  at = unit * Int(place) + n
  size = Int(@records[at])
  if size < long_name { (at + 1, size) } else { (at + 9, Size(@records.load_le64(at + 1))) }
}

pub inline fn Table.text<n>(self) -> [u8] { @records[..] }

pub inline fn Table.name<n>(self, place: Place) -> [u8] {
  claim if @known.get(place) is some(name) { result == name }

  (start, size) = @name_span(place)
  @records[start..start + size]
}

// Goes through the names' places in the order in which they were added.
pub inline fn Table.places<n>(self) -> Places<n> {
  claim result.remaining() == @order

  Places { table: self, place: margin / unit, done: proof_only(0) }
}

pub type Places<n> { table: read Table<n>, place: Place, done: ProofOnly<Int> }
  claim 0 <= @done <= @table.order.size
  claim unit * @place
    == if @done < @table.order.size { unit * @table.order[@done] } else { @table.end }

pub spec fn Places.remaining<n>(self) -> [Place] { @table.order[@done..] }

pub Places<n> is Iterator {
  inline fn next(edit self) -> Place? {
    claim (old self).remaining() == if result is some(place) { [place] + @remaining() } else { [] }
    claim if result is none { @remaining().is_empty() }

    place = @place
    if unit * Int(place) >= @table.end { return none }
    (start, size) = @table.name_span(place)
    (@place, @done) = (u32((start + size + unit - 1) / unit), proof_only(@done + 1))
    place
  }
}

pub inline fn Table.prefetch<n>(self, place: Place) {
  @records.prefetch(unit * Int(place))
  @records.prefetch(unit * Int(place) + 63)
}

// For a name that's about to be read as a whole vector.
pub inline fn Table.prefetch_name<n>(self, place: Place) {
  @prefetch(place)
  @records.prefetch(unit * Int(place) + n + 64)
}

// Frees the memory that only lookups need. Nothing can be looked up or added after this.
pub fn Table.drop_index<n>(edit self) {
  claim @has_same_names(old self)
  claim every place, _ in @known { @value_at(place) == (old self).value_at(place) }

  @index = Index.new(0, @index.place_mask)
}

// Calls `found` for each row whose name is here.
pub inline fn Table.find_all<n, T>(self, text: [u8], rows: [Row<T>], found: fn(T, Place)) {
  var guesses = @start_loads(text, rows)
  for start in 0..rows.size by group_rows {
    @look_ahead(text, rows, start + lead, edit guesses)
    for k, row in rows[start..].first_items(group_rows) {
      var place = guesses[(start + k) % guesses.size]
      if not @is_at(place, text, row) {
        place = @find(text[row.start..row.start + row.size], row.hash)
      }

      if place != nowhere { found(row.value, place) }
    }
  }
}

// Returns the place of the name in `rows[i]`, after adding it if it's new. It's quick if the rows
// are taken in order, with the guesses that `start_loads` gave for them.
pub inline fn Table.place_of<n, T>(
  edit self,
  text: [u8],
  rows: [Row<T>],
  i: Size,
  edit guesses: Guesses,
) -> Place {
  proved require @could_have(guesses)
  claim @could_have(guesses)
  claim i < rows.size and @is_with(old self, result, rows[i].name_in(text))

  if i % group_rows == 0 { @look_ahead(text, rows, i + lead, edit guesses) }
  (row, guess) = (rows[i], guesses[i % guesses.size])
  if @is_at(guess, text, row) { return guess }
  @find_or_add(text, row.start, row.size, row.hash)
}

// This is the earlier table, with the name added at the place if it was new.
pub spec fn Table.is_with<n>(self, earlier: Table<n>, place: Place, name: [u8]) -> Bool {
  @hasher == earlier.hasher
    and @shard == earlier.shard
    and @known.get(place) is some(found)
    and found == name
    and (every other: Place {
      other == place or @known.get(other) == earlier.known.get(other)
    })
    and (every other, _ in earlier.known { @value_at(other) == earlier.value_at(other) })
    and if earlier.known.has(place) {
      identical(@known, earlier.known)
    } else {
      every byte in @value_at(place) { byte == 0 }
    }
}

// Loads are started in bursts, for this many rows, since each holds up what follows it until its
// address has been translated.
const group_rows = 16

// A row's bucket is requested this many rows before its record, and that as many before it's used.
const lead = 2 * group_rows

// A ring, with the place that each row's bucket points to. That's nearly always its name's.
pub type Guesses = [Place; 2 * lead]

// No guess points into the middle of a record, where other bytes could pass for a name.
pub spec fn Table.could_have<n>(self, guesses: Guesses) -> Bool {
  every guess in guesses { guess == nowhere or @known.has(guess) }
}

pub inline fn Table.start_loads<n, T>(self, text: [u8], rows: [Row<T>]) -> Guesses {
  claim @could_have(result)

  simd512.enable()
  var guesses = [nowhere; 2 * lead]
  for row in rows.first_items(lead) { @index.prefetch(row.hash) }
  for start in 0..lead by group_rows { @look_ahead(text, rows, start, edit guesses) }
  guesses
}

inline fn Table.look_ahead<n, T>(
  self,
  text: [u8],
  rows: [Row<T>],
  start: Size,
  edit guesses: Guesses,
) {
  proved require @could_have(guesses)
  claim @could_have(guesses)

  if start >= rows.size { return }

  edit found = guesses.chunk(start % guesses.size / group_rows, group_rows)
  for k, row in rows[start..].first_items(group_rows) {
    found[k] = @index.guess(row.hash)
    text.prefetch(row.start - (n + 1))
    text.prefetch(row.start - (n + 1) + 63)
  }

  for row in rows[min(start + lead, rows.size)..].first_items(group_rows) {
    @index.prefetch(row.hash)
  }

  for guess in found { @prefetch(guess) }
}

// It's also false of a name that's too long to compare as one vector.
inline fn Table.is_at<n, T>(self, place: Place, text: [u8], row: Row<T>) -> Bool {
  proved require place == nowhere or @known.has(place)
  claim if result {
    @known.get(place) is some(name) and name == row.name_in(text)
  }

  stored = @records[unit * Int(place)..unit * Int(place) + 64]
  wanted = text[row.start - (n + 1)..row.start - (n + 1) + 64]
  differences = (masks.bitmask_x64(k => stored[k] != wanted[k]) >> (n + 1)) | (1 << (63 - n))
  prove every k in n + 1..64 {
    k - (n + 1) >= differences.trailing_zeros() or stored[k] == wanted[k]
  }

  prove every i in 0..min(differences.trailing_zeros(), 63 - n) {
    @records[unit * place + n + 1 + i] == text[row.start + i]
  }

  prove differences.trailing_zeros() <= 63 - n
  place != nowhere and Int(stored[n]) == row.size and differences.trailing_zeros() >= row.size
}

simd fn Table.find<n>(self, name: [u8], hash: u32) -> Place {
  claim result == nowhere or (@known.get(result) is some(found) and found == name)
  claim if result == nowhere and hash == @hasher.hash_of(name) {
    every _, other in @known { other != name }
  }

  var at = @index.home(hash)
  loop {
    invariant at % bucket_slots == 0
    invariant every place, other in @known {
      if other == name and hash == @hasher.hash_of(name) and not @index.is_dropped() {
        @index.is_on_the_way(at, place)
      }
    }

    (matching, is_full) = @index.look_in(at, hash)
    var matches = matching
    while matches != 0 {
      invariant matches & matching == matches
      invariant every k in 0..bucket_slots {
        if has_bit(matching, k) and not has_bit(matches, k) {
          @known.get(@index.place_in(at + k)) != name
        }
      }

      place = @index.place_in(at + matches.trailing_zeros())
      if @name(place) == name { return place }
      matches &= matches - 1
    }

    if not is_full { return nowhere }
    at = @index.after(at)
  }
}

simd fn Table.find_or_add<n>(edit self, text: [u8], start: Size, size: Size, hash: u32) -> Place {
  claim start + size <= text.size and @is_with(old self, result, text[start..start + size])

  name = text[start..start + size]
  found = @find(name, hash)
  if found != nowhere { return found }

  // A name that was looked for in the wrong place might be added twice.
  if hash != @hasher.hash(text, start, size) or shard_of(hash) != @shard {
    panic("a row has its name's hash, and is dealt to that hash's shard")
  }

  if @index.is_crowded(@count) { @grow_index() }
  @append(name, hash)
}

inline fn Table.append<n>(edit self, name: [u8], hash: u32) -> Place {
  proved require hash == @hasher.hash_of(name) and shard_of(hash) == @shard
  proved require not @index.is_dropped()
  proved require every _, other in @known { other != name }
  claim @is_with(old self, result, name)

  place = u32(@end / unit)
  spec (records, end) = (@records, @end)
  @end = write_record<n>(edit @records, @end, name)
  proof record_added(@known, @order, records, end, @records, @end, n, place, name)
  @index.add(hash, place)
  @count += 1
  (@known, @order) = (proof_only(@known.with_entry(place, name)), proof_only(@order + [place]))
  place
}

// Writes the name after `n` zeros, and returns where its record ends.
inline fn write_record<n>(edit records: List<u8>, at: Size, name: [u8]) -> Size {
  proved require at % unit == 0 and at <= records.size and are_zeros_from(records, at)
  claim result == record_end(at / unit, name.size, n) and result <= records.size
  claim records.size >= old records.size and every i in 0..at { records[i] == (old records)[i] }
  claim is_record(records, at / unit, name, n) and are_zeros_from(records, result)
  claim every i in at..at + n { records[i] == 0 }

  start = at + n + (if name.size < long_name { 1 } else { 9 })
  end = (start + name.size).round_up(unit)
  if end + margin > records.size { records.grow_to(end + margin + min(end, 4096), 0) }
  records[at + n] = u8(min(name.size, long_name))
  if name.size >= long_name { records.store_le64(at + n + 1, u64(name.size)) }
  records[start..start + name.size].copy_from(name)
  end
}

// Every name has to be hashed again, so the index grows faster while its memory doesn't matter.
simd fn Table.grow_index<n>(edit self) {
  proved require not @index.is_dropped()
  claim not @index.is_dropped() and identical(self, Table { ..old self, index: @index })

  var entries = List<(u32, Place)>()
  entries.reserve(@count)
  for place in @places() {
    invariant entries.map(entry => entry.1) + _rest.remaining() == @order
    invariant every entry in entries {
      @known.get(entry.1) is some(name) and entry.0 == @hasher.hash_of(name)
    }

    (start, size) = @name_span(place)
    entries.push((@hasher.hash(@records, start, size), place))
  }

  size = @index.slots.size
  @index = Index.of(entries, size * (if size < 1 << 16 { 4 } else { 2 }), @index.place_mask)
}
