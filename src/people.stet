// Two files may spell a customer differently, and it's better to miss a reminder than an opt-out.
// So spellings are taken for one person if they differ only in case, in invisible characters, in
// the kind of a space or in spaces at the ends.
import masks
import unicode
import ./ledger { Customer, Ledger }
import ./names { Batches, Hasher, Row, margin, rows_for }

// The key that all of a person's spellings share, given one that has been trimmed.
// - That the first case agrees with the unicode library is only tested.
pub spec fn person(name: [u8]) -> [u8] {
  opaque
  if name.size <= 64 and (every byte in name { byte < 128 }) {
    name.map(byte => byte.lower_ascii())
  } else if name.size <= Size.max_items() and unicode_key(name) is some(key) {
    key.bytes
  } else {
    []
  }
}

// The same key, for one of the ledger's customers.
pub spec fn person_of(customer: Customer, ledger: Ledger) -> [u8] {
  person(ledger.name_of(customer))
}

fn unicode_key(name: [u8]) -> Text? { with_one_i(unicode.name_key(as_seen(try name.utf8()))) }

// This comes first, since an invisible character can hide a space at the end, or part a letter from
// its accent.
fn as_seen(name: Str) -> Text {
  var seen = ""
  for char in name.chars {
    if unicode.is_default_ignorable(char) { continue }
    seen.push_char(if unicode.category(char) is :space_separator { ' ' } else { char })
  }

  seen
}

// Turkish pairs I with ı and İ with i, and other languages pair I with i, so all four are one
// letter here. In the library's key, İ has become an i and a combining dot, which may be among
// other accents.
fn with_one_i(take key: Text) -> Text {
  if not key.contains("ı") and not key.contains("\u{307}") { return key }
  var plain = "", is_on_i = false
  for char in unicode.nfd(key.replace("ı", "i")).chars {
    is_accent = unicode.category(char) is :nonspacing_mark | :spacing_mark
    is_on_i = char == 'i' or (is_on_i and is_accent)
    if not (is_on_i and char == '\u{307}') { plain.push_char(char) }
  }

  unicode.nfc(plain)
}

pub data Entry<T> { spelling: ProofOnly<List<u8>>, value: T }

// A batch of people to look up, each by their key.
pub type People<T> {
  pub readonly keys: List<u8> = [],
  pub readonly rows: Batches<Entry<T>>,
  undealt: List<Row<Entry<T>>> = [],
  end: Size = margin,  // Of the last key.
}
  claim have_keys(@rows.dealt + @undealt, @keys, @end)

spec fn have_keys<T>(rows: [Row<Entry<T>>], keys: [u8], end: Int) -> Bool {
  every row in rows {
    row.start + row.size <= min(end, keys.size) and row.name_in(keys) == person(row.value.spelling)
  }
}

pub spec fn People.entries<T>(self) -> [Entry<T>] { (@rows.dealt + @undealt).map(row => row.value) }

pub fn People.new<T: Plain>() -> People<T> { People { rows: Batches.new() } }

pub fn People.clear<T>(edit self) {
  claim @entries().is_empty()

  @rows.clear()
  @undealt.clear()
  @end = margin
}

// Call it after the last `add`.
pub fn People.flush<T: Plain>(edit self) {
  claim @rows.dealt.map(row => row.value) == (old self).entries()

  @rows.deal(@undealt)
  @undealt.clear()
}

// Returns the rows that were dealt to the shard.
pub fn People.of<T>(self, shard: Size) -> [Row<Entry<T>>] {
  claim result == rows_for(shard, @rows.dealt)
  claim every row in result { row.name_in(@keys) == person(row.value.spelling) }

  @rows.of(shard)
}

// The name is `text[start..start + size]`, which has been trimmed, and has a margin after it.
pub inline fn People.add<T: Plain>(
  edit self,
  text: [u8],
  start: Size,
  size: Size,
  hasher: Hasher,
  value: T,
) {
  claim start + size <= text.size
    and @entries() == (old self).entries() + [Entry { spelling: text[start..start + size], value }]

  key_size = write_key(edit @keys, @end, text, start, size)
  @undealt.push(Row {
    start: @end,
    size: key_size,
    hash: hasher.hash(@keys, @end, key_size),
    value: Entry { spelling: proof_only(text[start..start + size]), value },
  })

  @end += key_size
}

// One person's key at a time, in a buffer that's used again for the next.
pub type PersonKey { buffer: List<u8> = [], size: Size = 0, padded_name: List<u8> = [] }
  claim @size <= @buffer.size

pub fn PersonKey.new() -> PersonKey { PersonKey {} }

// The name is given as it is to `People.add`.
pub inline fn PersonKey.set(edit self, text: [u8], start: Size, size: Size) {
  claim start + size <= text.size and @bytes() == person(text[start..start + size])

  @size = write_key(edit @buffer, 0, text, start, size)
}

pub inline fn PersonKey.set_customer(edit self, customer: Customer, ledger: Ledger) {
  proved require ledger.has(customer)
  claim @bytes() == person_of(customer, ledger)

  table = ledger.shards[customer.shard].names
  (start, size) = table.name_span(customer.place)
  @set(table.text(), start, size)
}

// This is for a trimmed name that stands alone. A name is read as one whole vector, which may reach
// past its end, so it's first copied to where it has a margin.
pub inline fn PersonKey.set_name(edit self, name: [u8]) {
  claim @bytes() == person(name)

  @padded_name.grow_to(name.size + margin, 0)
  @padded_name[..name.size].copy_from(name)
  @size = write_key(edit @buffer, 0, @padded_name, 0, name.size)
}

pub inline fn PersonKey.bytes(self) -> [u8] { @buffer[..@size] }

pub inline fn PersonKey.hash(self, hasher: Hasher) -> u32 {
  claim result == hasher.hash_of(@bytes())

  hasher.hash(@buffer, 0, @size)
}

// Writes the name's key at `at`, with a margin after it, and returns its size.
inline fn write_key(edit keys: List<u8>, at: Size, text: [u8], start: Size, size: Size) -> Size {
  claim start + size <= text.size
    and at + result <= keys.size
    and keys[at..at + result] == person(text[start..start + size])
  claim starts_the_same(old keys, keys, at)

  if at + 64 + margin > keys.size { keys.grow_to(at + 4096, 0) }
  block = text[start..start + 64]
  ascii = masks.bitmask_x64(k => block[k] >= 128).trailing_zeros()
  if ascii < size {
    return write_any_key(edit keys, at, text[start..start + size])
  }

  edit key = keys[at..at + 64]
  for k in 0..64 { key[k] = block[k].lower_ascii() }
  size
}

fn write_any_key(edit keys: List<u8>, at: Size, name: [u8]) -> Size {
  proved require name.size > 64 or any byte in name { byte >= 128 }
  claim at + result <= keys.size and keys[at..at + result] == person(name)
  claim starts_the_same(old keys, keys, at)

  key = unicode_key(name) else panic("the reader has checked that it's UTF-8")
  keys.grow_to(at + key.size + margin, 0)
  keys[at..at + key.size].copy_from(key)
  key.size
}

spec fn starts_the_same(before: [u8], keys: [u8], end: Int) -> Bool {
  before.size <= keys.size and every i, byte in before { i >= end or keys[i] == byte }
}
