import ./names { shard_count }
import ./plain

fn keys_of(spellings: [Text]) -> List<Text> {
  var people = People<Int>.new(), found = List<Text>.filled(spellings.size, "")
  for i, name in spellings {
    people.add(concat([name, "É".repeat(32)]), 0, name.size, Hasher.new(1), i)
  }

  people.flush()
  for shard in 0..shard_count {
    for row in people.of(shard) {
      found[row.value.value] = people.keys[row.start..row.start + row.size].utf8_lossy()
    }
  }

  found
}

fn expect_plain_keys(spellings: [Text]) {
  expect keys_of(spellings) == spellings.map(name => plain.person(name))
}

test "a key is the plain one" (spellings: [Text]) {
  expect_plain_keys(spellings.map(name => copy unicode.trim(name)))
}

test "for every ASCII character, and on both sides of a vector's size" {
  for byte in 0..128 {
    char = Char(u8(byte))
    expect_plain_keys(["{char}A{char}", "A{char}b"].map(name => copy unicode.trim(name)))
  }

  expect_plain_keys(["A".repeat(64), "A".repeat(65), "A".repeat(63) + "É", "İ".repeat(3000), "B"])
}

test "no change of case makes someone another person, in any alphabet" {
  for code in 0..0x11_0000 {
    char = Char.of(u32(code)) else continue
    if unicode.upper_char(char) == unicode.lower_char(char) and not unicode.is_lower(char) {
      continue
    }

    // NFD puts the accent before a Greek iota subscript, whose capital would otherwise take it.
    for name in ["{char}", "a{char}", unicode.nfd("{char}\u{301}a")] {
      keys = keys_of([
        name,
        unicode.upper(name),
        unicode.lower(name),
        unicode.lower_simple(name),
        unicode.nfd(name),
        unicode.nfc(name),
      ])
      expect keys == List.filled(keys.size, keys[0])
    }
  }
}

// Unicode's default ignorable code points, and its space separators, as it lists them.
fn is_invisible(code: Int) -> Bool {
  code is 0xad | 0x34f | 0x61c | 0x115f..=0x1160 | 0x17b4..=0x17b5 | 0x180b..=0x180f
    or code is 0x200b..=0x200f | 0x202a..=0x202e | 0x2060..=0x206f | 0x3164 | 0xfe00..=0xfe0f
    or code is 0xfeff | 0xffa0 | 0xfff0..=0xfff8 | 0x1_bca0..=0x1_bca3 | 0x1_d173..=0x1_d17a
    or code is 0xe_0000..=0xe_0fff
}

fn is_separator(code: Int) -> Bool {
  code is 0x20 | 0xa0 | 0x1680 | 0x2000..=0x200a | 0x202f | 0x205f | 0x3000
}

test "just the invisible characters count for nothing, and just the separators as a space" {
  (joined, spaced) = (unicode_key("ab"), unicode_key("a b"))
  for code in 0..0x11_0000 {
    char = Char.of(u32(code)) else continue
    key = unicode_key("a{char}b")
    expect (code, key == joined, key == spaced) == (code, is_invisible(code), is_separator(code))
  }
}

// Letters and accents that combine or change places, with spaces and invisible characters.
const awkward = "iIıİeé\u{301}\u{307}\u{323} \u{a0}\t\u{200b}\u{34f}"

fn awkward_names(size: Size) -> List<Text> {
  if size == 0 { return [""] }
  awkward_names(size - 1).flat_map(start => awkward.char_list().map(char => "{start}{char}"))
}

// The reader trims each name first.
fn keys_as_read(names: [Text]) -> List<Text> { keys_of(names.map(name => copy unicode.trim(name))) }

test "no invisible character or kind of space makes someone another person, wherever it stands" {
  (start, end) = each(("", ""), ("Ann ", "Lee"), ("x".repeat(62), ""))
  names = awkward_names(4).map(middle => start + middle + end)
  seen =
    names.map(name => name.replace("\u{200b}", "").replace("\u{34f}", "").replace("\u{a0}", " "))
  (keys, seen_keys) = (keys_as_read(names), keys_as_read(seen))
  for i, name in names { expect (name, keys[i]) == (name, seen_keys[i]) }
}

// An invisible character can keep a dot or an accent from its letter, until it's taken out.
test "spellings that match with their invisible characters left in are one person" {
  names = awkward_names(4)
  var key_of_match = Map<Text, Text>()
  for i, key in keys_as_read(names) {
    literal = unicode.nfc(unicode.name_key(names[i]).replace("ı", "i").replace("i\u{307}", "i"))
    expect (names[i], key) == (names[i], key_of_match.get_or_insert(literal, key))
  }
}

// The first and last would match with their invisible characters left in. NOTES.md has why not.
test "an accent's place still counts beside a Greek iota" {
  expect keys_of(["ᾳ\u{200b}\u{301}", "ᾴ", "άι", "αί", "αι\u{200b}\u{301}"])
    == ["άι", "άι", "άι", "αί", "αί"]
}
