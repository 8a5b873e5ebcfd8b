import ./names { shard_count }
import ./plain

fn keys_of(spellings: [Text]) -> List<Text> {
  var people = People<Int>.new(), found = List<Text>.filled(spellings.size, "")
  for i, name in spellings {
    people.add(concat([name, "É".repeat(32)]), 0, name.size, Hasher.new(1), i)
  }

  people.flush()
  for shard in 0..shard_count {
    for row in people.of(shard) {
      found[row.value.value] = people.keys[row.start..row.start + row.size].utf8_lossy()
    }
  }

  found
}

fn expect_plain_keys(spellings: [Text]) {
  expect keys_of(spellings) == spellings.map(name => plain.person(name))
}

test "a key is the plain one" (spellings: [Text]) {
  expect_plain_keys(spellings.map(name => copy unicode.trim(name)))
}

test "for every ASCII character, and on both sides of a vector's size" {
  for byte in 0..128 {
    char = Char(u8(byte))
    expect_plain_keys(["{char}A{char}", "A{char}b"].map(name => copy unicode.trim(name)))
  }

  expect_plain_keys(["A".repeat(64), "A".repeat(65), "A".repeat(63) + "É", "İ".repeat(3000), "B"])
}

test "no change of case makes someone another person, in any alphabet" {
  for code in 0..0x11_0000 {
    char = Char.of(u32(code)) else continue
    if unicode.upper_char(char) == unicode.lower_char(char) and not unicode.is_lower(char) {
      continue
    }

    // NFD puts the accent before a Greek iota subscript, whose capital would otherwise take it.
    for name in ["{char}", "a{char}", unicode.nfd("{char}\u{301}a")] {
      keys = keys_of([
        name,
        unicode.upper(name),
        unicode.lower(name),
        unicode.lower_simple(name),
        unicode.nfd(name),
        unicode.nfc(name),
      ])
      expect keys == List.filled(keys.size, keys[0])
    }
  }
}
