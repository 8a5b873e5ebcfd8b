import ./names { shard_count }

fn expect_library_keys(spellings: [Text]) {
  var people = People<Int>.new(), found = List<Text>.filled(spellings.size, "")
  for i, name in spellings {
    people.add(concat([name, "É".repeat(32)]), 0, name.size, Hasher.new(1), i)
  }

  people.flush()
  for shard in 0..shard_count {
    for row in people.of(shard) {
      found[row.value.value] = people.keys[row.start..row.start + row.size].utf8_lossy()
    }
  }

  expect found == spellings.map(name => unicode.name_key(name))
}

test "a key is the unicode library's" (spellings: [Text]) {
  expect_library_keys(spellings.map(name => copy unicode.trim(name)))
}

test "for every ASCII character, and on both sides of a vector's size" {
  for byte in 0..128 {
    char = Char(u8(byte))
    expect_library_keys(["{char}A{char}", "A{char}b"].map(name => copy unicode.trim(name)))
  }

  expect_library_keys(["A".repeat(64), "A".repeat(65), "A".repeat(63) + "É", "İ".repeat(3000), "B"])
}
