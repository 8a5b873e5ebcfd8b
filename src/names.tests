import sim

// Lays the names end to end, and gives each row its position as its value.
fn batch_of(names: [Text], hasher: Hasher) -> (List<u8>, List<Row<Int>>) {
  spare = "x".repeat(margin)
  text = concat([spare, names.join(""), spare])
  var rows = List<Row<Int>>(), start = margin
  for value, name in names {
    rows.push(Row { start, size: name.size, hash: hasher.hash(text, start, name.size), value })
    start += name.size
  }

  (text, rows)
}

fn of_shard(names: [Text], hasher: Hasher, shard: Size) -> List<Text> {
  batch_of(names, hasher).1.filter(row => shard_of(row.hash) == shard).map(row => names[row.value])
}

// Counts the shard's names in a Table and in a Map, a batch at a time, and compares the two.
fn expect_same_as_map(batches: [List<Text>], hasher: Hasher, shard: Size) {
  var counts = Table<3>.new(hasher, shard), plain = Map<Text, Int>()
  for batch in batches {
    names = of_shard(batch, hasher, shard)
    (text, rows) = batch_of(names, hasher)
    var places = List.filled(names.size, nowhere)
    counts.find_all(text, rows, (i, place) => { places[i] = place })
    for i, name in names {
      expect (places[i] != nowhere) == plain.has(name)
      expect places[i] == nowhere or counts.name(places[i]) == name.bytes
    }

    var guesses = counts.start_loads(text, rows)
    for i, name in names {
      place = counts.place_of(text, rows, i, edit guesses)
      expect counts.name(place) == name.bytes
      plain.increment(name)
      counts.edit_value(place, (edit value) => value.store_le16(1, value.load_le16(1) + 1))
    }
  }

  var found = List<(Text, Int)>()
  for place in counts.places() {
    found.push((counts.name(place).utf8_lossy(), counts.value(place).load_le16(1)))
  }

  expect found == plain.map((name, count) => (name, count))
  expect counts.count == plain.size
}

// Names that differ only in their size or in one byte, around each size at which the code changes.
fn similar_name() -> Text {
  size = sim.one_of([1, 2, 30, 59, 60, 61, 64, 65, 128, 129, 254, 255, 256, 600])
  before = sim.one_of([0, size / 2, size - 1])
  "a".repeat(before) + sim.one_of(["a", "b", "\u{0}"]) + "a".repeat(size - 1 - before)
}

type Sizes = List<u8> where it.size <= 4

test "agrees with a Map, even if every name's hash is the same" (sizes: Sizes, seed: u8) {
  batches = sizes.map(size => List.filled_by(size, _ => similar_name()))
  for shard in 0..shard_count {
    expect_same_as_map(batches, Hasher.new(seed), shard)
    expect_same_as_map(batches, Hasher { keys: [0; 8] }, shard)
  }
}

test "and does so as it grows" {
  hasher = Hasher.new(1)
  names = of_shard(List.filled_by(150_000, i => "c{i}@x.org"), hasher, 0)
  batches = List.filled_by(30, day => List.filled_by(500, i => names[(i * i + 7 * day) % 9001]))
  expect_same_as_map(batches, hasher, 0)
}

test "names that are much alike are spread over the shards" {
  (_, rows) = batch_of(List.filled_by(3200, i => "customer{i}@example.com"), Hasher.new(1))
  for shard in 0..shard_count {
    expect 140 < rows.count(row => shard_of(row.hash) == shard) < 260
  }
}
