// Why the standing that's looked up is that of all the person's rows.
part of contacts

type Standings = Table<standing_bytes>

spec fn contact_in(entry: Entry<Standing>) -> Contact {
  Contact { customer: entry.spelling, standing: entry.value }
}

spec fn standing_at(table: Standings, place: Place) -> Standing {
  opaque
  Standing.unpack(table.value_at(place).load_le32(0))
}

spec fn has_key(table: Standings, key: [u8]) -> Bool {
  any _, other in table.known { other == key }
}

spec fn are_standings_kept(table: Standings, rows: [Contact]) -> Bool {
  opaque
  (every row in rows { has_key(table, person(row.customer)) })
    and every place, key in table.known { standing_at(table, place).sums_up(rows, key) }
}

spec fn are_shards(rolls: [Roll], hasher: Hasher) -> Bool {
  rolls.size == shard_count
    and every shard, roll in rolls { roll.table.shard == shard and roll.table.hasher == hasher }
}

// Everyone is still where they were.
spec fn Roll.has_all_of(self, earlier: Roll) -> Bool {
  @table.shard == earlier.table.shard
    and @table.hasher == earlier.table.hasher
    and every place, key in earlier.table.known { @table.known.get(place) == key }
}

spec fn Contacts.has_rows_of(self, earlier: Contacts) -> Bool {
  every shard in 0..shard_count { @rolls[shard].rows == earlier.rolls[shard].rows }
}

spec fn Contacts.has_all_of(self, earlier: Contacts) -> Bool {
  @has_rows_of(earlier)
    and every shard in 0..shard_count { @rolls[shard].has_all_of(earlier.rolls[shard]) }
}

// The number and the standing are those of the person with this key.
spec fn Roll.knows(self, found: (Person, Standing), key: [u8]) -> Bool {
  0 <= found.0 < (1 << 32) * shard_count
    and found.0 % shard_count == @table.shard
    and @table.known.get(u32(found.0 / shard_count)) == key
    and found.1.sums_up(@rows, key)
}

spec fn Contacts.knows(self, found: (Person, Standing), key: [u8]) -> Bool {
  found.0 >= 0 and @rolls[found.0 % shard_count].knows(found, key)
}

proof fn still_knows(earlier: Contacts, contacts: Contacts, found: (Person, Standing), key: [u8]) {
  require contacts.has_all_of(earlier), earlier.knows(found, key)
  claim contacts.knows(found, key)
}

proof fn one_number_each(
  contacts: Contacts,
  one: (Person, Standing),
  key: [u8],
  other: (Person, Standing),
  other_key: [u8],
) {
  require contacts.knows(one, key), contacts.knows(other, other_key)
  claim (one.0 == other.0) == (key == other_key)
}

// A person's rows are all in their own shard's roll.
proof fn no_rows_elsewhere(contacts: Contacts, found: (Person, Standing), key: [u8]) {
  require contacts.knows(found, key)
  claim found.1.sums_up(contacts.rows(), key)

  prove every shard, roll in contacts.rolls {
    every row in roll.rows { contacts.hasher.shard_for(person(row.customer)) == shard }
  }
}

proof fn person_added(
  earlier: Standings,
  table: Standings,
  rows: [Contact],
  place: Place,
  key: [u8],
) {
  require are_standings_kept(earlier, rows), table.is_with(earlier, place, key)
  claim are_standings_kept(table, rows) and standing_at(table, place).sums_up(rows, key)

  unfold are_standings_kept(earlier, rows)
  prove every other, _ in earlier.known {
    standing_at(table, other) == standing_at(earlier, other)
  } by {
    unfold standing_at(table, other)
    unfold standing_at(earlier, other)
  }

  if not earlier.known.has(place) {
    prove not has_key(earlier, key)
    prove standing_at(table, place) == Standing {} by { unfold standing_at(table, place) }
    unfold Standing {}.sums_up(rows, key)
  }

  prove every other, kept in table.known { other == place or earlier.known.get(other) == kept }
  prove every other, kept in earlier.known { table.known.get(other) == kept }
  prove every row in rows { has_key(table, person(row.customer)) }
  unfold are_standings_kept(table, rows)
}

proof fn one_more_row(was: Standing, now: Standing, rows: [Contact], row: Contact, key: [u8]) {
  require was.sums_up(rows, key)
  require now == if person(row.customer) == key { was.merged(row.standing) } else { was }
  claim now.sums_up(rows + [row], key)
}

proof fn row_merged(
  earlier: Standings,
  table: Standings,
  rows: [Contact],
  place: Place,
  row: Contact,
  packed: u32,
) {
  require are_standings_kept(earlier, rows), table.has_same_names(earlier)
  require table.known.get(place) == person(row.customer),
    table.value_at(place).load_le32(0) == packed
  require Standing.unpack(packed) == standing_at(earlier, place).merged(row.standing)
  require every other, _ in table.known {
    other == place or table.value_at(other) == earlier.value_at(other)
  }

  claim are_standings_kept(table, rows + [row])

  prove every other, key in table.known {
    standing_at(table, other).sums_up(rows + [row], key)
  } by {
    one_more_row(standing_at(earlier, other), standing_at(table, other), rows, row, key)
  }
}
