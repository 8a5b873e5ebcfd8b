// The contact file: who has opted out, and when each customer was contacted.
import parallel
import time { DayNumber }
import sorted/numbers
import ./cells { Layout, Span }
import ./input { Problem, no_day }
import ./ledger { Customer, Ledger, Shard }
import ./names { Guesses, Hasher, Place, Row, Table, rows_for, shard_count, shard_of }
import ./people { Entry, People, person, person_of }
import ./pieces { Source }

part proofs/contacts

// What one row says of a person, or what all of their rows say together.
pub data Standing { opted_out: Bool = false, last_contacted: DayNumber? = none }

// One opt-out stands whatever the other rows say, and so does the latest contact.
fn Standing.merged(self, other: Standing) -> Standing {
  claim result.opted_out == (@opted_out or other.opted_out)
  claim result.last_contacted == @last_contacted or result.last_contacted == other.last_contacted
  claim every row in [self, other] {
    if row.last_contacted is some(day) { result.last_contacted is some(last) and last >= day }
  }

  is_later = other.last_contacted is some(day) and (@last_contacted else day) <= day
  Standing {
    opted_out: @opted_out or other.opted_out,
    last_contacted: if is_later { other.last_contacted } else { @last_contacted },
  }
}

// A standing is packed into one number, which is 0 for someone with no row.
const standing_bytes = 4

fn Standing.packed(self) -> u32 {
  claim Standing.unpack(result) == self

  u32(2 * ((@last_contacted else no_day) - no_day) + Int(@opted_out))
}

fn Standing.unpack(packed: u32) -> Standing {
  Standing { opted_out: packed % 2 == 1, last_contacted: DayNumber.of(Int(packed / 2) + no_day) }
}

// A row of the contact file. Only claims use it.
pub spec data Contact { customer: List<u8>, standing: Standing }

// This is what the person's rows say together: no more, and no less.
pub spec fn Standing.sums_up(self, rows: [Contact], key: [u8]) -> Bool {
  opaque
  (every row in rows {
    if person(row.customer) == key { @covers(row.standing) }
  })
    and (not @opted_out
      or any row in rows { person(row.customer) == key and row.standing.opted_out })
    and (@last_contacted is none or any row in rows {
      person(row.customer) == key and row.standing.last_contacted == @last_contacted
    })
}

spec fn Standing.covers(self, row: Standing) -> Bool {
  (@opted_out or not row.opted_out)
    and if row.last_contacted is some(day) { @last_contacted is some(last) and last >= day }
}

// The standings of one shard's people, by their keys.
type Roll { table: Table<standing_bytes>, rows: ProofOnly<List<Contact>> = proof_only([]) }
  claim are_standings_kept(@table, @rows)

// Returns the place of the person in `rows[i]`, and their standing. They're added if they're new.
inline fn Roll.look_up<T>(
  edit self,
  keys: [u8],
  rows: [Row<T>],
  i: Size,
  edit guesses: Guesses,
) -> (Place, Standing) {
  proved require @table.could_have(guesses)
  claim @table.could_have(guesses) and @has_all_of(old self) and @rows == old @rows
  claim i < rows.size and @table.known.get(result.0) == rows[i].name_in(keys)
  claim result.1 == standing_at(@table, result.0) and result.1.sums_up(@rows, rows[i].name_in(keys))

  place = @table.place_of(keys, rows, i, edit guesses)
  proof person_added(old @table, @table, @rows, place, rows[i].name_in(keys))
  (place, Standing.unpack(@table.value(place).load_le32(0)))
}

simd fn Roll.merge_all(edit self, people: People<Standing>, shard: Size) {
  claim @rows == old @rows + rows_for(shard, people.rows.dealt).map(row => contact_in(row.value))

  rows = people.of(shard)
  var guesses = @table.start_loads(people.keys, rows)
  for i, row in rows {
    invariant @table.could_have(guesses)
    invariant @rows == old @rows + rows[..i].map(done => contact_in(done.value))

    (place, standing) = @look_up(people.keys, rows, i, edit guesses)
    merged = standing.merged(row.value.value)
    packed = merged.packed()
    spec table = @table
    @table.edit_value(place, (edit bytes) => bytes.store_le32(0, packed))
    proof row_merged(table, @table, @rows, place, contact_in(row.value), packed)
    @rows = proof_only(@rows + [contact_in(row.value)])
  }
}

// Everyone's standing.
pub type Contacts { hasher: Hasher, rolls: List<Roll> }
  claim are_shards(@rolls, @hasher)

fn Contacts.of(take rolls: List<Roll>, hasher: Hasher) -> Contacts {
  require rolls.size == shard_count
  require every shard, roll in rolls { roll.table.shard == shard and roll.table.hasher == hasher }

  Contacts { hasher, rolls }
}

// All the rows that were read.
pub spec fn Contacts.rows(self) -> [Contact] { @rolls.flat_map(roll => roll.rows) }

port Rolls {
  add(shard: Int, people: People<Standing>)
}

locked type LockedRoll { roll: Roll }

LockedRoll is Rolls {
  fn add(edit self, shard: Int, people: People<Standing>) { @roll.merge_all(people, shard) }
}

pub fn read_contacts(
  file: any Source,
  piece_bytes: Size = pieces.default_piece_bytes / 8,
) -> Contacts {
  hasher = Hasher.new(file.size())
  var open = List.filled_by(shard_count, shard => LockedRoll {
    roll: Roll { table: Table.new(hasher, shard) },
  })

  with Rolls = edit open {
    pieces.read_all(
      file,
      ["customer", "opted_out", "last_contacted"],
      piece_bytes,
      People<Standing>.new(),
      (edit people, edit text, rows, layout) => parse(edit people, edit text, rows, layout, hasher),
      (edit people, _, shard) => Rolls.add(shard, people),
      (customer, opted_out, date) => {
        _ = (input.customer(customer), standing_in(opted_out, date))
      },
    )
  }

  var rolls = List<Roll>()
  for one in take open { rolls.push(take one.roll) }
  Contacts.of(rolls, hasher)
}

simd fn parse(
  edit people: People<Standing>,
  edit text: [u8],
  rows: Span,
  layout: Layout,
  hasher: Hasher,
) {
  people.clear()
  cells.each_batch(edit text, rows, layout, (edit bytes, batch) => {
    for [customer, opted_out, last_contacted] in batch {
      name = cells.contents(edit bytes, customer)
      answer = cells.contents(edit bytes, opted_out)
      date = cells.contents(edit bytes, last_contacted)
      if name.size() == 0 { fail Problem.blank_customer }
      standing = standing_in(bytes[answer.start..answer.end], bytes[date.start..date.end])
      people.add(bytes, name.start, name.size(), hasher, standing)
    }
  })

  people.flush()
}

inline fn standing_in(answer: [u8], date: [u8]) -> Standing {
  Standing {
    opted_out: input.yes_or_no(answer),
    last_contacted: if date.is_empty() { none } else { input.date(date).day_number() },
  }
}

const people_per_batch = 4096

// One person, among all whom one Contacts has been asked about.
pub type Person = Int

// Returns who each customer is, and their standing. Those with no row are added.
pub fn Contacts.identify(
  edit self,
  customers: [Customer],
  ledger: Ledger,
) -> List<(Person, Standing)> {
  proved require every customer in customers { ledger.has(customer) }
  claim @rows() == (old self).rows() and result.size == customers.size

  // Each standing is what all the rows about that customer say, however they spell the name.
  claim every i, customer in customers { result[i].1.sums_up(@rows(), person_of(customer, ledger)) }

  // Two customers are one person just if they have the same key.
  claim every i, one in customers {
    every j, other in customers {
      (result[i].0 == result[j].0) == (person_of(one, ledger) == person_of(other, ledger))
    }
  }

  var found = List<(Person, Standing)>(), people = People<Size>.new()
  found.reserve_exact(customers.size)
  spec keys = customers.map(customer => person_of(customer, ledger))
  while found.size < customers.size {
    invariant found.size <= customers.size and @has_rows_of(old self)
    invariant every i, one in found { @knows(one, keys[i]) }

    batch = customers[found.size..].first_items(people_per_batch)
    spec before = self
    add_people(edit people, batch, ledger, @hasher)
    more = @identify_batch(people, batch.size)
    prove every i, one in found { @knows(one, keys[i]) } by {
      still_knows(before, self, one, keys[i])
    }

    found.append(more)
  }

  prove every i, one in found { one.1.sums_up(@rows(), keys[i]) } by {
    no_rows_elsewhere(self, one, keys[i])
  }

  prove every i, one in found {
    every j, other in found { (one.0 == other.0) == (keys[i] == keys[j]) }
  } by {
    one_number_each(self, one, keys[i], other, keys[j])
  }

  found
}

// Each entry's value is the customer's position.
simd fn add_people(
  edit people: People<Size>,
  customers: [Customer],
  ledger: Ledger,
  hasher: Hasher,
) {
  proved require every customer in customers { ledger.has(customer) }
  claim people.rows.dealt.size == customers.size
  claim every i, row in people.rows.dealt {
    row.value.value == i and row.value.spelling == ledger.name_of(customers[i])
  }

  people.clear()
  for i, customer in customers {
    invariant people.entries().size == i
    invariant every j, entry in people.entries() {
      entry.value == j and entry.spelling == ledger.name_of(customers[j])
    }

    ledger.prefetch(customers, i + 32)
    table = ledger.shards[customer.shard].names
    (start, size) = table.name_span(customer.place)
    people.add(table.text(), start, size, hasher, i)
  }

  people.flush()
}

fn Contacts.identify_batch(
  edit self,
  people: People<Size>,
  count: Size,
) -> List<(Person, Standing)> {
  spec dealt = people.rows.dealt
  proved require dealt.size == count and every i, row in dealt { row.value.value == i }
  claim @has_all_of(old self) and result.size == count
  claim every i, one in result { @knows(one, person(dealt[i].value.spelling)) }

  var found = List.filled(count, (0, Standing {}))
  for shard in 0..shard_count {
    invariant every i, row in dealt {
      if shard_of(row.hash) < shard {
        @rolls[shard_of(row.hash)].knows(found[i], person(row.value.spelling))
      }
    }

    @rolls[shard].identify(people, shard, edit found)
  }

  found
}

// Fills in those of the people who were dealt to this shard.
simd fn Roll.identify(
  edit self,
  people: People<Size>,
  shard: Size,
  edit found: [(Person, Standing)],
) {
  spec dealt = people.rows.dealt
  proved require dealt.size == found.size and every i, row in dealt { row.value.value == i }
  proved require shard == @table.shard
  claim @has_all_of(old self) and @rows == old @rows
  claim every i, row in dealt {
    if shard_of(row.hash) == shard {
      @knows(found[i], person(row.value.spelling))
    } else {
      found[i] == (old found)[i]
    }
  }

  rows = people.of(shard)
  var guesses = @table.start_loads(people.keys, rows)
  prove every row in rows {
    row.value.value < dealt.size
      and identical(dealt[row.value.value], row)
      and shard_of(row.hash) == shard
  }

  for k, row in rows {
    invariant @table.could_have(guesses) and @has_all_of(old self) and @rows == old @rows
    invariant every j in 0..k {
      @knows(found[rows[j].value.value], person(rows[j].value.spelling))
    }

    (place, standing) = @look_up(people.keys, rows, k, edit guesses)
    found[row.value.value] = (Int(place) * shard_count + shard, standing)
  }
}

// Counts the people who aren't anywhere in the order file.
pub fn Contacts.strangers(self, ledger: Ledger) -> Size {
  matches = parallel.map(ledger.shards, shard => @matches_in(shard))
  matched = parallel.filled_by(shard_count, shard => {
    var places = matches.flat_map(by_table => by_table[shard])
    numbers.sort_u32s(edit places)
    places.dedup()
    places.size
  })

  @rolls.sum(roll => roll.table.count) - matched.sum()
}

// Returns the places of the shard's customers in each table.
simd fn Contacts.matches_in(self, shard: Shard) -> List<List<Place>> {
  var matches = List.filled(shard_count, List<Place>()), people = People<()>.new(), waiting = 0
  for place in shard.names.places() {
    (start, size) = shard.names.name_span(place)
    people.add(shard.names.text(), start, size, @hasher, ())
    waiting += 1
    if waiting % people_per_batch == 0 { @find_matches(edit people, edit matches) }
  }

  @find_matches(edit people, edit matches)
  matches
}

simd fn Contacts.find_matches(self, edit people: People<()>, edit matches: [List<Place>]) {
  people.flush()
  for shard, roll in @rolls {
    roll.table.find_all(people.keys, people.of(shard), (_, place) => matches[shard].push(place))
  }

  people.clear()
}
