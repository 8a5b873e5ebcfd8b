// The contact file: who has opted out, and when each customer was contacted.
import parallel
import time { DayNumber }
import sorted/numbers
import ./cells { Layout, Span }
import ./input { Problem }
import ./ledger { Customer, Ledger, Shard }
import ./names { Hasher, Place, Row, Table, shard_count }
import ./people { Entry, People }
import ./pieces { Source }

// What one row says of a person, or what all of their rows say together.
pub data Standing { opted_out: Bool = false, last_contacted: DayNumber? = none }

// One opt-out stands whatever the other rows say, and so does the latest contact.
fn Standing.merged(self, other: Standing) -> Standing {
  claim result.opted_out == (@opted_out or other.opted_out)
  claim result.last_contacted == @last_contacted or result.last_contacted == other.last_contacted
  claim every row in [self, other] {
    if row.last_contacted is some(day) { result.last_contacted is some(last) and last >= day }
  }

  is_later = other.last_contacted is some(day) and (@last_contacted else day) <= day
  Standing {
    opted_out: @opted_out or other.opted_out,
    last_contacted: if is_later { other.last_contacted } else { @last_contacted },
  }
}

// A standing is packed into one number, which is 0 for someone with no row.
const standing_bytes = 4
const no_day = -719_529

fn Standing.packed(self) -> u32 {
  claim Standing.unpack(result) == self

  u32(2 * ((@last_contacted else no_day) - no_day) + Int(@opted_out))
}

fn Standing.unpack(packed: u32) -> Standing {
  Standing { opted_out: packed % 2 == 1, last_contacted: DayNumber.of(Int(packed / 2) + no_day) }
}

// Everyone's standing, by their key.
pub type Contacts { hasher: Hasher, tables: List<Table<standing_bytes>> }

port Tables {
  add(shard: Int, keys: [u8], rows: [Row<Entry<Standing>>])
}

locked type LockedTable { table: Table<standing_bytes> }

LockedTable is Tables {
  fn add(edit self, _shard: Int, keys: [u8], rows: [Row<Entry<Standing>>]) {
    merge_all(edit @table, keys, rows)
  }
}

simd fn merge_all(edit table: Table<standing_bytes>, keys: [u8], rows: [Row<Entry<Standing>>]) {
  var guesses = table.start_loads(keys, rows)
  for i, row in rows {
    place = table.place_of(keys, rows, i, edit guesses)
    packed = standing_at(table, place).merged(row.value.value).packed()
    table.edit_value(place, (edit bytes) => bytes.store_le32(0, packed))
  }
}

inline fn standing_at(table: Table<standing_bytes>, place: Place) -> Standing {
  Standing.unpack(table.value(place).load_le32(0))
}

pub fn read_contacts(file: any Source) -> Contacts {
  hasher = Hasher.new(file.size())
  var open = List.filled_by(shard_count, shard => LockedTable { table: Table.new(hasher, shard) })
  with Tables = edit open {
    pieces.read_all(
      file,
      ["customer", "opted_out", "last_contacted"],
      pieces.default_piece_bytes / 8,
      People<Standing>.new(),
      (edit people, edit text, rows, layout) => parse(edit people, edit text, rows, layout, hasher),
      (edit people, _, shard) => Tables.add(shard, people.keys, people.of(shard)),
      (customer, opted_out, date) => {
        _ = (input.customer(customer), standing_in(opted_out, date))
      },
    )
  }

  var tables = List<Table<standing_bytes>>()
  for one in take open { tables.push(take one.table) }
  Contacts { hasher, tables }
}

simd fn parse(
  edit people: People<Standing>,
  edit text: [u8],
  rows: Span,
  layout: Layout,
  hasher: Hasher,
) {
  people.clear()
  cells.each_batch(edit text, rows, layout, (edit bytes, batch) => {
    for [customer, opted_out, last_contacted] in batch {
      name = cells.contents(edit bytes, customer)
      answer = cells.contents(edit bytes, opted_out)
      date = cells.contents(edit bytes, last_contacted)
      if name.size() == 0 { fail Problem.blank_customer }
      standing = standing_in(bytes[answer.start..answer.end], bytes[date.start..date.end])
      people.add(bytes, name.start, name.size(), hasher, standing)
    }
  })

  people.flush()
}

inline fn standing_in(answer: [u8], date: [u8]) -> Standing {
  Standing {
    opted_out: input.yes_or_no(answer),
    last_contacted: if date.is_empty() { none } else { input.date(date).day_number() },
  }
}

const people_per_batch = 4096

// One person, among all whom one Contacts has been asked about.
pub type Person = Int

// Returns who each customer is, and their standing. Those with no row are added.
pub simd fn Contacts.identify(
  edit self,
  customers: [Customer],
  ledger: Ledger,
) -> List<(Person, Standing)> {
  var found = List.filled(customers.size, (0, Standing {})), people = People<Size>.new()
  for first in 0..customers.size by people_per_batch {
    people.clear()
    for i in first..min(first + people_per_batch, customers.size) {
      ledger.prefetch(customers, i + 32)
      table = ledger.shards[customers[i].shard].names
      (start, size) = table.name_span(customers[i].place)
      people.add(table.text(), start, size, @hasher, i)
    }

    people.flush()
    for shard, edit table in @tables {
      rows = people.of(shard)
      var guesses = table.start_loads(people.keys, rows)
      for i, row in rows {
        place = table.place_of(people.keys, rows, i, edit guesses)
        found[row.value.value] = (Int(place) * shard_count + shard, standing_at(table, place))
      }
    }
  }

  found
}

// Counts the people who aren't anywhere in the order file.
pub fn Contacts.strangers(self, ledger: Ledger) -> Size {
  matches = parallel.map(ledger.shards, shard => @matches_in(shard))
  matched = parallel.filled_by(shard_count, shard => {
    var places = matches.flat_map(by_table => by_table[shard])
    numbers.sort_u32s(edit places)
    places.dedup()
    places.size
  })

  @tables.sum(table => table.count) - matched.sum()
}

// Returns the places of the shard's customers in each table.
simd fn Contacts.matches_in(self, shard: Shard) -> List<List<Place>> {
  var matches = List.filled(shard_count, List<Place>()), people = People<()>.new(), waiting = 0
  for place in shard.names.places() {
    (start, size) = shard.names.name_span(place)
    people.add(shard.names.text(), start, size, @hasher, ())
    waiting += 1
    if waiting % people_per_batch == 0 { @find_matches(edit people, edit matches) }
  }

  @find_matches(edit people, edit matches)
  matches
}

simd fn Contacts.find_matches(self, edit people: People<()>, edit matches: [List<Place>]) {
  people.flush()
  for shard, table in @tables {
    table.find_all(people.keys, people.of(shard), (_, place) => matches[shard].push(place))
  }

  people.clear()
}
