// The order file: who bought, when, and for how much.
import time { Date, DayNumber }
import ./cells { Cells, Layout, Span }
import ./input { Problem }
import ./ledger { Dates, Ledger, Method, Order, OutOfOrder, Shard }
import ./names { Batches, Hasher, Row, shard_count }
import ./pieces { Source }

port Shards {
  add(shard: Int, text: [u8], rows: [Row<Order>]) fails OutOfOrder
}

locked type LockedShard { shard: Shard }

LockedShard is Shards {
  fn add(edit self, _shard: Int, text: [u8], rows: [Row<Order>]) fails OutOfOrder {
    @shard.add(text, rows)
  }
}

// The rows of those who are named in `left_out` have to be sound, but count for nothing.
pub fn read_ledger(
  file: any Source,
  dates: Dates,
  piece_bytes: Size = pieces.default_piece_bytes,
  left_out: Set<List<u8>> = Set(),
) -> Ledger {
  claim if succeeds { result.dates == dates }

  read_by(:as_they_come, file, dates, piece_bytes, left_out) catch OutOfOrder {} {
    read_by(:sort_first, file, dates, piece_bytes, left_out) catch OutOfOrder {} {
      panic("any order will do")
    }
  }
}

fn read_by(
  method: Method,
  file: any Source,
  dates: Dates,
  piece_bytes: Size,
  left_out: Set<List<u8>>,
) -> Ledger {
  claim if succeeds { result.dates == dates }

  hasher = hasher_for(file)
  var open = List.filled_by(shard_count, number => LockedShard {
    shard: Shard.new(hasher, number, dates, method),
  })

  with Shards = edit open {
    read_orders(file, piece_bytes, (shard, text, rows) => {
      if left_out.is_empty() { return Shards.add(shard, text, rows) }  // This saves a copy.
      kept = rows.filter(row => not left_out.has(text[row.start..row.start + row.size]))
      Shards.add(shard, text, kept)
    })
  }

  var shards = List<Shard>()
  for one in take open { shards.push(take one.shard) }
  Ledger.of(shards, dates)
}

// Whoever chooses a name can't know the file's size, so can't choose names whose hashes collide.
// And unlike a random seed, it has the same file give the same order of customers in every run.
fn hasher_for(file: any Source) -> Hasher { Hasher.new(file.size()) }

// Hands over each order once, to the shard that its spelling belongs to, with the text that has the
// names. Different shards get theirs at the same time.
pub fn read_orders<E: Copy>(
  file: any Source,
  piece_bytes: Size,
  deliver: concurrent fn(Size, [u8], [Row<Order>]) fails E,
) {
  hasher = hasher_for(file)
  pieces.read_all(
    file,
    ["customer", "date", "amount"],
    piece_bytes,
    Batches<Order>.new(),
    (edit batches, edit text, rows, layout) => parse(edit batches, edit text, rows, layout, hasher),
    (edit batches, text, shard) => deliver(shard, text, batches.of(shard)),
    check_cells,
  )
}

fn check_cells(customer: Str, date: Str, amount: Str) {
  _ = (input.customer(customer), input.date(date), input.amount(amount))
}

simd fn parse(
  edit batches: Batches<Order>,
  edit text: [u8],
  rows: Span,
  layout: Layout,
  hasher: Hasher,
) {
  batches.clear()
  var last_date = LastDate.new(), parsed = List<Row<Order>>()
  cells.each_batch(edit text, rows, layout, (edit bytes, batch) => {
    parsed.grow_to(batch.size, Row {
      start: 0,
      size: 0,
      hash: 0,
      value: Order { day: 0, cents: 0 },
    })

    // A short loop for each column keeps its values in registers.
    edit out = parsed[..batch.size]
    read_names(edit bytes, batch, hasher, edit out)
    read_dates(edit bytes, batch, edit last_date, edit out)
    read_amounts(edit bytes, batch, edit out)
    batches.deal(out)
  })
}

simd fn read_names(edit text: [u8], batch: [Cells], hasher: Hasher, edit out: [Row<Order>]) {
  require out.size == batch.size

  for i, row in batch {
    name = cells.contents(edit text, row[0])
    if name.size() <= 0 { fail Problem.blank_customer }
    (out[i].start, out[i].size) = (name.start, name.size())
    out[i].hash = hasher.hash(text, name.start, name.size())
  }
}

simd fn read_dates(edit text: [u8], batch: [Cells], edit last: LastDate, edit out: [Row<Order>]) {
  require out.size == batch.size

  for i, row in batch { out[i].value.day = last.day_in(edit text, row[1]) }
}

simd fn read_amounts(edit text: [u8], batch: [Cells], edit out: [Row<Order>]) {
  require out.size == batch.size

  for i, row in batch {
    out[i].value.cents = usual_cents(text, row[2]) else unusual_cents(edit text, row[2])
  }
}

// Most rows have the same date as the one before. Its ten bytes are kept as two numbers.
data LastDate { head: u64, tail: u16, day: DayNumber }

fn LastDate.new() -> LastDate {
  LastDate.of("1970-01-01") catch _ { panic("it's a date") }
}

fn LastDate.of(cell: [u8]) -> LastDate {
  date = Date.parse(cell) else fail Problem.bad_date
  LastDate { head: cell.load_le64(0), tail: cell.load_le16(8), day: date.day_number() }
}

inline fn LastDate.day_in(edit self, edit text: [u8], cell: Span) -> DayNumber {
  window = text[cell.start..cell.start + 10]
  if cell.size() != 10 or window.load_le64(0) != @head or window.load_le16(8) != @tail {
    date = cells.contents(edit text, cell)
    self = LastDate.of(text[date.start..date.end])
  }

  @day
}

fn unusual_cents(edit text: [u8], cell: Span) -> Int {
  amount = cells.contents(edit text, cell)
  usual_cents(text, amount) else input.amount(cells.as_str(text, amount)).units
}

// Reads an amount that has one to five digits, a point and two more digits, all at once.
inline fn usual_cents(text: [u8], cell: Span) -> Int? {
  if not (4 <= cell.size() <= 8) { return none }

  // Each byte becomes its digit, and the point and whatever is before the cell become 0.
  digits = (text.load_le64(cell.end - 8) ^ 0x3030_2e30_3030_3030)
    & (u64.max_value() <<% (64 - 8 * cell.size()))
  if ((digits +% 0x7676_7f76_7676_7676) | digits) & 0x8080_8080_8080_8080 != 0 { return none }

  // The gap that the point left is closed, and then neighbors are joined, in three rounds.
  ones = (digits & 0xffff_0000_0000_0000) | ((digits & 0xff_ffff_ffff) << 8)
  twos = ((ones *% (10 * 256 + 1)) >> 8) & 0x00ff_00ff_00ff_00ff
  fours = ((twos *% (100 * 65_536 + 1)) >> 16) & 0x0000_ffff_0000_ffff
  Int((fours *% ((10_000 << 32) + 1)) >> 32)
}
