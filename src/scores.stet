// Writes the CSV that has a row for each customer, straight into a buffer of bytes.
import csv
import masks
import time { Date, DayNumber }
import ./forecast { Forecast }
import ./ledger { Customer, History, Ledger }
import ./model { Model }
import ./rhythm { Days }

pub const header = "customer,purchases,first,latest,usual_gap_days,chance_active,"
  + "expected_purchases,expected_spending,spending_at_risk\n"

// What all the pages of one result have in common.
pub type Sheet { ledger: read Ledger, model: Model, horizon: Days, calendar: Calendar }

pub fn Sheet.new(ledger: Ledger, model: Model, horizon: Days) -> Sheet {
  today = ledger.dates.today
  oldest = ledger.shards.map(shard => shard.books.oldest).min() else today
  Sheet { ledger, model, horizon, calendar: Calendar.of(min(oldest, today), today) }
}

// Returns a row for each of the customers.
pub simd fn Sheet.page(self, customers: [Customer]) -> List<u8> {
  ledger = @ledger
  var page = Page {}
  page.buffer.reserve(customers.size * 100)
  histories = List.filled_by(customers.size, i => {
    ledger.prefetch(customers, i + 32)
    ledger.history(customers[i])
  })

  forecasts = forecast.of_batch(@model, histories, ledger.dates.today, @horizon)
  for i, digits in spell_all(forecasts) {
    names = ledger.shards[customers[i].shard].names
    (start, size) = names.name_span(customers[i].place)
    page.add(names.text()[start..], size, histories[i], forecasts[i], digits, @calendar)
  }

  page.into_bytes()
}

// The dates of the last 20 years or so, spelled out once for all rows.
type Calendar { first: Int, dates: List<u8> }

const date_bytes = 10
const calendar_days = 8000

fn Calendar.of(first: DayNumber, last: DayNumber) -> Calendar {
  start = max(first, last - calendar_days)
  var dates = ""
  for day in start..=last { dates.add("{Date.from_day_number(day)}") }
  Calendar { first: start, dates: dates.into_bytes() + List.filled(16, 0) }
}

// Rows that have been written. Each cell is stored whole words at a time, so more bytes follow
// them.
type Page { buffer: List<u8> = [], size: Size = 0 }

fn Page.into_bytes(take self) -> List<u8> {
  var bytes = take @buffer
  bytes.truncate(@size)
  bytes
}

// A usual row takes less than this, with a name of up to 64 bytes and the last word's overhang.
const usual_row_bytes = 192

// `name` is the first `name_size` bytes of `padded_name`, which has at least 64.
inline fn Page.add(
  edit self,
  padded_name: [u8],
  name_size: Size,
  history: History,
  forecast: Forecast,
  digits: Digits,
  calendar: Calendar,
) {
  if @size + usual_row_bytes > @buffer.size { @buffer.grow_to(@size + 100 * usual_row_bytes, 0) }
  edit out = @buffer[@size..@size + usual_row_bytes]
  if write_usual(edit out, padded_name[..64], name_size, history, digits, calendar) is some(size) {
    @size += size
  } else {
    @add_any(padded_name[..name_size], history, forecast)
  }
}

fn Page.add_any(edit self, name: [u8], history: History, forecast: Forecast) {
  cells: [Text; 9] = [
    name.utf8() else panic("the reader has checked that it's UTF-8"),
    "{history.purchases}",
    "{Date.from_day_number(history.first)}",
    "{Date.from_day_number(history.latest)}",
    forecast.usual_gap.to_fixed(1),
    forecast.active.to_fixed(4),
    forecast.purchases.to_fixed(3),
    forecast.spending.to_fixed(2),
    forecast.at_risk.to_fixed(2),
  ]

  var row = ""
  csv.add_exact_row(edit row, cells, ',', line_ending: :lf)
  @buffer.grow_to(@size + row.size, 0)
  @buffer[@size..@size + row.size].copy_from(row)
  @size += row.size
}

// Writes what `add_any` would, and returns its size, unless one of the cells needs more care.
inline fn write_usual(
  edit out: [u8],
  name: [u8],
  name_size: Size,
  history: History,
  digits: Digits,
  calendar: Calendar,
) -> Size? {
  require out.size == usual_row_bytes, name.size == 64

  // A name is quoted if it has one of these, or starts with a byte-order mark.
  special = masks.bitmask_x64(
    k => (name[k] == ',') | (name[k] == '"') | (name[k] == '\n') | (name[k] == '\r')
  )
  if special.trailing_zeros() < name_size or name[0] == 0xef or history.first < calendar.first {
    return none
  }

  [usual_gap, active, expected, spending, at_risk] = digits
  if (usual_gap | active | expected | spending | at_risk) & unusual != 0 { return none }

  purchases = digits_of(u32(history.purchases))
  out[..64].copy_from(name)
  var at = write_number(edit out, name_size, purchases, 0)
  at = write_date(edit out, at, history.first, calendar)
  at = write_date(edit out, at, history.latest, calendar)
  at = write_number(edit out, at, usual_gap, 1)
  at = write_number(edit out, at, active, 4)
  at = write_number(edit out, at, expected, 3)
  at = write_number(edit out, at, spending, 2)
  at = write_number(edit out, at, at_risk, 2)
  out[at] = '\n'
  at + 1
}

// A forecast's numbers, in the order of their columns, as `digits_of` gives them or else `unusual`.
type Digits = [u64; 5]
const unusual: u64 = 1 << 63

// The numbers are laid end to end, so that one vector loop can spell them all.
simd fn spell_all(forecasts: [Forecast]) -> List<Digits> {
  var scaled = List.filled(5 * forecasts.size, 0.0)
  for i, one in forecasts {
    scaled.chunk(i, 5).copy_from([
      one.usual_gap * 10.0,
      one.active * 10_000.0,
      one.purchases * 1000.0,
      one.spending * 100.0,
      one.at_risk * 100.0,
    ])
  }

  digits = scaled.map(number => spell(number))
  List.filled_by(forecasts.size, i => {
    own = digits.chunk(i, 5)
    [own[0], own[1], own[2], own[3], own[4]]
  })
}

// Spells the nearest whole number. It's unusual if that has over 8 digits, or is so near a tie that
// the rounding in its scaling, which is under 1e-8, might have decided it.
inline fn spell(number: F64) -> u64 {
  raised = number + 0.5
  whole = raised.floor()
  is_usual = (number >= 0.0) & (whole < 1e8) & ((raised - whole - 0.5).abs() < 0.5 - 1e-6)

  // Adding 2^52 leaves a whole number in the float's low bits.
  digits = digits_of(u32.wrap((whole + F64(1 << 52)).bits()))
  if is_usual { digits } else { unusual }
}

// Returns the 8 digits of a number below 10^8, one in each byte, with the first in the lowest.
inline fn digits_of(number: u32) -> u64 {
  // Each round halves every group of digits at once, and divides by multiplying.
  myriads = (u64(number) * 109_951_163) >> 40
  fours = myriads | ((u64(number) -% 10_000 *% myriads) <<% 32)
  hundreds = ((fours *% 10_486) >> 20) & 0x0000_007f_0000_007f
  twos = hundreds | ((fours -% 100 *% hundreds) <<% 16)
  tens = ((twos *% 103) >> 10) & 0x000f_000f_000f_000f
  tens | ((twos -% 10 *% tens) <<% 8)
}

// Writes a comma and the number, with a point before its last `places` digits. Returns its end.
inline fn write_number(edit out: [u8], at: Size, digits: u64, places: Int) -> Size {
  leading_zeros = (digits | (1 << (8 * (7 - places)))).trailing_zeros() / 8
  text = digits | 0x3030_3030_3030_3030
  out[at] = ','
  out.store_le64(at + 1, text >> (8 * leading_zeros))
  point = at + 9 - places - leading_zeros
  if places == 0 { return point }

  out.store_le64(point, ((text >> (8 * (8 - places))) << 8) | '.')
  point + 1 + places
}

inline fn write_date(edit out: [u8], at: Size, day: DayNumber, calendar: Calendar) -> Size {
  from = (day - calendar.first) * date_bytes
  out[at] = ','
  out[at + 1..at + 17].copy_from(calendar.dates[from..from + 16])
  at + 1 + date_bytes
}
