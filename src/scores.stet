// Writes the CSV that has a row for each customer, straight into a buffer of bytes.
import cores
import csv
import masks
import tasks
import time { Date, DayNumber }
import ./forecast { Forecast }
import ./ledger { Customer, History, Ledger }
import ./model { Model }
import ./rhythm { Days }

const header = "customer,purchases,first,latest,usual_gap_days,chance_active,"
  + "expected_purchases,expected_spending,spending_at_risk\n"

// Passes the header and the rows to `add`, a page at a time. `customers_on` gives each page's
// customers. Pages are made on all cores, while the ones before them are being written.
pub fn write<E>(
  ledger: Ledger,
  model: Model,
  horizon: Days,
  page_count: Size,
  customers_on: pure fn(Size) -> List<Customer>,
  add: fn([u8]) fails E,
) {
  today = ledger.dates.today
  calendar = Calendar.of(ledger.shards.map(shard => shard.books.oldest).min() else today, today)
  numbers = List.filled_by(page_count, number => Size(number))
  var ready = List<Page>()
  add(header)
  for wave in numbers.chunks(4 * cores.count()) {
    (_, next) = tasks.all(
      () => {
        _ = tasks.sleep(0s)  // A write holds up this core, so let the other task start its threads.
        for page in ready { add(page.bytes()) }
      },
      () => cores.map(
        wave,
        number => Page.of(customers_on(number), ledger, model, horizon, calendar),
      ),
    )

    ready = next
  }

  for page in ready { add(page.bytes()) }
}

simd fn Page.of(
  customers: [Customer],
  ledger: Ledger,
  model: Model,
  horizon: Days,
  calendar: Calendar,
) -> Page {
  var page = Page {}
  page.buffer.reserve(customers.size * 100)
  histories = customers.map(customer => ledger.history(customer))
  for i, expected in forecast.of_batch(model, histories, ledger.dates.today, horizon) {
    names = ledger.shards[customers[i].shard].names
    (start, size) = names.name_span(customers[i].place)
    page.add(names.text()[start..], size, histories[i], expected, calendar)
  }

  page
}

// The dates of the last 20 years or so, spelled out once for all rows.
type Calendar { first: Int, dates: List<u8> }

const date_bytes = 10
const calendar_days = 8000

fn Calendar.of(first: DayNumber, last: DayNumber) -> Calendar {
  start = max(first, last - calendar_days)
  var dates = ""
  for day in start..=last { dates.add("{Date.from_day_number(day)}") }
  Calendar { first: start, dates: dates.into_bytes() + List.filled(16, 0) }
}

// Rows that have been written. Each cell is stored whole words at a time, so more bytes follow
// them.
type Page { buffer: List<u8> = [], size: Size = 0 }

fn Page.bytes(self) -> [u8] { @buffer[..@size] }

// A usual row takes less than this, with a name of up to 64 bytes and the last word's overhang.
const usual_row_bytes = 192

// `name` is the first `name_size` bytes of `padded_name`, which has at least 64.
inline fn Page.add(
  edit self,
  padded_name: [u8],
  name_size: Size,
  history: History,
  forecast: Forecast,
  calendar: Calendar,
) {
  if @size + usual_row_bytes > @buffer.size { @buffer.grow_to(@size + 100 * usual_row_bytes, 0) }
  edit out = @buffer[@size..@size + usual_row_bytes]
  if write_usual(edit out, padded_name[..64], name_size, history, forecast, calendar)
      is some(size) {
    @size += size
  } else {
    @add_any(padded_name[..name_size], history, forecast)
  }
}

fn Page.add_any(edit self, name: [u8], history: History, forecast: Forecast) {
  cells: [Text; 9] = [
    name.utf8() else panic("the reader has checked that it's UTF-8"),
    "{history.purchases}",
    "{Date.from_day_number(history.first)}",
    "{Date.from_day_number(history.latest)}",
    forecast.usual_gap.to_fixed(1),
    forecast.active.to_fixed(4),
    forecast.purchases.to_fixed(3),
    forecast.spending.to_fixed(2),
    forecast.at_risk.to_fixed(2),
  ]

  var row = ""
  csv.add_exact_row(edit row, cells, ',', line_ending: :lf)
  @buffer.grow_to(@size + row.size, 0)
  @buffer[@size..@size + row.size].copy_from(row)
  @size += row.size
}

// Writes what `add_any` would, and returns its size, unless one of the cells needs more care.
inline fn write_usual(
  edit out: [u8],
  name: [u8],
  name_size: Size,
  history: History,
  forecast: Forecast,
  calendar: Calendar,
) -> Size? {
  require out.size == usual_row_bytes, name.size == 64

  // A name is quoted if it has one of these, or starts with a byte-order mark.
  special = masks.bitmask_x64(
    k => (name[k] == ',') | (name[k] == '"') | (name[k] == '\n') | (name[k] == '\r')
  )
  if special.trailing_zeros() < name_size or name[0] == 0xef or history.first < calendar.first {
    return none
  }

  purchases = digits_of(history.purchases)
  usual_gap = digits_of(try rounded(forecast.usual_gap, 10.0))
  active = digits_of(try rounded(forecast.active, 10_000.0))
  expected = digits_of(try rounded(forecast.purchases, 1000.0))
  spending = digits_of(try rounded(forecast.spending, 100.0))
  at_risk = digits_of(try rounded(forecast.at_risk, 100.0))

  out[..64].copy_from(name)
  var at = write_number(edit out, name_size, purchases, 0)
  at = write_date(edit out, at, history.first, calendar)
  at = write_date(edit out, at, history.latest, calendar)
  at = write_number(edit out, at, usual_gap, 1)
  at = write_number(edit out, at, active, 4)
  at = write_number(edit out, at, expected, 3)
  at = write_number(edit out, at, spending, 2)
  at = write_number(edit out, at, at_risk, 2)
  out[at] = '\n'
  at + 1
}

// Returns `value * scale` to the nearest whole number. It's none if that has over 8 digits, or is
// so near a tie that the product's own rounding, which is under 1e-8, might have decided it.
inline fn rounded(value: F64, scale: F64) -> Int? {
  raised = value * scale + 0.5
  whole = raised.floor()
  if not ((value >= 0.0) & (whole < 1e8) & ((raised - whole - 0.5).abs() < 0.5 - 1e-6)) {
    return none
  }

  whole.to_int()
}

// Returns a number's 8 digits, one in each byte, with the first in the lowest.
inline fn digits_of(number: Int) -> u64 {
  require 0 <= number < 100_000_000

  // Each round halves every group of digits at once, and divides by multiplying.
  fours = u64(number / 10_000) | (u64(number % 10_000) << 32)
  hundreds = ((fours *% 10_486) >> 20) & 0x0000_007f_0000_007f
  twos = hundreds | ((fours -% 100 *% hundreds) <<% 16)
  tens = ((twos *% 103) >> 10) & 0x000f_000f_000f_000f
  tens | ((twos -% 10 *% tens) <<% 8)
}

// Writes a comma and the number, with a point before its last `places` digits. Returns its end.
inline fn write_number(edit out: [u8], at: Size, digits: u64, places: Int) -> Size {
  leading_zeros = (digits | (1 << (8 * (7 - places)))).trailing_zeros() / 8
  text = digits | 0x3030_3030_3030_3030
  out[at] = ','
  out.store_le64(at + 1, text >> (8 * leading_zeros))
  point = at + 9 - places - leading_zeros
  if places == 0 { return point }

  out.store_le64(point, ((text >> (8 * (8 - places))) << 8) | '.')
  point + 1 + places
}

inline fn write_date(edit out: [u8], at: Size, day: DayNumber, calendar: Calendar) -> Size {
  from = (day - calendar.first) * date_bytes
  out[at] = ','
  out[at + 1..at + 17].copy_from(calendar.dates[from..from + 16])
  at + 1 + date_bytes
}
