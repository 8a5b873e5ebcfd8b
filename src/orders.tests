import csv
import sim
import time
import unicode
import ./input { InvalidRow }
import ./ledger { History }
import ./plain
import ./samples { histories_in, read_text }

const all_days = Dates { cutoff: 100, today: 2_932_896 }

fn histories(text: Str, piece_bytes: Size = 1000) -> Map<Text, History> {
  histories_in(read_text(text, all_days, piece_bytes))
}

test "columns are found by name, and cells may be quoted or padded" {
  found = histories(
    "\u{feff}Amount,note, Date ,customer\r\n1.50,\"a,\nb\",1970-01-03, ann \r\n\r\n"
      + "0,,1970-01-01,\"Bo, Jr\"\r\n 20 ,,1970-01-02,ann"
  )

  expect found == Map.of_pairs([
    ("Bo, Jr", History { purchases: 1, first: 0, latest: 0, cents: 0 }),
    ("ann", History { purchases: 2, first: 1, latest: 2, cents: 2150 }),
  ])
}

type PieceBytes = Int where 1 <= it <= 200
type Rows = List<(u8, u8, u16)> where it.size <= 40

test "wherever the text is cut, each row is read once, and a mistake has the right line" (
  rows: Rows,
  piece_bytes: PieceBytes,
) {
  var text = "\u{feff}\n\r\ncustomer,date,amount\n", expected = List<plain.Order>()
  for (number, day, amount) in rows {
    name = "é,\n{number}"
    text.add("\"{name}\",{time.Date.from_day_number(day)},{amount}\n")
    expected.push(plain.Order { customer: name, day, amount: input.amount("{amount}") })
  }

  expect histories(text, piece_bytes) == plain.histories(expected, all_days.today)

  line = 4 + 2 * rows.size
  for (row, problem) in [("bo,,1", input.Problem.bad_date), ("b\"o,,1", :not_csv(:bare_quote))] {
    found = histories("{text}{row}\nbo,2026-01-01,x\n", piece_bytes) catch InvalidRow(e) {
      expect e == InvalidRow { line, problem }
      continue
    }

    panic("it read {found.size} customers")
  }
}

fn with_third_line(row: Str) -> Map<Text, History> {
  histories("customer,date,amount\nann,2026-01-01,1\n{row}\n")
}

test "a row that can't be read is refused with its line" {
  expect with_third_line(" ,2026-01-01,1") fails InvalidRow { line: 3, problem: :blank_customer }
  for date in ["", "2026-02-30", "01/02/2026", "2026-01-01T10:00:00Z"] {
    expect with_third_line("bo,{date},1") fails InvalidRow { line: 3, problem: :bad_date }
  }

  for amount in ["", "-0.01", "1.005", "$5", "NaN", "99999999999999999999"] {
    expect with_third_line("bo,2026-01-01,{amount}") fails InvalidRow {
      line: 3,
      problem: :bad_amount,
    }
  }

  for row in ["bo,2026-01-01", "bo,2026-01-01,1,000.00", "\"bo,2026-01-01,1"] {
    expect with_third_line(row) fails InvalidRow { line: 3, problem: :not_csv(_) }
  }
}

test "two other columns may have the same name" {
  expect histories("id,customer,date,amount,ID\n1,ann,2026-01-01,1,2\n").keys() == ["ann"]
}

test "other columns make no difference, whatever they're called and wherever they are" (
  others: [(Text, u8)],
) {
  var columns: List<(Text, Text)> = [("customer", "ann"), ("date", "1970-01-02"), ("amount", "3")]
  for (name, at) in others + others {
    if unicode.name_key(name) is "customer" | "date" | "amount" { continue }
    columns.insert(at % (columns.size + 1), (name, "x"))
  }

  var text = ""
  csv.add_exact_row(edit text, columns.map(column => column.0), ',')
  csv.add_exact_row(edit text, columns.map(column => column.1), ',')
  expect histories(text) == histories("customer,date,amount\nann,1970-01-02,3\n")
}

test "the header has to name each column once" {
  expect histories("") fails InvalidRow { line: 1, problem: :missing_column("customer") }
  expect histories("customer,date\n") fails InvalidRow {
    line: 1,
    problem: :missing_column("amount"),
  }

  expect histories("customer,date,amount,Date\n") fails InvalidRow { problem: :not_csv(_), .. }
}

// Most cells are sound. The rest have one character changed, which may or may not spoil them.
fn any_cell(sound: [Text]) -> Text {
  var cell = sim.one_of(sound).char_list()
  if Sim.below(30) == 0 {
    cell[Sim.below(cell.size)] = sim.one_of("09/:.-+e, \"\ré".char_list())
  }

  text = cell.map(char => "{char}").join("")
  sim.one_of([text, text, text, " {text}\u{a0}", "\"{text.replace("\"", "\"\"")}\""])
}

test "reads or refuses a file just as the plain reader does" (rows: u8, piece_bytes: PieceBytes) {
  var text = "customer,date,amount\n"
  for _ in 0..rows % 12 {
    name = any_cell(["ann", "Ann", "zoë", "a.long.name@example.com".repeat(3)])
    date = any_cell(["1970-01-01", "1970-01-11", "2026-01-01", "2024-02-29", "0000-01-01"])
    amount = any_cell(["0.00", "12.50", "99999.99", "100000.00", ".50", "7", "1.5", "1e2"])
    text.add("{name},{date},{amount}{sim.one_of(["\n", "\r\n"])}")
  }

  expected = plain.orders_in(text) catch mistake {
    found = histories(text, piece_bytes) catch InvalidRow(e) {
      expect e == mistake
      return
    }

    panic("it read {found.size} customers")
  }

  expect histories(text, piece_bytes) == plain.histories(expected, all_days.today)
}

test "a usual amount is read as the library reads it, whatever comes before it" (
  whole: u32,
  cents: u8,
  before: [u8; 8],
  spoiled: (u8, u8)?,
) {
  var cell = "{whole % 200_000}.{Int(cents % 100).zero_pad(2)}".into_bytes()
  if spoiled is some((at, byte)) { cell[at % cell.size] = byte }
  found = usual_cents(concat([before, cell]), Span { start: 8, end: 8 + cell.size })
  expect found is not none or spoiled is not none or cell.size > 8
  if found is some(units) { expect input.amount(cell.utf8_lossy()).units == units }
}
