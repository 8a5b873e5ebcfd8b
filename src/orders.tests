import time
import ./input { InvalidRow }

test "columns are found by name, and cells may be quoted or padded" {
  ledger = parse(
    "\u{feff}Amount,note, Date ,customer\r\n1.50,\"a,\nb\",1970-01-03, ann \r\n\r\n"
      + "0,,1970-01-01,\"Bo, Jr\"\r\n 20 ,,1970-01-02,ann"
  )

  expect ledger.names.sorted() == ["Bo, Jr", "ann"]
  expect listed(ledger) == [("Bo, Jr", 0, 0), ("ann", 1, 2000), ("ann", 2, 150)]
}

// Each order's customer, day and cents, sorted.
fn listed(ledger: Ledger) -> List<(Text, Int, Int)> {
  ledger.orders
    .map(order => (ledger.names[order.customer], Int(order.day), order.amount.units))
    .sorted()
}

type PieceBytes = Int where 1 <= it <= 200
type Rows = List<(u8, u8, u16)> where it.size <= 40

test "wherever the text is cut, each row is read once, and a mistake has the right line" (
  rows: Rows,
  piece_bytes: PieceBytes,
) {
  var text = "\u{feff}\n\r\ncustomer,date,amount\n", expected = List<(Text, Int, Int)>()
  for (number, day, amount) in rows {
    name = "é,\n{number}"
    text.add("\"{name}\",{time.Date.from_day_number(day)},{amount}\n")
    expected.push((name, day, Int(amount) * 100))
  }

  ledger = parse(text, piece_bytes)
  expect listed(ledger) == expected.sorted()
  expect ledger.names.sorted() == Set.of(expected.map(row => row.0)).keys().sorted()

  line = 4 + 2 * rows.size
  for (row, problem) in [("bo,,1", input.Problem.bad_date), ("b\"o,,1", :not_csv(:bare_quote))] {
    found = parse("{text}{row}\nbo,2026-01-01,x\n", piece_bytes) catch e {
      expect e == InvalidRow { line, problem }
      continue
    }

    panic("it read {found.orders.size} orders")
  }
}

fn with_third_line(row: Str) -> Ledger { parse("customer,date,amount\nann,2026-01-01,1\n{row}\n") }

test "a row that can't be read is refused with its line" {
  expect with_third_line(" ,2026-01-01,1") fails InvalidRow { line: 3, problem: :blank_customer }
  for date in ["", "2026-02-30", "01/02/2026", "2026-01-01T10:00:00Z"] {
    expect with_third_line("bo,{date},1") fails InvalidRow { line: 3, problem: :bad_date }
  }

  for amount in ["", "-0.01", "1.005", "$5", "NaN", "99999999999999999999"] {
    expect with_third_line("bo,2026-01-01,{amount}") fails InvalidRow {
      line: 3,
      problem: :bad_amount,
    }
  }

  for row in ["bo,2026-01-01", "bo,2026-01-01,1,000.00", "\"bo,2026-01-01,1"] {
    expect with_third_line(row) fails InvalidRow { line: 3, problem: :not_csv(_) }
  }
}

test "the header has to name each column once" {
  expect parse("") fails InvalidRow { line: 1, problem: :missing_column("customer") }
  expect parse("customer,date\n") fails InvalidRow { line: 1, problem: :missing_column("amount") }
  expect parse("customer,date,amount,Date\n") fails InvalidRow { problem: :not_csv(_), .. }
}
