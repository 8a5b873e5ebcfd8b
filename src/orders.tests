import ./input { InvalidRow }

test "columns are found by name, and cells may be quoted or padded" {
  ledger = parse(
    "\u{feff}Amount,note, Date ,customer\r\n1.50,\"a,\nb\",1970-01-03, ann \r\n\r\n"
      + "0,,1970-01-01,\"Bo, Jr\"\r\n 20 ,,1970-01-02,ann"
  )

  expect ledger.names == ["ann", "Bo, Jr"]
  expect ledger.orders == [
    Order { customer: 0, day: 2, amount: 1.50 },
    Order { customer: 1, day: 0, amount: 0 },
    Order { customer: 0, day: 1, amount: 20 },
  ]
}

fn with_third_line(row: Str) -> Ledger { parse("customer,date,amount\nann,2026-01-01,1\n{row}\n") }

test "a row that can't be read is refused with its line" {
  expect with_third_line(" ,2026-01-01,1") fails InvalidRow { line: 3, problem: :blank_customer }
  for date in ["", "2026-02-30", "01/02/2026", "2026-01-01T10:00:00Z"] {
    expect with_third_line("bo,{date},1") fails InvalidRow { line: 3, problem: :bad_date }
  }

  for amount in ["", "-0.01", "1.005", "$5", "NaN", "99999999999999999999"] {
    expect with_third_line("bo,2026-01-01,{amount}") fails InvalidRow {
      line: 3,
      problem: :bad_amount,
    }
  }

  for row in ["bo,2026-01-01", "bo,2026-01-01,1,000.00", "\"bo,2026-01-01,1"] {
    expect with_third_line(row) fails InvalidRow { line: 3, problem: :not_csv(_) }
  }
}

test "the header has to name each column once" {
  expect parse("") fails InvalidRow { line: 1, problem: :missing_column("customer") }
  expect parse("customer,date\n") fails InvalidRow { line: 1, problem: :missing_column("amount") }
  expect parse("customer,date,amount,Date\n") fails InvalidRow { problem: :not_csv(_), .. }
}
