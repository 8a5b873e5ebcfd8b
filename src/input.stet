// Reads the rows and cells of the CSV files that analysts supply.
import csv
import time { Date }
import unicode

pub type SignedMoney = Decimal(2)
pub type Money = SignedMoney where it >= 0

pub type Problem =
  | not_csv(csv.ErrorKind)
  | missing_column(Text)
  | blank_customer
  | bad_date
  | bad_amount
  | not_yes_or_no

fn Problem.message(self) -> Text {
  match self {
    :not_csv(kind) => "{kind.message()}"
    :missing_column(name) => "the header has no column called {name}"
    :blank_customer => "the customer is blank"
    :bad_date => "expected a date such as 2026-03-31"
    :bad_amount => "expected an amount such as 12.50, in whole cents and not negative"
    :not_yes_or_no => "expected yes or no"
  }
}

pub data InvalidRow { line: Int, problem: Problem }

pub InvalidRow is Shown {
  fn text(self) -> Text { "line {@line}: {@problem.message()}" }
}

// Passes each row's cells in the three named columns to `handle`, without surrounding spaces.
pub fn each_row(text: Str, columns: [Str; 3], handle: fn(Str, Str, Str) fails Problem) {
  var reader = csv.named_reader(text, ',') catch e { fail invalid_csv(e) }
  reader.rename_columns(name => unicode.name_key(name)) catch e { fail invalid_csv(e) }
  at = columns.map(name => {
    reader.names.find_where(found => found == name)
      else fail InvalidRow { line: reader.line, problem: :missing_column(name) }
  })

  while reader.next() catch e { fail invalid_csv(e) } {
    row = reader.row
    handle(
      unicode.trim(row[at[0]]),
      unicode.trim(row[at[1]]),
      unicode.trim(row[at[2]]),
    ) catch problem {
      fail InvalidRow { line: reader.line, problem }
    }
  }
}

fn invalid_csv(error: csv.ParseError) -> InvalidRow {
  InvalidRow { line: error.line, problem: :not_csv(error.kind) }
}

pub fn customer(cell: Str) -> Str {
  if cell.is_empty() { fail Problem.blank_customer }
  cell
}

pub fn date(cell: Str) -> Date { Date.parse(cell) else fail Problem.bad_date }

pub fn amount(cell: Str) -> Money {
  value = SignedMoney.read(cell) else fail Problem.bad_amount
  Money.of(value) else fail Problem.bad_amount
}

pub fn yes_or_no(cell: Str) -> Bool {
  match cell.lower_ascii() {
    "yes" | "true" | "1" => true
    "no" | "false" | "0" => false
    else => fail Problem.not_yes_or_no
  }
}
