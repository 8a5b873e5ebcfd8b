// What the cells of the analysts' CSV files mean, and what can be wrong with a row.
import csv
import time { Date }
import unicode
import ./cells { Layout }

pub type SignedMoney = Decimal(2)
pub type Money = SignedMoney where it >= 0

// The day before 0000-01-01, which is the earliest date that a cell can hold. No real day has this
// number, so it can stand for none, and every real day is a positive distance from it.
pub const no_day = -719_529

expect Date { year: 0, month: 1, day: 1 }.day_number() == no_day + 1

pub type Problem =
  | not_csv(csv.ErrorKind)
  | missing_column(Text)
  | blank_customer
  | bad_date
  | bad_amount
  | not_yes_or_no
  | wrong_header(Text)
  | bad_group
  | logged_twice

fn Problem.message(self) -> Text {
  match self {
    :not_csv(kind) => "{kind.message()}"
    :missing_column(name) => "the header has no column called {name}"
    :blank_customer => "the customer is blank"
    :bad_date => "expected a date such as 2026-03-31"
    :bad_amount => "expected an amount such as 12.50, in whole cents and not negative"
    :not_yes_or_no => "expected yes or no"
    :wrong_header(header) => "the header has to be exactly {header}"
    :bad_group => "expected reminded or held_out"
    :logged_twice => "this person is already logged on this date"
  }
}

pub data InvalidRow { line: Int, problem: Problem }

pub InvalidRow is Shown {
  fn text(self) -> Text { "line {@line}: {@problem.message()}" }
}

// Reads rows with the csv library, and passes on their wanted cells without surrounding spaces.
pub fn each_row(text: Str, layout: Layout, handle: fn(Str, Str, Str) fails Problem) {
  var reader = csv.reader(text, ',')
  [first, second, third] = layout.columns
  {
    while reader.next() {
      row = reader.row
      if row.size != layout.width { fail Problem.not_csv(:wrong_cell_count) }
      handle(unicode.trim(row[first]), unicode.trim(row[second]), unicode.trim(row[third]))
    }
  } catch e {
    fail match e {
      csv.ParseError(error) => invalid_csv(error)
      Problem(problem) => InvalidRow { line: reader.line, problem }
    }
  }
}

// Finds the named columns in the text's first row. Only those need names of their own.
pub fn read_header(text: Str, columns: [Str; 3]) -> Layout {
  var reader = csv.reader(text, ',')
  _ = reader.next() catch e { fail invalid_csv(e) }
  names = reader.row.map(cell => unicode.name_key(cell))
  at = columns.map(name => {
    if names.count(found => found == name) > 1 {
      fail InvalidRow { line: reader.line, problem: :not_csv(:duplicate_column) }
    }

    names.find_where(found => found == name)
      else fail InvalidRow { line: reader.line, problem: :missing_column(name) }
  })

  Layout { width: names.size, columns: [at[0], at[1], at[2]] }
}

pub fn invalid_csv(error: csv.ParseError) -> InvalidRow {
  InvalidRow { line: error.line, problem: :not_csv(error.kind) }
}

pub fn customer(cell: Str) -> Str {
  if cell.is_empty() { fail Problem.blank_customer }
  cell
}

pub fn date(cell: [u8]) -> Date { Date.parse(cell) else fail Problem.bad_date }

pub fn amount(cell: Str) -> Money {
  value = SignedMoney.read(cell) else fail Problem.bad_amount
  Money.of(value) else fail Problem.bad_amount
}

pub fn yes_or_no(cell: [u8]) -> Bool {
  if is_one_of(cell, ["no", "false", "0"]) { return false }
  if is_one_of(cell, ["yes", "true", "1"]) { return true }
  fail Problem.not_yes_or_no
}

inline fn is_one_of(cell: [u8], words: [Str; 3]) -> Bool {
  words.any(word => cell.equals_no_case_ascii(word))
}
