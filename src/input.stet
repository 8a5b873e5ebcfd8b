// Reads the rows and cells of the CSV files that analysts supply.
import csv
import parallel
import time { Date }
import unicode
import csv/split
import ./cells { Layout }

pub type SignedMoney = Decimal(2)
pub type Money = SignedMoney where it >= 0

pub type Problem =
  | not_csv(csv.ErrorKind)
  | missing_column(Text)
  | blank_customer
  | bad_date
  | bad_amount
  | not_yes_or_no

fn Problem.message(self) -> Text {
  match self {
    :not_csv(kind) => "{kind.message()}"
    :missing_column(name) => "the header has no column called {name}"
    :blank_customer => "the customer is blank"
    :bad_date => "expected a date such as 2026-03-31"
    :bad_amount => "expected an amount such as 12.50, in whole cents and not negative"
    :not_yes_or_no => "expected yes or no"
  }
}

pub data InvalidRow { line: Int, problem: Problem }

pub InvalidRow is Shown {
  fn text(self) -> Text { "line {@line}: {@problem.message()}" }
}

pub const default_piece_bytes = 1 << 22

// Cuts the text into pieces, reads them on all cores, and returns what `add` made of each piece, in
// order. It's given each row's cells in the three named columns, without surrounding spaces.
pub fn fold_pieces<T: Owned + Copy>(
  text: Str,
  columns: [Str; 3],
  piece_bytes: Size,
  empty: T,
  add: pure fn(edit T, Str, Str, Str) fails Problem,
) -> List<T> {
  require piece_bytes > 0

  layout = read_header(text, columns)
  (width, at) = (layout.width, layout.columns)
  bounds = piece_bounds(text, piece_bytes)
  parallel.filled_by(bounds.size - 1, i => {
    var reader = csv.reader(text[bounds[i]..bounds[i + 1]], ','), made = empty
    {
      if i == 0 { _ = reader.next() }  // The header.
      while reader.next() {
        row = reader.row
        if row.size != width { fail Problem.not_csv(:wrong_cell_count) }
        add(edit made, unicode.trim(row[at[0]]), unicode.trim(row[at[1]]), unicode.trim(row[at[2]]))
      }
    } catch e {
      lines_before = text.bytes[..bounds[i]].count(byte => byte == '\n')
      fail match e {
        csv.ParseError(error) =>
          invalid_csv(csv.ParseError { ..error, line: lines_before + error.line })
        Problem(problem) => InvalidRow { line: lines_before + reader.line, problem }
      }
    }

    made
  })
}

// Reads rows with the csv library, and passes on their wanted cells without surrounding spaces.
pub fn each_row(text: Str, layout: Layout, handle: fn(Str, Str, Str) fails Problem) {
  var reader = csv.reader(text, ',')
  [first, second, third] = layout.columns
  {
    while reader.next() {
      row = reader.row
      if row.size != layout.width { fail Problem.not_csv(:wrong_cell_count) }
      handle(unicode.trim(row[first]), unicode.trim(row[second]), unicode.trim(row[third]))
    }
  } catch e {
    fail match e {
      csv.ParseError(error) => invalid_csv(error)
      Problem(problem) => InvalidRow { line: reader.line, problem }
    }
  }
}

// Finds the named columns in the text's first row.
pub fn read_header(text: Str, columns: [Str; 3]) -> Layout {
  var reader = csv.named_reader(text, ',') catch e { fail invalid_csv(e) }
  reader.rename_columns(name => unicode.name_key(name)) catch e { fail invalid_csv(e) }
  at = columns.map(name => {
    reader.names.find_where(found => found == name)
      else fail InvalidRow { line: reader.line, problem: :missing_column(name) }
  })

  Layout { width: reader.names.size, columns: [at[0], at[1], at[2]] }
}

// The first piece has the header, however many blank lines come before it.
fn piece_bounds(text: Str, piece_bytes: Size) -> List<Int> {
  require piece_bytes > 0

  header_start = text.size - text.trim_prefix("\u{feff}").trim_start().size
  cuts = split.split_offsets(text.bytes, piece_bytes).filter(cut => cut > header_start)
  [0] + cuts.map(cut => Int(cut)) + [text.size]
}

fn invalid_csv(error: csv.ParseError) -> InvalidRow {
  InvalidRow { line: error.line, problem: :not_csv(error.kind) }
}

pub fn customer(cell: Str) -> Str {
  if cell.is_empty() { fail Problem.blank_customer }
  cell
}

pub fn date(cell: Str) -> Date { Date.parse(cell) else fail Problem.bad_date }

pub fn amount(cell: Str) -> Money {
  value = SignedMoney.read(cell) else fail Problem.bad_amount
  Money.of(value) else fail Problem.bad_amount
}

pub fn yes_or_no(cell: Str) -> Bool {
  match cell.lower_ascii() {
    "yes" | "true" | "1" => true
    "no" | "false" | "0" => false
    else => fail Problem.not_yes_or_no
  }
}
