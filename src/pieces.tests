import csv
import sim
import unicode

type Notes { by_shard: List<List<Text>> = List.filled(shard_count, []) }

fn Notes.add(edit self, shard: Size, rows: [Text]) { @by_shard[shard].extend(rows) }
fn Notes.all(self) -> List<List<Text>> { @by_shard }

locked port Delivered = Notes { add, all }

fn refuse_blanks(customer: Str, _: Str, _: Str) { _ = input.customer(customer) }

fn parse_names(edit found: List<Text>, edit text: [u8], rows: Span, layout: Layout) {
  found.clear()
  cells.each_batch(edit text, rows, layout, (edit bytes, batch) => {
    for row in batch {
      said = cells.contents(edit bytes, row[0])
      found.push(input.customer(cells.as_str(bytes, said)))
    }
  })
}

// Some reads take a while, so that the cores overtake each other.
type SlowFile { bytes: [u8] }

SlowFile is Source {
  fn size(self) -> Size { @bytes.size }

  fn read(self, at: Size, edit into: [u8]) {
    if at % 3 == 0 { _ = tasks.sleep(30us) }
    into.copy_from(@bytes[at..at + into.size])
  }
}

// Returns each row's first cell.
fn names_in(file: [u8], piece_bytes: PieceBytes) -> List<Text> {
  with Delivered = Notes {} {
    read_all(
      SlowFile { bytes: file },
      ["a", "b", "c"],
      piece_bytes,
      List<Text>(),
      parse_names,
      (edit found, _, shard) => Delivered.add(shard, found),
      refuse_blanks,
    )

    by_shard = Delivered.all()
    expect by_shard.all(found => found == by_shard[0])
    by_shard[0]
  }
}

type PieceBytes = Int where 1 <= it <= 2000

const some_names: List<Text> = [
  "ann",
  "\u{feff}é",
  "\"a,\n\"\"b\"",
  "\"\n\nc\n\"",
  "\"{"d\n".repeat(300)}\"",
]

fn any_file(rows: Size) -> Text {
  var text = sim.one_of(["", "\u{feff}", "\u{feff}\n\r\n"]) + sim.one_of(["a,b,c", "\"A\n\",b,c"])
  for _ in 0..rows {
    text.add("{sim.one_of(["\n", "\r\n", "\n\n"])}{sim.one_of(some_names)},,")
  }

  text + sim.one_of(["", "\n", "\r\n\n"])
}

// It's kept to about 30 pieces.
fn any_piece_bytes(text: Str) -> PieceBytes { 1 + text.size / 30 + Sim.below(8) }

test "wherever the file is cut, each shard gets each row once, in order" (rows: u8) {
  text = any_file(rows % 6)
  expect names_in(text, any_piece_bytes(text))
    == csv.rows(text, ',')[1..].map(row => copy unicode.trim(row[0]))
}

test "the first mistake is reported, with its line" (rows: u8) {
  sound = any_file(rows % 6) + "\n"
  (row, problem) = sim.one_of([
    (" ,,", Problem.blank_customer),
    ("b\"o,,", :not_csv(:bare_quote)),
    ("\"bo\"x,,", :not_csv(:text_after_quote)),
    ("\"bo,,", :not_csv(:unclosed_quote)),
    ("bo,", :not_csv(:wrong_cell_count)),
    ("bo,,\rbo,,", :not_csv(:bare_cr)),
  ])

  text = "{sound}{row}\nbo,,\n,,\n,\n"
  names = names_in(text, any_piece_bytes(text)) catch InvalidRow(found) {
    expect found == InvalidRow { line: 1 + sound.count("\n"), problem }
    return
  }

  panic("it read {names}")
}

test "however the cores take turns, the rows stay in order, and the first mistake is reported" {
  simulate(only: [], () => {
    expect names_in("a,b,c\nw,,\n\"x\n,,\nx\",,\ny,,\nz,,", 4) == ["w", "x\n,,\nx", "y", "z"]
  })

  simulate(only: [], () => {
    expect names_in("a,b,c\nw,,\n ,,\nxy,\nz,,\n", 4) fails InvalidRow {
      line: 3,
      problem: :blank_customer,
    }
  })
}

test "a file that isn't UTF-8 is refused as that, even after another mistake" {
  for start in ["", "a,b\n", "a,b,c\n", "a,b,c\n,\n", "a,b,c\nx,,\n"] {
    expect names_in(concat([start, "x,,\n".repeat(5), [0xc3]]), 7) fails Unreadable.not_utf8
  }
}

test "a file needs a header, and nothing more" {
  for text in ["", "\n\r\n", "\u{feff}", " \na,b,c\n"] {
    expect names_in(text, 2) fails InvalidRow { problem: :missing_column("a"), .. }
  }

  expect names_in("a,b,c", 2).is_empty() and names_in("a,b,c\n", 2).is_empty()
  expect names_in("a,b,c\r", 2) fails InvalidRow { line: 1, problem: :not_csv(:bare_cr) }
}
