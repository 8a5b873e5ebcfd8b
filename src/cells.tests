import csv
import sim

// The first three cells of each row, or none if the text isn't CSV with four cells in each.
fn found_rows(body: [u8]) -> List<List<Text>>? {
  var text = concat(["\n", body, "\r\n", "\",é\n".repeat(20)]), rows = List<List<Text>>()
  layout = Layout { width: 4, columns: [0, 1, 3] }
  each_batch(edit text, Span { start: 1, end: body.size + 3 }, layout, (edit bytes, batch) => {
    for spans in batch {
      var row = List<Text>()
      for span in spans {
        said = contents(edit bytes, span)
        row.push(as_str(bytes, said))
      }

      rows.push(row)
    }
  }) catch _ {
    return none
  }

  rows
}

fn plain_rows(body: [u8]) -> List<List<Text>>? {
  rows = csv.rows("\n{try body.utf8()}", ',') catch _ { return none }
  if rows.any(row => row.size != 4) { return none }
  rows.map(row => [0, 1, 3].map(column => copy unicode.trim(row[column])))
}

const some_cells: List<Text> = [
  "",
  "a",
  " a b\t",
  "é",
  "\u{a0}é\u{2003}",
  "\u{feff}a",
  "!",
  "\"\"",
  "\" a,\r\n\"\"é\"\"\r \"",
  "\"\"\"\"",
  "\"a\"",
  "😀".repeat(17),
  "\"{",\n".repeat(50)}\"",
]

fn any_rows(count: Size) -> List<u8> {
  var text = ""
  for _ in 0..count {
    text.add(List.filled_by(4, _ => sim.one_of(some_cells)).join(","))
    text.add(sim.one_of(["\n", "\n", "\r\n", "\n\n\r\n\n\n"]))
  }

  if Sim.below(2) == 0 { text.add("a,b,c,d") }
  text.into_bytes()
}

test "reads what the csv library does" (count: u8) {
  body = any_rows(count)
  expect found_rows(body) == plain_rows(body) and found_rows(body) is not none
}

const damage: [u8; 8] = ['"', ',', '\n', '\r', 'x', 0x80, 0xc3, 0xff]

test "and refuses what it does, wherever the damage falls in a block or a window" (count: u8) {
  rows = any_rows(1 + count % 3)
  for _ in 0..10 {
    var damaged = copy rows
    at = Sim.below(rows.size)
    if Sim.below(4) == 0 { damaged.remove(at) } else { damaged[at] = sim.one_of(damage) }

    // A first row puts the damage near the end of a block, or of a window.
    edge = sim.one_of([10, window_blocks]) * block_bytes
    body = concat([",,,", "x".repeat(max(edge - at - Sim.below(8), 0)), "\n", damaged])
    expect found_rows(body) == plain_rows(body)
  }
}

test "short rows can't make up a whole one" {
  for body in [
    "a,b\nc,d\n", "a\nb,c,d\n", "a,b,c,d,e\nf,g,h\n", "a,b,c,d\r", "a,b,c,d\n\"", "\"\"",
  ] {
    expect found_rows(body) is none and plain_rows(body) is none
  }
}
