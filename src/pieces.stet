// Reads a CSV file on all cores, holding only a piece of it on each.
//
// A core parses its piece by itself, and then hands the rows to each shard in turn. A shard takes
// the pieces in the file's order, so the result doesn't depend on the cores or their timing.
import cores
import io
import masks
import tasks
import ./cells { Layout, Malformed, Span }
import ./input { InvalidRow, Problem }
import ./names { margin, shard_count }

// A piece stays in the cache while it's parsed, and still gives each shard a long run of rows.
pub const default_piece_bytes = 1 << 20

pub trait Source {
  size(self) -> Size
  concurrent read(self, at: Size, edit into: [u8]) fails io.Error  // Fills all of `into`.
}

pub type Unreadable = not_utf8 | changed

// The rows in this part of the file can't all be read.
data BadRows { rows: Span }

// Each core has a copy of `blank`, which `parse` fills from a piece's text and `deliver` then gives
// to one shard at a time. If `parse` refuses a piece, `check_cells` has to refuse one of its rows,
// and say why.
pub fn read_all<S: Copy + Owned, E: Copy>(
  file: any Source,
  columns: [Str; 3],
  piece_bytes: Size,
  blank: S,
  parse: concurrent fn(edit S, edit [u8], Span, Layout) fails Malformed | Problem,
  deliver: concurrent fn(edit S, [u8], Size) fails E,
  check_cells: fn(Str, Str, Str) fails Problem,
) {
  require piece_bytes > 0

  {
    (layout, body_start) = read_header(file, columns)
    piece_count = (file.size() - body_start).ceil_div(piece_bytes)
    var gates = List.filled_by(gate_count, _ => Gate {})
    with Gates = edit gates, Tickets = Counter {} {
      cores.each(piece_count.clamp(1, cores.count()), _ => {
        var buffer = Buffer {}, parsed = copy blank
        loop {
          number = Tickets.next()
          if number >= piece_count { return }
          rows = buffer.load_piece(file, body_start, piece_bytes, number) else return
          parse(edit parsed, edit buffer.bytes, rows, layout) catch _ {
            // An earlier piece may have a bad row too, and that's the one to report.
            if wait_for_turn(0, number, piece_bytes) is none { return }
            fail BadRows { rows: buffer.in_file(rows) }
          }

          for shard in 0..shard_count {
            if wait_for_turn(shard, number, piece_bytes) is none { return }
            deliver(edit parsed, buffer.bytes, shard)
            Gates.pass(shard, false)
          }
        }
      })
    }
  } catch BadRows { rows } {
    fail first_mistake(file, columns, rows, check_cells)
  }
}

type Counter { count: Size = 0 }

fn Counter.next(edit self) -> Size {
  @count += 1
  @count - 1
}

locked port Tickets = Counter { next }

// The pieces go through each gate in order. There's one for each shard, and one at which a piece
// learns whether it starts inside a quoted cell.
const quote_gate = shard_count
const gate_count = shard_count + 1

port Gates {
  // Returns none until it's the piece's turn, and then what the last piece left for it.
  turn(gate: Int, piece: Size) -> Bool?
  pass(gate: Int, is_quoted: Bool)
}

locked type Gate { next_piece: Size = 0, is_quoted: Bool = false }

Gate is Gates {
  fn turn(self, _gate: Int, piece: Size) -> Bool? {
    if piece == @next_piece { @is_quoted } else { none }
  }

  fn pass(edit self, _gate: Int, is_quoted: Bool) {
    (@next_piece, @is_quoted) = (@next_piece + 1, is_quoted)
  }
}

// A turn usually comes sooner than a sleeping core could be woken. With a test's tiny pieces there
// are fewer tries, which lets a simulation explore many more orders of the cores.
const tries_before_sleeping = 4000

// Returns none if another core has failed.
fn wait_for_turn(gate: Size, piece: Size, piece_bytes: Size) -> Bool? {
  for _ in 0..min(tries_before_sleeping, piece_bytes) {
    if Gates.turn(gate, piece) is some(is_quoted) { return is_quoted }
  }

  while tasks.sleep(20us) is :woke {
    if Gates.turn(gate, piece) is some(is_quoted) { return is_quoted }
  }

  none
}

// `bytes[margin..end]` are the file's, from `offset` on, and a margin follows them. The file reads
// as if it ended with a CR LF, which ends its last row and is otherwise a blank line.
type Buffer { bytes: List<u8> = [], offset: Size = 0, end: Size = margin }

// How much is read past the end of a piece, in the hope that its last row ends there.
const overrun = 512

fn Buffer.load(edit self, file: any Source, offset: Size, size: Size) {
  (@offset, @end) = (offset, margin)
  _ = @load_more(file, size)
}

// Returns false if there's no more.
fn Buffer.load_more(edit self, file: any Source, size: Size) -> Bool {
  at = @offset + @end - margin
  if at > file.size() { return false }

  count = min(size, file.size() - at)
  @bytes.grow_to(@end + count + 2 + margin, 0)
  file.read(at, edit @bytes[@end..@end + count])
  @end += count
  if at + count == file.size() {
    @bytes[@end..@end + 2].copy_from("\r\n")
    @end += 2
  }

  true
}

fn Buffer.in_file(self, span: Span) -> Span {
  Span { start: @offset + span.start - margin, end: @offset + span.end - margin }
}

const quote_or_lf = ascii_set("\"\n")

// Returns where the row that has the byte at `from` ends, and loads that much. `is_quoted` is about
// the text before that byte. It gives up at `limit`, or if a quote is never closed.
fn Buffer.row_end(edit self, file: any Source, from: Size, is_quoted: Bool, limit: Size) -> Size {
  var at = from, is_inside = is_quoted
  while at < limit and (at < @end or @load_more(file, max(at - from, overrun))) {
    rest = @bytes[at..min(@end, limit)]
    skipped = if is_inside { rest.find_or_end('"') } else { rest.find_in_or_end(quote_or_lf) }
    at += min(skipped + 1, rest.size)
    if rest.get(skipped) == '\n' { break }
    if rest.get(skipped) == '"' { is_inside = not is_inside }
  }

  at
}

// A piece has the rows that start in its share of the file. Returns none if another core has
// failed.
fn Buffer.load_piece(
  edit self,
  file: any Source,
  body_start: Size,
  piece_bytes: Size,
  number: Size,
) -> Span? {
  // A row starts after an LF, so the search for one starts a byte early.
  offset = body_start + number * piece_bytes - 1
  share = min(piece_bytes, file.size() - 1 - offset)
  @load(file, offset, share + overrun)
  has_odd_quotes = count_quotes(@bytes[margin..margin + share]) % 2 == 1
  starts_quoted = try wait_for_turn(quote_gate, number, piece_bytes)
  ends_quoted = starts_quoted != has_odd_quotes
  Gates.pass(quote_gate, ends_quoted)

  start = @row_end(file, margin, starts_quoted, margin + share + 1)
  if start > margin + share { return Span { start, end: start } }
  Span { start, end: @row_end(file, margin + share, ends_quoted, Size.largest()) }
}

simd fn count_quotes(text: [u8]) -> Size {
  var count = 0
  for i in 0..text.size / 64 {
    block = text.chunk(i, 64)
    count += masks.bitmask_x64(k => block[k] == '"').count_ones()
  }

  count + text[text.size.round_down(64)..].count(byte => byte == '"')
}

// Returns the layout that the header gives, and where the rows after it start.
fn read_header(file: any Source, columns: [Str; 3]) -> (Layout, Size) {
  var buffer = Buffer {}, start = margin
  buffer.load(file, 0, overrun)
  if buffer.bytes[margin..buffer.end].starts_with("\u{feff}") { start += 3 }
  loop {
    end = buffer.row_end(file, start, false, Size.largest())
    if start < end and (buffer.bytes[start..end] == "\n" or buffer.bytes[start..end] == "\r\n") {
      start = end
      continue
    }

    size = min(end - margin, file.size())
    text = buffer.bytes[margin..margin + size].utf8() else fail Unreadable.not_utf8
    layout = input.read_header(text, columns) catch e {
      _ = lines_before(file, 0)
      fail e
    }

    return (layout, size)
  }
}

// Reads the rows again with the csv library, to find out what's wrong with them.
fn first_mistake(
  file: any Source,
  columns: [Str; 3],
  rows: Span,
  check_cells: fn(Str, Str, Str) fails Problem,
) -> InvalidRow {
  lines = lines_before(file, rows.start - 1)
  (layout, _) = read_header(file, columns)

  // With the LF before them, a first row that starts with U+FEFF doesn't lose it.
  var bytes = List.filled(min(rows.end, file.size()) - (rows.start - 1), u8(0))
  file.read(rows.start - 1, edit bytes)
  text = bytes.utf8() else fail Unreadable.changed
  input.each_row(text, layout, check_cells) catch e {
    return InvalidRow { ..e, line: lines + e.line }
  }

  fail Unreadable.changed
}

// It reads on to the end, since a file that isn't UTF-8 is refused as that, whatever its rows say.
fn lines_before(file: any Source, end: Size) -> Size {
  var buffer = List.filled(min(file.size(), default_piece_bytes), u8(0)), at = 0, lines = 0
  while at < file.size() {
    size = min(buffer.size, file.size() - at)
    file.read(at, edit buffer[..size])
    whole = if at + size < file.size() {
      buffer[..size].trim_partial_char()
    } else {
      buffer[..size]
    }

    if whole.utf8() is none { fail Unreadable.not_utf8 }
    lines += whole.first_items(max(end - at, 0)).count(byte => byte == '\n')
    at += whole.size
  }

  lines
}
