// Finds the rows and cells of CSV text with vector instructions. It accepts just what the csv
// library does, but it doesn't say what's wrong with the rest.
import masks
import unicode

// A row has `width` cells, and three of them are wanted.
pub data Layout { width: Size, columns: [Size; 3] }
  where columns[0] < width and columns[1] < width and columns[2] < width

// An offset in a text. The range leaves room to add to a Size with no check.
pub type Offset = Int where 0 <= it <= 1 << 57

pub data Span { start: Offset, end: Offset }

pub inline fn Span.size(self) -> Int { @end - @start }

// A row's wanted cells, as they're written.
pub type Cells = [Span; 3]

pub data Malformed {}

const block_bytes = 64

// The text is scanned this many blocks at a time, so that what's found stays in the nearest cache.
const window_blocks = 64

// What the blocks so far say about the next one. Each is a mask.
data Quoting {
  inside: u64 = 0,           // All ones if a quoted cell is open.
  after_separator: u64 = 1,  // 1 if the last byte ended a cell.
  after_closing: u64 = 0,    // 1 if the last byte was a closing quote.
}

// `ends[..count]` are the offsets of the commas, CRs and LFs that are outside quotes.
type Scanner { at: Size, end: Size, ends: List<Size>, count: Size, commas: Size = 0 }

// Calls `handle` with the text and some of its rows at a time. The rows have to end with an LF, and
// be followed by a block's worth of other bytes.
pub inline fn each_batch<E>(
  edit text: [u8],
  rows: Span,
  layout: Layout,
  handle: fn(edit [u8], [Cells]) fails E,
) fails E | Malformed {
  require 0 < rows.start

  var scanner = Scanner { at: rows.start, end: rows.end, ends: [rows.start - 1], count: 1 }
  var quoting = Quoting {}, batch = List<Cells>(), row_count = 0
  while scanner.at < scanner.end {
    scanner.scan_window(text, edit quoting)
    batch.grow_to(scanner.count / layout.width, [Span { start: 0, end: 0 }; 3])
    (found, used) = find_rows(text, scanner.ends[..scanner.count], layout, edit batch)
    handle(edit text, batch[..found])
    row_count += found
    scanner.ends.copy_items(used, 0, scanner.count - used)
    scanner.count -= used
  }

  for i in 1..scanner.count { pass_blank_line(text, scanner.ends[i - 1], scanner.ends[i]) }

  // No row had too many cells, so with this many commas, none had too few.
  if scanner.commas != row_count * (layout.width - 1) or quoting.inside != 0 { fail Malformed {} }
}

// Returns how many whole rows there are, and the position in `ends` of the last one's end.
simd fn find_rows(text: [u8], ends: [Size], layout: Layout, edit batch: [Cells]) -> (Int, Int) {
  Layout { width, columns: [first, second, third] } = layout
  var used = 0, found = 0
  while used + width < ends.size {
    row = ends[used..used + width + 1]
    if text[row[1]] != ',' {
      pass_blank_line(text, row[0], row[1])
      used += 1
      continue
    }

    if text[row[width]] != '\n' { check_crlf(text, row[width]) }
    batch[found] = [cell(row, first), cell(row, second), cell(row, third)]
    used += width
    found += 1
  }

  (found, used)
}

inline fn cell(row: [Size], column: Size) -> Span {
  Span { start: row[column] + 1, end: row[column + 1] }
}

// A CR ends its row, and the LF after it then passes for a blank line.
inline fn pass_blank_line(text: [u8], before: Size, end: Size) {
  if end != before + 1 { fail Malformed {} }
  if text[end] != '\n' { check_crlf(text, end) }
}

inline fn check_crlf(text: [u8], at: Size) {
  if text[at] != '\r' or text[at + 1] != '\n' { fail Malformed {} }
}

simd fn Scanner.scan_window(edit self, text: [u8], edit quoting: Quoting) {
  (start, size) = (@at, min(@end - @at, window_blocks * block_bytes))
  blocks = size.ceil_div(block_bytes)
  window = text[start..start + blocks * block_bytes]
  var separators = [u64(0); window_blocks], commas = [u64(0); window_blocks]
  var quotes: u64 = 0, non_ascii: u64 = 0
  for i in 0..blocks {
    block = window.chunk(i, block_bytes)
    commas[i] = masks.bitmask_x64(k => block[k] == ',')
    separators[i] = commas[i] | masks.bitmask_x64(k => (block[k] == '\n') | (block[k] == '\r'))
    quotes |= masks.bitmask_x64(k => block[k] == '"')
    non_ascii |= masks.bitmask_x64(k => block[k] >= 128)
  }

  separators[blocks - 1] &= u64.max_value() >> (blocks * block_bytes - size)
  if non_ascii != 0 { check_utf8(text, start, start + size) }
  if quotes | quoting.inside | quoting.after_closing != 0 {
    quoting.remove_quoted(window, size, edit separators[..blocks])
  }

  quoting.after_separator = separators[blocks - 1] >> 63
  @ends.grow_to(@count + size + block_bytes, 0)
  edit ends = @ends[..]
  var count = @count, comma_count = 0
  for i in 0..blocks {
    count += list_offsets(separators[i], start + i * block_bytes, edit ends[count..count + 64])
    comma_count += (commas[i] & separators[i]).count_ones()
  }

  (@at, @count, @commas) = (start + size, count, @commas + comma_count)
}

// The first 8 are written whether or not they exist, which saves a branch that's hard to predict.
inline fn list_offsets(mask: u64, start: Size, edit offsets: [Size]) -> Size {
  require offsets.size == 64

  var left = mask
  for k in 0..8 {
    offsets[k] = start + left.trailing_zeros()
    left = masks.clear_first_set_bit(left)
  }

  for k in 8..mask.count_ones() {
    offsets[k] = start + left.trailing_zeros()
    left = masks.clear_first_set_bit(left)
  }

  mask.count_ones()
}

// Takes in the whole of a character that either end cuts.
fn check_utf8(text: [u8], start: Size, end: Size) {
  var from = start, to = end
  while from > max(start - 3, 0) and is_continuation(text[from]) { from -= 1 }
  while to < end + 3 and text[to - 1] >= 128 and is_continuation(text[to]) { to += 1 }
  if text[from..to].utf8() is none { fail Malformed {} }
}

fn is_continuation(byte: u8) -> Bool { byte & 0xc0 == 0x80 }

// Clears the separators that are inside quotes, and checks that quotes enclose whole cells. A
// doubled quote reads as one that closes and one that opens again.
inline fn Quoting.remove_quoted(edit self, window: [u8], size: Size, edit separators: [u64]) {
  for i, edit separator in separators {
    block = window.chunk(i, block_bytes)
    in_rows = u64.max_value() >> max((i + 1) * block_bytes - size, 0)
    quotes = masks.bitmask_x64(k => block[k] == '"') & in_rows
    var inside = quotes
    for step in 0..6 { inside ^= inside <<% (1 << step) }
    inside ^= @inside

    separator &= ~inside
    (opening, closing) = (quotes & inside, quotes & ~inside)
    after_separator = (separator <<% 1) | @after_separator
    after_closing = (closing <<% 1) | @after_closing
    misplaced =
      (opening & ~(after_separator | after_closing)) | (after_closing & ~(separator | opening))
    if misplaced != 0 { fail Malformed {} }
    (@inside, @after_separator, @after_closing) =
      (0 -% (inside >> 63), separator >> 63, closing >> 63)
  }
}

// Returns what the cell says, without its quotes or the spaces around it. Doubled quotes are undone
// in the text, so this can only be called once for a cell.
pub inline fn contents(edit text: [u8], cell: Span) -> Span {
  if is_bare(text, cell) { cell } else { unwrap(edit text, cell) }
}

// It may be false of a cell that has nothing to remove.
inline fn is_bare(text: [u8], cell: Span) -> Bool {
  cell.start < cell.end and i8.wrap(text[cell.start]) > 0x22 and i8.wrap(text[cell.end - 1]) > 0x22
}

fn unwrap(edit text: [u8], cell: Span) -> Span {
  var span = cell
  if span.size() > 0 and text[span.start] == '"' {
    span = Span { start: span.start + 1, end: span.end - 1 }
    if text[span.start..span.end].has('"') { span.end = undouble_quotes(edit text, span) }
    if is_bare(text, span) { return span }
  }

  padded = as_str(text, span)
  trimmed = unicode.trim(padded)
  start = span.start + (padded.find_bytes(trimmed) else panic("it's a part of the cell"))
  Span { start, end: start + trimmed.size }
}

// Returns where the shortened text ends. What it frees is blanked, so the text stays valid UTF-8.
fn undouble_quotes(edit text: [u8], span: Span) -> Size {
  var from = span.start, to = span.start
  while from < span.end {
    text[to] = text[from]
    from += if text[from] == '"' { 2 } else { 1 }
    to += 1
  }

  text[to..span.end].fill(' ')
  to
}

pub fn as_str(text: [u8], span: Span) -> Str {
  text[span.start..span.end].utf8() else panic("the scanner has checked that it's UTF-8")
}
