// Splits an export into rows of fields. They're separated, quoted and trimmed as names are in
// lines.stet, but an empty field keeps its place, and a quoted one may span lines.
//
// Only the lines before it can tell whether a line is inside quotes, so the text is read in order.
import masks
import ./lines { BadLine, Span }

// One that spans lines has just its first two that aren't blank. That's enough to tell whether it's
// empty or is a column's name, and a quote that's never closed doesn't fill the memory.
pub data Field {
  text: [u8],
  spans_lines: Bool,
  ends_row: Bool,
  row_line: Int,  // where its row begins
}

pub type Splitter {
  separator: u8,
  line: Int = 1,
  row_line: Int = 1,
  is_in_quotes: Bool = false,  // at the end of the line before
  excerpt: List<u8> = [],      // of the field that spans lines
  excerpt_lines: Size = 0,
}

pub fn Splitter.new(separator: u8) -> Splitter { Splitter { separator } }

// Calls `found` with each field that ends in `text`, which is the export's next whole lines.
pub inline fn Splitter.split<E>(edit self, edit text: [u8], found: fn(Field) fails E) {
  bad = lines.find_bad_line(text)
  good_size = if bad is some((line_start, _)) { line_start } else { text.size }
  var at: Size = 0
  while at < good_size {
    at = @split_line(edit text, at, found) + 1
    @line += 1
    if not @is_in_quotes { @row_line = @line }
  }

  if bad is some((_, problem)) { fail BadLine { number: @row_line, problem } }
}

// Call this at the end of the export.
pub fn Splitter.finish(self) {
  if @is_in_quotes { fail BadLine { number: @row_line, problem: :bad_quotes } }
}

// Returns where the line ends.
inline fn Splitter.split_line<E>(
  edit self,
  edit text: [u8],
  start: Size,
  found: fn(Field) fails E,
) -> Size {
  var at = start
  loop {
    var end = next_stop(text, at, @separator), span = lines.trimmed(text, at, end)
    spans_lines = @is_in_quotes
    if spans_lines or (span.start < span.end and text[span.start] == '"') {
      (span, end) = @unquote(edit text, if spans_lines { at } else { span.start + 1 })
      if @is_in_quotes { return end }
    }

    ends_row = text.get(end) != @separator
    contents = if spans_lines { @excerpt[..] } else { text[span.start..span.end] }
    found(Field { text: contents, spans_lines, ends_row, row_line: @row_line })
    if ends_row { return end }
    at = end + 1
  }
}

// Returns where the next separator or line feed is, or else the end of the text.
inline fn next_stop(text: [u8], from: Size, separator: u8) -> Size {
  var at = from
  while at + 32 <= text.size {
    block = text[at..at + 32]
    found = masks.bitmask_x32(k => (block[k] == separator) | (block[k] == '\n'))
    if found != 0 { return at + masks.first_set_bit(found) }
    at += 32
  }

  while at < text.size and text[at] != separator and text[at] != '\n' { at += 1 }
  at
}

// Reads on from inside a field's quotes. Returns what this line has of it, and where that ends.
fn Splitter.unquote(edit self, edit text: [u8], start: Size) -> (Span, Size) {
  (span, end, is_open) = match lines.unquote(edit text, start, @separator) {
    :closed(inside, field_end) => (inside, field_end, false)
    :still_open(inside, line_end) => (inside, line_end, true)
    :text_after_quote => fail BadLine { number: @row_line, problem: :bad_quotes }
  }

  if is_open and not @is_in_quotes {
    @excerpt.clear()
    @excerpt_lines = 0
  }

  if (is_open or @is_in_quotes) and span.start < span.end and @excerpt_lines < 2 {
    if @excerpt_lines > 0 { @excerpt.push('\n') }
    @excerpt.extend(text[span.start..span.end])
    @excerpt_lines += 1
  }

  @is_in_quotes = is_open
  (span, end)
}
