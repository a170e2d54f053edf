// Finds the product names in lines of text, where each line is a basket.
//
// Blanks around a name are ignored, and so are empty names. As in CSV, a name that holds the
// separator goes in double quotes, with each of its own quotes doubled. No name spans two lines.

pub table Separator | byte: u8 {
  comma             | ','
  semicolon         | ';'
  tab               | '\t'
  space             | ' '
}

// Where a name is in the text. An empty span marks the end of a line.
pub data Span { start: Size, end: Size }

pub fn Span.ends_line(self) -> Bool { @start == @end }

// A quoted name that isn't closed, or that has more text after its closing quote.
pub data BadQuotes { line_number: Int }

const end_of_line = Span { start: 0, end: 0 }

// Returns each line's names, followed by its end. Quoted names are unescaped in place, so that they
// are spans of the text too.
pub simd fn split(edit text: [u8], separator: u8, first_line_number: Int) -> List<Span> {
  var spans = List<Span>(), at: Size = 0, line_number = first_line_number
  while at < text.size {
    var stop = field_end(text, at, separator)
    var name = trimmed(text, at, stop)
    if name.start < name.end and text[name.start] == '"' {
      (name, stop) = unquote(edit text, name.start, separator) else fail BadQuotes { line_number }
    }

    if name.start < name.end { spans.push(name) }
    at = stop + 1
    if at >= text.size or text[stop] == '\n' {
      spans.push(end_of_line)
      line_number += 1
    }
  }

  spans
}

// Returns the position of the next separator or line feed, or the text's size if there's none.
inline fn field_end(text: [u8], from: Size, separator: u8) -> Size {
  var at = from
  while at + 32 <= text.size {
    var found: u32 = 0
    for k in 0..32 {
      found |= if (text[at + k] == separator) | (text[at + k] == '\n') { u32(1) << k } else { 0 }
    }

    if found != 0 { return at + found.trailing_zeros() }
    at += 32
  }

  while at < text.size and text[at] != separator and text[at] != '\n' { at += 1 }
  at
}

inline fn trimmed(text: [u8], from: Size, to: Size) -> Span {
  var start = from, end = to
  while start < end and text[start].is_space() { start += 1 }
  while start < end and text[end - 1].is_space() { end -= 1 }
  Span { start, end }
}

// Unescapes the name whose opening quote is at `start`, and returns it with the end of its field.
fn unquote(edit text: [u8], start: Size, separator: u8) -> (Span, Size)? {
  var from = start + 1, to = start
  loop {
    byte = try text.get(from)
    if byte == '\n' { return none }
    from += 1
    if byte == '"' {
      if text.get(from) != '"' { break }
      from += 1
    }

    text[to] = byte
    to += 1
  }

  stop = field_end(text, from, separator)
  if not text[from..stop].trim().is_empty() { return none }
  (trimmed(text, start, to), stop)
}
