// Finds the product names in lines of text, where each line is a basket.
//
// Blanks around a name are ignored, and so are empty names. As in CSV, a name that holds the
// separator goes in double quotes, with each of its own quotes doubled. No name spans two lines.
//
// A byte-order mark before a name is a blank too, since joined files each bring their own.
import masks

pub table Separator | byte: u8 {
  comma             | ','
  semicolon         | ';'
  tab               | '\t'
  space             | ' '
}

// Where a name is in the text.
pub data Span { start: Size, end: Size }

// The names in some text. For each of `spans`, `lines` says how many lines come before its own.
pub data Mentions { spans: List<Span> = [], lines: List<Size> = [] }

pub fn Mentions.truncate(edit self, count: Size) {
  @spans.truncate(count)
  @lines.truncate(count)
}

pub table Problem | message: LogLine {
  bad_quotes      | "a quoted name must end at its closing quote"
  zero_byte       | "a zero byte means that this isn't plain text, such as UTF-8"
  misplaced_cr    | "lines must end with LF or CR LF, and a CR can't be anywhere else"
}

// The first line that can't be split.
pub data BadLine { number: Int, problem: Problem }

const byte_order_mark: [u8] = [0xef, 0xbb, 0xbf]

// The fields' ends are found for this much text at a time.
const window_bytes = 4096

// Positions in a window, with room for the few that are written ahead.
type Stops = [u16; window_bytes + 4]

// Replaces `found` with the text's names, and returns the number of line feeds. Quoted names are
// unescaped in place, so that they are spans of the text too. The text has to be whole lines.
//
// Once there are `many` names, `thin_out` may remove some of those so far. It's called again
// whenever there are twice as many as it left, and at least `many`.
pub fn split<E>(
  edit text: [u8],
  separator: u8,
  edit found: Mentions,
  many: Size,
  thin_out: fn([u8], edit Mentions) fails E,
) -> Size {
  claim if succeeds { not (old text).has(0) }

  // Only more CRs come between a CR and the end of its line, so none hides where a basket ends.
  claim if succeeds {
    every at in 1..text.size {
      if (old text)[at - 1] == '\r' { (old text)[at] is '\r' | '\n' }
    }
  }

  // Nor is text refused for CRs that are all at the ends of lines.
  claim if fails BadLine { problem: :misplaced_cr, .. } {
    any at in 1..text.size {
      (old text)[at - 1] == '\r' and (old text)[at] is not '\r' | '\n'
    }
  }

  (line_start, problem) =
    find_bad_line(text) else return find_names(edit text, separator, edit found, many, thin_out)

  good_lines = find_names(edit text[..line_start], separator, edit found, many, thin_out)
  fail BadLine { number: good_lines + 1, problem }
}

// Returns where the first line with a bad byte starts, and what's wrong with it.
pub fn find_bad_line(text: [u8]) -> (Size, Problem)? {
  bad = try find_bad_byte(text)
  line_start = (text[..bad].find_last('\n') else -1) + 1

  // A zero comes first, since in UTF-16 there's one between each CR and its LF.
  (line_start, if text[bad..].cut('\n').0.has(0) { :zero_byte } else { :misplaced_cr })
}

// UTF-16 and compressed files have zeros, and would otherwise pass for names. Lines that end with a
// lone CR would pass for one basket.
inline fn is_bad_byte(byte: u8, next: u8) -> Bool {
  (byte == 0) | ((byte == '\r') & (next != '\r') & (next != '\n'))
}

// Returns where the first bad byte is. The end of the text counts as a line feed.
simd fn find_bad_byte(text: [u8]) -> Size? {
  claim are_good_before(text, result else text.size)
  claim if result is some(bad) { bad < text.size and not are_good_before(text, bad + 1) }

  var at: Size = 0
  while at + 64 < text.size {
    block = text[at..at + 65]
    if masks.bitmask_x64(k => is_bad_byte(block[k], block[k + 1])) != 0 { break }
    at += 64
  }

  for rest in at..text.size {
    if is_bad_byte(text[rest], text.get(rest + 1) else '\n') { return rest }
  }

  none
}

spec fn are_good_before(text: [u8], end: Int) -> Bool {
  every at in 0..min(end, text.size) { not is_bad_byte(text[at], text.get(at + 1) else '\n') }
}

simd fn find_names<E>(
  edit text: [u8],
  separator: u8,
  edit found: Mentions,
  many: Size,
  thin_out: fn([u8], edit Mentions) fails E,
) -> Size {
  var stops: Stops = [0; window_bytes + 4], at: Size = 0, line: Size = 0, count: Size = 0
  var thin_at = many
  for base in 0..text.size by window_bytes {
    if count >= thin_at {
      found.truncate(count)
      thin_out(text, edit found)
      count = found.spans.size
      thin_at = max(2 * count, many)
    }

    stop_count = find_stops(text[base..].first_items(window_bytes), separator, edit stops)
    room = count + stop_count
    found.spans.grow_to(room, Span { start: 0, end: 0 })
    found.lines.grow_to(room, 0)
    edit spans = found.spans[..room]
    edit lines = found.lines[..room]
    for offset in stops[..stop_count] {
      stop = base + offset
      ends_line = text[stop] == '\n'

      // Every blank but the mark is below the quote in ASCII. A stop before `at` was inside quotes.
      if at < stop and text[at] != byte_order_mark[0] and text[at] > '"' and text[stop - 1] > ' ' {
        spans[count] = Span { start: at, end: stop }
        lines[count] = line
        count += 1
        at = stop + 1
      } else if at <= stop {
        (name, next) = unusual_field(edit text, at, stop, separator, line)
        spans[count] = name
        lines[count] = line
        count += Int(name.start < name.end)
        at = next
      }

      line += Int(ends_line)
    }
  }

  found.truncate(count)
  if at < text.size {
    (name, _) = unusual_field(edit text, at, text.size, separator, line)
    if name.start < name.end {
      found.spans.push(name)
      found.lines.push(line)
    }
  }

  line
}

// Lists the positions of the separators and line feeds, and returns how many there are.
inline fn find_stops(window: [u8], separator: u8, edit stops: Stops) -> Size {
  require window.size <= window_bytes

  var count: Size = 0, at: Size = 0
  while at + 64 <= window.size {
    block = window[at..at + 64]
    var found = masks.bitmask_x64(k => (block[k] == separator) | (block[k] == '\n'))
    end = count + found.count_ones()

    // Writing four whether or not they're there saves a branch that can't be predicted.
    loop {
      edit four = stops[count..count + 4]
      for k in 0..4 {
        four[k] = u16(at + masks.first_set_bit(found))
        found = masks.clear_first_set_bit(found)
      }

      if found == 0 { break }
      count += 4
    }

    count = end
    at += 64
  }

  for rest in at..window.size {
    stops[count] = u16(rest)
    count += Int((window[rest] == separator) | (window[rest] == '\n'))
  }

  count
}

// Reads a field that may be empty, padded or quoted, and that ends at `stop` unless that's in
// quotes. Returns its name, and where the next field starts.
inline fn unusual_field(
  edit text: [u8],
  from: Size,
  stop: Size,
  separator: u8,
  line: Size,
) -> (Span, Size) {
  var name = trimmed(text, from, stop), end = stop
  if name.start < name.end and text[name.start] == '"' {
    :closed(inside, field_end) = unquote(edit text, name.start + 1, separator)
      else fail BadLine { number: line + 1, problem: :bad_quotes }
    (name, end) = (inside, field_end)
  }

  (name, end + 1)
}

pub inline fn trimmed(text: [u8], from: Size, to: Size) -> Span {
  var start = from, end = to
  while start < end {
    if text[start].is_space() {
      start += 1
    } else if text[start..end].starts_with(byte_order_mark) {
      start += byte_order_mark.size
    } else {
      break
    }
  }

  while start < end and text[end - 1].is_space() { end -= 1 }
  Span { start, end }
}

const quote_or_line_feed = ascii_set("\"\n")

// What a line has inside a field's quotes, trimmed, and where the field ends, or the line if that's
// sooner.
pub type Quoted = closed(Span, Size) | still_open(Span, Size) | text_after_quote

// Unescapes a field from `start`, which is inside its quotes, as far as the end of that line.
pub inline fn unquote(edit text: [u8], start: Size, separator: u8) -> Quoted {
  // Nothing has to move before the first doubled quote.
  var from = start + text[start..].find_in_or_end(quote_or_line_feed)
  var to = from
  loop {
    byte = text.get(from) else '\n'
    if byte == '\n' { return :still_open(trimmed(text, start, to), from) }
    from += 1
    if byte == '"' {
      if text.get(from) != '"' { break }
      from += 1
    }

    text[to] = byte
    to += 1
  }

  while text.get(from) is some(byte) and byte != separator and byte != '\n' {
    if not byte.is_space() { return :text_after_quote }
    from += 1
  }

  :closed(trimmed(text, start, to), from)
}
