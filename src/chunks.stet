// Cuts the input into chunks of whole lines. A pipe has to be read in order, but a file is only cut
// into ranges, which the cores then read for themselves.
import io
import streams
import system

// `file` is there if the chunks are ranges of it.
pub data Input { source: Source, file: io.File? }

pub type Source = stream(reader: io.Reader, lines: streams.LineReader) | ranges(next: Range)

pub type Chunk = text(List<u8>) | range(Range)

// The lines that begin in the `size` bytes from `start` on.
pub type Range { start: Size, size: Size, file_size: Size }

// With no path, it's standard input.
pub fn open(path: Path?, chunk_bytes: Size) -> Input {
  reader = io.reader_or_stdin(path)
  if reader.size() is some(size) and size > chunk_bytes {
    opened: io.File? = if path is some(name) { io.open(name) } else { io.open_stdin() }
    if take opened is some(file) {
      first = Range { start: 0, size: chunk_bytes, file_size: file.size() }
      return Input { source: :ranges(first), file }
    }
  }

  lines = streams.LineReader.new_batching(system.no_limit, chunk_bytes)
  Input { source: :stream(reader, lines), file: none }
}

const byte_order_mark: [u8] = [0xef, 0xbb, 0xbf]

fn mark_size(text: [u8]) -> Size {
  if text.starts_with(byte_order_mark) { byte_order_mark.size } else { 0 }
}

pub fn Source.next(edit self) -> Chunk? {
  match edit self {
    :stream(reader, lines) => {
      is_first = lines.number == 0
      has_lines = lines.next(() => reader.next()) catch streams.LineTooLong(_) {
        panic("lines have no limit")
      }

      if not has_lines { return none }
      var text = lines.take_line_with_ending()
      if is_first { text.remove_range(0, mark_size(text)) }
      :text(text)
    }
    :ranges(next) => {
      if next.start >= next.file_size { return none }
      :range(replace(edit next, Range { ..next, start: next.start + next.size }))
    }
  }
}

// Puts the chunk's lines in `buffer`, and returns where they start and end.
pub fn Chunk.load(take self, file: io.File?, edit buffer: List<u8>) -> (Size, Size) {
  match take self {
    :text(text) => {
      buffer = text
      (0, buffer.size)
    }
    :range(range) => range.load(file else panic("only a file has ranges"), edit buffer)
  }
}

// This much more than a range is read at first, which usually finishes its last line.
const overshoot_bytes = 1024

fn Range.load(self, file: io.File, edit buffer: List<u8>) -> (Size, Size) {
  // A line begins in the range if there's a line feed from the byte before it up to its last byte.
  origin = max(@start - 1, 0)
  available = @file_size - origin
  last = min(@start + @size, @file_size) - 1 - origin
  var filled = min(last + overshoot_bytes, available)
  read_part(file, origin, 0, filled, edit buffer)

  start = if @start == 0 {
    mark_size(buffer[..filled])
  } else {
    buffer[..last].find_or_end('\n') + 1
  }

  if @start > 0 and start > last { return (0, 0) }

  var searched = last
  loop {
    if buffer[searched..filled].find('\n') is some(at) { return (start, searched + at + 1) }
    if filled == available { return (start, filled) }
    searched = filled
    filled = min(filled + min(filled - last, 1 << 20), available)
    read_part(file, origin, searched, filled, edit buffer)
  }
}

// Fills a part of a buffer whose first byte is the file's at `origin`. As an `io.Reader` does, it
// fails with `:busy` if the file has become shorter.
fn read_part(file: io.File, origin: Size, from: Size, to: Size, edit buffer: List<u8>) {
  buffer.grow_to(to, 0)
  if file.read_at(origin + from, edit buffer[from..to]) < to - from { fail file.error(:busy) }
}
