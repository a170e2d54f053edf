// Cuts the input into chunks of whole lines. A pipe has to be read in order, but a file is only cut
// into ranges, which the cores then read for themselves.
import io
import streams
import system

// `file` is there unless the input can only be read in order, as a pipe can.
pub data Input { source: Source, file: InputFile? }

pub type InputFile { file: io.File, when_opened: io.Stat }

// How reading an input ended: with all that was in it, or at a bad line or row.
pub type Verdict<T: Owned, Bad: Owned> = accepted(T) | refused(Bad)

// Returns what was accepted, or fails with what was refused. But neither stands if the file has
// changed, since its chunks may have come from two versions, and a line may only look bad because
// it was still being written.
pub fn confirm<T: Owned, Bad: Owned>(take verdict: Verdict<T, Bad>, file: InputFile?) -> T
    fails Bad | io.Error {
  if file is some(opened) { opened.fail_if_changed() }
  match take verdict {
    :accepted(contents) => contents
    :refused(bad) => fail bad
  }
}

fn InputFile.fail_if_changed(self) {
  now = @file.stat()
  if now.size != @when_opened.size or now.modified != @when_opened.modified {
    fail @file.error(:changed)
  }
}

pub type Source = stream(reader: io.Reader, lines: streams.LineReader) | ranges(next: Range)

pub type Chunk = text(List<u8>) | range(Range)

// The lines that begin in the `size` bytes from `start` on.
pub type Range { start: Size, size: Size, file_size: Size }

// With no path, it's standard input.
pub fn open(path: Path?, chunk_bytes: Size) -> Input {
  reader = io.reader_or_stdin(path)
  if reader.size() is not none {
    opened: io.File? = if path is some(name) { io.open(name) } else { io.open_stdin() }
    if take opened is some(file) {
      when_opened = file.stat()
      first = Range { start: 0, size: chunk_bytes, file_size: when_opened.size }

      // A file that the system makes up as it's read may say that it's empty.
      source = if when_opened.size > 0 {
        :ranges(first)
      } else {
        in_order(file.reader(), chunk_bytes)
      }

      return Input { source, file: InputFile { file, when_opened } }
    }
  }

  Input { source: in_order(reader, chunk_bytes), file: none }
}

fn in_order(take reader: io.Reader, chunk_bytes: Size) -> Source {
  :stream(reader, streams.LineReader.new_batching(system.no_limit, chunk_bytes))
}

pub fn Source.next(edit self) -> Chunk? {
  // Each range starts where the one before it ended, until the file does.
  claim if old self is :ranges(before) {
    if before.start >= before.file_size {
      succeeds and result is none
    } else {
      succeeds
        and result is some(:range(given))
        and given == before
        and self is :ranges(after)
        and after.start == before.start + before.size
        and after.size == before.size
        and after.file_size == before.file_size
    }
  }

  match edit self {
    :stream(reader, lines) => {
      has_lines = lines.next(() => reader.next()) catch streams.LineTooLong(_) {
        panic("lines have no limit")
      }

      if not has_lines { return none }
      :text(lines.take_line_with_ending())
    }
    :ranges(next) => {
      if next.start >= next.file_size { return none }
      :range(replace(edit next, Range { ..next, start: next.start + next.size }))
    }
  }
}

// Puts the chunk's lines in `buffer`, and returns where they start and end.
pub fn Chunk.load(take self, input: InputFile?, edit buffer: List<u8>) -> (Size, Size) {
  match take self {
    :text(text) => {
      buffer = text
      (0, buffer.size)
    }
    :range(range) => range.load(input?.file else panic("only a file has ranges"), edit buffer)
  }
}

// Where the first line starts that doesn't start before `at`. That's the end if there's none.
spec fn line_start(contents: [u8], at: Int) -> Int {
  claim 0 <= result <= contents.size

  if at >= contents.size { return contents.size }
  if at <= 0 { return 0 }
  min(at + contents[at - 1..].find_or_end('\n'), contents.size)
}

// The lines that start in a range.
spec fn lines_in(contents: [u8], start: Int, size: Int) -> [u8] {
  from = line_start(contents, start)
  contents[from..max(from, line_start(contents, start + size))]
}

// What all of the ranges from `start` on give, one after the other.
spec fn lines_from(contents: [u8], start: Int, size: Int) -> [u8] {
  decreases contents.size - start

  if size <= 0 or start >= contents.size { return [] }
  lines_in(contents, start, size) + lines_from(contents, start + size, size)
}

// Whatever their size, the ranges give all of the file once, and cut no line.
pub proof fn ranges_give_each_line_once(contents: [u8], start: Int, size: Int) {
  require start >= 0, size > 0
  decreases contents.size - start
  claim lines_from(contents, start, size) == contents[line_start(contents, start)..]
  claim line_start(contents, start + size) == contents.size
    or contents[line_start(contents, start + size) - 1] == '\n'

  if start < contents.size { ranges_give_each_line_once(contents, start + size, size) }
}

// This much more than a range is read at first, which usually finishes its last line.
const overshoot_bytes = 1024

fn Range.load(self, file: io.File, edit buffer: List<u8>) -> (Size, Size) {
  require @size > 0, @start < @file_size
  claim never uses files except [files.read]
  claim every contents: List<u8> {
    if succeeds and io.holds(file.name, contents) and contents.size == @file_size {
      result.0 <= result.1 <= buffer.size
        and buffer[result.0..result.1] == lines_in(contents, @start, @size)
    }
  }

  // A line begins in the range if there's a line feed from the byte before it up to its last byte.
  origin = max(@start - 1, 0)
  available = @file_size - origin
  last = min(@start + @size, @file_size) - 1 - origin
  var filled = min(last + overshoot_bytes, available)
  read_part(file, origin, 0, filled, edit buffer)

  start = if @start == 0 { 0 } else { buffer[..last].find_or_end('\n') + 1 }
  if start > last { return (0, 0) }

  var searched = last
  loop {
    invariant last <= searched <= filled <= min(available, buffer.size) and last < filled
    invariant every i in last..searched { buffer[i] != '\n' }
    invariant every contents: List<u8> {
      if io.holds(file.name, contents) and contents.size == @file_size {
        is_copy(buffer, filled, contents, origin) and origin + start == line_start(contents, @start)
      }
    }

    if buffer[searched..filled].find('\n') is some(at) { return (start, searched + at + 1) }
    if filled == available { return (start, filled) }
    searched = filled
    filled = min(filled + min(filled - last, 1 << 20), available)
    read_part(file, origin, searched, filled, edit buffer)
  }
}

// Whether the buffer's first `size` bytes are the file's from `origin` on.
spec fn is_copy(buffer: [u8], size: Int, contents: [u8], origin: Int) -> Bool {
  0 <= size <= buffer.size
    and 0 <= origin
    and origin + size <= contents.size
    and every i in 0..size { buffer[i] == contents[origin + i] }
}

// Fills a part of a buffer whose first byte is the file's at `origin`. It fails if the file has
// become shorter.
fn read_part(file: io.File, origin: Size, from: Size, to: Size, edit buffer: List<u8>) {
  claim if succeeds { buffer.size >= to }
  claim if succeeds {
    every i in 0..min(from, old buffer.size) { buffer[i] == (old buffer)[i] }
  }

  claim every contents: List<u8> {
    if succeeds
        and io.holds(file.name, contents)
        and origin + to <= contents.size
        and is_copy(old buffer, from, contents, origin) {
      is_copy(buffer, to, contents, origin)
    }
  }

  buffer.grow_to(to, 0)
  if file.read_at(origin + from, edit buffer[from..to]) < to - from { fail file.error(:changed) }
}
