// Temporary files. They have no names, so they vanish however the program ends.
import file_changes
import io

// Only one job may append to a Scratch at a time, though any number may read it.
pub unique type Scratch { file: io.File }

// A range of a scratch file's bytes.
pub data Extent { at: Size, size: Size }

// This is a type of its own so that it can't be mistaken for a failure to read the input.
pub data ScratchFailed { cause: io.Error }

pub fn Scratch.new(folder: Path) -> Scratch {
  Scratch { file: file_changes.create_unnamed(folder) catch cause { fail ScratchFailed { cause } } }
}

pub fn Scratch.size(self) -> Size {
  @file.size() catch cause { fail ScratchFailed { cause } }
}

pub fn Scratch.append(self, bytes: [u8]) -> ignorable Extent {
  at = @size()
  @file.write_at(at, bytes) catch cause { fail ScratchFailed { cause } }
  Extent { at, size: bytes.size }
}

// Fills `into` with the bytes from `at` on, which must have been appended.
pub fn Scratch.read_into(self, at: Size, edit into: [u8]) {
  size = @file.read_at(at, edit into) catch cause { fail ScratchFailed { cause } }
  if size < into.size { fail ScratchFailed { cause: @file.error(:changed) } }
}

pub fn Scratch.read(self, extent: Extent) -> List<u8> {
  var bytes = List.filled(extent.size, u8(0))
  @read_into(extent.at, edit bytes)
  bytes
}

pub fn Scratch.truncate(self, size: Size) {
  @file.resize(size) catch cause { fail ScratchFailed { cause } }
}

// Fills a new Scratch a whole buffer at a time, since the system is quickest at aligned writes.
pub unique type Appender { scratch: Scratch, buffer: List<u8>, size: Size = 0 }

pub fn Appender.new(folder: Path, buffer_bytes: Size) -> Appender {
  require buffer_bytes > 0

  Appender { scratch: Scratch.new(folder), buffer: List.filled(buffer_bytes, u8(0)) }
}

pub fn Appender.append(edit self, bytes: [u8]) -> Extent {
  var rest = bytes
  while not rest.is_empty() {
    used = @size % @buffer.size
    size = min(rest.size, @buffer.size - used)
    @buffer[used..used + size].copy_from(rest[..size])
    if used + size == @buffer.size { @scratch.append(@buffer) }
    @size += size
    rest = rest[size..]
  }

  Extent { at: @size - bytes.size, size: bytes.size }
}

pub fn Appender.finish(take self) -> Scratch {
  @scratch.append(@buffer[..@size % @buffer.size])
  take @scratch
}
