// Temporary files that only grow. They have no names, so they vanish however the program ends.
import file_changes
import io

// Only one job may append to a Scratch at a time, though any number may read it.
pub unique type Scratch { file: io.File }

// A range of a scratch file's bytes.
pub data Extent { at: Size, size: Size }

// This is a type of its own so that it can't be mistaken for a failure to read the input.
pub data ScratchFailed { cause: io.Error }

pub fn Scratch.new(folder: Path) -> Scratch {
  Scratch { file: file_changes.create_unnamed(folder) catch cause { fail ScratchFailed { cause } } }
}

pub fn Scratch.size(self) -> Size {
  @file.size() catch cause { fail ScratchFailed { cause } }
}

pub fn Scratch.append(self, bytes: [u8]) -> ignorable Extent {
  at = @size()
  @file.write_at(at, bytes) catch cause { fail ScratchFailed { cause } }
  Extent { at, size: bytes.size }
}

// Fills `into` with the bytes from `at` on, which must have been appended.
pub fn Scratch.read_into(self, at: Size, edit into: [u8]) {
  size = @file.read_at(at, edit into) catch cause { fail ScratchFailed { cause } }
  if size < into.size { fail ScratchFailed { cause: @file.error(:changed) } }
}

pub fn Scratch.read(self, extent: Extent) -> List<u8> {
  var bytes = List.filled(extent.size, u8(0))
  @read_into(extent.at, edit bytes)
  bytes
}
