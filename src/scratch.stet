// Temporary files. They have no names, so they vanish however the program ends.
//
// They're written in pieces, and each piece is followed by a seal, which is a checksum of its
// position and its bytes. A piece can only be read whole, and so damage is found before it's used.
import codec
import cores
import crc
import io

// Only one job may append to a Scratch at a time, though any number may read it.
pub unique type Scratch { file: io.File }

// Where a piece is, without its seal.
pub data Extent { at: Size, size: Size }

pub const seal_bytes = 4

// This is a type of its own so that it can't be mistaken for a failure to read the input.
pub type ScratchFailed = refused(io.Error) | damaged

// A piece that turns up in the wrong place has the wrong seal.
fn first_checksum(at: Size) -> u32 { u32.wrap(at) }

pub fn Scratch.new(folder: Path) -> Scratch {
  Scratch { file: create_unnamed(folder) catch e { fail ScratchFailed.refused(e) } }
}

// The folder is opened first, so that removing the file's name takes no more open files.
// `file_changes.create_unnamed` opens it afterward, and leaves the file behind if it can't.
pub fn create_unnamed(path: Path) -> io.File {
  claim never uses files except [io.Folder.open_to_edit, io.Folder.create_new, io.Folder.remove]
  claim after io.Folder.create_new(_, made, _, _, _) returned _ {
    io.Folder.remove(_, made, _) called
  }

  claim if succeeds { io.Folder.remove returned _ }

  folder = io.Folder.open_to_edit(path)
  name = "together-{codec.hex(Random.bytes(16))}"
  file = folder.create_new(name, replacing: none, mode: 0o600) catch e {
    fail io.error(path, e.reason)
  }

  // A disk that fails once may work the next time.
  folder.remove(name, durable: false) catch _ { folder.remove(name, durable: false) }
  file
}

// Call this before any Scratch is made. Each core opens two files as it starts. One that couldn't
// would end the program at its first wait, when another's temporary file may still have its name.
pub fn start_cores(folder: Path) {
  // This tests that there's room for those, and for a first Scratch. If something else is wrong
  // with the folder, that Scratch says so.
  var held = List<io.Folder>()
  for _ in 0..2 * cores.count() {
    opened = io.Folder.open_to_read(folder) catch e {
      if e.reason is :too_many { fail ScratchFailed.refused(e) }
      break
    }

    held.push(opened)
  }

  held.clear()
  cores.each(cores.count(), _ => {})
}

pub fn Scratch.size(self) -> Size {
  @file.size() catch e { fail ScratchFailed.refused(e) }
}

fn Scratch.write(self, at: Size, bytes: [u8]) {
  @file.write_at(at, bytes) catch e { fail ScratchFailed.refused(e) }
}

// Writes a piece at `at`, which is the file's end, and returns the new end.
pub fn Scratch.append(self, at: Size, piece: [u8]) -> Size {
  @write(at, concat([piece, crc.crc32c(first_checksum(at), piece).le_bytes()]))
  at + piece.size + seal_bytes
}

// Reads a piece and its seal into the start of `into`.
pub fn Scratch.read_into(self, piece: Extent, edit into: [u8]) {
  edit sealed = into[..piece.size + seal_bytes]
  size = @file.read_at(piece.at, edit sealed) catch e { fail ScratchFailed.refused(e) }
  if size < sealed.size { fail ScratchFailed.damaged }
  if crc.crc32c(first_checksum(piece.at), sealed[..piece.size]) != sealed.load_le32(piece.size) {
    fail ScratchFailed.damaged
  }
}

pub fn Scratch.truncate(self, size: Size) {
  @file.resize(size) catch e { fail ScratchFailed.refused(e) }
}

// Fills a new Scratch a whole buffer at a time, since the system is quickest at aligned writes.
pub unique type Appender {
  scratch: Scratch,
  buffer: List<u8>,
  size: Size = 0,
  piece_at: Size = 0,                 // where the piece that isn't sealed yet starts
  checksum: u32 = first_checksum(0),  // of that piece so far
}

pub fn Appender.new(folder: Path, buffer_bytes: Size) -> Appender {
  require buffer_bytes > 0

  Appender { scratch: Scratch.new(folder), buffer: List.filled(buffer_bytes, u8(0)) }
}

// Returns the size of the piece that isn't sealed yet.
pub fn Appender.unsealed(self) -> Size { @size - @piece_at }

// Adds to that piece.
pub fn Appender.add(edit self, bytes: [u8]) {
  @checksum = crc.crc32c(@checksum, bytes)
  @put(bytes)
}

// Ends that piece, and starts another.
pub fn Appender.seal(edit self) -> Extent {
  piece = Extent { at: @piece_at, size: @unsealed() }
  @put(@checksum.le_bytes())
  @piece_at = @size
  @checksum = first_checksum(@size)
  piece
}

fn Appender.put(edit self, bytes: [u8]) {
  var rest = bytes
  while not rest.is_empty() {
    used = @size % @buffer.size
    size = min(rest.size, @buffer.size - used)
    @buffer[used..used + size].copy_from(rest[..size])
    if used + size == @buffer.size { @scratch.write(@size - used, @buffer) }
    @size += size
    rest = rest[size..]
  }
}

pub fn Appender.finish(take self) -> Scratch {
  used = @size % @buffer.size
  @scratch.write(@size - used, @buffer[..used])
  take @scratch
}
