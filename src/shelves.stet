// Temporary files that all cores fill with packets of bytes, each for one of many numbered shelves.
// A shelf's packets are then read back together, in no particular order.
//
// A piece of a file has a packet, and then the extent of the piece before it on its shelf. So
// memory holds only the last, however many packets there are.
import cores
import ./scratch { Appender, Extent, Scratch, seal_bytes }

const link_bytes = 16

// The part of a shelf that's in one file. No packet is empty, so an empty extent ends the chain.
type Chain { last: Extent = Extent { at: 0, size: 0 }, size: Size = 0 }

// One core's file, while it's being filled.
pub unique type Filer { file: Appender, chains: List<Chain> }

pub fn Filer.new(folder: Path, shelf_count: Size, buffer_bytes: Size) -> Filer {
  Filer { file: Appender.new(folder, buffer_bytes), chains: List.filled(shelf_count, Chain {}) }
}

pub fn Filer.add(edit self, shelf: Int, packet: [u8]) {
  require packet.size > 0

  edit chain = @chains[shelf]
  var link = [u8(0); link_bytes]
  link.store_le64(0, u64(chain.last.at))
  link.store_le64(8, u64(chain.last.size))
  @file.add(packet)
  @file.add(link)
  chain = Chain { last: @file.seal(), size: chain.size + packet.size }
}

pub unique type Shelves { files: List<Scratch>, chains: List<List<Chain>> }

pub fn Shelves.of(take filers: List<Filer>) -> Shelves {
  var shelves = Shelves { files: [], chains: [] }
  for filer in take filers {
    Filer { file, chains } = take filer
    shelves.files.push(file.finish())
    shelves.chains.push(chains)
  }

  shelves
}

// Frees the files' space on all cores, which is quicker than dropping them in turn.
pub fn Shelves.discard(take self) { _ = cores.map(@files, file => file.truncate(0)) }

// Returns the number of bytes on a shelf.
pub fn Shelves.size(self, shelf: Int) -> Size { @chains.sum(chains => Int(chains[shelf].size)) }

// What's left to read of a shelf. `next` has a piece for each file that isn't finished.
pub type Cursor { pub readonly unread: Size, next: List<Extent> }

pub fn Shelves.open(self, shelf: Int) -> Cursor {
  Cursor { unread: @size(shelf), next: @chains.map(chains => chains[shelf].last) }
}

// Reads whole packets into the start of `buffer`, until it has `wanted` bytes or the shelf ends.
// Returns their size. The buffer has at least `slack` more bytes after them.
pub fn Shelves.read(
  self,
  edit cursor: Cursor,
  wanted: Size,
  slack: Size,
  edit buffer: List<u8>,
) -> Size {
  var size = 0
  while size < wanted and cursor.next.pop() is some(piece) {
    if piece.size == 0 { continue }
    end = size + piece.size - link_bytes
    buffer.grow_to(size + piece.size + seal_bytes, 0)
    @files[cursor.next.size].read_into(piece, edit buffer[size..])
    cursor.next.push(Extent {
      at: Size(buffer.load_le64(end)),
      size: Size(buffer.load_le64(end + 8)),
    })

    size = end
  }

  buffer.grow_to(size + slack, 0)
  cursor.unread -= size
  size
}
