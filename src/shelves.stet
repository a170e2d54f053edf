// Temporary files that all cores fill with packets of bytes, each for one of many numbered shelves.
// A shelf's packets are then read back together, in no particular order.
//
// A piece of a file has a packet, and then the extent of the piece before it on its shelf. So
// memory holds only the last, however many packets there are.
import cores
import ./scratch { Appender, Extent, Scratch, seal_bytes }

const link_bytes = 16

// The part of a shelf that's in one file. No packet is empty, so an empty extent ends the chain.
type Chain { last: Extent = Extent { at: 0, size: 0 }, size: Size = 0 }

// One core's file, while it's being filled.
pub unique type Filer { file: Appender, chains: List<Chain> }

pub fn Filer.new(folder: Path, shelf_count: Size, buffer_bytes: Size) -> Filer {
  Filer { file: Appender.new(folder, buffer_bytes), chains: List.filled(shelf_count, Chain {}) }
}

pub fn Filer.add(edit self, shelf: Int, packet: [u8]) {
  require packet.size > 0

  edit chain = @chains[shelf]
  var link = [u8(0); link_bytes]
  link.store_le64(0, u64(chain.last.at))
  link.store_le64(8, u64(chain.last.size))
  @file.add(packet)
  @file.add(link)
  chain = Chain { last: @file.seal(), size: chain.size + packet.size }
}

// Gathers small items into a packet for each shelf, and files each packet once it's full.
pub unique type Packer { filer: Filer, packets: List<List<u8>>, packet_bytes: Size }

pub fn Packer.new(
  folder: Path,
  shelf_count: Size,
  buffer_bytes: Size,
  packet_bytes: Size,
) -> Packer {
  filer = Filer.new(folder, shelf_count, buffer_bytes)
  Packer { filer, packets: List.filled(shelf_count, List<u8>()), packet_bytes }
}

pub inline fn Packer.shelf_count(self) -> Size { @packets.size }

// `put` appends one item to the shelf's packet, so no item is split between two.
pub inline fn Packer.add(edit self, shelf: Int, put: fn(edit List<u8>)) {
  edit packet = @packets[shelf]
  item_start = packet.size
  put(edit packet)
  if packet.size < @packet_bytes { return }
  item_bytes = packet.size - item_start
  @filer.add(shelf, packet)
  packet.clear()

  // Otherwise each shelf would keep room for its longest item.
  if item_bytes > @packet_bytes / 2 { packet.shrink_to_fit() }
}

pub fn Packer.finish(take self) -> Filer {
  for shelf, packet in @packets {
    if not packet.is_empty() { @filer.add(shelf, packet) }
  }

  take @filer
}

pub unique type Shelves { files: List<Scratch>, chains: List<List<Chain>> }

pub fn Shelves.of(take filers: List<Filer>) -> Shelves {
  var shelves = Shelves { files: [], chains: [] }
  for filer in take filers {
    Filer { file, chains } = take filer
    shelves.files.push(file.finish())
    shelves.chains.push(chains)
  }

  shelves
}

// Frees the files' space on all cores, which is quicker than dropping them in turn.
pub fn Shelves.discard(take self) { _ = cores.map(@files, file => file.truncate(0)) }

// Returns the number of bytes on a shelf.
pub fn Shelves.size(self, shelf: Int) -> Size { @chains.sum(chains => Int(chains[shelf].size)) }

// What's left to read of a shelf. `next` has a piece for each file that isn't finished.
pub type Cursor { pub readonly unread: Size, next: List<Extent> }

pub fn Shelves.open(self, shelf: Int) -> Cursor {
  Cursor { unread: @size(shelf), next: @chains.map(chains => chains[shelf].last) }
}

// Reads whole packets into the start of `buffer`, until it has `wanted` bytes or the shelf ends.
// Returns their size. The buffer has at least `slack` more bytes after them.
pub fn Shelves.read(
  self,
  edit cursor: Cursor,
  wanted: Size,
  slack: Size,
  edit buffer: List<u8>,
) -> Size {
  var size = 0
  while size < wanted and cursor.next.pop() is some(piece) {
    if piece.size == 0 { continue }
    end = size + piece.size - link_bytes
    buffer.grow_to(size + piece.size + seal_bytes, 0)
    @files[cursor.next.size].read_into(piece, edit buffer[size..])
    cursor.next.push(Extent {
      at: Size(buffer.load_le64(end)),
      size: Size(buffer.load_le64(end + 8)),
    })

    size = end
  }

  buffer.grow_to(size + slack, 0)
  cursor.unread -= size
  size
}
