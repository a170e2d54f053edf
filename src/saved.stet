// The baskets, as the first pass saves them for the second.
//
// Each product of each basket is a little-endian number, which is twice its Id, plus 1 if it's the
// first in its basket. The numbers in one block all have the same width.
import ./names { Id }
import ./scratch { Extent, Scratch, seal_bytes }

pub data Saved { files: List<Scratch>, blocks: List<Block> }

// Some whole baskets, in one of the files.
pub data Block { file: Size, extent: Extent, width: Width }

pub type Width = Int where 1 <= it <= 5

// Numbers are loaded and stored eight bytes at a time, so a buffer needs this many to spare.
pub const slack_bytes = 8

// Returns the width that holds each Id up to this one.
pub fn width_for(highest: Id) -> Width { u64(highest).bit_width() / 8 + 1 }

// Whether the `width` bytes at `at` are this product's. Those after them may be anything.
pub spec fn is_stored(bytes: [u8], at: Int, width: Width, id: Id, is_first: Bool) -> Bool {
  0 <= at and at + width <= bytes.size and every k in 0..width {
    bytes[at + k] == byte_of(2 * u64(id) + u64(Int(is_first)), k)
  }
}

pub inline fn store(edit bytes: [u8], at: Size, id: Id, is_first: Bool) {
  claim every width: Width { is_stored(bytes, at, width, id, is_first) }
  claim every i in 0..at { bytes[i] == (old bytes)[i] }

  bytes.store_le64(at, 2 * u64(id) + u64(Int(is_first)))
}

pub spec fn number_at(bytes: [u8], at: Int, width: Width) -> Int {
  opaque
  Int((bytes.le64(at) else 0) & ((u64(1) << (8 * width)) - 1))
}

// Returns the Id, and whether it's the first in its basket.
pub inline fn load(bytes: [u8], at: Size, width: Width) -> (Size, Bool) {
  claim result.0 == number_at(bytes, at, width) / 2
    and result.1 == (number_at(bytes, at, width) % 2 == 1)

  number = bytes.load_le64(at) & ((u64(1) << (8 * width)) - 1)
  (Int(number >> 1), number & 1 == 1)
}

// A product comes back as it was stored, whatever is stored after it.
pub proof fn product_reads_back(bytes: [u8], at: Size, id: Id, is_first: Bool, highest: Id) {
  require id <= highest, at + slack_bytes <= bytes.size
  require is_stored(bytes, at, width_for(highest), id, is_first)
  claim load(bytes, at, width_for(highest)) == (Size(id), is_first)

  width = width_for(highest)
  number = 2 * u64(id) + u64(Int(is_first))
  mask_finds_number(bytes.load_le64(at), number, width)
}

proof fn mask_finds_number(word: u64, number: u64, width: Width) {
  require number < 1 << (8 * width)
  require every k in 0..8 { k >= width or byte_of(word, k) == byte_of(number, k) }
  claim word & ((u64(1) << (8 * width)) - 1) == number
}

// Reads a block into the start of `buffer`.
pub fn Saved.read(self, block: Block, edit buffer: List<u8>) {
  buffer.grow_to(block.extent.size + max(slack_bytes, seal_bytes), 0)
  @files[block.file].read_into(block.extent, edit buffer)
}

// Frees the space of a block and of all that follow it in its file, `step` bytes at a time.
pub fn Saved.free_from(self, block: Block, step: Size) {
  require step > 0

  size = block.extent.at.round_up(step)
  if size < block.extent.at + block.extent.size + seal_bytes { @files[block.file].truncate(size) }
}
