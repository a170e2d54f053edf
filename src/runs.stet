// A run is a series of entries in a scratch file, in rising order of key. Each entry is:
//
//   1 byte        the sizes of the next two numbers, in its low and its high four bits
//   0 to 8 bytes  the key, less the one before it
//   0 to 8 bytes  the count, less 1
//
// The numbers are little-endian. An entry typically takes three bytes, and no branch to code.
//
// All of a run's pieces but the last have the same size, so an entry may span two.
import ./budget { Positive }
import ./scratch { Extent, Scratch, seal_bytes }

// Numbers are loaded and stored eight bytes at a time, so an entry needs this much room.
const max_entry_bytes = 17

fn size_of(number: u64) -> Int { (number.bit_width() + 7) / 8 }

const masks: [u64; 9] = [
  0,
  0xff,
  0xffff,
  0xff_ffff,
  0xffff_ffff,
  0xff_ffff_ffff,
  0xffff_ffff_ffff,
  0xff_ffff_ffff_ffff,
  0xffff_ffff_ffff_ffff,
]

// Whether the bytes start with this entry. Those after it may be anything.
spec fn is_entry(bytes: [u8], gap: u64, extra: u64) -> Bool {
  bytes.size == max_entry_bytes
    and bytes[0] == size_of(gap) + 16 * size_of(extra)
    and (every k in 0..size_of(gap) { bytes[1 + k] == byte_of(gap, k) })
    and (every k in 0..size_of(extra) { bytes[1 + size_of(gap) + k] == byte_of(extra, k) })
}

proof fn mask_finds_number(word: u64, number: u64) {
  require every k in 0..8 {
    k >= size_of(number) or byte_of(word, k) == byte_of(number, k)
  }

  claim word & masks[size_of(number)] == number
}

// Returns the entry's size.
inline fn encode(edit bytes: [u8], gap: u64, extra: u64) -> Size {
  require bytes.size == max_entry_bytes
  claim result == 1 + size_of(gap) + size_of(extra) and is_entry(bytes, gap, extra)

  gap_size = size_of(gap)
  extra_size = size_of(extra)
  bytes[0] = u8(gap_size + 16 * extra_size)
  bytes.store_le64(1, gap)
  bytes.store_le64(1 + gap_size, extra)
  1 + gap_size + extra_size
}

// Returns the entry's two numbers and its size.
inline fn decode(bytes: [u8]) -> (u64, u64, Size) {
  require bytes.size == max_entry_bytes

  gap_size = Int(bytes[0] % 16)
  extra_size = Int(bytes[0] / 16)
  gap = bytes.load_le64(1) & masks[gap_size]
  extra = bytes.load_le64(1 + gap_size) & masks[extra_size]
  (gap, extra, 1 + gap_size + extra_size)
}

// An entry comes back as it was written, whatever is written after it.
pub fn entry_reads_back(gap: u64, extra: u64, later: [u8; max_entry_bytes]) -> Bool {
  claim result
  claim never panics

  var bytes = [u8(0); max_entry_bytes]
  size = encode(edit bytes, gap, extra)
  bytes[size..].copy_from(later[size..])
  prove bytes[0] % 16 == size_of(gap) and bytes[0] / 16 == size_of(extra)
  proof loaded_word_has_bytes(bytes, 1)
  proof loaded_word_has_bytes(bytes, 1 + size_of(gap))
  proof mask_finds_number(bytes.load_le64(1), gap)
  proof mask_finds_number(bytes.load_le64(1 + size_of(gap)), extra)
  decode(bytes) == (gap, extra, size)
}

// The pieces from `start` up to `end`, with their seals.
pub type Run { start: Size, end: Size, piece_bytes: Size }

// Nothing else may be appended to the file until the writer has finished.
pub type Writer { run: Run, buffer: List<u8>, used: Size = 0, last_key: u64 = 0 }

pub fn Writer.new(file: Scratch, buffer_bytes: Positive) -> Writer {
  start = file.size()
  run = Run { start, end: start, piece_bytes: max(buffer_bytes, max_entry_bytes) }
  Writer { run, buffer: List.filled(run.piece_bytes + max_entry_bytes, u8(0)) }
}

pub inline fn Writer.add(edit self, file: Scratch, key: u64, count: Int) {
  require key >= @last_key, count >= 1

  @used += encode(edit @buffer[@used..@used + max_entry_bytes], key - @last_key, u64(count - 1))
  @last_key = key
  if @used >= @run.piece_bytes { @flush(file, @run.piece_bytes) }
}

fn Writer.flush(edit self, file: Scratch, size: Size) {
  @run.end = file.append(@run.end, @buffer[..size])
  @used -= size
  @buffer.copy_items(size, 0, @used)
}

pub fn Writer.finish(take self, file: Scratch) -> Run {
  if @used > 0 { @flush(file, @used) }
  @run
}

// The key of a Reader that has passed its last entry. No entry may have it.
pub const past_end = u64.max_value()

pub type Reader {
  pub readonly key: u64 = 0,
  pub readonly count: Int = 0,
  unread: Run,       // the part of the run that isn't in the buffer yet
  buffer: List<u8>,  // has room for an entry beyond `filled`
  at: Size = 0,
  filled: Size = 0,
}

// Returns a reader that's at the run's first entry.
pub fn Reader.new(file: Scratch, run: Run) -> Reader {
  buffer = List.filled(min(run.piece_bytes, run.end - run.start) + 2 * max_entry_bytes, u8(0))
  var reader = Reader { unread: run, buffer }
  reader.advance(file)
  reader
}

pub inline fn Reader.advance(edit self, file: Scratch) {
  if @at + max_entry_bytes > @filled {
    if @unread.start < @unread.end { @refill(file) }
    if @at == @filled {
      @key = past_end
      return
    }
  }

  (gap, extra, size) = decode(@buffer[@at..@at + max_entry_bytes])
  @key += gap
  @count = Int(extra) + 1
  @at += size
}

fn Reader.refill(edit self, file: Scratch) {
  kept = @filled - @at
  @buffer.copy_items(@at, 0, kept)
  size = min(@unread.piece_bytes, @unread.end - @unread.start - seal_bytes)
  file.read_into(Extent { at: @unread.start, size }, edit @buffer[kept..])
  @unread.start += size + seal_bytes
  @at = 0
  @filled = kept + size
}
