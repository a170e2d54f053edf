// How large each piece of the work may be. These sizes affect speed and memory, and never the
// report, so tests make them tiny.
import ./tile

pub type Positive = Size where it > 0

pub data Budget {
  chunk_bytes: Positive = 1 << 17,       // of input, for one core to parse at a time
  write_bytes: Positive = 1 << 17,       // for one core to write to a file at a time
  block_bytes: Positive = 1 << 14,       // of saved baskets, for one core to sort at a time
  batch_bytes: Positive = 1 << 24,       // of saved baskets, to count at a time
  triangle_cells: Size = 1 << 26,        // in the whole dense triangle
  tile_cells: Positive = 1 << 19,        // in one tile of the triangle
  buffer_keys: Positive = 1 << 18,       // for one core to sort at a time
  run_buffer_bytes: Positive = 1 << 16,  // for each run that's being read or written
  fan_in: Int where it >= 2 = 128,       // the most runs that one core merges at a time
}

// The least memory that can be shared out, and the most cores that the runtime starts.
pub const least_memory = 1 << 20
pub const most_cores = 256

// Shares out `memory` bytes. Half is for the triangle, a quarter for a batch, and a quarter for the
// cores' own buffers. No piece is larger than its default, which suits the caches.
pub fn Budget.within(memory: Size, core_count: Int) -> Budget {
  require memory >= least_memory, 1 <= core_count <= most_cores
  claim never panics
  claim result.triangle_cells * 2 <= memory / 2

  usual = Budget {}
  per_core = memory / 4 / core_count
  run_buffer_bytes = min(per_core / 32, usual.run_buffer_bytes)
  Budget {
    // A chunk is many times as large once it's parsed, if its names are short.
    chunk_bytes: min(per_core / 8, usual.chunk_bytes),
    write_bytes: min(per_core / 8, usual.write_bytes),
    block_bytes: min(per_core / 32, usual.block_bytes),
    // A saved product takes 4 bytes, and then 12 once it's filed under its band.
    batch_bytes: min(memory / 4 / 4, usual.batch_bytes),
    triangle_cells: memory / 2 / tile.bytes_per_cell,
    // A key takes 8 bytes, twice over while it's sorted, and lists have spare room.
    buffer_keys: min(per_core / 40, usual.buffer_keys),
    run_buffer_bytes,
    fan_in: per_core / run_buffer_bytes - 1,
  }
}
