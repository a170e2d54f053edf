// How large each piece of the work may be. These sizes affect speed and memory, and never the
// report, so tests make them tiny.

pub type Positive = Size where it > 0

pub data Budget {
  chunk_bytes: Positive = 1 << 20,       // of input, for one core to parse at a time
  batch_bytes: Positive = 1 << 24,       // of saved baskets, to count at a time
  triangle_cells: Size = 1 << 26,        // in the whole dense triangle
  tile_cells: Positive = 1 << 19,        // in one tile of the triangle
  buffer_keys: Positive = 1 << 18,       // for one core to sort at a time
  run_buffer_bytes: Positive = 1 << 16,  // for each run that's being read or written
  fan_in: Int where it >= 2 = 128,       // the most runs that one core merges at a time
}
