// How large each piece of the work may be. These sizes affect speed and memory, and never the
// report, so tests make them tiny.
import ./tile

pub type Positive = Size where it > 0

pub data Budget {
  // Reading the input, and saving the baskets.
  chunk_bytes: Positive = 1 << 17,  // of input, for one core to parse at a time
  write_bytes: Positive = 1 << 17,  // for one core to write to a file at a time
  block_bytes: Positive = 1 << 14,  // of saved baskets, for one core to sort at a time
  free_bytes: Positive = 1 << 22,   // of saved baskets, to free at a time

  // Grouping the rows of exports.
  order_shelves: Int where it >= 2 = 1024,  // the most that sales are spilled to at a time
  sale_packet_bytes: Positive = 1 << 12,    // that are gathered for each of those
  ledger_bytes: Positive = 1 << 25,         // for one core to add up at a time

  // Counting the pairs.
  triangle_cells: Size = 1 << 26,        // in the whole dense triangle
  tile_cells: Positive = 1 << 17,        // in one tile of the triangle
  store_bytes: u32 = 1 << 26,            // of large baskets, that all cores keep in memory
  bins_bytes: Positive = 1 << 25,        // in all of one core's bins
  packet_bytes: Positive = 1 << 12,      // in one bin that's spilled
  band_bytes: Positive = 1 << 20,        // of strips, that one spilled band should have
  buffer_bytes: Positive = 1 << 24,      // of strips, for one core to sort at a time
  run_buffer_bytes: Positive = 1 << 16,  // for each run that's being read or written
  fan_in: Int where it >= 2 = 128,       // the most runs that one core merges at a time

  // Picking companions, and writing the report.
  most_bars: Size = 1 << 16,               // products for which one core keeps a Bar
  section_count: Positive = 256,           // in the report
  entry_packet_bytes: Positive = 1 << 11,  // that one core gathers for each section
  section_bytes: Positive = 1 << 21,       // of a section, for one core to sort at a time
  batch_lines: Positive = 1 << 19,         // for all cores to sort at a time
  page_lines: Positive = 1 << 11,          // for one core to format at a time
}

// The least memory that can be shared out, and the most cores that the runtime starts.
pub const least_memory = 1 << 20
pub const most_cores = 256

// Each core has its own buffers and open files, so more than this many would cost too much.
pub fn useful_cores(memory: Size) -> Int { (memory >> 22).clamp(4, 64) }

// What one core is allowed for two files, and for its ledger or else its packets and their spare
// room.
spec fn grouping_bytes(sizes: Budget) -> Int {
  max(2 * sizes.order_shelves * sizes.sale_packet_bytes, sizes.ledger_bytes) + 2 * sizes.write_bytes
}

// What one core is allowed for its bins, its block of baskets and its file.
spec fn buffering_bytes(sizes: Budget) -> Int {
  sizes.bins_bytes + sizes.block_bytes + sizes.write_bytes
}

// What one core is allowed for its strips and their sorted copy, its runs, its bars of 56 bytes,
// its entries and their file.
spec fn totaling_bytes(sizes: Budget) -> Int {
  2 * sizes.buffer_bytes
    + (sizes.fan_in + 1) * sizes.run_buffer_bytes
    + 56 * sizes.most_bars
    + sizes.section_count * sizes.entry_packet_bytes
    + sizes.write_bytes
}

// Shares out `memory` bytes. Up to half is for the triangle, and a quarter for the Store. The rest
// is for the cores' own buffers, which get more once it's known that only `dense_cells` are needed.
// No piece is larger than its default, which suits the caches.
pub fn Budget.within(memory: Size, core_count: Int, dense_cells: Size? = none) -> Budget {
  require memory >= least_memory, 1 <= core_count <= most_cores
  claim never panics
  claim result.triangle_cells * 2 <= memory / 2
  claim core_count * grouping_bytes(result) <= memory

  // The shares fit while pairs are buffered, and take at most twice as much while they're totaled.
  spec dense_bytes = 2 * min(dense_cells else result.triangle_cells, result.triangle_cells)
  claim dense_bytes + result.store_bytes + core_count * buffering_bytes(result) <= memory
  claim dense_bytes + result.store_bytes + core_count * totaling_bytes(result) <= 2 * memory

  usual = Budget {}
  triangle_cells = memory / 2 / tile.bytes_per_cell
  triangle_bytes = min(dense_cells else triangle_cells, triangle_cells) * tile.bytes_per_cell
  per_core = (memory - triangle_bytes - memory / 4) / core_count
  run_buffer_bytes = min(per_core / 256, usual.run_buffer_bytes)
  fan_in = per_core / 4 / run_buffer_bytes - 1

  // Grouping is over before the triangle and the Store are made, so it has their shares too.
  grouping_per_core = memory / core_count
  order_shelves = min(grouping_per_core / 2048, usual.order_shelves)
  sizes = Budget {
    // A chunk or a block is many times as large once it's unpacked, if its names are short.
    chunk_bytes: min(per_core / 8, usual.chunk_bytes),
    write_bytes: min(per_core / 8, usual.write_bytes),
    block_bytes: min(per_core / 64, usual.block_bytes),
    order_shelves,
    sale_packet_bytes: min(grouping_per_core / 4 / order_shelves, usual.sale_packet_bytes),
    ledger_bytes: min(grouping_per_core / 2, usual.ledger_bytes),
    triangle_cells,
    store_bytes: u32(min(memory / 4, Int(usual.store_bytes))),
    bins_bytes: min(per_core * 5 / 8, usual.bins_bytes),
    packet_bytes: min(per_core / 64, usual.packet_bytes),
    // Strips are held twice while they're sorted, and a band may be larger than was planned.
    band_bytes: min(per_core / 4, usual.band_bytes),
    buffer_bytes: min(per_core / 2, usual.buffer_bytes),
    run_buffer_bytes,
    fan_in,
    most_bars: min(per_core / 256, usual.most_bars),
    entry_packet_bytes: min(per_core / 1024, usual.entry_packet_bytes),
    section_bytes: min(per_core / 8, usual.section_bytes),
    // A line is held three times while it's sorted, and the runtime keeps what a batch frees.
    batch_lines: min(memory / 128, usual.batch_lines),
    page_lines: min(per_core / 1024, usual.page_lines),
  }

  prove totaling_bytes(sizes) <= 2 * per_core
  sizes
}
