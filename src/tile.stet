// Counts the pairs in one band of the dense triangle, with a counter for each.
//
// A counter has 16 bits, so that as many pairs as possible fit in memory and in the cache. Each
// time that one wraps, its position is noted as a carry, and so totals are exact at any size. The
// high bytes seldom change, so they're kept apart, and out of the cache.
import ./catalog { Rank }
import ./companions { Total }
import ./loops
import ./strips { Band, column_bytes, header_at, most_strip_bytes }

pub const bytes_per_cell = 2

const carry_value = 1 << 16

pub type Tile {
  band: Band,
  row_starts: List<u32>,
  low_bytes: List<u8>,
  high_bytes: List<u8>,
  carries: List<Size>,
}

// Returns the number of pairs in the rows before this one, which is also where its cells start.
pub fn cells_before(row: Size) -> Int { row * (row - 1) / 2 }

// No two pairs share a counter, since a pair's cell comes before every later row's.
pub proof fn rows_do_not_overlap(row: Rank, column: Rank, later_row: Rank) {
  require column < row < later_row
  claim cells_before(row) + column < cells_before(later_row)
}

pub fn Tile.new(band: Band) -> Tile {
  cell_count = cells_before(band.end) - cells_before(band.start)
  row_starts = List.filled_by(
    band.end - band.start,
    i => u32(cells_before(band.start + i) - cells_before(band.start)),
  )
  Tile {
    band,
    row_starts,
    low_bytes: List.filled(cell_count, u8(0)),
    high_bytes: List.filled(cell_count, u8(0)),
    carries: [],
  }
}

// Strips are turned into this many positions at a time, so that no loop depends on a strip's size.
const group_size = 1024

// Counts one more basket for each pair in these strips, which are in the tile's band.
pub simd fn Tile.add(edit self, bytes: [u8]) {
  band = @band
  row_starts = @row_starts[..]
  edit cells = @low_bytes[..]
  var group = [u32(0); group_size + column_bytes], at: Size = 0
  while at < bytes.size {
    var count: Size = 0
    while at < bytes.size and count < group_size {
      cells.prefetch(8 * at)  // Another core probably had the tile last.
      header = header_at(bytes, at)
      start = row_starts[header.row_in(band)]
      if header.kind() is :narrow and at + most_strip_bytes <= bytes.size {
        // The lanes beyond the strip's end are overwritten, so it doesn't matter if those wrap.
        columns = bytes[at + 3..at + 3 + column_bytes]
        for k in 0..column_bytes / 2 { group[count + k] = start +% u32(columns.load_le16(2 * k)) }
        count += header.size / 2 - 1
      } else {
        strips.each_column(bytes, at, column => {
          group[count] = start + column
          count += 1
        })
      }

      at += header.size
    }

    // The cells that wrap are moved to the front of the group.
    var wrapped: Size = 0
    edit positions = group[..count]
    loops.unrolled(count, i => {
      cell = positions[i]
      cells[cell] = cells[cell] +% 1
      if cells[cell] == 0 {
        positions[wrapped] = cell
        wrapped += 1
      }
    })

    for cell in positions[..wrapped] {
      @high_bytes[cell] = @high_bytes[cell] +% 1
      if @high_bytes[cell] == 0 { @carries.push(cell) }
    }
  }
}

// Calls `found` with each row in order that has pairs that reach `min_count`, and with their
// totals.
pub fn Tile.each_row<E>(self, min_count: Int, found: fn(Rank, [Total]) fails E) {
  var carries = @carries.sorted().reversed(), cell = 0
  var totals = List.filled(@band.end, Total { rank: 0, together: 0 })
  for row in @band.start..@band.end {
    var kept = 0
    for column in 0..row {
      var together = 256 * Int(@high_bytes[cell]) + @low_bytes[cell]
      while carries.last() == cell {
        together += carry_value
        carries.pop()
      }

      totals[kept] = Total { rank: Rank(column), together }
      kept += Int(together >= min_count)
      cell += 1
    }

    if kept > 0 { found(Rank(row), totals[..kept]) }
  }
}
