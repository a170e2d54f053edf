// Counts the pairs in one band of the dense triangle, with a counter for each.
//
// A counter has 16 bits, so that as many pairs as possible fit in memory and in the cache. Each
// time that one wraps, its position is noted as a carry, and so totals are exact at any size. The
// high bytes seldom change, so they're kept apart, and out of the cache.
part proofs/tile

import ./catalog { Rank }
import ./companions { Total, are_totals }
import ./loops
import ./strip_spec { are_strips, columns_at, row_at, size_at, times }
import ./strips { Band, Header, column_bytes, header_at, most_strip_bytes }

pub const bytes_per_cell = 2

const carry_value = 1 << 16

pub type Tile { pub readonly band: Band, row_starts: List<u32>, counters: Counters }
  claim are_row_starts(@row_starts, @band)
  claim @counters.low_bytes.size == cell_of(@band, @band.end, 0) < 1 << 32

type Counters { low_bytes: List<u8>, high_bytes: List<u8>, carries: List<Size> }

spec fn Counters.total(self, cell: Int) -> Int {
  Int(@low_bytes.get(cell) else 0)
    + 256 * Int(@high_bytes.get(cell) else 0)
    + 65_536 * @carries.count(carry => carry == cell)
}

// How many baskets the tile has counted for a pair.
pub spec fn Tile.total(self, row: Int, column: Int) -> Int {
  @counters.total(cell_of(@band, row, column))
}

// Whether a pair is one of the band's.
pub spec fn is_in(band: Band, row: Int, column: Int) -> Bool {
  band.start <= row < band.end and 0 <= column < row
}

spec fn cell_of(band: Band, row: Int, column: Int) -> Int {
  triangle(row) - triangle(band.start) + column
}

spec fn triangle(row: Int) -> Int {
  opaque
  row * (row - 1) / 2
}

// Returns the number of pairs in the rows before this one, which is also where its cells start.
pub fn cells_before(row: Size) -> Int {
  claim result == triangle(row)

  row * (row - 1) / 2
}

// No two pairs share a counter, since a pair's cell comes before every later row's.
pub proof fn rows_do_not_overlap(row: Int, column: Int, later_row: Int) {
  require 0 <= column < row < later_row
  claim triangle(row) + column < triangle(later_row)
}

pub fn Tile.new(band: Band) -> Tile {
  claim result.band == band
  claim every row: Size {
    every column: Size { result.total(row, column) == 0 }
  }

  cell_count = cells_before(band.end) - cells_before(band.start)
  row_starts = List.filled_by(
    band.end - band.start,
    i => u32(cells_before(band.start + i) - cells_before(band.start)),
  )
  zeros = List.filled(u32(cell_count), u8(0))
  Tile { band, row_starts, counters: Counters { low_bytes: zeros, high_bytes: zeros, carries: [] } }
}

// Strips are turned into this many positions at a time, so that no loop depends on a strip's size.
const group_size = 1024

type Group = [u32; group_size + column_bytes]

// Counts one more basket for each pair in these strips, which are in the tile's band.
pub simd fn Tile.add(edit self, bytes: [u8]) {
  claim @band == old @band
  claim every row: Size {
    every column: Size {
      if are_strips(bytes, 0, @band, []) and is_in(@band, row, column) {
        @total(row, column)
          == (old self).total(row, column) + times(bytes, 0, @band, [], row, column)
      }
    }
  }

  band = @band
  row_starts = @row_starts[..]
  var group: Group = [0; group_size + column_bytes], at: Size = 0
  while at < bytes.size {
    invariant if are_strips(bytes, 0, band, []) { are_strips(bytes, at, band, []) }
    invariant every row: Size {
      every column: Size {
        if are_strips(bytes, 0, band, []) and is_in(band, row, column) {
          @counters.total(cell_of(band, row, column)) + times(bytes, at, band, [], row, column)
            == (old self).total(row, column) + times(bytes, 0, band, [], row, column)
        }
      }
    }

    (count, next) = find_cells(bytes, at, band, row_starts, @counters.low_bytes, edit group)
    @counters.add(edit group[..count])
    at = next
  }
}

// Fills the group with the cells of the strips from `from` on. Returns how many it has, and where
// the next strip is.
inline fn find_cells(
  bytes: [u8],
  from: Size,
  band: Band,
  row_starts: [u32],
  cells: [u8],
  edit group: Group,
) -> (Size, Size) {
  proved require are_row_starts(row_starts, band), cell_of(band, band.end, 0) < 1 << 32
  claim if are_strips(bytes, from, band, []) {
    result.0 <= group.size and are_strips(bytes, result.1, band, [])
  }

  claim every row: Size {
    every column: Size {
      if are_strips(bytes, from, band, []) and is_in(band, row, column) {
        uses_of(group[..result.0], cell_of(band, row, column))
            + times(bytes, result.1, band, [], row, column)
          == times(bytes, from, band, [], row, column)
      }
    }
  }

  var count: Size = 0, at = from
  while at < bytes.size and count < group_size {
    // Each time that the strips have a pair, it's either in the group or still to come.
    invariant every row: Size {
      every column: Size {
        if are_strips(bytes, from, band, []) and is_in(band, row, column) {
          uses_of(group[..count], cell_of(band, row, column))
              + times(bytes, at, band, [], row, column)
            == times(bytes, from, band, [], row, column)
        }
      }
    }

    cells.prefetch(8 * at)  // Another core probably had the tile last.
    header = header_at(bytes, at)
    start = row_starts[header.row_in(band)]
    spec before = group[..count]
    count = put_cells(bytes, at, header, start, count, edit group)
    prove every row: Size {
      every column: Size {
        if are_strips(bytes, at, band, []) and is_in(band, row, column) {
          uses_of(group[..count], cell_of(band, row, column))
              + times(bytes, at + header.size, band, [], row, column)
            == uses_of(before, cell_of(band, row, column)) + times(bytes, at, band, [], row, column)
        }
      }
    } by {
      strip_has_own_cells(
        before,
        group[..count],
        columns_at(bytes, at, []),
        band,
        row_at(bytes, at, band),
        row,
        column,
      )
    }

    at += header.size
  }

  (count, at)
}

// Adds one strip's cells to the first `count` of the group, and returns how many it has then.
inline fn put_cells(
  bytes: [u8],
  at: Size,
  header: Header,
  start: u32,
  count: Size,
  edit group: Group,
) -> Size {
  require count < group_size
  proved require header.size == size_at(bytes, at)
  claim if header.size <= most_strip_bytes { result <= group.size }
  claim if 4 <= header.size <= most_strip_bytes and at + header.size <= bytes.size {
    adds_cells((old group)[..count], group[..result], columns_at(bytes, at, []), start)
  }

  if header.kind() is :narrow and at + most_strip_bytes <= bytes.size {
    // The lanes beyond the strip's end are overwritten, so it doesn't matter if those wrap.
    columns = bytes[at + 3..at + 3 + column_bytes]
    for k in 0..column_bytes / 2 { group[count + k] = start +% u32(columns.load_le16(2 * k)) }
    return count + header.size / 2 - 1
  }

  var end = count
  strips.each_column(bytes, at, column => {
    group[end] = start + column
    end += 1
  })

  end
}

// Adds one to the total of each of these cells.
inline fn Counters.add(edit self, edit positions: [u32]) {
  claim @low_bytes.size == old @low_bytes.size
  claim every cell: Int {
    @total(cell) == (old self).total(cell) + uses_of(old positions, cell)
  }

  // The cells that wrap are moved to the front of the group.
  var wrapped: Size = 0
  edit cells = @low_bytes[..]
  spec var done = 0
  loops.unrolled(positions.size, i => {
    invariant wrapped <= done <= positions.size
      and every k in done..positions.size { positions[k] == (old positions)[k] }
    invariant every cell: Int {
      Int(cells.get(cell) else 0) + 256 * uses_of(positions[..wrapped], cell)
        == Int((old @low_bytes).get(cell) else 0) + uses_of((old positions)[..done], cell)
    }

    prove i == done
    cell = positions[i]
    cells[cell] = cells[cell] +% 1
    if cells[cell] == 0 {
      positions[wrapped] = cell
      wrapped += 1
    }

    spec done += 1
  })

  spec low = self
  for i, cell in positions[..wrapped] {
    invariant every other: Int {
      @total(other) == low.total(other) + 256 * uses_of(positions[..i], other)
    }

    @high_bytes[cell] = @high_bytes[cell] +% 1
    if @high_bytes[cell] == 0 { @carries.push(cell) }
  }
}

// Calls `found` with each row in order that has pairs that reach `min_count`, and with their
// totals.
pub fn Tile.each_row<E>(self, min_count: Int, found: fn(Rank, [Total]) fails E) {
  var carries = @counters.carries.sorted().reversed()
  var totals = List.filled(@band.end, Total { rank: 0, together: 0 })
  for row in @band.start..@band.end {
    kept = @read_row(row, min_count, edit carries, edit totals)
    if kept > 0 { found(Rank(row), totals[..kept]) }
  }
}

// Puts a row's totals first in `totals`, and returns their number. It uses up the row's carries.
inline fn Tile.read_row(
  self,
  row: Size,
  min_count: Int,
  edit carries: List<Size>,
  edit totals: [Total],
) -> Size {
  proved require are_carries_from(carries, @counters.carries, cell_of(@band, row, 0))
  claim are_carries_from(carries, @counters.carries, cell_of(@band, row + 1, 0))
  claim result <= totals.size
    and are_totals(totals[..result], row, min_count, column => @total(row, column))

  first = Int(@row_starts[row - @band.start])
  var kept: Size = 0
  for column in 0..row {
    invariant kept <= totals.size
      and are_totals(totals[..kept], column, min_count, other => @total(row, other))

    cell = first + column
    together = 256 * Int(@counters.high_bytes[cell])
      + @counters.low_bytes[cell]
      + carry_value * @counters.pop_carries(edit carries, cell)
    totals[kept] = Total { rank: Rank(column), together }
    kept += Int(together >= min_count)
  }

  kept
}

// Takes a cell's carries from the end of those that are left, and returns their number.
inline fn Counters.pop_carries(self, edit left: List<Size>, cell: Size) -> Size {
  proved require are_carries_from(left, @carries, cell)
  claim are_carries_from(left, @carries, cell + 1)
  claim result == @carries.count(carry => carry == cell)

  var count: Size = 0
  while left.last() == cell {
    invariant every other: Int {
      (old left).count(carry => carry == other)
        == left.count(carry => carry == other) + if other == cell { count } else { 0 }
    }

    count += 1
    left.pop()
  }

  prove left.count(carry => carry == cell) == 0
  count
}
