// Counts the pairs in one band of the dense triangle, with a counter for each.
//
// A counter has 16 bits, so that as many pairs as possible fit in memory and in the cache. Each
// time that one wraps, its position is noted as a carry, and so totals are exact at any size.
import ./batch { Band }
import ./catalog { Rank }

pub const bytes_per_cell = 2

const carry_value = 1 << 16

pub type Tile { band: Band, cells: List<u16>, carries: List<Size> }

// Returns the number of pairs in the rows before this one, which is also where its cells start.
pub fn cells_before(row: Size) -> Int { row * (row - 1) / 2 }

// No two pairs share a counter, since a pair's cell comes before every later row's.
pub proof fn rows_do_not_overlap(row: Rank, column: Rank, later_row: Rank) {
  require column < row < later_row
  claim cells_before(row) + column < cells_before(later_row)
}

pub fn Tile.new(band: Band) -> Tile {
  cell_count = cells_before(band.end) - cells_before(band.start)
  Tile { band, cells: List.filled(cell_count, u16(0)), carries: [] }
}

// Counts one more basket for the pair of `row` with each of `columns`, which are lower than it.
pub inline fn Tile.add(edit self, row: Rank, columns: [Rank]) {
  start = cells_before(row) - cells_before(@band.start)
  edit cells = @cells[start..start + row]
  for column in columns {
    cells[column] = cells[column] +% 1
    if cells[column] == 0 { @carries.push(start + column) }
  }
}

// Calls `found` with the row, the column and the total of each pair that reaches `min_count`.
// The rarest products come first.
pub fn Tile.each_pair(self, min_count: Int, found: fn(Rank, Rank, Size)) {
  var carries = @carries.sorted(), cell = @cells.size
  for row in reverse @band.start..@band.end {
    for column in reverse 0..row {
      cell -= 1
      var total = Int(@cells[cell])
      while carries.last() == cell {
        total += carry_value
        carries.pop()
      }

      if total >= min_count { found(Rank(row), Rank(column), total) }
    }
  }
}
