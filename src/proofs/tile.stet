// The terms and lemmas of a tile's proofs.
part of tile

spec fn are_row_starts(row_starts: [u32], band: Band) -> Bool {
  row_starts.size == band.end - band.start
    and every i, start in row_starts { start == cell_of(band, band.start + i, 0) }
}

spec fn adds_cells(before: [u32], after: [u32], columns: [Int], start: Int) -> Bool {
  after.size == before.size + columns.size
    and (every i in 0..before.size { after[i] == before[i] })
    and every k, column in columns { after[before.size + k] == (start + column) % (1 << 32) }
}

spec fn uses_of(cells: [u32], cell: Int) -> Int { cells.count(other => other == cell) }

// Whether `left` has just the carries of the cells from this one on, with the lowest last.
spec fn are_carries_from(left: [Size], all: [Size], cell: Int) -> Bool {
  (every j in 0..left.size {
    left[j] >= cell and every i in 0..j { left[i] >= left[j] }
  })
    and every later: Int {
      later < cell or left.count(carry => carry == later) == all.count(carry => carry == later)
    }
}

proof fn strip_has_own_cells(
  before: [u32],
  after: [u32],
  columns: [Int],
  band: Band,
  own_row: Int,
  row: Int,
  column: Int,
) {
  require adds_cells(before, after, columns, cell_of(band, own_row, 0))
  require cell_of(band, band.end, 0) < 1 << 32, is_in(band, row, column)
  require every own in columns { is_in(band, own_row, own) }
  claim uses_of(after, cell_of(band, row, column))
    == uses_of(before, cell_of(band, row, column))
      + if own_row == row { columns.count_of(column) } else { 0 }

  if columns.last() is some(own) {
    strip_has_own_cells(
      before,
      after[..after.size - 1],
      columns[..columns.size - 1],
      band,
      own_row,
      row,
      column,
    )
    rows_do_not_overlap(own_row, own, band.end)
    if row < own_row { rows_do_not_overlap(row, column, own_row) }
    prove triangle(band.start) <= triangle(own_row)
  }
}
