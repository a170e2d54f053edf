// What some strips mean, for the claims of the code that writes and counts them. None of this is
// built, and it calls none of that code.
import ./strips { Band }

pub spec fn size_at(strips: [u8], at: Int) -> Int { strips.get(at) else 0 }

pub spec fn row_at(strips: [u8], at: Int, band: Band) -> Int {
  band.start + (Int(strips.le16(at + 1) else 0) - band.start).floor_mod(1 << 16)
}

// The numbers of 2 bytes, or of 4, that fill some bytes.
pub spec fn narrow_columns(bytes: [u8]) -> [Int] {
  range_list(0, bytes.size / 2).map(k => Int(bytes.le16(2 * k) else 0))
}

pub spec fn wide_columns(bytes: [u8]) -> [Int] {
  range_list(0, bytes.size / 4).map(k => Int(bytes.le32(4 * k) else 0))
}

// The columns in the store that one reference is to.
pub spec fn referred_columns(bytes: [u8], at: Int, store: [u8]) -> [Int] {
  start = Int(bytes.le32(at) else 0)
  end = Int(bytes.le32(at + 4) else 0)
  if start <= end <= store.size { narrow_columns(store[start..end]) } else { [] }
}

pub spec fn columns_at(strips: [u8], at: Int, store: [u8]) -> [Int] {
  size = size_at(strips, at)
  if at < 0 or size < 4 or at + size > strips.size { return [] }
  if size % 4 == 2 { return referred_columns(strips, at + 3, store) }
  if size % 2 == 1 {
    narrow_columns(strips[at + 3..at + size])
  } else {
    wide_columns(strips[at + 3..at + size - 1])
  }
}

// Whether there are only whole strips from `at` on, whose pairs are all in the band. A stored
// one may have each column only once.
pub spec fn are_strips(strips: [u8], at: Int, band: Band, store: [u8]) -> Bool {
  decreases strips.size - at

  if at >= strips.size { return at == strips.size }
  size = size_at(strips, at)
  5 <= size <= 36
    and (size % 4 != 2
      or size == 14 and every column in columns_at(strips, at, store) {
        columns_at(strips, at, store).count_of(column) == 1
      })
    and row_at(strips, at, band) < band.end
    and (every column in columns_at(strips, at, store) { 0 <= column < row_at(strips, at, band) })
    and are_strips(strips, at + size, band, store)
}

// How many times the strips from `at` on have a pair.
pub spec fn times(strips: [u8], at: Int, band: Band, store: [u8], row: Int, column: Int) -> Int {
  decreases strips.size - at

  if size_at(strips, at) == 0 { return 0 }
  here = if row_at(strips, at, band) == row {
    columns_at(strips, at, store).count_of(column)
  } else {
    0
  }

  here + times(strips, at + size_at(strips, at), band, store, row, column)
}

// Whether the strip at `at` ends at `end`, and gives back this row and these columns.
pub spec fn is_strip(
  strips: [u8],
  at: Int,
  end: Int,
  store: [u8],
  row: Int,
  columns: [u32],
) -> Bool {
  5 <= size_at(strips, at) <= 36
    and (size_at(strips, at) % 4 != 2 or size_at(strips, at) == 14)
    and at + size_at(strips, at) == end
    and columns_at(strips, at, store) == columns.map(column => Int(column))
    and every band: Band { not band.has(row) or row_at(strips, at, band) == row }
}

// What's claimed of each strip that's written is what the code that counts them asks for.
pub proof fn written_strips_can_be_counted(
  strips: [u8],
  at: Int,
  end: Int,
  band: Band,
  store: [u8],
  row: Int,
  columns: [u32],
) {
  require is_strip(strips, at, end, store, row, columns), are_strips(strips, end, band, store)
  require band.has(row), every column in columns { column < row and columns.count_of(column) == 1 }
  claim are_strips(strips, at, band, store)
  claim every column: u32 {
    times(strips, at, band, store, row, column)
      == times(strips, end, band, store, row, column) + columns.count_of(column)
  }

  prove every column: u32 {
    columns.map(own => Int(own)).count_of(Int(column)) == columns.count_of(column)
  }
}
