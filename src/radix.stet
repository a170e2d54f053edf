// The rest of a radix sort of pairs, from the highest digit down. The first digit was the band, and
// the others are the row and the column. Pairs that agree in the last digit are equal, so its
// histogram combines them, and they needn't be moved again.
import ./catalog { Rank }
import ./companions { Total }
import ./loops
import ./strips { Band, column_bytes, header_at }

// Working space, which is worth using again.
pub type Sorter {
  // Each row of the band has a bucket for its narrow columns, and then one for its wide ones.
  starts: List<Size> = [],
  ends: List<Size> = [],
  columns: List<u8> = [],
  // The histogram is never cleared between rows. Instead a column's count is how far it is above
  // `floor`, which rises past all of them.
  counts: List<u32> = [],
  floor: u32 = 0,
  qualified: List<Rank> = [],
  totals: List<Total> = [],
}

pub fn Sorter.new() -> Sorter { Sorter {} }

// `strips` has `size` bytes of this band's strips, and `column_bytes` to spare. Calls `found` with
// each row in order that has pairs that reach `min_count`, and with their totals in any order.
pub inline fn Sorter.combine<E>(
  edit self,
  band: Band,
  strips: [u8],
  size: Size,
  min_count: Int,
  found: fn(Rank, [Total]) fails E,
) {
  @sort_by_row(band, strips, size)
  @counts.grow_to(max(band.end, 1 << 16), 0)
  for row in band.start..band.end {
    count = @combine_row(2 * (row - band.start), min_count)
    if count > 0 { found(Rank(row), @totals[..count]) }
  }
}

fn Sorter.sort_by_row(edit self, band: Band, strips: [u8], size: Size) {
  @starts.clear()
  @starts.grow_to(2 * (band.end - band.start), 0)
  measure(band, strips[..size], edit @starts)

  var total: Size = 0
  for edit start in @starts {
    bytes = replace(edit start, total)
    total += bytes + column_bytes * min(bytes, 1)
  }

  @ends.clear()
  @ends.extend(@starts)
  @columns.grow_to(total, 0)
  distribute(band, strips, size, edit @ends, edit @columns)
}

fn measure(band: Band, strips: [u8], edit sizes: [Size]) {
  var at: Size = 0
  while at < strips.size {
    header = header_at(strips, at)
    sizes[2 * Int(header.row_in(band)) + header.wideness()] += Int(header.size) - header.own_size()
    at += header.size
  }
}

simd fn distribute(band: Band, strips: [u8], size: Size, edit ends: [Size], edit columns: [u8]) {
  var at: Size = 0
  while at < size {
    header = header_at(strips, at)
    edit end = ends[2 * Int(header.row_in(band)) + header.wideness()]
    columns.prefetch(end + 96)
    columns[end..end + column_bytes].copy_from(strips[at + header.own_size()..][..column_bytes])
    end += Int(header.size) - header.own_size()
    at += header.size
  }
}

// Puts the totals of the row whose first bucket this is in `totals`, and returns their number.
simd fn Sorter.combine_row(edit self, bucket: Size, min_count: Int) -> Size {
  narrow = @columns[@starts[bucket]..@ends[bucket]]
  wide = @columns[@starts[bucket + 1]..@ends[bucket + 1]]
  pair_count = narrow.size / 2 + wide.size / 4
  if pair_count < min_count { return 0 }
  if pair_count + @floor > u32.max_value() {
    @counts.fill(0)
    @floor = 0
  }

  floor = @floor
  @floor += u32(pair_count)
  @qualified.grow_to(min(pair_count / min_count, @counts.size) + 1, 0)
  kept = count_columns(narrow, wide, floor, floor + u32(min_count), edit @counts, edit @qualified)

  @totals.grow_to(kept, Total { rank: 0, together: 0 })
  for i, rank in @qualified[..kept] { @totals[i] = Total { rank, together: @counts[rank] - floor } }
  kept
}

// Lists the columns whose counts reach `goal`, and returns how many there are.
simd fn count_columns(
  narrow: [u8],
  wide: [u8],
  floor: u32,
  goal: u32,
  edit counts: [u32],
  edit qualified: [Rank],
) -> Size {
  require counts.size >= 1 << 16

  var kept: Size = 0
  each_column(narrow, wide, column => {
    count = max(counts[column], floor) + 1
    counts[column] = count
    qualified[kept] = column
    kept += Int(count == goal)
  })

  kept
}

inline fn each_column(narrow: [u8], wide: [u8], f: fn(Rank)) {
  loops.unrolled(narrow.size / 2, i => f(narrow.load_le16(2 * i)))
  for i in 0..wide.size / 4 { f(wide.load_le32(4 * i)) }
}
