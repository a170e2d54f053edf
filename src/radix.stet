// The rest of a radix sort of pairs, from the highest digit down. The first digit was the band, and
// the others are the row and the column. Pairs that agree in the last digit are equal, so its
// histogram combines them, and they needn't be moved again.
import ./catalog { Rank }
import ./companions { Total }
import ./loops
import ./strips { Band, Header, Kind, column_bytes, header_at, header_bytes, reference_bytes }

// Working space, which is worth using again.
pub type Sorter {
  // Each row of the band has a bucket for each Kind of strip.
  starts: List<Size> = [],
  ends: List<Size> = [],
  columns: List<u8> = [],
  // The histogram is never cleared between rows. Instead a column's count is how far it is above
  // `floor`, which rises past all of them.
  counts: List<u32> = [],
  floor: u32 = 0,
  qualified: List<Rank> = [],
  totals: List<Total> = [],
}

pub fn Sorter.new() -> Sorter { Sorter {} }

// `strips` has `size` bytes of this band's strips, and `column_bytes` to spare. Calls `found` with
// each row in order that has pairs that reach `min_count`, and with their totals in any order.
pub inline fn Sorter.combine<E>(
  edit self,
  band: Band,
  strips: [u8],
  size: Size,
  store: [u8],
  min_count: Int,
  found: fn(Rank, [Total]) fails E,
) {
  @sort_by_row(band, strips, size)
  if @counts.size < band.end {
    @counts = List.filled(max(band.end, 1 << 16), 0)
    @qualified = List.filled(@counts.size + 1, 0)
  }

  for row in band.start..band.end {
    count = @combine_row(kind_count * (row - band.start), store, min_count)
    if count > 0 { found(Rank(row), @totals[..count]) }
  }
}

fn Sorter.sort_by_row(edit self, band: Band, strips: [u8], size: Size) {
  @starts.clear()
  @starts.grow_to(kind_count * (band.end - band.start), 0)
  measure(band, strips[..size], edit @starts)

  var total: Size = 0
  for edit start in @starts {
    bytes = replace(edit start, total)
    total += bytes + column_bytes * min(bytes, 1)
  }

  @ends.clear()
  @ends.extend(@starts)
  @columns.grow_to(total, 0)
  distribute(band, strips, size, edit @ends, edit @columns)
}

const kind_count = Kind.all.size

inline fn bucket_of(header: Header, band: Band) -> Int {
  kind_count * Int(header.row_in(band)) + Int(header.kind())
}

fn measure(band: Band, strips: [u8], edit sizes: [Size]) {
  var at: Size = 0
  while at < strips.size {
    header = header_at(strips, at)
    sizes[bucket_of(header, band)] += header.content_bytes()
    at += header.size
  }
}

simd fn distribute(band: Band, strips: [u8], size: Size, edit ends: [Size], edit columns: [u8]) {
  var at: Size = 0
  while at < size {
    header = header_at(strips, at)
    edit end = ends[bucket_of(header, band)]
    columns.prefetch(end + 96)
    columns[end..end + column_bytes].copy_from(strips[at + header_bytes..][..column_bytes])
    end += header.content_bytes()
    at += header.size
  }
}

// Puts the totals of the row whose first bucket this is in `totals`, and returns their number.
simd fn Sorter.combine_row(edit self, bucket: Size, store: [u8], min_count: Int) -> Size {
  row = Row {
    narrow: @columns[@starts[bucket]..@ends[bucket]],
    wide: @columns[@starts[bucket + 1]..@ends[bucket + 1]],
    stored: @columns[@starts[bucket + 2]..@ends[bucket + 2]],
    store,
  }

  // No count can pass this, since a stored strip has each column at most once.
  most = row.narrow.size / 2 + row.wide.size / 4 + row.stored.size / reference_bytes
  if most < min_count { return 0 }
  if most + @floor > u32.max_value() {
    @counts.fill(0)
    @floor = 0
  }

  floor = @floor
  @floor += u32(most)
  kept = count_columns(row, floor, floor + u32(min_count), edit @counts, edit @qualified)

  @totals.grow_to(kept, Total { rank: 0, together: 0 })
  for i, rank in @qualified[..kept] { @totals[i] = Total { rank, together: @counts[rank] - floor } }
  kept
}

// Lists the columns whose counts reach `goal`, and returns how many there are.
simd fn count_columns(
  row: Row,
  floor: u32,
  goal: u32,
  edit counts: [u32],
  edit qualified: [Rank],
) -> Size {
  require counts.size >= 1 << 16

  var kept: Size = 0
  row.each_column(column => {
    count = max(counts[column], floor) + 1
    counts[column] = count
    qualified[kept] = column
    kept += Int(count == goal)
  })

  kept
}

// A row's buckets, and the Store that the last refers to.
type Row { narrow: [u8], wide: [u8], stored: [u8], store: [u8] }

// How far ahead in `stored` the columns are fetched.
const prefetch_bytes = 8 * reference_bytes

inline fn Row.prefetch(self, at: Size) {
  for line in 0..4 { @store.prefetch(Int(@stored.load_le32(at)) + 64 * line) }
}

inline fn Row.each_column(self, f: fn(Rank)) {
  for at in 0..min(@stored.size, prefetch_bytes) by reference_bytes { @prefetch(at) }
  loops.unrolled(@narrow.size / 2, i => f(@narrow.load_le16(2 * i)))
  for i in 0..@wide.size / 4 { f(@wide.load_le32(4 * i)) }
  for at in 0..@stored.size by reference_bytes {
    if at + prefetch_bytes < @stored.size { @prefetch(at + prefetch_bytes) }
    columns = @store[@stored.load_le32(at)..@stored.load_le32(at + 4)]
    loops.unrolled(columns.size / 2, i => f(columns.load_le16(2 * i)))
  }
}
