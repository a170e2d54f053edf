// The rest of a radix sort of pairs, from the highest digit down. The first digit was the band, and
// the others are the row and the column. Pairs that agree in the last digit are equal, so its
// histogram combines them, and they needn't be moved again.
part proofs/radix

import ./catalog { Rank }
import ./companions { Total, are_totals }
import ./facts
import ./loops
import ./strip_spec {
  are_strips, columns_at, narrow_columns, referred_columns, row_at, size_at, times, wide_columns,
}
import ./strips { Band, Header, Kind, column_bytes, header_at, header_bytes, reference_bytes }

// Working space, which is worth using again.
pub type Sorter {
  // Each row of the band has a bucket for each Kind of strip.
  starts: List<Size> = [],
  ends: List<Size> = [],
  columns: List<u8> = [],
  // The histogram is never cleared between rows. Instead a column's count is how far it is above
  // `floor`, which rises past all of them.
  counts: List<u32> = [],
  floor: u32 = 0,
  qualified: List<Rank> = [],
  totals: List<Total> = [],
}

pub fn Sorter.new() -> Sorter {
  claim result.is_clear()

  Sorter {}
}

// Whether nothing is left in the histogram from an earlier row.
pub spec fn Sorter.is_clear(self) -> Bool {
  every count in @counts { count <= @floor }
}

// `strips` has `size` bytes of this band's strips, and `column_bytes` to spare. Calls `found` with
// each row in order that has pairs that reach `min_count`, and with their totals in any order.
pub inline fn Sorter.combine<E>(
  edit self,
  band: Band,
  strips: [u8],
  size: Size,
  store: [u8],
  min_count: Int,
  found: fn(Rank, [Total]) fails E,
) {
  require min_count > 0, size <= strips.size, band.end <= 1 << 32
  spec is_sound = (old self).is_clear() and are_strips(strips[..size], 0, band, store)
  claim if is_sound { @is_clear() }

  @sort_by_row(band, strips, size)
  if @counts.size < band.end {
    @counts = List.filled(max(band.end, 1 << 16), 0)
    @qualified = List.filled(@counts.size + 1, 0)
  }

  for row in band.start..band.end {
    invariant if is_sound { @is_clear() }

    bucket = kind_count * (row - band.start)
    proof row_has_its_pairs(strips[..size], 0, band, store, row)
    spec columns = columns_in(@bucket(bucket), @bucket(bucket + 1), @bucket(bucket + 2), store)
    prove if is_sound {
      every column: Int {
        columns.count_of(column) == times(strips[..size], 0, band, store, row, column)
      }
    }

    count = @combine_row(bucket, store, min_count)
    prove if is_sound {
      are_totals(@totals[..count], 1 << 32, min_count, column => columns.count_of(column))
    }

    // The row's totals are exact, and none that reaches the minimum is missing.
    facts.holds(
      proof_only(
        not is_sound
          or are_totals(
            @totals[..count],
            row,
            min_count,
            column => times(strips[..size], 0, band, store, row, column),
          )
      )
    )
    if count > 0 { found(Rank(row), @totals[..count]) }
  }
}

fn Sorter.sort_by_row(edit self, band: Band, strips: [u8], size: Size) {
  require size <= strips.size
  claim @counts == old @counts and @floor == old @floor
  claim @starts.size == max(kind_count * (band.end - band.start), 0) and @ends.size == @starts.size
  claim every store: List<u8> {
    if are_strips(strips[..size], 0, band, store) {
      every bucket in 0..@starts.size {
        @bucket(bucket) == contents(strips[..size], 0, band, bucket)
      }
    }
  }

  prove every store: List<u8> {
    if are_strips(strips[..size], 0, band, store) { are_whole(strips[..size], 0) }
  } by {
    strips_are_whole(strips[..size], 0, band, store)
  }

  @starts.clear()
  @starts.grow_to(kind_count * (band.end - band.start), 0)
  measure(band, strips[..size], edit @starts)

  spec sizes = @starts
  var total: Size = 0
  for bucket in 0..@starts.size {
    invariant every a in 0..bucket { @starts[a] + room_for(sizes[a]) <= total }
    invariant every b in 0..bucket {
      every a in 0..b { @starts[a] + room_for(sizes[a]) <= @starts[b] }
    }

    bytes = replace(edit @starts[bucket], total)
    total += bytes + column_bytes * min(bytes, 1)
  }

  @ends.clear()
  @ends.extend(@starts)
  @columns.grow_to(total, 0)
  distribute(band, strips, size, edit @ends, edit @columns)
}

const kind_count = Kind.all.size

inline fn bucket_of(header: Header, band: Band) -> Int {
  kind_count * Int(header.row_in(band)) + Int(header.kind())
}

fn measure(band: Band, strips: [u8], edit sizes: [Size]) {
  claim if are_whole(strips, 0) {
    every bucket in 0..sizes.size {
      sizes[bucket] == (old sizes)[bucket] + contents(strips, 0, band, bucket).size
    }
  }

  var at: Size = 0
  while at < strips.size {
    invariant if are_whole(strips, 0) { are_whole(strips, at) }
    invariant if are_whole(strips, 0) {
      every bucket in 0..sizes.size {
        sizes[bucket] + contents(strips, at, band, bucket).size
          == (old sizes)[bucket] + contents(strips, 0, band, bucket).size
      }
    }

    header = header_at(strips, at)
    prove bucket_of(header, band) == bucket_at(strips, at, band)
    sizes[bucket_of(header, band)] += header.content_bytes()
    at += header.size
  }
}

simd fn distribute(band: Band, strips: [u8], size: Size, edit ends: [Size], edit columns: [u8]) {
  require size <= strips.size
  spec all = strips[..size]
  spec is_sound = are_whole(all, 0) and have_room(old ends, all, band, columns.size)
  claim if is_sound {
    every bucket in 0..ends.size {
      between(columns, (old ends)[bucket], ends[bucket]) == contents(all, 0, band, bucket)
    }
  }

  var at: Size = 0
  while at < size {
    invariant if is_sound { are_whole(all, at) }
    invariant if is_sound {
      every bucket in 0..ends.size {
        (old ends)[bucket] <= ends[bucket] <= columns.size
          and between(columns, (old ends)[bucket], ends[bucket]) + contents(all, at, band, bucket)
            == contents(all, 0, band, bucket)
      }
    }

    header = header_at(strips, at)
    spec own = bucket_of(header, band)
    prove if is_sound {
      own == bucket_at(all, at, band) and header.content_bytes() == content_size(size_at(all, at))
    }

    spec ends_before = ends
    spec before = columns
    edit end = ends[bucket_of(header, band)]
    columns.prefetch(end + 96)
    columns[end..end + column_bytes].copy_from(strips[at + header_bytes..][..column_bytes])
    end += header.content_bytes()
    prove if is_sound {
      between(columns, (old ends)[own], ends[own])
        == between(before, (old ends)[own], ends_before[own]) + content_at(all, at)
    }

    prove if is_sound {
      ends_before[own] + column_bytes
        <= (old ends)[own] + room_for(contents(all, 0, band, own).size)
    }

    at += header.size
  }
}

// Puts the totals of the row whose first bucket this is in `totals`, and returns their number.
simd fn Sorter.combine_row(edit self, bucket: Size, store: [u8], min_count: Int) -> Size {
  require min_count > 0
  spec found = columns_in(
    (old self).bucket(bucket),
    (old self).bucket(bucket + 1),
    (old self).bucket(bucket + 2),
    store,
  )
  spec most_times =
    most_in((old self).bucket(bucket), (old self).bucket(bucket + 1), (old self).bucket(bucket + 2))
  spec is_sound = (old self).is_clear()
    and every column: Int { found.count_of(column) <= most_times }
  claim @starts == old @starts and @ends == old @ends and @columns == old @columns
  claim result <= @totals.size
  claim if is_sound {
    @is_clear()
      and are_totals(@totals[..result], 1 << 32, min_count, column => found.count_of(column))
  }

  row = Row {
    narrow: @columns[@starts[bucket]..@ends[bucket]],
    wide: @columns[@starts[bucket + 1]..@ends[bucket + 1]],
    stored: @columns[@starts[bucket + 2]..@ends[bucket + 2]],
    store,
  }

  // No count can pass this, since a stored strip has each column at most once.
  most = row.narrow.size / 2 + row.wide.size / 4 + row.stored.size / reference_bytes
  if most < min_count { return 0 }
  if most + @floor > u32.max_value() {
    @counts.fill(0)
    @floor = 0
  }

  floor = @floor
  @floor += u32(most)
  kept = count_columns(row, floor, floor + u32(min_count), edit @counts, edit @qualified)
  prove if is_sound {
    every column in 0..1 << 32 {
      level(@counts, floor, column) == floor + found.count_of(column)
    }
  }

  prove if is_sound {
    every column in 0..@counts.size { @counts[column] <= level(@counts, floor, column) <= @floor }
  }

  @totals.grow_to(kept, Total { rank: 0, together: 0 })
  for i, rank in @qualified[..kept] { @totals[i] = Total { rank, together: @counts[rank] - floor } }
  proof listed_once(@qualified[..kept])
  prove if is_sound {
    every i in 0..kept { @qualified[..kept].count_of(@qualified[i]) > 0 }
  }

  prove if is_sound {
    every i in 0..kept {
      found.count_of(Int(@qualified[i])) >= min_count
        and @totals[i].together == found.count_of(Int(@qualified[i]))
    }
  }

  prove if is_sound {
    every column: Rank {
      found.count_of(Int(column)) < min_count or @qualified[..kept].has(column)
    }
  }

  kept
}

// Lists the columns whose counts reach `goal`, and returns how many there are.
simd fn count_columns(
  row: Row,
  floor: u32,
  goal: u32,
  edit counts: [u32],
  edit qualified: [Rank],
) -> Size {
  require counts.size >= 1 << 16, floor < goal
  claim has_counted(
    old counts,
    counts,
    floor,
    columns_in(row.narrow, row.wide, row.stored, row.store),
  )
  claim if every count in old counts { count <= floor } {
    lists_reached(qualified, result, counts, floor, goal)
  }

  for at in 0..min(row.stored.size, prefetch_bytes) by reference_bytes { row.prefetch(at) }
  var histogram = Histogram { floor, goal, kept: 0 }
  histogram.add_narrow(row.narrow, edit counts, edit qualified)
  histogram.add_wide(row.wide, edit counts, edit qualified)
  spec direct = counts
  for reference in 0..row.stored.size / reference_bytes {
    invariant has_counted(direct, counts, floor, stored_columns(row.stored, reference, row.store))

    at = reference * reference_bytes
    if at + prefetch_bytes < row.stored.size { row.prefetch(at + prefetch_bytes) }
    columns = row.store[row.stored.load_le32(at)..row.stored.load_le32(at + 4)]
    histogram.add_narrow(columns, edit counts, edit qualified)
  }

  histogram.kept
}

// The first `kept` of a row's qualified columns are those whose counts have reached the goal.
type Histogram { floor: u32, goal: u32, kept: Size }

inline fn Histogram.add(edit self, column: Rank, edit counts: [u32], edit qualified: [Rank]) {
  claim @floor == old @floor and @goal == old @goal
  claim has_counted(old counts, counts, @floor, [Int(column)])
  claim if (old self).lists(old qualified, old counts) { @lists(qualified, counts) }

  count = max(counts[column], @floor) + 1
  counts[column] = count
  qualified[@kept] = column
  @kept += Int(count == @goal)
}

inline fn Histogram.add_narrow(
  edit self,
  columns: [u8],
  edit counts: [u32],
  edit qualified: [Rank],
) {
  claim @floor == old @floor and @goal == old @goal
  claim has_counted(old counts, counts, @floor, narrow_columns(columns))
  claim if (old self).lists(old qualified, old counts) { @lists(qualified, counts) }

  spec var done = 0
  loops.unrolled(columns.size / 2, i => {
    invariant has_counted(old counts, counts, @floor, narrow_columns(columns)[..done])

    prove i == done
      and narrow_columns(columns)[..done + 1]
        == narrow_columns(columns)[..done] + [Int(columns.load_le16(2 * i))]
    @add(columns.load_le16(2 * i), edit counts, edit qualified)
    spec done += 1
  })
}

inline fn Histogram.add_wide(edit self, columns: [u8], edit counts: [u32], edit qualified: [Rank]) {
  claim @floor == old @floor and @goal == old @goal
  claim has_counted(old counts, counts, @floor, wide_columns(columns))
  claim if (old self).lists(old qualified, old counts) { @lists(qualified, counts) }

  for i in 0..columns.size / 4 {
    invariant has_counted(old counts, counts, @floor, wide_columns(columns)[..i])

    prove wide_columns(columns)[..i + 1]
      == wide_columns(columns)[..i] + [Int(columns.load_le32(4 * i))]
    @add(columns.load_le32(4 * i), edit counts, edit qualified)
  }
}

// A row's buckets, and the Store that the last refers to.
type Row { narrow: [u8], wide: [u8], stored: [u8], store: [u8] }

// How far ahead in `stored` the columns are fetched.
const prefetch_bytes = 8 * reference_bytes

inline fn Row.prefetch(self, at: Size) {
  for line in 0..4 { @store.prefetch(Int(@stored.load_le32(at)) + 64 * line) }
}
