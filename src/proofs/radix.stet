// The terms and lemmas of the radix sort's proofs.
part of radix

spec fn between(bytes: [u8], start: Int, end: Int) -> [u8] {
  if 0 <= start <= end <= bytes.size { bytes[start..end] } else { [] }
}

spec fn Sorter.bucket(self, number: Int) -> [u8] {
  between(@columns, @starts.get(number) else 0, @ends.get(number) else 0)
}

// Sorting by row.

spec fn are_whole(strips: [u8], at: Int) -> Bool {
  decreases strips.size - at

  if at >= strips.size { return at == strips.size }
  size = size_at(strips, at)
  4 <= size <= 36 and 0 < content_size(size) <= 32 and are_whole(strips, at + size)
}

proof fn strips_are_whole(strips: [u8], at: Int, band: Band, store: [u8]) {
  decreases strips.size - at
  claim if are_strips(strips, at, band, store) { are_whole(strips, at) }

  if size_at(strips, at) > 0 {
    strips_are_whole(strips, at + size_at(strips, at), band, store)
  }
}

spec fn content_size(size: Int) -> Int {
  size - if size % 2 == 1 { 3 } else if size % 4 == 0 { 4 } else { 6 }
}

spec fn content_at(strips: [u8], at: Int) -> [u8] {
  between(strips, at + 3, at + 3 + content_size(size_at(strips, at)))
}

spec fn bucket_at(strips: [u8], at: Int, band: Band) -> Int {
  size = size_at(strips, at)
  3 * (row_at(strips, at, band) - band.start)
    + if size % 2 == 1 { 0 } else if size % 4 == 0 { 1 } else { 2 }
}

// What the strips from `at` on put in a bucket.
spec fn contents(strips: [u8], at: Int, band: Band, bucket: Int) -> [u8] {
  decreases strips.size - at

  if size_at(strips, at) == 0 { return [] }
  rest = contents(strips, at + size_at(strips, at), band, bucket)
  if bucket_at(strips, at, band) == bucket { content_at(strips, at) + rest } else { rest }
}

// A bucket that's written to has room for a whole strip's columns at its end.
spec fn room_for(size: Int) -> Int {
  if size == 0 { 0 } else { size + column_bytes }
}

spec fn have_room(starts: [Size], strips: [u8], band: Band, total: Int) -> Bool {
  every b in 0..starts.size {
    starts[b] <= total and every a in 0..b {
      starts[a] + room_for(contents(strips, 0, band, a).size) <= starts[b]
    }
  }
}

// Combining a row.

// The columns that the first `count` references are to.
spec fn stored_columns(references: [u8], count: Int, store: [u8]) -> [Int] {
  if count <= 0 { return [] }
  stored_columns(references, count - 1, store)
    + referred_columns(references, 8 * (count - 1), store)
}

spec fn columns_in(narrow: [u8], wide: [u8], stored: [u8], store: [u8]) -> [Int] {
  narrow_columns(narrow) + wide_columns(wide) + stored_columns(stored, stored.size / 8, store)
}

spec fn most_in(narrow: [u8], wide: [u8], stored: [u8]) -> Int {
  narrow.size / 2 + wide.size / 4 + stored.size / 8
}

spec fn level(counts: [u32], floor: Int, column: Int) -> Int {
  max(Int(counts.get(column) else 0), floor)
}

spec fn has_counted(before: [u32], after: [u32], floor: Int, columns: [Int]) -> Bool {
  every column: Int {
    level(after, floor, column) == level(before, floor, column) + columns.count_of(column)
  }
}

spec fn lists_reached(qualified: [Rank], kept: Int, counts: [u32], floor: Int, goal: Int) -> Bool {
  floor < goal and 0 <= kept <= qualified.size and every column: Rank {
    qualified[..kept].count_of(column) == Int(level(counts, floor, column) >= goal)
  }
}

spec fn Histogram.lists(self, qualified: [Rank], counts: [u32]) -> Bool {
  lists_reached(qualified, @kept, counts, @floor, @goal)
}

// A row's three buckets have each column as often as the strips have that pair.
proof fn row_has_its_pairs(strips: [u8], at: Int, band: Band, store: [u8], row: Int) {
  decreases strips.size - at

  spec narrow = contents(strips, at, band, 3 * (row - band.start))
  spec wide = contents(strips, at, band, 3 * (row - band.start) + 1)
  spec stored = contents(strips, at, band, 3 * (row - band.start) + 2)
  claim if are_strips(strips, at, band, store) {
    every column: Int {
      columns_in(narrow, wide, stored, store).count_of(column)
          == times(strips, at, band, store, row, column)
        and 0 <= times(strips, at, band, store, row, column) <= most_in(narrow, wide, stored)
        and (column < row or times(strips, at, band, store, row, column) == 0)
    }
  }

  if at < strips.size and are_strips(strips, at, band, store) {
    size = size_at(strips, at)
    row_has_its_pairs(strips, at + size, band, store, row)
    strips_are_whole(strips, at, band, store)
    prove at + size <= strips.size
    own = content_at(strips, at)
    later = contents(strips, at + size, band, bucket_at(strips, at, band))
    if size % 2 == 1 {
      narrow_columns_join(own, later)
      prove narrow_columns(own) == columns_at(strips, at, store)
    } else if size % 4 == 0 {
      wide_columns_join(own, later)
      prove wide_columns(own) == columns_at(strips, at, store)
    } else {
      stored_columns_join(own, later, later.size / 8, store)
      prove referred_columns(own, 0, store) == columns_at(strips, at, store)
    }
  }
}

proof fn narrow_columns_join(a: [u8], b: [u8]) {
  require a.size % 2 == 0
  claim narrow_columns(a + b) == narrow_columns(a) + narrow_columns(b)
}

proof fn wide_columns_join(a: [u8], b: [u8]) {
  require a.size % 4 == 0
  claim wide_columns(a + b) == wide_columns(a) + wide_columns(b)
}

proof fn stored_columns_join(first: [u8], later: [u8], count: Int, store: [u8]) {
  require first.size == 8, 0 <= 8 * count <= later.size
  claim stored_columns(first + later, count + 1, store)
    == referred_columns(first, 0, store) + stored_columns(later, count, store)

  if count > 0 { stored_columns_join(first, later, count - 1, store) }
}

proof fn listed_once(ranks: [Rank]) {
  claim if every rank: Rank { ranks.count_of(rank) <= 1 } { ranks.all_distinct(rank => rank) }

  if ranks.size > 0 { listed_once(ranks[..ranks.size - 1]) }
}
