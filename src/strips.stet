// Buffers the baskets' pairs by band, which is the first digit of their radix sort.
//
// The table of pairs is a triangle, with a row for each rank and a column for each lower rank. A
// basket's pairs in one row move together, as strips. A strip has 1 byte for its whole size, 2 for
// the row's low half, and then one of these, with padding so that its size tells which:
//
//   narrow  up to 16 columns of 2 bytes. Columns are the more popular products, so most fit.
//   wide    up to 8 columns of 4 bytes
//   stored  the start and the end, in 4 bytes each, of any number of narrow columns in the Store
part proofs/strips

import ./baskets { Baskets }
import ./catalog { Rank }
import ./facts
import ./loops
import ./strip_spec { is_strip, narrow_columns, row_at }

// The rows from `start` up to `end`.
pub data Band { start: Size, end: Size }

// Whether the row is in the band, and the band is short enough for a low half to say which it is.
pub spec fn Band.has(self, row: Int) -> Bool { @start <= row < @end <= @start + most_band_rows }

// Whether the bands follow each other from `start` to `end`, with no gap or overlap, and are short
// enough for their rows to be told apart.
pub spec fn covers(bands: [Band], start: Int, end: Int) -> Bool {
  if bands.size == 0 { return start == end }
  bands[0].start == start
    and bands[bands.size - 1].end == end
    and (every band in bands { 0 < band.end - band.start <= most_band_rows })
    and (every i in 1..bands.size { bands[i - 1].end == bands[i].start })
}

// A row's low half has to tell it from the others in its band.
pub const most_band_rows = 1 << 16

const first_wide_column = 1 << 16

// A strip's columns are always copied as this many bytes, so a buffer needs as many to spare.
pub const column_bytes = 32

pub const most_strip_bytes = 4 + column_bytes

// The start of a strip.
pub data Header { size: u8, low_half: u16 }

pub inline fn header_at(strips: [u8], at: Size) -> Header {
  Header { low_half: strips.load_le16(at + 1), size: strips[at] }
}

pub table Kind | padding: u8 {
  narrow       | 0
  wide         | 1
  stored       | 3
}

pub const header_bytes = 3
pub const reference_bytes = 8

const kind_by_size: [Kind; 4] = [:wide, :narrow, :stored, :narrow]

pub inline fn Header.kind(self) -> Kind { kind_by_size[@size % 4] }

// Returns the strip's size without its header and its padding.
pub inline fn Header.content_bytes(self) -> Int { Int(@size) - header_bytes - @kind().padding }

// Returns how many of the band's rows come before the strip's.
pub inline fn Header.row_in(self, band: Band) -> u16 {
  claim every row: Rank {
    if band.has(row) and @low_half == u16.wrap(row) { band.start + result == row }
  }

  @low_half -% u16.wrap(band.start)
}

// Returns the number of each row's band. The bands have to follow each other from row 0.
pub fn band_of_each_row(bands: [Band]) -> List<u32> {
  claim every end: Size {
    if covers(bands, 0, end) {
      result.size == end
        and every row, number in result { number < bands.size and bands[number].has(row) }
    }
  }

  var band_of = List<u32>()
  for number, band in bands {
    invariant every end: Size {
      if covers(bands, 0, end) {
        band_of.size == (if number == 0 { 0 } else { bands[number - 1].end })
          and every row, own in band_of { own < bands.size and bands[own].has(row) }
      }
    }

    band_of.grow_to(band.end, u32(number))
  }

  band_of
}

// One core's buffers, with a bin of strips for each band.
pub type Bins {
  bytes: List<u8>,
  starts: List<Size>,
  levels: List<Level>,
  routes: List<Route> = [],  // for each product of the baskets that are being added
}

// A bin has room for one more strip for as long as `at` is below `full`.
type Level { at: Size, full: Size }

// Each size has to be above 0.
pub fn Bins.new(sizes: [Size]) -> Bins {
  var starts = List<Size>(), levels = List<Level>(), at = 0
  for size in sizes {
    starts.push(at)
    levels.push(Level { at, full: at + size })
    at += size + most_strip_bytes
  }

  Bins { bytes: List.filled(at, u8(0)), starts, levels }
}

// Adds every pair in the baskets. Each time that a bin fills, it passes `empty` the number of that
// bin's band and its strips. The rows from `boundary` on may refer to columns that `keep` stores.
pub inline fn Bins.add<E>(
  edit self,
  baskets: Baskets,
  band_of: [u32],
  boundary: Size,
  keep: fn([u8]) -> u32?,
  empty: fn(Int, [u8]) fails E,
) {
  @routes.grow_to(baskets.size, Route { band: 0, header: 0 })
  find_routes(baskets, band_of, edit @routes[..baskets.size])

  var product: Size = 0, stored: Stored? = none
  while product < baskets.size {
    product =
      put_usual(@routes[..baskets.size], baskets.low_halves, product, edit @levels, edit @bytes)
    if product == baskets.size { break }

    band = @routes[product].band
    var column: Size = product - baskets.earlier[product]
    if @levels[band].at >= @levels[band].full { @empty_bin(band, empty) }
    if baskets.ranks[product] >= boundary and product - column >= least_stored_columns {
      if stored?.first != column { stored = Stored.new(baskets, column, keep) }
      if stored is some(Stored { first, end, at: some(start) }) {
        column = min(product, end)
        put_stored(
          edit @bytes,
          edit @levels[band],
          baskets.ranks[product],
          start,
          start + u32(2 * (column - first)),
        )
      }
    }

    while column < product {
      if @levels[band].at >= @levels[band].full { @empty_bin(band, empty) }
      column = put_many(baskets, product, column, edit @levels[band], edit @bytes)
    }

    product += 1
  }
}

// Fewer columns are quicker to copy than to fetch from the Store.
const least_stored_columns = 24

// A basket's narrow columns are the products from `first` up to `end`. They're at `at` in the
// Store, if it had room.
type Stored { first: Size, end: Size, at: u32? }

fn Stored.new(baskets: Baskets, first: Size, keep: fn([u8]) -> u32?) -> Stored {
  var end = first
  while end < baskets.size
      and baskets.earlier[end] == end - first
      and baskets.ranks[end] < first_wide_column {
    end += 1
  }

  Stored { first, end, at: keep(baskets.low_halves[2 * first..2 * end]) }
}

fn put_stored(edit bytes: [u8], edit level: Level, row: Rank, start: u32, end: u32) {
  claim every i in 0..old level.at { bytes[i] == (old bytes)[i] }
  claim every store: List<u8> {
    every columns: List<Rank> {
      if start <= end <= store.size
          and narrow_columns(store[start..end]) == columns.map(column => Int(column)) {
        is_strip(bytes, old level.at, level.at, store, row, columns)
      }
    }
  }

  size = header_bytes + reference_bytes + Int(Kind.stored.padding)
  edit strip = bytes[level.at..level.at + size]
  put_header(edit strip, 0, header_word(row, size))
  strip.store_le32(header_bytes, start)
  strip.store_le32(header_bytes + 4, end)
  proof header_reads_back(bytes, level.at, row, size)
  level.at += size
}

// Passes on the strips that are left.
pub inline fn Bins.flush<E>(edit self, empty: fn(Int, [u8]) fails E) {
  for band in 0..@levels.size {
    if @levels[band].at > @starts[band] { @empty_bin(band, empty) }
  }
}

inline fn Bins.empty_bin<E>(edit self, band: Int, empty: fn(Int, [u8]) fails E) {
  empty(band, @bytes[@starts[band]..@levels[band].at])
  @levels[band].at = @starts[band]
}

// A product's band, and the first bytes of its strip. The size there is 3 if it has no pairs, and
// `unusual` if they aren't one narrow strip.
type Route { band: u32, header: u32 }

const unusual = 255

inline fn header_word(row: Rank, size: Size) -> u32 {
  claim if size < 256 {
    u8.wrap(result) == size and u16.wrap(result >> 8) == u16.wrap(row)
  }

  (row <<% 8) | u32(size)
}

simd fn find_routes(baskets: Baskets, band_of: [u32], edit routes: [Route]) {
  claim every product, route in routes {
    route.band == band_of[baskets.ranks[product]] and is_header_of(route.header, baskets, product)
  }

  ranks = baskets.ranks[..routes.size]
  earlier = baskets.earlier[..routes.size]
  if routes.is_empty() { return }
  routes[0].header = header_word(ranks[0], 3)
  for i in 1..routes.size {
    invariant every product in 0..i { is_header_of(routes[product].header, baskets, product) }

    count = min(earlier[i], 1 + column_bytes / 2)
    is_usual = (count == 0) | ((count <= column_bytes / 2) & (ranks[i - 1] < first_wide_column))
    routes[i] = Route {
      band: 0,
      header: (ranks[i] <<% 8) | (if is_usual { 3 + 2 * count } else { unusual }),
    }
  }

  spec var done = 0
  loops.unrolled(routes.size, i => {
    invariant every k in 0..done {
      ranks[k] < band_of.size and routes[k].band == band_of[ranks[k]]
    }

    prove i == done
    routes[i].band = band_of[ranks[i]]
    spec done += 1
  })
}

// How far beyond a bin's level its bytes are fetched.
const prefetch_bytes = 128

// Adds a strip for each product from `first` on. Stops at one that's unusual or whose bin is full,
// and returns its position.
simd fn put_usual(
  routes: [Route],
  low_halves: [u8],
  first: Size,
  edit levels: [Level],
  edit bytes: [u8],
) -> Size {
  claim result == routes.size
    or u8.wrap(routes[result].header) == unusual
    or levels[routes[result].band].at >= levels[routes[result].band].full

  for product in first..routes.size {
    header = routes[product].header
    size = Int(u8.wrap(header))
    edit level = levels[routes[product].band]
    at = level.at
    if size == unusual or at >= level.full { return product }
    put_narrow(edit bytes, at, header, low_halves[2 * product + 3 - size..])

    // The strip has all of the product's pairs.
    facts.holds(
      proof_only(
        every baskets: Baskets {
          if needs_one_strip(baskets, product, header, low_halves) {
            is_whole_row(bytes, at, at + size, baskets, product)
          }
        }
      )
    )

    // A strip with no pairs is overwritten.
    level.at = at + size * Int(size > 3)
  }

  routes.size
}

inline fn put_narrow(edit bytes: [u8], at: Size, header: u32, columns: [u8]) {
  claim every i in 0..at { bytes[i] == (old bytes)[i] }
  claim has_header(bytes, at, header >> 8, u8.wrap(header))
  claim at + 35 <= bytes.size and columns.size >= 32 and bytes[at + 3..at + 35] == columns[..32]

  bytes.prefetch(at + prefetch_bytes)
  edit strip = bytes[at..at + 3 + column_bytes]
  put_header(edit strip, 0, header)
  strip[3..].copy_from(columns[..column_bytes])
}

// Adds a product's pairs with those from position `from` on, until they end or the bin is full.
// Returns the position that it reached.
simd fn put_many(
  baskets: Baskets,
  product: Size,
  from: Size,
  edit level: Level,
  edit bytes: [u8],
) -> Size {
  var at = from
  while at < product and level.at < level.full {
    at += put_next(baskets, product, at, edit level, edit bytes)
  }

  at
}

// Adds one strip, of as many of those pairs as it can hold, and returns their number.
inline fn put_next(
  baskets: Baskets,
  product: Size,
  from: Size,
  edit level: Level,
  edit bytes: [u8],
) -> Size {
  require from < product
  claim every i in 0..old level.at { bytes[i] == (old bytes)[i] }

  // The row and the columns come back whole, though most are cut to their low halves.
  claim if baskets.is_sorted_to(product) and from >= product - baskets.earlier[product] {
    0 < result <= product - from
      and is_strip(
        bytes,
        old level.at,
        level.at,
        [],
        baskets.ranks[product],
        baskets.ranks[from..from + result],
      )
  }

  ranks = baskets.ranks[..]
  row = ranks[product]
  if ranks[from] < first_wide_column {
    var count = min(product - from, column_bytes / 2)
    while ranks[from + count - 1] >= first_wide_column { count -= 1 }
    put_narrow(
      edit bytes,
      level.at,
      header_word(row, 3 + 2 * count),
      baskets.low_halves[2 * from..],
    )
    proof narrow_strip_reads_back(bytes, level.at, baskets, product, from, count)
    level.at += 3 + 2 * count
    return count
  }

  count = min(product - from, column_bytes / 4)
  put_wide(edit bytes, level.at, row, ranks[from..from + count])
  level.at += 4 + 4 * count
  count
}

inline fn put_wide(edit bytes: [u8], at: Size, row: Rank, columns: [Rank]) {
  require 0 < columns.size <= column_bytes / 4
  claim every i in 0..at { bytes[i] == (old bytes)[i] }
  claim is_strip(bytes, at, at + 4 + 4 * columns.size, [], row, columns)

  edit strip = bytes[at..at + 4 + 4 * columns.size]
  put_header(edit strip, 0, header_word(row, strip.size))
  for k, column in columns {
    invariant every i in 0..k { strip.load_le32(header_bytes + 4 * i) == columns[i] }

    strip.store_le32(header_bytes + 4 * k, column)
  }

  prove has_header(bytes, at, row, 4 + 4 * columns.size)
}

inline fn put_header(edit bytes: [u8], at: Size, header: u32) {
  claim every i in 0..at { bytes[i] == (old bytes)[i] }
  claim has_header(bytes, at, header >> 8, u8.wrap(header))

  bytes.store_le32(at, header)
}

// Calls `f` with each column of the strip that's at `at`, which mustn't be a stored one.
pub inline fn each_column(strips: [u8], at: Size, f: fn(Rank)) {
  header = header_at(strips, at)
  columns = strips[at + header_bytes..][..header.content_bytes()]
  match header.kind() {
    :narrow => for i in 0..columns.size / 2 { f(columns.load_le16(2 * i)) }
    :wide => for i in 0..columns.size / 4 { f(columns.load_le32(4 * i)) }
    :stored => panic("a stored strip's columns are elsewhere")
  }
}
