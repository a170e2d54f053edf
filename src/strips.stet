// Buffers the baskets' pairs by band, which is the first digit of their radix sort.
//
// The table of pairs is a triangle, with a row for each rank and a column for each lower rank. A
// basket's pairs in one row move together, as strips of up to one vector:
//
//   narrow: 1 byte of size, 2 for the row's low half, and 2 for each column
//   wide:   1 byte of size, 2 for the row's low half, 1 unused, and 4 for each column
//
// The size is the whole strip's, so it's odd just for a narrow one. Columns are the more popular
// products, so nearly all are narrow.
import ./baskets { Baskets }
import ./catalog { Rank }
import ./loops

// The rows from `start` up to `end`.
pub data Band { start: Size, end: Size }

// A row's low half has to tell it from the others in its band.
pub const most_band_rows = 1 << 16

const first_wide_column = 1 << 16

// A strip's columns are always copied as this many bytes, so a buffer needs as many to spare.
pub const column_bytes = 32

pub const most_strip_bytes = 4 + column_bytes

// The start of a strip.
pub data Header { size: u8, low_half: u16 }

pub inline fn header_at(strips: [u8], at: Size) -> Header {
  Header { low_half: strips.load_le16(at + 1), size: strips[at] }
}

// Returns 1 for a wide strip, and 0 for a narrow one.
pub inline fn Header.wideness(self) -> Int { 1 - @size % 2 }

pub inline fn Header.own_size(self) -> Int { 3 + @wideness() }

// Returns how many of the band's rows come before the strip's.
pub inline fn Header.row_in(self, band: Band) -> u16 { @low_half -% u16.wrap(band.start) }

// Returns the number of each row's band. The bands have to follow each other from row 0.
pub fn band_of_each_row(bands: [Band]) -> List<u32> {
  var band_of = List<u32>()
  for number, band in bands { band_of.grow_to(band.end, u32(number)) }
  band_of
}

// One core's buffers, with a bin of strips for each band.
pub type Bins {
  bytes: List<u8>,
  starts: List<Size>,
  levels: List<Level>,
  routes: List<Route> = [],  // for each product of the baskets that are being added
}

// A bin has room for one more strip for as long as `at` is below `full`.
type Level { at: Size, full: Size }

// Each size has to be above 0.
pub fn Bins.new(sizes: [Size]) -> Bins {
  var starts = List<Size>(), levels = List<Level>(), at = 0
  for size in sizes {
    starts.push(at)
    levels.push(Level { at, full: at + size })
    at += size + most_strip_bytes
  }

  Bins { bytes: List.filled(at, u8(0)), starts, levels }
}

// Adds every pair in the baskets. Each time that a bin fills, it passes `empty` the number of that
// bin's band and its strips.
pub inline fn Bins.add<E>(
  edit self,
  baskets: Baskets,
  band_of: [u32],
  empty: fn(Int, [u8]) fails E,
) {
  @routes.grow_to(baskets.size, Route { band: 0, header: 0 })
  find_routes(baskets, band_of, edit @routes[..baskets.size])

  var product: Size = 0
  while product < baskets.size {
    product =
      put_usual(@routes[..baskets.size], baskets.low_halves, product, edit @levels, edit @bytes)
    if product == baskets.size { break }

    band = @routes[product].band
    var column: Size = product - baskets.earlier[product]
    loop {
      if @levels[band].at >= @levels[band].full { @empty_bin(band, empty) }
      if column == product { break }
      column = put_many(baskets, product, column, edit @levels[band], edit @bytes)
    }

    product += 1
  }
}

// Passes on the strips that are left.
pub inline fn Bins.flush<E>(edit self, empty: fn(Int, [u8]) fails E) {
  for band in 0..@levels.size {
    if @levels[band].at > @starts[band] { @empty_bin(band, empty) }
  }
}

inline fn Bins.empty_bin<E>(edit self, band: Int, empty: fn(Int, [u8]) fails E) {
  empty(band, @bytes[@starts[band]..@levels[band].at])
  @levels[band].at = @starts[band]
}

// A product's band, and the first bytes of its strip. The size there is 3 if it has no pairs, and
// `unusual` if they aren't one narrow strip.
type Route { band: u32, header: u32 }

const unusual = 255

inline fn header_word(row: Rank, size: Size) -> u32 { (row <<% 8) | u32(size) }

simd fn find_routes(baskets: Baskets, band_of: [u32], edit routes: [Route]) {
  ranks = baskets.ranks[..routes.size]
  earlier = baskets.earlier[..routes.size]
  if routes.is_empty() { return }
  routes[0].header = header_word(ranks[0], 3)
  for i in 1..routes.size {
    count = min(earlier[i], 1 + column_bytes / 2)
    is_usual = (count == 0) | ((count <= column_bytes / 2) & (ranks[i - 1] < first_wide_column))
    routes[i] = Route {
      band: 0,
      header: (ranks[i] <<% 8) | (if is_usual { 3 + 2 * count } else { unusual }),
    }
  }

  loops.unrolled(routes.size, i => { routes[i].band = band_of[ranks[i]] })
}

// How far beyond a bin's level its bytes are fetched.
const prefetch_bytes = 128

// Adds a strip for each product from `first` on. Stops at one that's unusual or whose bin is full,
// and returns its position.
simd fn put_usual(
  routes: [Route],
  low_halves: [u8],
  first: Size,
  edit levels: [Level],
  edit bytes: [u8],
) -> Size {
  for product in first..routes.size {
    header = routes[product].header
    size = Int(u8.wrap(header))
    edit level = levels[routes[product].band]
    at = level.at
    if size == unusual or at >= level.full { return product }
    put_narrow(edit bytes, at, header, low_halves[2 * product + 3 - size..])

    // A strip with no pairs is overwritten.
    level.at = at + size * Int(size > 3)
  }

  routes.size
}

inline fn put_narrow(edit bytes: [u8], at: Size, header: u32, columns: [u8]) {
  bytes.prefetch(at + prefetch_bytes)
  edit strip = bytes[at..at + 3 + column_bytes]
  strip.store_le32(0, header)
  strip[3..].copy_from(columns[..column_bytes])
}

// Adds a product's pairs with those from position `from` on, until they end or the bin is full.
// Returns the position that it reached.
simd fn put_many(
  baskets: Baskets,
  product: Size,
  from: Size,
  edit level: Level,
  edit bytes: [u8],
) -> Size {
  ranks = baskets.ranks[..]
  row = ranks[product]
  var at = from
  while at < product and level.at < level.full {
    if ranks[at] < first_wide_column {
      var count = min(product - at, column_bytes / 2)
      while ranks[at + count - 1] >= first_wide_column { count -= 1 }
      put_narrow(
        edit bytes,
        level.at,
        header_word(row, 3 + 2 * count),
        baskets.low_halves[2 * at..],
      )
      level.at += 3 + 2 * count
      at += count
    } else {
      count = min(product - at, column_bytes / 4)
      bytes.store_le32(level.at, header_word(row, 4 + 4 * count))
      for k in 0..count { bytes.store_le32(level.at + 4 + 4 * k, ranks[at + k]) }
      level.at += 4 + 4 * count
      at += count
    }
  }

  at
}

// Calls `f` with each column of the strip that's at `at`.
pub inline fn each_column(strips: [u8], at: Size, f: fn(Rank)) {
  header = header_at(strips, at)
  if header.wideness() == 0 {
    for from in at + 3..at + header.size by 2 { f(strips.load_le16(from)) }
  } else {
    for from in at + 4..at + header.size by 4 { f(strips.load_le32(from)) }
  }
}
