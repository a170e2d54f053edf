// Prepares saved baskets for counting.
//
// The table of pairs is a triangle, with a row for each rank and a column for each lower rank. It's
// cut into bands of whole rows, which are counted independently. So each basket is sorted by rank,
// and then each of its products is filed under its row's band, with the products before it.
import ./catalog { Rank, discarded }
import ./saved { Width }

// The rows from `start` up to `end`.
pub data Band { start: Size, end: Size }

// Says which band each row is in.
pub type BandIndex { band_of_row: List<u32>, band_count: Size }

// The bands have to follow each other from row 0.
pub fn BandIndex.new(bands: [Band]) -> BandIndex {
  var band_of_row = List<u32>()
  for number, band in bands { band_of_row.grow_to(band.end, u32(number)) }
  BandIndex { band_of_row, band_count: bands.size }
}

// The baskets of one saved block.
pub type Block {
  items: List<Rank>,        // each basket in turn, in rising order
  visits: List<Visit>,      // grouped by band
  band_starts: List<Size>,  // positions in `visits`, with one more for the end
}

// One basket's pairs in one row. The row is `items[at]`, and the columns are `items[first..at]`.
type Visit { first: u32, at: u32 }

// `bytes` is a saved block and its slack, and `ranks` has the Rank of each Id.
pub fn Block.new(bytes: [u8], width: Width, ranks: [Rank], index: BandIndex) -> Block {
  count = (bytes.size - saved.slack_bytes) / width
  var items = List.filled(count, Rank(0)), size: Size = 0
  var basket_ends = List<u32>(), basket_start: Size = 0
  for i in 0..=count {
    (id, is_first) = saved.load(bytes, i * width, width)
    if is_first or i == count {
      items[basket_start..size].sort()
      basket_ends.push(u32(size))
      basket_start = size
    }

    if i < count {
      items[size] = ranks[id]
      size += Int(ranks[id] != discarded)
    }
  }

  items.truncate(size)
  file_by_band(items, basket_ends, index)
}

// This is a counting sort of the visits.
fn file_by_band(take items: List<Rank>, basket_ends: [u32], index: BandIndex) -> Block {
  var band_starts = List<Size>.filled(index.band_count + 1, 0)
  each_visit(basket_ends, visit => { band_starts[index.band_of_row[items[visit.at]] + 1] += 1 })
  for band in 0..index.band_count { band_starts[band + 1] += band_starts[band] }

  var visits = List.filled(band_starts[index.band_count], Visit { first: 0, at: 0 })
  var next = copy band_starts
  each_visit(basket_ends, visit => {
    edit place = next[index.band_of_row[items[visit.at]]]
    visits[place] = visit
    place += 1
  })

  Block { items, visits, band_starts }
}

inline fn each_visit(basket_ends: [u32], f: fn(Visit)) {
  var first = u32(0)
  for end in basket_ends {
    for at in first + 1..end { f(Visit { first, at: u32(at) }) }
    first = end
  }
}

// How many visits ahead a basket is fetched. One band's visits are far apart in `items`.
const prefetch_distance = 8

// Calls `f` with a row and its columns, for each product of each basket that's in this band.
pub inline fn each_row<E>(batch: [Block], band: Int, f: fn(Rank, [Rank]) fails E) {
  for block in batch {
    visits = block.visits[block.band_starts[band]..block.band_starts[band + 1]]
    for i, visit in visits {
      if visits.get(i + prefetch_distance) is some(later) { block.items.prefetch(later.at) }
      f(block.items[visit.at], block.items[visit.first..visit.at])
    }
  }
}
