// Cuts the table of pairs into bands of rows, and chooses which are dense and which are spilled.
// The estimates here affect only speed.
import ./budget { Budget }
import ./catalog { Catalog }
import ./strips { Band, covers, most_band_rows }
import ./tile { cells_before }

// The work is cut into at least this many shares, so that the cores seldom wait for each other.
const least_shares = 32

// A counter is quicker than spilling if it's expected to count this many baskets.
const least_pairs_per_cell = 16.0

// With its share of a strip's header.
const bytes_per_spilled_pair = 2.5

pub data Plan { tiles: List<Band>, spills: List<Band> }

// The rows before `boundary` are dense.
pub fn Plan.new(catalog: Catalog, pair_rate: F64, boundary: Size, budget: Budget) -> Plan {
  require boundary <= catalog.size()

  // Wherever the boundary is, no row is counted twice or left out.
  claim covers(result.tiles, 0, boundary) and covers(result.spills, boundary, catalog.size())

  work = expected_pairs(catalog, pair_rate)
  spilled_bytes = work[boundary..].sum() * bytes_per_spilled_pair
  most_shares = max(budget.bins_bytes / budget.packet_bytes * 7 / 8, least_shares)
  shares = (spilled_bytes / F64(budget.band_bytes)).to_int_clamped(least_shares, most_shares)
  Plan {
    tiles: cut(work, 0, boundary, least_shares, budget.tile_cells),
    spills: cut(work, boundary, catalog.size(), shares, Int.max_value()),
  }
}

// Returns the size of one core's bin for each band. A tile has to move into a core's cache for each
// bin that's added to it, so a large one gets a large bin if there's room.
pub fn Plan.bin_sizes(self, budget: Budget) -> List<Size> {
  room = budget.bins_bytes - @spills.size * budget.packet_bytes
  for_tiles: List<Size> = @tiles.map(band => {
    cells = cells_before(band.end) - cells_before(band.start)
    max(min(cells / 4, room / @tiles.size), budget.packet_bytes)
  })

  for_tiles + List<Size>.filled(@spills.size, budget.packet_bytes)
}

// Cuts the products into sections of the report. Each has about the same number of lines, whether
// that depends on how many products it has or on how well they sell.
pub fn sections(sales: [Size], count: Int) -> List<Band> {
  claim covers(result, 0, sales.size)

  average = sales.sum(each_count => F64(each_count)) / F64(sales.size)
  cut(sales.map(each_count => F64(each_count) + average), 0, sales.size, count, Int.max_value())
}

// Makes rows dense for as long as they fit, and are busy enough to be worth their counters.
pub fn best_boundary(catalog: Catalog, pair_rate: F64, budget: Budget) -> Size {
  claim result <= catalog.size() and cells_before(result) <= budget.triangle_cells

  work = expected_pairs(catalog, pair_rate)
  most = min(catalog.size(), most_dense_rows(budget.triangle_cells))
  for row in 0..most {
    if work[row] < least_pairs_per_cell * F64(row) { return row }
  }

  most
}

// Returns the number of rows in the largest triangle that has at most this many cells.
pub fn most_dense_rows(cells: Size) -> Size {
  claim cells_before(result) <= cells < cells_before(result + 1)

  ((8 * cells + 1).isqrt() + 1) / 2
}

// Estimates how many pairs each row will count, supposing that products are bought independently.
fn expected_pairs(catalog: Catalog, pair_rate: F64) -> List<F64> {
  var sales_before = 0.0
  catalog.sales.map(sales => {
    pairs = F64(sales) * sales_before * pair_rate
    sales_before += F64(sales)
    pairs
  })
}

// Cuts the rows from `start` up to `end` into bands. Each ends once it has its share of the work,
// at least `most_cells` cells, or as many rows as a band can have.
fn cut(work: [F64], start: Size, end: Size, share_count: Int, most_cells: Int) -> List<Band> {
  require start <= end
  claim covers(result, start, end)

  share = work[start..end].sum() / F64(share_count)
  var bands = List<Band>(), first = start, band_work = 0.0
  for row in start..end {
    invariant covers(bands, start, first) and first <= row and (row < end or first == end)
    invariant row - first < most_band_rows

    band_work += work[row]
    is_full = band_work > share or cells_before(row + 1) - cells_before(first) >= most_cells
    if is_full or row + 1 - first == most_band_rows or row + 1 == end {
      bands.push(Band { start: first, end: row + 1 })
      first = row + 1
      band_work = 0.0
    }
  }

  bands
}
