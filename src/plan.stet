// Cuts the table of pairs into bands of rows, and chooses which are dense and which are spilled.
// The estimates here affect only speed.
import ./batch { Band }
import ./budget { Budget }
import ./catalog { Catalog }
import ./tile { cells_before }

// The work is cut into about this many shares, so that the cores finish together.
const share_count = 32

// Spilling one pair costs about as much as clearing and scanning this many counters.
const cells_per_spilled_pair = 32.0

pub data Plan { tiles: List<Band>, spills: List<Band> }

// The rows before `boundary` are dense.
pub fn Plan.new(catalog: Catalog, boundary: Size, budget: Budget) -> Plan {
  require boundary <= catalog.size()

  // Wherever the boundary is, no row is counted twice or left out.
  claim covers(result.tiles, 0, boundary) and covers(result.spills, boundary, catalog.size())

  work = expected_pairs(catalog)
  Plan {
    tiles: cut(work, 0, boundary, budget.tile_cells),
    spills: cut(work, boundary, catalog.size(), Int.max_value()),
  }
}

// Whether the bands follow each other from `start` to `end`, with no gap or overlap.
spec fn covers(bands: [Band], start: Int, end: Int) -> Bool {
  if bands.size == 0 { return start == end }
  bands[0].start == start
    and bands[bands.size - 1].end == end
    and (every band in bands { band.start < band.end })
    and (every i in 1..bands.size { bands[i - 1].end == bands[i].start })
}

// Makes rows dense for as long as they fit, and are busy enough to be worth their counters.
pub fn best_boundary(catalog: Catalog, budget: Budget) -> Size {
  claim result <= catalog.size() and cells_before(result) <= budget.triangle_cells

  work = expected_pairs(catalog)
  most = min(catalog.size(), most_dense_rows(budget.triangle_cells))
  for row in 0..most {
    if work[row] * cells_per_spilled_pair < F64(row) { return row }
  }

  most
}

// Returns the number of rows in the largest triangle that has at most this many cells.
pub fn most_dense_rows(cells: Size) -> Size {
  claim cells_before(result) <= cells < cells_before(result + 1)

  ((8 * cells + 1).isqrt() + 1) / 2
}

// Estimates how many pairs each row will count, supposing that products are bought independently.
fn expected_pairs(catalog: Catalog) -> List<F64> {
  var sales_before = 0.0
  catalog.sales.map(sales => {
    pairs = F64(sales) * sales_before / F64(catalog.basket_count)
    sales_before += F64(sales)
    pairs
  })
}

// Cuts the rows from `start` up to `end` into bands. Each ends once it has its share of the work,
// or at least `most_cells` cells.
fn cut(work: [F64], start: Size, end: Size, most_cells: Int) -> List<Band> {
  require start <= end
  claim covers(result, start, end)

  share = work[start..end].sum() / F64(share_count)
  var bands = List<Band>(), first = start, band_work = 0.0
  for row in start..end {
    invariant covers(bands, start, first) and first <= row and (row < end or first == end)

    band_work += work[row]
    is_full = band_work > share or cells_before(row + 1) - cells_before(first) >= most_cells
    if is_full or row + 1 == end {
      bands.push(Band { start: first, end: row + 1 })
      first = row + 1
      band_work = 0.0
    }
  }

  bands
}
