// Cuts the table of pairs into bands of rows.
import ./batch { Band }
import ./budget { Budget }
import ./catalog { Catalog }
import ./tile { cells_before }

// The work is cut into about this many shares, so that the cores finish together.
const share_count = 32

// Returns bands that cover every row in order.
pub fn tiles(catalog: Catalog, budget: Budget) -> List<Band> {
  cut(expected_pairs(catalog), 0, catalog.size(), budget.tile_cells)
}

// Estimates how many pairs each row will count, supposing that products are bought independently.
fn expected_pairs(catalog: Catalog) -> List<F64> {
  var sales_before = 0.0
  catalog.sales.map(sales => {
    pairs = F64(sales) * sales_before / F64(catalog.basket_count)
    sales_before += F64(sales)
    pairs
  })
}

// Cuts the rows from `start` up to `end` into bands. Each ends once it has its share of the work,
// or at least `most_cells` cells.
fn cut(work: [F64], start: Size, end: Size, most_cells: Int) -> List<Band> {
  share = work[start..end].sum() / F64(share_count)
  var bands = List<Band>(), first = start, band_work = 0.0
  for row in start..end {
    band_work += work[row]
    is_full = band_work > share or cells_before(row + 1) - cells_before(first) >= most_cells
    if is_full or row + 1 == end {
      bands.push(Band { start: first, end: row + 1 })
      first = row + 1
      band_work = 0.0
    }
  }

  bands
}
