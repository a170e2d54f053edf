// Joins the stages that come after the first pass: ranking the products, planning the bands,
// counting the pairs, picking the companions and writing the report.
import ./budget { Budget }
import ./catalog { Catalog }
import ./labels
import ./pairs { Pairs }
import ./picks { Picks, Wanted }
import ./plan { Plan }
import ./report
import ./survey { Survey }
import ./tile

// All that's decided before any pair is counted.
pub type Job {
  pub readonly found: Survey,
  pub readonly catalog: Catalog,
  pub readonly boundary: Size,
  pub readonly bands: Plan,
  min_count: Int,
  budget: Budget,
}

pub data TriangleTooLarge { most_rows: Size }

// The boundary is at `dense` if that's given, and its triangle has to fit in `first_budget`.
// `budget_beside` gives the budget for the rest of the job, beside a triangle of that many cells.
pub fn Job.new(
  take found: Survey,
  min_count: Int,
  dense: Size?,
  first_budget: Budget,
  budget_beside: fn(Size) -> Budget,
) -> Job {
  catalog = Catalog.new(found.names, found.sales, found.basket_count, min_count)
  boundary = choose_boundary(dense, catalog, found.pair_rate, first_budget)
  budget = budget_beside(Size(tile.cells_before(boundary)))
  bands = Plan.new(catalog, found.pair_rate, boundary, budget)
  Job { found, catalog, boundary, bands, min_count, budget }
}

fn choose_boundary(dense: Size?, catalog: Catalog, pair_rate: F64, budget: Budget) -> Size {
  wanted = dense else return plan.best_boundary(catalog, pair_rate, budget)
  boundary = min(wanted, catalog.size())
  most_rows = plan.most_dense_rows(budget.triangle_cells)
  if boundary > most_rows { fail TriangleTooLarge { most_rows } }
  boundary
}

// Counts the pairs, and gives `add` the report with each product's `top` companions. Returns
// whether it lists any. Temporary files go in `folder`.
pub fn Job.write_report<E: Copy>(
  take self,
  top: Int,
  folder: Path,
  add: concurrent fn([u8]) fails E,
) -> Bool {
  Job { found, catalog, bands, min_count, budget, .. } = take self
  kept_names = labels.save(take found.names, catalog.ids, folder, budget)
  counted = Pairs.of(take found.baskets, catalog.ranks, bands, budget, folder)
  wanted = Wanted { sales: catalog.sales, min_count, top }
  chosen = Picks.of(counted, wanted, budget, folder)
  report.write(catalog, kept_names.load(), chosen, wanted, budget, folder, add)
}
