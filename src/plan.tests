import ./names { Names }

fn catalog_of(sales: [Size], basket_count: Size) -> Catalog {
  var names = Names.new()
  for id in 0..sales.size { names.add("{id}") }
  Catalog.new(names, sales, basket_count, 1)
}

test "the boundary is where the rows get quiet, or where the memory ends" {
  catalog = catalog_of(List.filled(10, 500) + List.filled(1000, 1), 1000)
  expect 10 <= best_boundary(catalog, 0.001, Budget {}) < 500
  expect best_boundary(catalog, 0.001, Budget { triangle_cells: 10 }) == 5
  expect best_boundary(catalog, 0.001, Budget { triangle_cells: 9 }) == 4
  expect best_boundary(catalog_of([], 0), 0.0, Budget {}) == 0
}

test "however many pairs there are, the bins fit their budget" {
  catalog = catalog_of(List.filled_by(2000, id => 1 + 10_000 / (id + 1)), 20_000)
  sizes = Budget.within(16 << 20, 4)
  bands = Plan.new(catalog, each(0.0001, 1e9), each(0, 100, 1990), sizes)
  expect bands.spills.size > 1 and bands.bin_sizes(sizes).sum() <= sizes.bins_bytes
}

test "a band ends before its rows' low halves repeat" {
  expect cut(List.filled(70_000, 0.0), 1, 70_000, 1, Int.max_value()).map(band => band.end)
    == [65_537, 70_000]
}
