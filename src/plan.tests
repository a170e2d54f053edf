import ./names { Names }

fn catalog_of(sales: [Size], basket_count: Size) -> Catalog {
  var names = Names.new()
  for id in 0..sales.size { names.add("{id}") }
  Catalog.new(names, sales, basket_count, 1)
}

test "the boundary is where the rows get quiet, or where the memory ends" {
  catalog = catalog_of(List.filled(10, 500) + List.filled(1000, 1), 1000)
  expect 10 <= best_boundary(catalog, Budget {}) < 500
  expect best_boundary(catalog, Budget { triangle_cells: 10 }) == 5
  expect best_boundary(catalog, Budget { triangle_cells: 9 }) == 4
  expect best_boundary(catalog_of([], 0), Budget {}) == 0
}

test "there are few enough spills to keep a file open for each" {
  catalog = catalog_of(List.filled_by(2000, id => 1 + 10_000 / (id + 1)), 20_000)
  expect 1 < Plan.new(catalog, each(0, 100, 1990), Budget {}).spills.size <= share_count + 1
}
