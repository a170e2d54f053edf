test "rare products are discarded, and the rest are ranked by sales and then by name" {
  var names = Names.new()
  for name in ["rose", "musk", "oud", "iris"] { names.add(name) }
  catalog = Catalog.new(names, [3, 2, 7, 3], 9, 3)

  expect catalog.ranks == [2, discarded, 0, 1]
  expect catalog.sales == [7, 3, 3]
  expect List.filled_by(catalog.size(), rank => names.name(catalog.ids[rank]).utf8_lossy())
    == ["oud", "iris", "rose"]
}
