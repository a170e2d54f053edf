fn pairs_of(tile: Tile, min_count: Int) -> List<(Int, Int, Int)> {
  var pairs = List<(Int, Int, Int)>()
  tile.each_pair(min_count, (row, column, total) => pairs.push((row, column, total)))
  pairs
}

test "each pair has its own counter" {
  var tile = Tile.new(Band { start: 2, end: 5 })
  tile.add(4, [0, 3])
  tile.add(2, [0, 1])
  tile.add(3, [2])
  tile.add(4, [3])
  expect pairs_of(tile, 1) == [(4, 3, 2), (4, 0, 1), (3, 2, 1), (2, 1, 1), (2, 0, 1)]
  expect pairs_of(tile, 2) == [(4, 3, 2)]
}

test "totals are exact beyond 16 bits" {
  times = each(65_535, 65_536, 65_537, 131_072)
  var tile = Tile.new(Band { start: 2, end: 4 })
  for _ in 0..times {
    tile.add(3, [1])
    tile.add(2, [1])
  }

  tile.add(3, [0, 2])
  expect pairs_of(tile, 1) == [(3, 2, 1), (3, 1, times), (3, 0, 1), (2, 1, times)]
  expect pairs_of(tile, times).size == 2 and pairs_of(tile, times + 1).is_empty()
}
