import ./helpers

fn pairs_of(tile: Tile, min_count: Int) -> List<(Int, Int, Int)> {
  var pairs = List<(Int, Int, Int)>()
  tile.each_row(
    min_count,
    (row, totals) => for total in totals { pairs.push((row, total.rank, total.together)) },
  )
  pairs.reversed()
}

fn narrow_strip(row: u16, columns: [u16]) -> List<u8> {
  var bytes: List<u8> = [u8(3 + 2 * columns.size)]
  bytes.put_le16(row)
  bytes.put_le16s(columns, column => column)
  bytes
}

test "each pair has its own counter" {
  var tile = Tile.new(Band { start: 2, end: 5 })
  tile.add(narrow_strip(4, [0, 3]))
  tile.add(narrow_strip(2, [0, 1]))
  tile.add(narrow_strip(3, [2]))
  tile.add(narrow_strip(4, [3]))
  expect pairs_of(tile, 1) == [(4, 3, 2), (4, 0, 1), (3, 2, 1), (2, 1, 1), (2, 0, 1)]
  expect pairs_of(tile, 2) == [(4, 3, 2)]
}

test "totals are exact beyond 16 bits" {
  times = each(65_535, 65_536, 65_537, 131_072)
  var tile = Tile.new(Band { start: 2, end: 4 })
  tile.add((narrow_strip(3, [1]) + narrow_strip(2, [1])).repeat(times))
  tile.add(narrow_strip(3, [0, 2]))
  expect pairs_of(tile, 1) == [(3, 2, 1), (3, 1, times), (3, 0, 1), (2, 1, times)]
  expect pairs_of(tile, times).size == 2 and pairs_of(tile, times + 1).is_empty()
}

test "columns beyond 16 bits have their own counters" {
  band = Band { start: 65_537, end: 65_538 }
  var tile = Tile.new(band)
  band_of = strips.band_of_each_row([Band { start: 0, end: band.start }, band])
  for (number, bytes) in helpers.packets_of(
    [[0, 65_535, 65_536, 65_537], [65_537, 65_536]],
    band_of,
    100,
  ) {
    if number == 1 { tile.add(bytes) }
  }

  expect pairs_of(tile, 1) == [(65_537, 65_536, 2), (65_537, 65_535, 1), (65_537, 0, 1)]
}
