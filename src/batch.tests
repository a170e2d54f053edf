import ./helpers

fn rows_of(block: Block, band: Int) -> List<(Rank, List<Rank>)> {
  var rows = List<(Rank, List<Rank>)>()
  each_row([block], band, (row, columns) => rows.push((row, copy columns)))
  rows
}

test "each pair is filed once, under the band of its less popular product" {
  bytes = helpers.saved_bytes([[0, 1, 2, 3], [1, 4], [4, 2]])
  index = BandIndex.new([Band { start: 0, end: 2 }, Band { start: 2, end: 4 }])
  block = Block.new(bytes, 5, [3, discarded, 0, 2, 1], index)

  expect rows_of(block, 0) == [(1, [0])]
  expect rows_of(block, 1) == [(2, [0]), (3, [0, 2])]
}
