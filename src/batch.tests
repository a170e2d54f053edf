fn rows_of(block: Block, band: Int) -> List<(Rank, List<Rank>)> {
  var rows = List<(Rank, List<Rank>)>()
  each_row([block], band, (row, columns) => rows.push((row, copy columns)))
  rows
}

test "each pair is filed once, under the band of its less popular product" {
  ids: List<u32> = [0, 1, 2, 3, end_of_basket, 1, 4, end_of_basket, 4, 2, end_of_basket]
  var saved = List<u8>()
  saved.put_le32s(ids, id => id)
  index = BandIndex.new([Band { start: 0, end: 2 }, Band { start: 2, end: 4 }])
  block = Block.new(saved, [3, discarded, 0, 2, 1], index)

  expect rows_of(block, 0) == [(1, [0])]
  expect rows_of(block, 1) == [(2, [0]), (3, [0, 2])]
}
