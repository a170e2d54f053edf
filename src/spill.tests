import system { FakeDisk }
import ./batch { BandIndex }
import ./helpers

with Fs, Disk, FileInfo, FileControl = FakeDisk.new()

// Spills rows 2 to 4 of a batch twice, and returns the pairs that reach `min_count`.
fn spilled_twice(ids: [List<u32>], min_count: Int, budget: Budget) -> List<(Int, Int, Int)> {
  band = Band { start: 2, end: 5 }
  var pairs = List<(Int, Int, Int)>()
  baskets = [
    Block.new(helpers.saved_bytes(ids), 5, [0, 1, 2, 3, 4], BandIndex.new([
      Band { start: 0, end: 2 },
      band,
    ])),
  ]

  spill = Spill.new(band, ".")
  written = spill.add(baskets, 1, budget) + spill.add(baskets, 1, budget)
  totals = spill.total(written, min_count, budget)
  spill.each_pair(totals, budget, (row, column, total) => pairs.push((row, column, total)))
  pairs
}

test "a pair that's rare in every run still reaches the minimum" {
  budget = Budget { buffer_keys: each(1, 2, 100), fan_in: each(2, 3, 100) }
  ids: List<List<u32>> = [[4, 3, 0], [1, 2, 0], [3, 4]]
  expect spilled_twice(ids, 2, budget) == [(4, 3, 4), (4, 0, 2), (3, 0, 2), (2, 1, 2), (2, 0, 2)]
  expect spilled_twice(ids, 4, budget) == [(4, 3, 4)]
  expect spilled_twice(ids, 5, budget).is_empty()
}

test "a band may have no pairs" { expect spilled_twice([[0, 1]], 1, Budget {}).is_empty() }

test "the corners of the largest catalog have keys" {
  last = u32.max_value() - 1
  (row, column) = each((u32(1), u32(0)), (last, u32(0)), (last, last - 1))
  layout = Layout.new(Band { start: 0, end: Int(last) + 1 })
  key = layout.key(row, column)
  expect key != past_end and layout.key_bits() == 64
  expect layout.row(key) == row and layout.column(key) == column
}
