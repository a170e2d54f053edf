import system { FakeDisk }
import ./helpers

with Fs, Disk, FileInfo, FileControl = FakeDisk.new()

// Spills rows 2 to 4 of some baskets twice, and returns the pairs that reach `min_count`.
fn spilled_twice(ids: [List<u32>], min_count: Int, budget: Budget) -> List<(Int, Int, Int)> {
  band = Band { start: 2, end: 5 }
  band_of = strips.band_of_each_row([Band { start: 0, end: 2 }, band])
  var filer = shelves.Filer.new(".", 2, 100)
  var counter = Counter.new()
  var pairs = List<(Int, Int, Int)>()
  for (number, bytes) in helpers.packets_of(ids, band_of, 1).repeat(2) { filer.add(number, bytes) }

  filled = Shelves.of([filer])
  counter.count(
    Spill { band, shelves: filled, shelf: 1, store: [] },
    min_count,
    budget,
    ".",
    (row, totals) => {
      for total in totals { pairs.push((row, total.rank, total.together)) }
    },
  )

  pairs.sorted().reversed()
}

test "a pair that's rare in every run still reaches the minimum" {
  budget = Budget { buffer_bytes: each(1, 8, 100), fan_in: each(2, 3, 100) }
  ids: List<List<u32>> = [[4, 3, 0], [1, 2, 0], [3, 4]]
  expect spilled_twice(ids, 2, budget) == [(4, 3, 4), (4, 0, 2), (3, 0, 2), (2, 1, 2), (2, 0, 2)]
  expect spilled_twice(ids, 4, budget) == [(4, 3, 4)]
  expect spilled_twice(ids, 5, budget).is_empty()
}

test "a band may have no pairs" { expect spilled_twice([[0, 1]], 1, Budget {}).is_empty() }

test "the corners of the largest catalog have keys" {
  last = u32.max_value() - 1
  (row, column) = each((u32(1), u32(0)), (last, u32(0)), (last, last - 1))
  key = key_of(row, column)
  expect key != past_end and row_of(key) == row and column_of(key) == column
}
