import random

fn strongest(all: [Companion], top: Int) -> List<Companion> {
  var handles = List<u64>()
  put_strongest_first(all, top, edit handles)
  handles.first_items(top).map(i => all[Int(i)])
}

test "a rare companion beats a common one that's in more of the baskets" {
  all = [
    Companion { rank: 4, sales: 10, together: 5 },
    Companion { rank: 0, sales: 1000, together: 90 },
    Companion { rank: 2, sales: 20, together: 10 },
    Companion { rank: 3, sales: 10, together: 6 },
  ]

  expect strongest(all, 3).map(companion => companion.rank) == [3, 2, 4]
}

test "a bar and the sort keep the companions that a plain sort would" (seed: u32) {
  var rng = random.new(seed), bar = Bar.new()
  top = 1 + rng.below(8)
  base = (1 << rng.below(56)) - 1
  var all = List.filled_by(rng.below(100), rank => {
    together = base + 1 + rng.below(4)
    Companion { rank: Rank(rank), sales: together + rng.below(4), together }
  })

  rng.shuffle(edit all)
  admitted = all.filter(companion => bar.admits(companion, top))
  all.sort_with(is_stronger)
  expect strongest(admitted, top) == all.first_items(top)
}

test "strengths that a float can't tell apart are still ordered" {
  big = 1 << 55
  closer = Companion { rank: 1, sales: big, together: big - 1 }
  further = Companion { rank: 0, sales: big - 1, together: big - 2 }
  expect is_stronger(closer, further) and not is_stronger(further, closer)
  expect strongest([further, closer], 1) == [closer]
}
