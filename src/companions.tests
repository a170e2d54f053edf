test "a rare companion beats a common one that's in more of the baskets" {
  sales: List<Size> = [1000, 100, 20, 10, 10]
  var companions = Companions.new(sales, 3)
  companions.add_pair(4, 1, 5)
  companions.add_pair(1, 0, 90)
  companions.add_pair(2, 1, 10)
  companions.add_pair(3, 1, 6)

  expect companions.of(1).map(companion => companion.rank) == [3, 2, 4]
  expect companions.of(0) == [Companion { rank: 1, sales: 100, together: 90 }]
}

test "strengths that a float can't tell apart are still ordered" {
  big = 1 << 55
  closer = Companion { rank: 1, sales: big, together: big - 1 }
  further = Companion { rank: 0, sales: big - 1, together: big - 2 }
  expect is_stronger(closer, further) and not is_stronger(further, closer)
}
