// Why placing each product by the number of lower ranks sorts its basket.
part of baskets

spec fn are_rising(starts: [Size]) -> Bool {
  every j in 0..starts.size {
    every i in 0..j { starts[i] <= starts[j] }
  }
}

spec fn lower_than(ranks: [Rank], rank: Rank) -> Int { ranks.count(other => other < rank) }

// Whether `ranks` has one basket's products, and each has a place that it has in the sorted basket.
spec fn has_places(basket: [Rank], ranks: [Rank], places: [u32], earlier: [u32]) -> Bool {
  basket.size <= 1 << 48
    and is_permutation(ranks, basket)
    and ranks.size == basket.size
    and places.size == basket.size
    and earlier.size == basket.size
    and every k in 0..basket.size {
      earlier[k] == k and places[k] < basket.size and basket.sorted()[places[k]] == ranks[k]
    }
}

spec fn is_placed(
  all: [Rank],
  ranks: [Rank],
  places: [u32],
  earlier: [u32],
  start: Int,
  end: Int,
) -> Bool {
  0 <= start <= end <= min(min(all.size, ranks.size), min(places.size, earlier.size))
    and has_places(all[start..end], ranks[start..end], places[start..end], earlier[start..end])
}

spec fn destination(places: [u32], earlier: [u32], i: Int) -> Int {
  i - (earlier.get(i) else 0) + (places.get(i) else 0)
}

// Whether each of the first `count` products is in its place, or another that has the same place
// is.
spec fn are_moved(
  unsorted: [Rank],
  places: [u32],
  earlier: [u32],
  ranks: [Rank],
  count: Int,
) -> Bool {
  every i in 0..count {
    any j in 0..count {
      destination(places, earlier, j) == destination(places, earlier, i)
        and ranks.get(destination(places, earlier, i)) == unsorted.get(j)
    }
  }
}

proof fn place_is_lower_count(basket: [Rank], k: Int) {
  require 0 <= k < basket.size
  claim lower_than(basket, basket[k]) < basket.size
    and basket.sorted()[lower_than(basket, basket[k])] == basket[k]

  sorted = basket.sorted()
  rank = basket[k]
  prove sorted.has(rank)
  prove lower_than(sorted, rank) == lower_than(basket, rank)
  if sorted.find(rank) is some(at) {
    prove sorted == sorted[..at] + sorted[at..]
    prove lower_than(sorted[..at], rank) == at and lower_than(sorted[at..], rank) == 0
  }
}

// A product is in one basket, so its place is too.
proof fn stays_in_its_basket(
  all: [Rank],
  unsorted: [Rank],
  places: [u32],
  earlier: [u32],
  starts: [Size],
  b: Int,
  j: Int,
) {
  require are_rising(starts), 1 <= b < starts.size, starts[0] <= j < starts[starts.size - 1]
  require every c in 1..starts.size {
    is_placed(all, unsorted, places, earlier, starts[c - 1], starts[c])
  }

  claim (starts[b - 1] <= j < starts[b])
    == (starts[b - 1] <= destination(places, earlier, j) < starts[b])

  if starts.find_where(start => start > j) is some(c) {
    prove c > 0 and starts[c - 1] <= j < starts[c]
    prove is_placed(all, unsorted, places, earlier, starts[c - 1], starts[c])
    k = j - starts[c - 1]
    prove earlier[starts[c - 1]..starts[c]][k] == k
      and places[starts[c - 1]..starts[c]][k] < starts[c] - starts[c - 1]
    prove starts[c - 1] <= destination(places, earlier, j) < starts[c]
  }
}

proof fn basket_is_sorted(
  all: [Rank],
  unsorted: [Rank],
  places: [u32],
  earlier: [u32],
  ranks: [Rank],
  starts: [Size],
  b: Int,
) {
  require are_rising(starts),
    1 <= b < starts.size,
    starts[0] == 0,
    starts[starts.size - 1] <= ranks.size
  require every c in 1..starts.size {
    is_placed(all, unsorted, places, earlier, starts[c - 1], starts[c])
  }

  require are_moved(unsorted, places, earlier, ranks, starts[starts.size - 1])
  require all[starts[b - 1]..starts[b]].all_distinct(rank => rank)
  claim ranks[starts[b - 1]..starts[b]] == all[starts[b - 1]..starts[b]].sorted()

  start = starts[b - 1]
  end = starts[b]
  sorted = all[start..end].sorted()
  prove is_placed(all, unsorted, places, earlier, start, end)

  // No two products have the same place.
  permutation_distinct(sorted, all[start..end], rank => rank)
  prove every j in start..end {
    start <= destination(places, earlier, j) < end
      and sorted[destination(places, earlier, j) - start] == unsorted[j]
  } by {
    prove earlier[start..end][j - start] == j - start
      and places[start..end][j - start] < end - start
    prove sorted[places[start..end][j - start]] == unsorted[start..end][j - start]
  }

  prove every j in 0..starts[starts.size - 1] {
    start <= j < end or not (start <= destination(places, earlier, j) < end)
  } by {
    stays_in_its_basket(all, unsorted, places, earlier, starts, b, j)
  }

  // So each product is in its place, and every place has one.
  prove every i in start..end { ranks[destination(places, earlier, i)] == unsorted[i] }
  prove every k in 0..sorted.size { ranks[start + k] == sorted[k] } by {
    prove unsorted[start..end].has(sorted[k])
    if unsorted[start..end].find(sorted[k]) is some(at) {
      prove sorted[destination(places, earlier, start + at) - start] == sorted[k]
      prove destination(places, earlier, start + at) == start + k
    }
  }
}
