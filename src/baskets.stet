// Turns a saved block into baskets of ranks in rising order, so that each product pairs with the
// ones before it.
//
// Baskets are short and their sizes can't be predicted, so no loop here depends on a small one's.
part proofs/baskets

import sorted/numbers
import ./catalog { Rank, discarded }
import ./saved { Width }

// A basket of up to this many products is sorted in one vector.
pub const lanes = 16

// The lists are used again for each block, and have at least `lanes` items to spare.
pub type Baskets {
  pub readonly size: Size = 0,             // the number of products in all of the baskets
  pub readonly ranks: List<Rank> = [],     // each basket in turn
  pub readonly earlier: List<u32> = [],    // how many come before each product in its basket
  pub readonly low_halves: List<u8> = [],  // the low 16 bits of each rank, little-endian
  unsorted: List<Rank> = [],
  places: List<u32> = [],  // where each of `unsorted` belongs in its basket
  starts: List<Size> = [],
}

// Whether a product and those before it in its basket are in order, with their low halves.
pub spec fn Baskets.is_sorted_to(self, product: Int) -> Bool {
  0 <= product < min(@ranks.size, @earlier.size)
    and @earlier[product] <= product
    and every j in product - @earlier[product]..product + 1 {
      @low_halves.le16(2 * j) == u16.wrap(@ranks[j])
        and every i in product - @earlier[product]..j { @ranks[i] < @ranks[j] }
    }
}

pub fn Baskets.new() -> Baskets { Baskets {} }

// The ranks of the first `count` saved products, without those that were discarded.
spec fn kept_ranks(bytes: [u8], count: Int, width: Width, rank_of: [Rank]) -> [Rank] {
  if count <= 0 { return [] }
  rank = rank_of.get(saved.number_at(bytes, (count - 1) * width, width) / 2) else discarded
  kept_ranks(bytes, count - 1, width, rank_of) + if rank == discarded { [] } else { [rank] }
}

// Where each basket starts among those.
spec fn basket_starts(bytes: [u8], count: Int, width: Width, rank_of: [Rank]) -> [Int] {
  if count <= 0 { return [] }
  is_first = saved.number_at(bytes, (count - 1) * width, width) % 2 == 1
  basket_starts(bytes, count - 1, width, rank_of)
    + if is_first { [kept_ranks(bytes, count - 1, width, rank_of).size] } else { [] }
}

// `bytes` has `count` saved products and their slack, and `rank_of` has the Rank of each Id.
pub fn Baskets.load(edit self, bytes: [u8], count: Size, width: Width, rank_of: [Rank]) {
  spec kept = kept_ranks(bytes, count, width, rank_of)
  spec bounds = basket_starts(bytes, count, width, rank_of) + [kept.size]
  claim @size == kept.size and @size <= @ranks.size and @size <= @earlier.size
  claim every i in 0..@size { @low_halves.le16(2 * i) == u16.wrap(@ranks[i]) }

  // Each basket has its own products, in order.
  claim every b in 1..bounds.size {
    if bounds[0] == 0 and kept[bounds[b - 1]..bounds[b]].all_distinct(rank => rank) {
      @ranks[bounds[b - 1]..bounds[b]] == kept[bounds[b - 1]..bounds[b]].sorted()
        and every i in bounds[b - 1]..bounds[b] {
          @earlier[i] == i - bounds[b - 1] and @is_sorted_to(i)
        }
    }
  }

  room = count + lanes
  @ranks.grow_to(room, 0)
  @earlier.grow_to(room, 0)
  @low_halves.grow_to(2 * room, 0)
  @unsorted.grow_to(room, 0)
  @places.grow_to(room, 0)
  @starts.grow_to(room, 0)

  basket_count = unpack(bytes, count, width, rank_of, edit @unsorted, edit @starts)
  @size = @starts[basket_count]
  spec unpacked = @unsorted
  find_places(edit @unsorted, @starts[..basket_count + 1], edit @places, edit @earlier)
  move(
    @unsorted[..@size],
    @places[..@size],
    @earlier[..@size],
    edit @ranks[..@size],
    edit @low_halves,
  )

  spec starts = @starts[..basket_count + 1]
  prove every b in 0..bounds.size { bounds[b] == starts[b] }
  prove every b in 1..bounds.size {
    if bounds[0] == 0 and kept[bounds[b - 1]..bounds[b]].all_distinct(rank => rank) {
      @ranks[bounds[b - 1]..bounds[b]] == kept[bounds[b - 1]..bounds[b]].sorted()
    }
  } by {
    prove kept[bounds[b - 1]..bounds[b]] == unpacked[starts[b - 1]..starts[b]]
    basket_is_sorted(unpacked, @unsorted, @places, @earlier, @ranks, starts, b)
  }
}

// How many products ahead a rank is fetched.
const prefetch_distance = 64

// Leaves out discarded products. Returns the number of baskets, and ends `starts` with one more.
simd fn unpack(
  bytes: [u8],
  count: Size,
  width: Width,
  rank_of: [Rank],
  edit ranks: [Rank],
  edit starts: [Size],
) -> Size {
  require count < ranks.size, count < starts.size
  claim result <= count and starts[result] <= count and are_rising(starts[..result + 1])
  claim ranks[..starts[result]] == kept_ranks(bytes, count, width, rank_of)
  claim result == basket_starts(bytes, count, width, rank_of).size
  claim every b in 0..result { starts[b] == basket_starts(bytes, count, width, rank_of)[b] }
  claim every i in 0..starts[result] { ranks[i] != discarded }

  var size: Size = 0, basket_count: Size = 0
  for i in 0..count {
    invariant size <= i and ranks[..size] == kept_ranks(bytes, i, width, rank_of)
    invariant basket_count <= i and basket_count == basket_starts(bytes, i, width, rank_of).size
    invariant every b in 0..basket_count {
      starts[b] == basket_starts(bytes, i, width, rank_of)[b] and starts[b] <= size
    }

    if i + prefetch_distance < count {
      rank_of.prefetch(saved.load(bytes, (i + prefetch_distance) * width, width).0)
    }

    (id, is_first) = saved.load(bytes, i * width, width)
    rank = rank_of[id]
    starts[basket_count] = size
    basket_count += Int(is_first)

    // Without a branch here, every store would have to wait for the rank before it.
    if rank == discarded { continue }
    ranks[size] = rank
    size += 1
  }

  starts[basket_count] = size
  basket_count
}

// No basket repeats a rank, so a product's place is the number of lower ranks in its basket. What's
// written beyond a basket's end is overwritten by the next.
simd fn find_places(edit ranks: [Rank], starts: [Size], edit places: [u32], edit earlier: [u32]) {
  require places.size == ranks.size, earlier.size == ranks.size
  proved require are_rising(starts)
  claim every b in 1..starts.size {
    is_placed(old ranks, ranks, places, earlier, starts[b - 1], starts[b])
  }

  for basket in 1..starts.size {
    invariant every b in 1..min(basket, starts.size) {
      is_placed(old ranks, ranks, places, earlier, starts[b - 1], starts[b])
    }

    invariant every i in 0..ranks.size {
      basket > starts.size or i < starts[basket - 1] or ranks[i] == (old ranks)[i]
    }

    start = starts[basket - 1]
    size = u32(starts[basket] - start)
    spec before = ranks
    if size > lanes {
      place_many(
        edit ranks[start..start + size],
        edit places[start..start + size],
        edit earlier[start..start + size],
      )
    } else {
      place_few(
        ranks[start..start + lanes],
        size,
        edit places[start..start + lanes],
        edit earlier[start..start + lanes],
      )
    }

    prove before[start..start + size] == (old ranks)[start..start + size]
  }
}

inline fn place_many(edit ranks: [Rank], edit places: [u32], edit earlier: [u32]) {
  require places.size == ranks.size, earlier.size == ranks.size
  claim has_places(old ranks, ranks, places, earlier)

  numbers.sort_u32s(edit ranks)
  for i in 0..ranks.size { places[i] = u32(i) }
  earlier.copy_from(places)
  prove ranks == (old ranks).sorted()
}

inline fn place_few(row: [Rank], size: u32, edit places: [u32], edit earlier: [u32]) {
  require row.size == lanes, places.size == lanes, earlier.size == lanes, size <= lanes
  claim has_places(row[..size], row[..size], places[..size], earlier[..size])

  var own = [Rank(0); lanes], lower = [u32(0); lanes]
  for k in 0..lanes {
    own[k] = if u32(k) < size { row[k] } else { discarded }
  }

  for other in 0..lanes {
    invariant every k in 0..size { lower[k] == lower_than(row[..min(other, Int(size))], row[k]) }

    for k in 0..lanes {
      lower[k] = if own[other] < own[k] { lower[k] +% 1 } else { lower[k] }
    }
  }

  for k in 0..lanes { places[k] = lower[k] }
  for k in 0..lanes { earlier[k] = u32(k) }
  prove every k in 0..size {
    places[k] < size and row[..size].sorted()[places[k]] == row[k]
  } by {
    place_is_lower_count(row[..size], k)
  }
}

simd fn move(
  unsorted: [Rank],
  places: [u32],
  earlier: [u32],
  edit ranks: [Rank],
  edit low_halves: [u8],
) {
  require places.size == unsorted.size, earlier.size == unsorted.size
  require 2 * ranks.size <= low_halves.size
  claim are_moved(unsorted, places, earlier, ranks, unsorted.size)
  claim every i, rank in ranks { low_halves.le16(2 * i) == u16.wrap(rank) }

  for i, rank in unsorted { ranks[i - earlier[i] + places[i]] = rank }

  for i, rank in ranks { low_halves.store_le16(2 * i, u16.wrap(rank)) }
}
