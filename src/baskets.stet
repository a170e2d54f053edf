// Turns a saved block into baskets of ranks in rising order, so that each product pairs with the
// ones before it.
//
// Baskets are short and their sizes can't be predicted, so no loop here depends on a small one's.
import sorted/numbers
import ./catalog { Rank, discarded }
import ./saved { Width }

// A basket of up to this many products is sorted in one vector.
pub const lanes = 16

// The lists are used again for each block, and have at least `lanes` items to spare.
pub type Baskets {
  pub readonly size: Size = 0,             // the number of products in all of the baskets
  pub readonly ranks: List<Rank> = [],     // each basket in turn
  pub readonly earlier: List<u32> = [],    // how many come before each product in its basket
  pub readonly low_halves: List<u8> = [],  // the low 16 bits of each rank, little-endian
  unsorted: List<Rank> = [],
  places: List<u32> = [],  // where each of `unsorted` belongs in its basket
  starts: List<Size> = [],
}

pub fn Baskets.new() -> Baskets { Baskets {} }

// `bytes` has `count` saved products and their slack, and `rank_of` has the Rank of each Id.
pub fn Baskets.load(edit self, bytes: [u8], count: Size, width: Width, rank_of: [Rank]) {
  room = count + lanes
  @ranks.grow_to(room, 0)
  @earlier.grow_to(room, 0)
  @low_halves.grow_to(2 * room, 0)
  @unsorted.grow_to(room, 0)
  @places.grow_to(room, 0)
  @starts.grow_to(room, 0)

  basket_count = unpack(bytes, count, width, rank_of, edit @unsorted, edit @starts)
  @size = @starts[basket_count]
  find_places(edit @unsorted, @starts[..basket_count + 1], edit @places, edit @earlier)
  move(
    @unsorted[..@size],
    @places[..@size],
    @earlier[..@size],
    edit @ranks[..@size],
    edit @low_halves,
  )
}

// How many products ahead a rank is fetched.
const prefetch_distance = 64

// Leaves out discarded products. Returns the number of baskets, and ends `starts` with one more.
simd fn unpack(
  bytes: [u8],
  count: Size,
  width: Width,
  rank_of: [Rank],
  edit ranks: [Rank],
  edit starts: [Size],
) -> Size {
  require count < ranks.size, count < starts.size

  var size: Size = 0, basket_count: Size = 0
  for i in 0..count {
    if i + prefetch_distance < count {
      rank_of.prefetch(saved.load(bytes, (i + prefetch_distance) * width, width).0)
    }

    (id, is_first) = saved.load(bytes, i * width, width)
    rank = rank_of[id]
    starts[basket_count] = size
    basket_count += Int(is_first)

    // Without a branch here, every store would have to wait for the rank before it.
    if rank == discarded { continue }
    ranks[size] = rank
    size += 1
  }

  starts[basket_count] = size
  basket_count
}

// No basket repeats a rank, so a product's place is the number of lower ranks in its basket. What's
// written beyond a basket's end is overwritten by the next.
simd fn find_places(edit ranks: [Rank], starts: [Size], edit places: [u32], edit earlier: [u32]) {
  require places.size == ranks.size, earlier.size == ranks.size

  for basket in 1..starts.size {
    start = starts[basket - 1]
    size = u32(starts[basket] - start)
    if size > lanes {
      numbers.sort_u32s(edit ranks[start..start + size])
      for i in 0..size { places[start + i] = u32(i) }
      earlier[start..start + size].copy_from(places[start..start + size])
      continue
    }

    row = ranks[start..start + lanes]
    var own = [Rank(0); lanes], lower = [u32(0); lanes]
    for k in 0..lanes {
      own[k] = if u32(k) < size { row[k] } else { discarded }
    }

    for other in 0..lanes {
      for k in 0..lanes {
        lower[k] = if own[other] < own[k] { lower[k] +% 1 } else { lower[k] }
      }
    }

    for k in 0..lanes { places[start + k] = lower[k] }
    for k in 0..lanes { earlier[start + k] = u32(k) }
  }
}

simd fn move(
  unsorted: [Rank],
  places: [u32],
  earlier: [u32],
  edit ranks: [Rank],
  edit low_halves: [u8],
) {
  require places.size == unsorted.size, earlier.size == unsorted.size
  require 2 * ranks.size <= low_halves.size

  for i, rank in unsorted { ranks[i - earlier[i] + places[i]] = rank }
  for i, rank in ranks { low_halves.store_le16(2 * i, u16.wrap(rank)) }
}
