// Leaves out trade orders, which are the baskets with too many different products.
//
// `ids` and `baskets` are as in src/tally.stet.
part proofs/trade

import ./names { Id }
import ./tally { are_in_order, starts_basket }

pub type MaxBasket = Int where it >= 2, "must be at least 2"

// A basket's products, with their repeats, among the first `end` names.
spec fn basket_of(number: Int, ids: [Id], baskets: [Size], end: Int) -> [Id] {
  if not 0 < end <= min(ids.size, baskets.size) { return [] }
  earlier = basket_of(number, ids, baskets, end - 1)
  if baskets[end - 1] == number { earlier + [ids[end - 1]] } else { earlier }
}

spec fn different_products(basket: [Id]) -> Int {
  claim 0 <= result <= basket.size

  last = basket.last() else return 0
  earlier = basket[..basket.size - 1]
  different_products(earlier) + Int(not earlier.has(last))
}

// Whether a name's basket has at most `most` different products.
spec fn stays(ids: [Id], baskets: [Size], most: Int, at: Int) -> Bool {
  0 <= at < baskets.size
    and different_products(basket_of(baskets[at], ids, baskets, ids.size)) <= most
}

// The positions of the names that stay, among the first `end`.
spec fn staying(ids: [Id], baskets: [Size], most: Int, end: Int) -> [Int] {
  claim every at in result { 0 <= at < end }
  claim every j in 0..result.size {
    every i in 0..j { result[i] < result[j] }
  }

  if end <= 0 { return [] }
  earlier = staying(ids, baskets, most, end - 1)
  if stays(ids, baskets, most, end - 1) { earlier + [end - 1] } else { earlier }
}

// Whether the first `count` new names are just those that were at `positions`.
spec fn are_moved_up(
  positions: [Int],
  ids: [Id],
  baskets: [Size],
  new_ids: [Id],
  new_baskets: [Size],
  count: Int,
) -> Bool {
  count == positions.size
    and count <= min(new_ids.size, new_baskets.size)
    and every to, from in positions {
      ids.get(from) == new_ids[to] and baskets.get(from) == new_baskets[to]
    }
}

// The number of baskets that don't stay, among those of the first `end` names.
spec fn large_baskets(ids: [Id], baskets: [Size], most: Int, end: Int) -> Int {
  if end <= 0 { return 0 }
  large_baskets(ids, baskets, most, end - 1)
    + Int(starts_basket(baskets, end - 1) and not stays(ids, baskets, most, end - 1))
}

// Removes the names of each basket that has more than `most` different products. `baskets` gets
// shorter, and `ids` move up to match. Returns the number of baskets that it removed.
pub fn leave_out(edit ids: [Id], edit baskets: List<Size>, most: MaxBasket) -> Size {
  require ids.size == baskets.size

  // Just the names that should stay do, each with its own product and its own basket.
  claim if are_in_order(old baskets) {
    are_moved_up(
      staying(old ids, old baskets, most, ids.size),
      old ids,
      old baskets,
      ids,
      baskets,
      baskets.size,
    )
  }

  claim if are_in_order(old baskets) {
    result == large_baskets(old ids, old baskets, most, ids.size)
  }

  claim if are_in_order(old baskets) { are_in_order(baskets) }

  // A shopper's basket never loses or gains a product, and no part of a trade order is left.
  claim every number: Int {
    if are_in_order(old baskets) {
      basket = basket_of(number, old ids, old baskets, ids.size)
      basket_of(number, ids, baskets, baskets.size)
        == if different_products(basket) <= most { basket } else { [] }
    }
  } by {
    baskets_stay_whole(number, old ids, old baskets, most, ids, baskets, ids.size)
  }

  var seen = Set<Id>(), start: Size = 0, kept: Size = 0, left_out: Size = 0
  while start < baskets.size {
    invariant kept <= start <= baskets.size and baskets.size == ids.size
    invariant every i in start..ids.size {
      ids[i] == (old ids)[i] and baskets[i] == (old baskets)[i]
    }

    invariant start == baskets.size or starts_basket(old baskets, start)
    invariant if are_in_order(old baskets) {
      are_moved_up(
        staying(old ids, old baskets, most, start),
        old ids,
        old baskets,
        ids,
        baskets,
        kept,
      )
    }

    invariant if are_in_order(old baskets) {
      left_out == large_baskets(old ids, old baskets, most, start)
    }

    end = basket_end(baskets, start)
    proof basket_is_judged_whole(old ids, old baskets, most, start, end, end)
    if is_too_large(ids[start..end], most, edit seen) {
      left_out += 1
    } else {
      for at in start..end {
        invariant kept <= at and baskets.size == ids.size
        invariant every i in at..ids.size {
          ids[i] == (old ids)[i] and baskets[i] == (old baskets)[i]
        }

        invariant if are_in_order(old baskets) {
          are_moved_up(
            staying(old ids, old baskets, most, at),
            old ids,
            old baskets,
            ids,
            baskets,
            kept,
          )
        }

        ids[kept] = ids[at]
        baskets[kept] = baskets[at]
        kept += 1
      }
    }

    start = end
  }

  baskets.truncate(kept)
  left_out
}

inline fn basket_end(baskets: [Size], start: Size) -> Size {
  require start < baskets.size
  claim start < result <= baskets.size
  claim every at in start..result { baskets[at] == baskets[start] }
  claim result == baskets.size or baskets[result] != baskets[start]

  var end = start + 1
  while end < baskets.size and baskets[end] == baskets[start] { end += 1 }
  end
}

// `seen` is only passed in so that its memory is used again.
inline fn is_too_large(basket: [Id], most: MaxBasket, edit seen: Set<Id>) -> Bool {
  claim result == (different_products(basket) > most)

  if basket.size <= most { return false }
  seen.clear()
  for at, id in basket {
    invariant seen.size == different_products(basket[..at]) and seen.size <= most
    invariant every other: Id { seen.has(other) == basket[..at].has(other) }

    seen.add(id)
    if seen.size > most { return true }
  }

  false
}
