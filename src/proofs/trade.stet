// The lemmas for leaving out trade orders.
part of trade

// Whether `start..end` has all of one basket's names, and no others.
spec fn is_whole_basket(baskets: [Size], start: Int, end: Int) -> Bool {
  0 <= start < end <= baskets.size
    and every at in 0..baskets.size { (baskets[at] == baskets[start]) == (start <= at < end) }
}

proof fn basket_is_a_slice(ids: [Id], baskets: [Size], start: Int, end: Int, upto: Int) {
  require ids.size == baskets.size, is_whole_basket(baskets, start, end), 0 <= upto <= ids.size
  claim basket_of(baskets[start], ids, baskets, upto) == ids[start..min(max(upto, start), end)]

  if upto > 0 { basket_is_a_slice(ids, baskets, start, end, upto - 1) }
}

// A basket's names all stay, or else none does and the basket is counted once.
proof fn basket_is_judged_whole(
  ids: [Id],
  baskets: [Size],
  most: Int,
  start: Int,
  end: Int,
  upto: Int,
) {
  require ids.size == baskets.size, 0 <= start < upto <= end <= ids.size

  spec is_large = different_products(ids[start..end]) > most
  claim if is_whole_basket(baskets, start, end) {
    (every at in start..end { stays(ids, baskets, most, at) != is_large })
      and large_baskets(ids, baskets, most, upto)
        == large_baskets(ids, baskets, most, start) + Int(is_large)
      and (not is_large or staying(ids, baskets, most, upto) == staying(ids, baskets, most, start))
  }

  if is_whole_basket(baskets, start, end) { basket_is_a_slice(ids, baskets, start, end, ids.size) }
  if upto > start + 1 {
    basket_is_judged_whole(ids, baskets, most, start, end, upto - 1)
  }
}

proof fn baskets_stay_whole(
  number: Int,
  ids: [Id],
  baskets: [Size],
  most: Int,
  new_ids: [Id],
  new_baskets: [Size],
  end: Int,
) {
  require ids.size == baskets.size, 0 <= end <= ids.size

  spec positions = staying(ids, baskets, most, end)
  spec is_small = different_products(basket_of(number, ids, baskets, ids.size)) <= most
  claim if are_moved_up(positions, ids, baskets, new_ids, new_baskets, positions.size) {
    basket_of(number, new_ids, new_baskets, positions.size)
      == if is_small { basket_of(number, ids, baskets, end) } else { [] }
  }

  if end > 0 {
    baskets_stay_whole(number, ids, baskets, most, new_ids, new_baskets, end - 1)
  }
}
