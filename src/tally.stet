// Counts the baskets that each product is in, and drops the repeats from each basket.
//
// Baskets come as two lists, with an entry in each for every name: `ids` has its product, and
// `baskets` has the number of the basket that it's in.
part proofs/tally

import ./names { Id }
import ./saved { Width }

// A product takes two bytes, so that a large catalog's stay in one core's cache.
pub type Tally {
  sales: Sales = Sales {},
  is_new: List<Bool> = [],  // whether each name of a group is new to its basket
  pub readonly basket_count: Size = 0,
  // an estimate, since it supposes that repeats are spread evenly
  pub readonly pair_count: F64 = 0.0,
}
  claim @sales.is_between_groups()

type Sales {
  products: List<ProductTally> = [],
  carries: Map<Id, Int> = Map(),  // how often a product's `sales` has wrapped
}

// Baskets are tallied in groups, and numbered from 1 in each. `last_basket` is 0 between groups.
type ProductTally { sales: u8 = 0, last_basket: u8 = 0 }

spec fn Sales.is_between_groups(self) -> Bool {
  every product in @products { product.last_basket == 0 }
}

spec fn Sales.of(self, id: Id) -> Int {
  Int(@products.get(id)?.sales else 0) + 256 * (@carries.get(id) else 0)
}

// Whether a name is its basket's first of that product.
spec fn is_first_mention(ids: [Id], baskets: [Size], at: Int) -> Bool {
  0 <= at < min(ids.size, baskets.size)
    and every earlier in 0..at { ids[earlier] != ids[at] or baskets[earlier] != baskets[at] }
}

// The number of baskets that have a product, among the first `end` names.
spec fn baskets_with(id: Id, ids: [Id], baskets: [Size], end: Int) -> Int {
  claim 0 <= result <= max(end, 0)

  if end <= 0 { return 0 }
  baskets_with(id, ids, baskets, end - 1)
    + Int(is_first_mention(ids, baskets, end - 1) and ids[end - 1] == id)
}

pub spec fn are_in_order(baskets: [Size]) -> Bool {
  every j in 0..baskets.size {
    every i in 0..j { baskets[i] <= baskets[j] }
  }
}

// No input is long enough to reach this, beyond which a Map stops counting.
const most_sales = 1 << 62

pub fn Tally.new() -> Tally {
  claim every id: Id { result.sales.of(id) == 0 }

  Tally {}
}

pub fn Tally.make_room(edit self, id_count: Size) {
  claim every id: Id { @sales.of(id) == old @sales.of(id) }

  @sales.products.grow_to(id_count, ProductTally {})
}

pub fn Tally.add_sales_to(self, edit sales: [Size]) {
  claim every id: Id {
    id >= sales.size or sales[id] == (old sales)[id] + @sales.of(id)
  }

  for id, product in @sales.products { sales[id] += product.sales }

  spec without_carries = sales
  for id, count in @sales.carries {
    invariant every other: Id {
      other >= sales.size
        or sales[other]
          == without_carries[other]
            + if _rest.has(other) { 0 } else { 256 * (@sales.carries.get(other) else 0) }
    }

    sales[id] += count * 256
  }
}

// Counts each product once for each basket that it's in, and writes it to `numbers` once. Returns
// the size of those.
pub fn Tally.add(edit self, ids: [Id], baskets: [Size], width: Width, edit numbers: [u8]) -> Size {
  require ids.size == baskets.size
  claim every id: Id {
    if are_in_order(baskets) and old @sales.of(id) + ids.size < most_sales {
      @sales.of(id) == old @sales.of(id) + baskets_with(id, ids, baskets, ids.size)
    }
  }

  var first: Size = 0, size: Size = 0
  while first < ids.size {
    invariant if are_in_order(baskets) {
      first == 0 or first == ids.size or baskets[first - 1] < baskets[first]
    }

    count = baskets[first..].partition_point(basket => basket - baskets[first] < u8.max_value())
    size += @add_group(
      ids[first..first + count],
      baskets[first..first + count],
      width,
      edit numbers[size..],
    )
    prove every id: Id {
      if are_in_order(baskets) {
        baskets_with(id, ids, baskets, first + count)
          == baskets_with(id, ids, baskets, first)
            + baskets_with(id, ids[first..first + count], baskets[first..first + count], count)
      }
    } by {
      groups_add_up(id, ids, baskets, first, first + count, count)
    }

    first += count
  }

  size
}

simd fn Tally.add_group(
  edit self,
  ids: [Id],
  baskets: [Size],
  width: Width,
  edit numbers: [u8],
) -> Size {
  require ids.size == baskets.size, ids.size > 0
  claim every id: Id {
    if are_in_order(baskets) and old @sales.of(id) + ids.size < most_sales {
      @sales.of(id) == old @sales.of(id) + baskets_with(id, ids, baskets, ids.size)
    }
  }

  // Just the first mentions are written, in order, and each says whether it starts a basket.
  claim if are_in_order(baskets) {
    result == width * first_mentions(ids, baskets, ids.size)
      and are_written(numbers, ids, baskets, width, ids.size)
  }

  claim @basket_count
    == old @basket_count + range_list(0, ids.size).count(at => starts_basket(baskets, at))

  @is_new.grow_to(ids.size, false)
  edit is_new = @is_new[..ids.size]
  @sales.count(ids, baskets, edit is_new)

  // If this were in the loop that counts, each tally would have to wait for the one before it.
  spec counted = @sales
  edit products = @sales.products[..]
  var size = 0, basket_count = 0, basket_start = 0, pair_count = 0, basket = baskets[0] - 1
  for i, id in ids {
    invariant every other, product in products {
      product.sales == counted.products[other].sales
        and (product.last_basket == 0 or any k in i..ids.size { ids[k] == other })
    }

    invariant basket == if i == 0 { baskets[0] - 1 } else { baskets[i - 1] }
    invariant if are_in_order(baskets) {
      size == width * first_mentions(ids, baskets, i)
        and are_written(numbers, ids, baskets, width, i)
    }

    products[id].last_basket = 0
    is_first = baskets[i] != basket
    basket = baskets[i]
    spec before = numbers
    saved.store(edit numbers, size, id, is_first)
    proof writing_leaves_earlier(before, numbers, ids, baskets, width, i)
    size += width * Int(is_new[i])
    basket_count += Int(is_first)
    basket_start = if is_first { i } else { basket_start }
    pair_count += i - basket_start
  }

  @basket_count += basket_count
  @pair_count += F64(pair_count) * (F64(size / width) / F64(ids.size)).powi(2)
  size
}

pub spec fn starts_basket(baskets: [Size], at: Int) -> Bool {
  0 <= at < baskets.size and (at == 0 or baskets[at] != baskets[at - 1])
}

spec fn first_mentions(ids: [Id], baskets: [Size], end: Int) -> Int {
  claim result >= 0

  if end <= 0 {
    0
  } else {
    first_mentions(ids, baskets, end - 1) + Int(is_first_mention(ids, baskets, end - 1))
  }
}

spec fn are_written(numbers: [u8], ids: [Id], baskets: [Size], width: Width, end: Int) -> Bool {
  if end <= 0 { return true }
  are_written(numbers, ids, baskets, width, end - 1)
    and (not is_first_mention(ids, baskets, end - 1)
      or saved.is_stored(
        numbers,
        width * first_mentions(ids, baskets, end - 1),
        width,
        ids[end - 1],
        starts_basket(baskets, end - 1),
      ))
}

// Counts one group's sales, and says which of its names are new to their baskets.
inline fn Sales.count(edit self, ids: [Id], baskets: [Size], edit is_new: [Bool]) {
  require ids.size == baskets.size, is_new.size == ids.size, ids.size > 0
  proved require @is_between_groups()
  claim every id, product in @products {
    product.last_basket == 0 or any k in 0..ids.size { ids[k] == id }
  }

  claim if are_in_order(baskets) {
    every at in 0..ids.size { is_new[at] == is_first_mention(ids, baskets, at) }
  }

  claim every id: Id {
    if are_in_order(baskets) and (old self).of(id) + ids.size < most_sales {
      @of(id) == (old self).of(id) + baskets_with(id, ids, baskets, ids.size)
    }
  }

  edit products = @products[..]
  for id in ids { products.prefetch(id) }

  basket_before = baskets[0] - 1
  for i, id in ids {
    invariant every other, product in products {
      product.last_basket == 0 or any k in 0..i {
        ids[k] == other and baskets[k] - basket_before == product.last_basket
      }
    }

    invariant if are_in_order(baskets) {
      every k in 0..i {
        ids[k] < products.size and products[ids[k]].last_basket >= baskets[k] - basket_before
      }
    }

    invariant every other: Id {
      if are_in_order(baskets) and (old self).of(other) + ids.size < most_sales {
        Int(products.get(other)?.sales else 0) + 256 * (@carries.get(other) else 0)
          == (old self).of(other) + baskets_with(other, ids, baskets, i)
      }
    }

    basket = u8(baskets[i] - basket_before)
    edit product = products[id]

    // The numbers only rise, so a product that was in this basket is still marked with it.
    prove if are_in_order(baskets) {
      (product.last_basket != basket) == is_first_mention(ids, baskets, i)
    }

    is_new[i] = product.last_basket != basket
    sales = Int(product.last_basket != basket) + product.sales
    product = ProductTally { sales: u8.wrap(sales), last_basket: basket }
    if sales == 256 { @carries.increment(id) }
  }
}
