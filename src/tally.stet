// Counts the baskets that each product is in, and drops the repeats from each basket.
part proofs/tally

import ./lines { Span }
import ./names { Id }
import ./saved { Width }

// A product takes two bytes, so that a large catalog's stay in one core's cache.
pub type Tally {
  sales: Sales = Sales {},
  is_new: List<Bool> = [],  // whether each name of a group is new to its basket
  pub readonly basket_count: Size = 0,
  // an estimate, since it supposes that repeats are spread evenly
  pub readonly pair_count: F64 = 0.0,
}
  claim @sales.is_between_groups()

type Sales {
  products: List<ProductTally> = [],
  carries: Map<Id, Int> = Map(),  // how often a product's `sales` has wrapped
}

// Lines are tallied in groups, and numbered from 1 in each. `last_line` is 0 between groups.
type ProductTally { sales: u8 = 0, last_line: u8 = 0 }

spec fn Sales.is_between_groups(self) -> Bool {
  every product in @products { product.last_line == 0 }
}

spec fn Sales.of(self, id: Id) -> Int {
  Int(@products.get(id)?.sales else 0) + 256 * (@carries.get(id) else 0)
}

// Whether a name is its line's first of that product.
spec fn is_first_mention(ids: [Id], spans: [Span], at: Int) -> Bool {
  0 <= at < min(ids.size, spans.size) and every earlier in 0..at {
    ids[earlier] != ids[at] or spans[earlier].line != spans[at].line
  }
}

// The number of lines that have a product, among the first `end` names.
spec fn lines_with(id: Id, ids: [Id], spans: [Span], end: Int) -> Int {
  claim 0 <= result <= max(end, 0)

  if end <= 0 { return 0 }
  lines_with(id, ids, spans, end - 1)
    + Int(is_first_mention(ids, spans, end - 1) and ids[end - 1] == id)
}

pub spec fn are_in_order(spans: [Span]) -> Bool {
  every j in 0..spans.size {
    every i in 0..j { spans[i].line <= spans[j].line }
  }
}

// No input is long enough to reach this, beyond which a Map stops counting.
const most_sales = 1 << 62

pub fn Tally.new() -> Tally {
  claim every id: Id { result.sales.of(id) == 0 }

  Tally {}
}

pub fn Tally.make_room(edit self, id_count: Size) {
  claim every id: Id { @sales.of(id) == old @sales.of(id) }

  @sales.products.grow_to(id_count, ProductTally {})
}

pub fn Tally.add_sales_to(self, edit sales: [Size]) {
  claim every id: Id {
    id >= sales.size or sales[id] == (old sales)[id] + @sales.of(id)
  }

  for id, product in @sales.products { sales[id] += product.sales }

  spec without_carries = sales
  for id, count in @sales.carries {
    invariant every other: Id {
      other >= sales.size
        or sales[other]
          == without_carries[other]
            + if _rest.has(other) { 0 } else { 256 * (@sales.carries.get(other) else 0) }
    }

    sales[id] += count * 256
  }
}

// Counts each product once for each basket that it's in, and writes it to `numbers` once. Returns
// the size of those.
pub fn Tally.add(edit self, ids: [Id], spans: [Span], width: Width, edit numbers: [u8]) -> Size {
  require ids.size == spans.size
  claim every id: Id {
    if are_in_order(spans) and old @sales.of(id) + ids.size < most_sales {
      @sales.of(id) == old @sales.of(id) + lines_with(id, ids, spans, ids.size)
    }
  }

  var first: Size = 0, size: Size = 0
  while first < ids.size {
    invariant if are_in_order(spans) {
      first == 0 or first == ids.size or spans[first - 1].line < spans[first].line
    }

    count = spans[first..].partition_point(span => span.line - spans[first].line < u8.max_value())
    size += @add_group(
      ids[first..first + count],
      spans[first..first + count],
      width,
      edit numbers[size..],
    )
    prove every id: Id {
      if are_in_order(spans) {
        lines_with(id, ids, spans, first + count)
          == lines_with(id, ids, spans, first)
            + lines_with(id, ids[first..first + count], spans[first..first + count], count)
      }
    } by {
      groups_add_up(id, ids, spans, first, first + count, count)
    }

    first += count
  }

  size
}

simd fn Tally.add_group(
  edit self,
  ids: [Id],
  spans: [Span],
  width: Width,
  edit numbers: [u8],
) -> Size {
  require ids.size == spans.size, ids.size > 0
  claim every id: Id {
    if are_in_order(spans) and old @sales.of(id) + ids.size < most_sales {
      @sales.of(id) == old @sales.of(id) + lines_with(id, ids, spans, ids.size)
    }
  }

  // Just the first mentions are written, in order, and each says whether it starts a basket.
  claim if are_in_order(spans) {
    result == width * first_mentions(ids, spans, ids.size)
      and are_written(numbers, ids, spans, width, ids.size)
  }

  claim @basket_count
    == old @basket_count + range_list(0, ids.size).count(at => starts_line(spans, at))

  @is_new.grow_to(ids.size, false)
  edit is_new = @is_new[..ids.size]
  @sales.count(ids, spans, edit is_new)

  // If this were in the loop that counts, each tally would have to wait for the one before it.
  spec counted = @sales
  edit products = @sales.products[..]
  var size = 0, basket_count = 0, basket_start = 0, pair_count = 0, line = spans[0].line - 1
  for i, id in ids {
    invariant every other, product in products {
      product.sales == counted.products[other].sales
        and (product.last_line == 0 or any k in i..ids.size { ids[k] == other })
    }

    invariant line == if i == 0 { spans[0].line - 1 } else { spans[i - 1].line }
    invariant if are_in_order(spans) {
      size == width * first_mentions(ids, spans, i) and are_written(numbers, ids, spans, width, i)
    }

    products[id].last_line = 0
    starts_basket = spans[i].line != line
    line = spans[i].line
    spec before = numbers
    saved.store(edit numbers, size, id, starts_basket)
    proof writing_leaves_earlier(before, numbers, ids, spans, width, i)
    size += width * Int(is_new[i])
    basket_count += Int(starts_basket)
    basket_start = if starts_basket { i } else { basket_start }
    pair_count += i - basket_start
  }

  @basket_count += basket_count
  @pair_count += F64(pair_count) * (F64(size / width) / F64(ids.size)).powi(2)
  size
}

pub spec fn starts_line(spans: [Span], at: Int) -> Bool {
  0 <= at < spans.size and (at == 0 or spans[at].line != spans[at - 1].line)
}

spec fn first_mentions(ids: [Id], spans: [Span], end: Int) -> Int {
  claim result >= 0

  if end <= 0 {
    0
  } else {
    first_mentions(ids, spans, end - 1) + Int(is_first_mention(ids, spans, end - 1))
  }
}

spec fn are_written(numbers: [u8], ids: [Id], spans: [Span], width: Width, end: Int) -> Bool {
  if end <= 0 { return true }
  are_written(numbers, ids, spans, width, end - 1)
    and (not is_first_mention(ids, spans, end - 1)
      or saved.is_stored(
        numbers,
        width * first_mentions(ids, spans, end - 1),
        width,
        ids[end - 1],
        starts_line(spans, end - 1),
      ))
}

// Counts one group's sales, and says which of its names are new to their baskets.
inline fn Sales.count(edit self, ids: [Id], spans: [Span], edit is_new: [Bool]) {
  require ids.size == spans.size, is_new.size == ids.size, ids.size > 0
  proved require @is_between_groups()
  claim every id, product in @products {
    product.last_line == 0 or any k in 0..ids.size { ids[k] == id }
  }

  claim if are_in_order(spans) {
    every at in 0..ids.size { is_new[at] == is_first_mention(ids, spans, at) }
  }

  claim every id: Id {
    if are_in_order(spans) and (old self).of(id) + ids.size < most_sales {
      @of(id) == (old self).of(id) + lines_with(id, ids, spans, ids.size)
    }
  }

  edit products = @products[..]
  for id in ids { products.prefetch(id) }

  line_before = spans[0].line - 1
  for i, id in ids {
    invariant every other, product in products {
      product.last_line == 0 or any k in 0..i {
        ids[k] == other and spans[k].line - line_before == product.last_line
      }
    }

    invariant if are_in_order(spans) {
      every k in 0..i {
        ids[k] < products.size and products[ids[k]].last_line >= spans[k].line - line_before
      }
    }

    invariant every other: Id {
      if are_in_order(spans) and (old self).of(other) + ids.size < most_sales {
        Int(products.get(other)?.sales else 0) + 256 * (@carries.get(other) else 0)
          == (old self).of(other) + lines_with(other, ids, spans, i)
      }
    }

    line = u8(spans[i].line - line_before)
    edit product = products[id]

    // Lines only rise, so a product that was in this line is still marked with it.
    prove if are_in_order(spans) {
      (product.last_line != line) == is_first_mention(ids, spans, i)
    }

    is_new[i] = product.last_line != line
    sales = Int(product.last_line != line) + product.sales
    product = ProductTally { sales: u8.wrap(sales), last_line: line }
    if sales == 256 { @carries.increment(id) }
  }
}
