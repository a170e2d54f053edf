// Leaves out trade orders, which are the baskets with too many different products.
part proofs/trade

import ./lines { Span }
import ./names { Id }
import ./tally { are_in_order, starts_line }

pub type MaxBasket = Int where it >= 2, "must be at least 2"

// A line's products, with their repeats, among the first `end` names.
spec fn basket_of(line: Int, ids: [Id], spans: [Span], end: Int) -> [Id] {
  if not 0 < end <= min(ids.size, spans.size) { return [] }
  earlier = basket_of(line, ids, spans, end - 1)
  if spans[end - 1].line == line { earlier + [ids[end - 1]] } else { earlier }
}

spec fn different_products(basket: [Id]) -> Int {
  claim 0 <= result <= basket.size

  last = basket.last() else return 0
  earlier = basket[..basket.size - 1]
  different_products(earlier) + Int(not earlier.has(last))
}

// Whether a name's line has at most `most` different products.
spec fn stays(ids: [Id], spans: [Span], most: Int, at: Int) -> Bool {
  0 <= at < spans.size
    and different_products(basket_of(spans[at].line, ids, spans, ids.size)) <= most
}

// The positions of the names that stay, among the first `end`.
spec fn staying(ids: [Id], spans: [Span], most: Int, end: Int) -> [Int] {
  claim every at in result { 0 <= at < end }
  claim every j in 0..result.size {
    every i in 0..j { result[i] < result[j] }
  }

  if end <= 0 { return [] }
  earlier = staying(ids, spans, most, end - 1)
  if stays(ids, spans, most, end - 1) { earlier + [end - 1] } else { earlier }
}

// Whether the first `count` new names are just those that were at `positions`.
spec fn are_moved_up(
  positions: [Int],
  ids: [Id],
  spans: [Span],
  new_ids: [Id],
  new_spans: [Span],
  count: Int,
) -> Bool {
  count == positions.size
    and count <= min(new_ids.size, new_spans.size)
    and every to, from in positions {
      ids.get(from) == new_ids[to] and spans.get(from) == new_spans[to]
    }
}

// The number of lines that don't stay, among those of the first `end` names.
spec fn large_lines(ids: [Id], spans: [Span], most: Int, end: Int) -> Int {
  if end <= 0 { return 0 }
  large_lines(ids, spans, most, end - 1)
    + Int(starts_line(spans, end - 1) and not stays(ids, spans, most, end - 1))
}

// Removes the spans of each line that has more than `most` different products, and moves the other
// lines' `ids` up to match. Returns the number of lines that it removed.
pub fn leave_out(edit ids: [Id], edit spans: List<Span>, most: MaxBasket) -> Size {
  require ids.size == spans.size

  // Just the names that should stay do, each with its own product and its own line.
  claim if are_in_order(old spans) {
    are_moved_up(
      staying(old ids, old spans, most, ids.size),
      old ids,
      old spans,
      ids,
      spans,
      spans.size,
    )
  }

  claim if are_in_order(old spans) { result == large_lines(old ids, old spans, most, ids.size) }
  claim if are_in_order(old spans) { are_in_order(spans) }

  // A shopper's basket never loses or gains a product, and no part of a trade order is left.
  claim every line: Int {
    if are_in_order(old spans) {
      basket = basket_of(line, old ids, old spans, ids.size)
      basket_of(line, ids, spans, spans.size)
        == if different_products(basket) <= most { basket } else { [] }
    }
  } by {
    baskets_stay_whole(line, old ids, old spans, most, ids, spans, ids.size)
  }

  var seen = Set<Id>(), start: Size = 0, kept: Size = 0, left_out: Size = 0
  while start < spans.size {
    invariant kept <= start <= spans.size and spans.size == ids.size
    invariant every i in start..ids.size { ids[i] == (old ids)[i] and spans[i] == (old spans)[i] }
    invariant start == spans.size or starts_line(old spans, start)
    invariant if are_in_order(old spans) {
      are_moved_up(staying(old ids, old spans, most, start), old ids, old spans, ids, spans, kept)
    }

    invariant if are_in_order(old spans) {
      left_out == large_lines(old ids, old spans, most, start)
    }

    end = line_end(spans, start)
    proof line_is_judged_whole(old ids, old spans, most, start, end, end)
    if is_too_large(ids[start..end], most, edit seen) {
      left_out += 1
    } else {
      for at in start..end {
        invariant kept <= at and spans.size == ids.size
        invariant every i in at..ids.size { ids[i] == (old ids)[i] and spans[i] == (old spans)[i] }
        invariant if are_in_order(old spans) {
          are_moved_up(staying(old ids, old spans, most, at), old ids, old spans, ids, spans, kept)
        }

        ids[kept] = ids[at]
        spans[kept] = spans[at]
        kept += 1
      }
    }

    start = end
  }

  spans.truncate(kept)
  left_out
}

inline fn line_end(spans: [Span], start: Size) -> Size {
  require start < spans.size
  claim start < result <= spans.size
  claim every at in start..result { spans[at].line == spans[start].line }
  claim result == spans.size or spans[result].line != spans[start].line

  var end = start + 1
  while end < spans.size and spans[end].line == spans[start].line { end += 1 }
  end
}

// `seen` is only passed in so that its memory is used again.
inline fn is_too_large(basket: [Id], most: MaxBasket, edit seen: Set<Id>) -> Bool {
  claim result == (different_products(basket) > most)

  if basket.size <= most { return false }
  seen.clear()
  for at, id in basket {
    invariant seen.size == different_products(basket[..at]) and seen.size <= most
    invariant every other: Id { seen.has(other) == basket[..at].has(other) }

    seen.add(id)
    if seen.size > most { return true }
  }

  false
}
