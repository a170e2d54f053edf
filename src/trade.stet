// Leaves out trade orders, which are the baskets with too many different products.
import ./lines { Span }
import ./names { Id }

pub type MaxBasket = Int where it >= 2, "must be at least 2"

// Removes the spans of each line that has more than `most` different products, and moves the other
// lines' `ids` up to match. Returns the number of lines that it removed.
pub fn leave_out(edit ids: [Id], edit spans: List<Span>, most: MaxBasket) -> Size {
  require ids.size == spans.size

  var seen = Set<Id>(), start: Size = 0, kept: Size = 0, left_out: Size = 0
  while start < spans.size {
    end = line_end(spans, start)
    if is_too_large(ids[start..end], most, edit seen) {
      left_out += 1
    } else {
      for at in start..end {
        ids[kept] = ids[at]
        spans[kept] = spans[at]
        kept += 1
      }
    }

    start = end
  }

  spans.truncate(kept)
  left_out
}

inline fn line_end(spans: [Span], start: Size) -> Size {
  var end = start + 1
  while end < spans.size and spans[end].line == spans[start].line { end += 1 }
  end
}

// `seen` is only passed in so that its memory is used again.
inline fn is_too_large(basket: [Id], most: MaxBasket, edit seen: Set<Id>) -> Bool {
  if basket.size <= most { return false }
  seen.clear()
  for id in basket {
    seen.add(id)
    if seen.size > most { return true }
  }

  false
}
