// The lemmas for leaving out trade orders.
part of trade

// Whether `start..end` has all of one line's names, and no others.
spec fn is_whole_line(spans: [Span], start: Int, end: Int) -> Bool {
  0 <= start < end <= spans.size
    and every at in 0..spans.size { (spans[at].line == spans[start].line) == (start <= at < end) }
}

proof fn line_is_a_slice(ids: [Id], spans: [Span], start: Int, end: Int, upto: Int) {
  require ids.size == spans.size, is_whole_line(spans, start, end), 0 <= upto <= ids.size
  claim basket_of(spans[start].line, ids, spans, upto) == ids[start..min(max(upto, start), end)]

  if upto > 0 { line_is_a_slice(ids, spans, start, end, upto - 1) }
}

// A line's names all stay, or else none does and the line is counted once.
proof fn line_is_judged_whole(
  ids: [Id],
  spans: [Span],
  most: Int,
  start: Int,
  end: Int,
  upto: Int,
) {
  require ids.size == spans.size, 0 <= start < upto <= end <= ids.size

  spec is_large = different_products(ids[start..end]) > most
  claim if is_whole_line(spans, start, end) {
    (every at in start..end { stays(ids, spans, most, at) != is_large })
      and large_lines(ids, spans, most, upto)
        == large_lines(ids, spans, most, start) + Int(is_large)
      and (not is_large or staying(ids, spans, most, upto) == staying(ids, spans, most, start))
  }

  if is_whole_line(spans, start, end) { line_is_a_slice(ids, spans, start, end, ids.size) }
  if upto > start + 1 { line_is_judged_whole(ids, spans, most, start, end, upto - 1) }
}

proof fn baskets_stay_whole(
  line: Int,
  ids: [Id],
  spans: [Span],
  most: Int,
  new_ids: [Id],
  new_spans: [Span],
  end: Int,
) {
  require ids.size == spans.size, 0 <= end <= ids.size

  spec positions = staying(ids, spans, most, end)
  spec is_small = different_products(basket_of(line, ids, spans, ids.size)) <= most
  claim if are_moved_up(positions, ids, spans, new_ids, new_spans, positions.size) {
    basket_of(line, new_ids, new_spans, positions.size)
      == if is_small { basket_of(line, ids, spans, end) } else { [] }
  }

  if end > 0 {
    baskets_stay_whole(line, ids, spans, most, new_ids, new_spans, end - 1)
  }
}
