// The lemmas of a tally's proofs.
part of tally

// Groups that share no line can be counted apart.
proof fn groups_add_up(id: Id, ids: [Id], spans: [Span], first: Int, end: Int, count: Int) {
  require ids.size == spans.size, 0 <= first < end <= ids.size, 0 <= count <= end - first
  require are_in_order(spans), first == 0 or spans[first - 1].line < spans[first].line
  claim lines_with(id, ids, spans, first + count)
    == lines_with(id, ids, spans, first) + lines_with(id, ids[first..end], spans[first..end], count)

  if count > 0 { groups_add_up(id, ids, spans, first, end, count - 1) }
}

proof fn writing_leaves_earlier(
  before: [u8],
  after: [u8],
  ids: [Id],
  spans: [Span],
  width: Width,
  end: Int,
) {
  claim if before.size == after.size
      and are_written(before, ids, spans, width, end)
      and every i in 0..min(width * first_mentions(ids, spans, end), before.size) {
        after[i] == before[i]
      } {
    are_written(after, ids, spans, width, end)
  }

  if end > 0 {
    writing_leaves_earlier(before, after, ids, spans, width, end - 1)
  }
}
