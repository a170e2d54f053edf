// The lemmas of a tally's proofs.
part of tally

// Groups that share no basket can be counted apart.
proof fn groups_add_up(id: Id, ids: [Id], baskets: [Size], first: Int, end: Int, count: Int) {
  require ids.size == baskets.size, 0 <= first < end <= ids.size, 0 <= count <= end - first
  require are_in_order(baskets), first == 0 or baskets[first - 1] < baskets[first]
  claim baskets_with(id, ids, baskets, first + count)
    == baskets_with(id, ids, baskets, first)
      + baskets_with(id, ids[first..end], baskets[first..end], count)

  if count > 0 { groups_add_up(id, ids, baskets, first, end, count - 1) }
}

proof fn writing_leaves_earlier(
  before: [u8],
  after: [u8],
  ids: [Id],
  baskets: [Size],
  width: Width,
  end: Int,
) {
  claim if before.size == after.size
      and are_written(before, ids, baskets, width, end)
      and every i in 0..min(width * first_mentions(ids, baskets, end), before.size) {
        after[i] == before[i]
      } {
    are_written(after, ids, baskets, width, end)
  }

  if end > 0 {
    writing_leaves_earlier(before, after, ids, baskets, width, end - 1)
  }
}
