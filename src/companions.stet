// Compares a product's companions, and puts them in order.
part proofs/companions

import sorted/numbers
import ./catalog { Rank }

// The number of baskets that have both some product and the one with this rank.
pub data Total { rank: Rank, together: Size }

// Whether these are the exact totals of just those columns below `end` that reach `min_count`, with
// each column once.
pub spec fn are_totals(
  totals: [Total],
  end: Int,
  min_count: Int,
  total_of: fn(Int) -> Int,
) -> Bool {
  (every total in totals {
    total.rank < end and total.together == total_of(total.rank) and total.together >= min_count
  })
    and (every column in 0..end {
      total_of(column) < min_count or any total in totals { total.rank == column }
    })
    and totals.all_distinct(total => total.rank)
}

pub data Companion {
  rank: Rank,
  sales: Size,     // the number of baskets that have the companion
  together: Size,  // the number that have both products
}

// Among one product's companions, lift is proportional to `together / sales`, which is compared
// exactly. A tie goes to the better seller, which has more evidence behind it, and then by name.
fn is_stronger(a: Companion, b: Companion) -> Bool {
  claim result == beats(a, b)

  // Selling less alone, or more with the product, never counts against a companion.
  claim if 0 < a.sales < b.sales and a.together >= b.together > 0 { result }
  claim if 0 < a.sales <= b.sales and a.together > b.together { result }

  left = i128(a.together) * b.sales
  right = i128(b.together) * a.sales
  left > right or (left == right and a.rank < b.rank)
}

// Any two companions come in one order, and no three form a cycle. So the strongest few are the
// same whichever order the pairs arrive in.
pub proof fn strength_is_a_total_order(a: Companion, b: Companion, c: Companion) {
  require a.sales > 0, b.sales > 0, c.sales > 0
  claim if a.rank != b.rank { is_stronger(a, b) != is_stronger(b, a) }
  claim if is_stronger(a, b) and is_stronger(b, c) { is_stronger(a, c) }
}

// What `is_stronger` means, for the claims below.
pub spec fn beats(a: Companion, b: Companion) -> Bool {
  opaque
  a.together * b.sales > b.together * a.sales
    or (a.together * b.sales == b.together * a.sales and a.rank < b.rank)
}

proof fn beats_is_an_order(a: Companion, b: Companion, c: Companion) {
  require a.sales > 0, b.sales > 0, c.sales > 0

  about beats(a, b), beats(b, c)
  claim not beats(a, a) and not (beats(a, b) and beats(b, a))
  claim if beats(a, b) and beats(b, c) { beats(a, c) }
  claim if not beats(a, b) and not beats(b, c) { not beats(a, c) }
}

// Turns away most of a product's companions that can't be among its top few, without keeping those.
// Each time that it has admitted that many, it rises to the weakest of them.
pub type Bar { to_beat: Companion, weakest: Companion, admitted: Size }

pub fn Bar.new() -> Bar {
  nobody = Companion { rank: 0, sales: 1, together: 0 }
  Bar { to_beat: nobody, weakest: nobody, admitted: 0 }
}

pub inline fn Bar.admits(edit self, companion: Companion, top: Int) -> Bool {
  if not is_stronger(companion, @to_beat) { return false }
  if @admitted == 0 or is_stronger(@weakest, companion) { @weakest = companion }
  @admitted += 1
  if @admitted == top {
    @to_beat = @weakest
    @admitted = 0
  }

  true
}

// The number of these that are at least as strong as the companion.
spec fn rivals(others: [Companion], companion: Companion) -> Int {
  others.count(other => not beats(companion, other))
}

// A bar never turns away one of the top few, in whatever order they come. It only refuses a
// companion if it admits `top` others that are at least as strong.
pub fn bar_keeps_the_strongest(offered: [Companion], top: Int) -> List<Companion> {
  require top > 0, every companion in offered { 0 < companion.together <= companion.sales }
  claim every companion in offered { result.has(companion) or rivals(result, companion) >= top }

  var bar = Bar.new(), kept = List<Companion>()
  for i, companion in offered {
    invariant every seen in offered[..i] { kept.has(seen) or rivals(kept, seen) >= top }
    invariant bar.to_beat.sales > 0 and bar.weakest.sales > 0
    invariant bar.to_beat.together == 0 or rivals(kept, bar.to_beat) >= top
    invariant rivals(kept, bar.weakest) >= bar.admitted

    proof weaker_has_more_rivals(kept, companion, bar.weakest)
    prove if bar.to_beat.together == 0 { beats(companion, bar.to_beat) }
    if bar.admits(companion, top) { kept.push(companion) }
  }

  kept
}

proof fn weaker_has_more_rivals(others: [Companion], weaker: Companion, stronger: Companion) {
  require weaker.sales > 0, stronger.sales > 0, every other in others { other.sales > 0 }
  claim if not beats(weaker, stronger) { rivals(others, weaker) >= rivals(others, stronger) }
}

// Returns `together / sales` in 32 bits, turned around so that the strongest is the lowest.
// Rounding can make two companions tie, but never swaps them.
inline fn weakness(companion: Companion) -> u32 {
  require 0 < companion.together <= companion.sales
  claim result == weakness_of(companion)

  scale = u64(u32.max_value())
  together = u64(companion.together)
  (share, _) = together.mul_high(scale).div_wide(together *% scale, u64(companion.sales))
  u32(scale - share)
}

spec fn weakness_of(companion: Companion) -> Int {
  opaque
  0xffff_ffff - companion.together * 0xffff_ffff / max(companion.sales, 1)
}

pub proof fn rounding_never_swaps(a: Companion, b: Companion) {
  require a.sales > 0, b.sales > 0
  claim if weakness_of(a) < weakness_of(b) { beats(a, b) and not beats(b, a) }

  if weakness_of(a) < weakness_of(b) {
    scale = 0xffff_ffff
    share = a.together * scale / a.sales
    prove b.together * scale < share * b.sales and share * a.sales <= a.together * scale
    prove b.together * scale * a.sales < share * b.sales * a.sales
  }
}

// A handle has a position among some companions in its low half, and a key to sort by above that.
pub spec fn named_by(handle: u64, all: [Companion]) -> Companion {
  all.get(u32.wrap(handle)) else Companion { rank: 0, sales: 0, together: 0 }
}

pub spec fn behind(handles: [u64], all: [Companion]) -> [Companion] {
  handles.map(handle => named_by(handle, all))
}

// Whether none of the first `count` is ahead of a stronger one.
pub spec fn leads(all: [Companion], count: Int) -> Bool {
  every i in 0..min(count, all.size) {
    every j in i..all.size { not beats(all[j], all[i]) }
  }
}

// Replaces `handles` with one for each companion. Those of the `top` strongest are first, in order,
// and are plain positions.
//
// It sorts plain numbers, and compares exactly only where their keys tie.
pub inline fn put_strongest_first(all: [Companion], top: Int, edit handles: List<u64>) {
  // No companion is left out for a weaker one, listed below a weaker one or listed twice.
  claim is_permutation(behind(handles, all), all) and leads(behind(handles, all), top)
  claim every i in 0..min(top, handles.size) { handles[i] < all.size }

  sort_roughly(all, edit handles)
  spec rough = handles

  var start: Size = 0
  while start < min(top, handles.size) {
    invariant start <= handles.size and every i in start..handles.size { handles[i] == rough[i] }
    invariant have_keys(behind(handles, all), rough)
    invariant leads(behind(handles, all), start)

    var end = start + 1
    while end < handles.size and handles[end] >> 32 == handles[start] >> 32 {
      invariant every i in start..end { rough[i] >> 32 == rough[start] >> 32 }

      end += 1
    }

    spec was = behind(handles, all)
    prove was[start..end] == behind(handles[start..end], all)
    if end - start > 1 { sort_exactly(all, edit handles[start..end]) }
    prove behind(handles, all)[start..end] == behind(handles[start..end], all)
    proof group_is_in_place(was, behind(handles, all), rough, start, end)
    start = end
  }

  for edit handle in handles[..start] { handle = u32.wrap(handle) }
}

// Gives each companion a handle whose key is its weakness, and sorts those.
inline fn sort_roughly(all: [Companion], edit handles: List<u64>) {
  claim is_permutation(behind(handles, all), all)
  claim have_keys(behind(handles, all), handles) and keys_rise(handles)

  handles.clear()
  handles.reserve(all.size)
  for i, companion in all {
    invariant handles.size == i
    invariant every k in 0..i { u32.wrap(handles[k]) == k and has_key(all[k], handles[k]) }

    handles.push((u64(weakness(companion)) << 32) + u32(i))
  }

  spec keyed = handles
  prove behind(keyed, all) == all
  numbers.sort_u64s(edit handles)
  proof permutation_map(handles, keyed, handle => named_by(handle, all))
}

// Companions with the same weakness are usually just as strong, so it tries their ranks first.
inline fn sort_exactly(all: [Companion], edit tied: [u64]) {
  proved require every one in behind(tied, all) { one.sales > 0 }
  claim is_permutation(behind(tied, all), behind(old tied, all))
  claim leads(behind(tied, all), tied.size)

  for edit handle in tied {
    handle = (u64(all[u32.wrap(handle)].rank) << 32) + u32.wrap(handle)
  }

  spec keyed = tied
  prove behind(keyed, all) == behind(old tied, all)
  numbers.sort_u64s(edit tied)
  proof permutation_map(tied, keyed, handle => named_by(handle, all))
  prove every one in behind(tied, all) { one.sales > 0 }

  for next in 1..tied.size {
    if is_stronger(all[u32.wrap(tied[next])], all[u32.wrap(tied[next - 1])]) {
      sort_slowly(all, edit tied)
      return
    }
  }

  proof neighbors_are_enough(behind(tied, all))
}

fn sort_slowly(all: [Companion], edit tied: [u64]) {
  proved require every handle in tied {
    u32.wrap(handle) < all.size and all[u32.wrap(handle)].sales > 0
  }

  claim is_permutation(tied, old tied) and leads(behind(tied, all), tied.size)

  tied.sort_with((a, b) => is_stronger(all[u32.wrap(a)], all[u32.wrap(b)]))
  prove every handle in tied {
    u32.wrap(handle) < all.size and all[u32.wrap(handle)].sales > 0
  }
}
