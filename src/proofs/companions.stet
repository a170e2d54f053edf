// Why sorting by weakness, and then within each tie, puts companions in their exact order.
part of companions

spec fn has_key(companion: Companion, handle: u64) -> Bool {
  companion.sales > 0 and weakness_of(companion) == handle >> 32
}

spec fn have_keys(all: [Companion], handles: [u64]) -> Bool {
  all.size == handles.size and every i in 0..all.size { has_key(all[i], handles[i]) }
}

spec fn keys_rise(handles: [u64]) -> Bool {
  every j in 0..handles.size {
    every i in 0..j { handles[i] >> 32 <= handles[j] >> 32 }
  }
}

proof fn neighbors_are_enough(all: [Companion]) {
  require every one in all { one.sales > 0 }
  require every i in 1..all.size { not beats(all[i], all[i - 1]) }
  claim leads(all, all.size)

  if all.size > 0 { neighbors_are_enough(all[1..]) }
}

// Sorting all of the companions that have the next key puts them in their final places.
// Sorting all of the companions that have the next key puts them in their final places.
proof fn group_is_in_place(was: [Companion], now: [Companion], rough: [u64], start: Int, end: Int) {
  require 0 <= start < end <= was.size, now.size == was.size
  require every i in 0..was.size { start <= i < end or now[i] == was[i] }
  require is_permutation(now[start..end], was[start..end])
  require have_keys(was, rough), keys_rise(rough)
  require every i in start..end { rough[i] >> 32 == rough[start] >> 32 }
  require end == rough.size or rough[end] >> 32 != rough[start] >> 32
  require leads(was, start), leads(now[start..end], end - start)
  claim is_permutation(now, was) and have_keys(now, rough) and leads(now, end)

  prove now == was[..start] + now[start..end] + was[end..]

  permutation_all(now[start..end], was[start..end], one => has_key(one, rough[start]))

  prove every i in start..end {
    every j in end..now.size { not beats(now[j], now[i]) }
  } by {
    rounding_never_swaps(now[i], now[j])
  }
}
