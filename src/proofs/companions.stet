// Why sorting by weakness, and then within each tie, puts companions in their exact order.
part of companions

spec fn has_key(companion: Companion, handle: u64) -> Bool {
  companion.sales > 0 and weakness_of(companion) == handle >> 32
}

spec fn have_keys(all: [Companion], handles: [u64]) -> Bool {
  all.size == handles.size and every i in 0..all.size { has_key(all[i], handles[i]) }
}

spec fn keys_rise(handles: [u64]) -> Bool {
  every j in 0..handles.size {
    every i in 0..j { handles[i] >> 32 <= handles[j] >> 32 }
  }
}

proof fn neighbors_are_enough(all: [Companion]) {
  require every one in all { one.sales > 0 }
  require every i in 1..all.size { not beats(all[i], all[i - 1]) }
  claim leads(all, all.size)

  if all.size > 0 {
    neighbors_are_enough(all[1..])
    prove every j in 0..all.size { not beats(all[j], all[0]) } by {
      beats_is_an_order(all[j], all[min(1, j)], all[0])
      prove j == 0 or not beats(all[1..][j - 1], all[1..][0])
    }

    prove every i in 1..all.size {
      every j in i..all.size { not beats(all[1..][j - 1], all[1..][i - 1]) }
    }
  }
}

// Sorting all of the companions that have the next key puts them in their final places.
// Sorting all of the companions that have the next key puts them in their final places.
proof fn group_is_in_place(was: [Companion], now: [Companion], rough: [u64], start: Int, end: Int) {
  require 0 <= start < end <= was.size, now.size == was.size
  require every i in 0..was.size { start <= i < end or now[i] == was[i] }
  require is_permutation(now[start..end], was[start..end])
  require have_keys(was, rough), keys_rise(rough)
  require every i in start..end { rough[i] >> 32 == rough[start] >> 32 }
  require end == rough.size or rough[end] >> 32 != rough[start] >> 32
  require leads(was, start), leads(now[start..end], end - start)
  claim is_permutation(now, was) and have_keys(now, rough) and leads(now, end)

  prove was == was[..start] + was[start..end] + was[end..]
  prove now == was[..start] + now[start..end] + was[end..]
  prove is_permutation(now, was)

  permutation_all(now[start..end], was[start..end], one => has_key(one, rough[start]))
  prove every i in start..end { has_key(now[start..end][i - start], rough[start]) }
  prove have_keys(now, rough)
  prove every i in 0..start {
    every j in start..end { not beats(now[j], now[i]) }
  } by {
    permutation_all(now[start..end], was[start..end], one => not beats(one, was[i]))
    prove not beats(now[start..end][j - start], was[i])
  }

  prove every i in start..end {
    every j in i..end { not beats(now[j], now[i]) }
  } by {
    prove not beats(now[start..end][j - start], now[start..end][i - start])
  }

  prove every i in start..end {
    every j in end..now.size { not beats(now[j], now[i]) }
  } by {
    prove rough[start] >> 32 < rough[end] >> 32 <= rough[j] >> 32
    rounding_never_swaps(now[i], now[j])
  }
}
