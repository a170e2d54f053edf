import random

test "it agrees with the library's sort, at every width" (seed: u32, size: u8) {
  var rng = random.new(seed), spare = List.filled(100, u64(7))
  for key_bits in 1..=64 {
    var keys = List.filled_by(size, _ => rng.next() >> (64 - key_bits))
    expected = keys.sorted()
    sort(edit keys, edit spare, key_bits)
    expect keys == expected
  }
}
