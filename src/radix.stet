// A radix sort, from the lowest digit up.

// A digit's 2,048 positions, and a cache line for each, fit in a core's own caches.
const max_digit_bits = 11

// Sorts keys that have at most `key_bits` bits. `spare` is working space, which is worth reusing.
pub fn sort(edit keys: List<u64>, edit spare: List<u64>, key_bits: Int) {
  require 1 <= key_bits <= 64

  digit_bits = key_bits.ceil_div(key_bits.ceil_div(max_digit_bits))
  spare.grow_to(keys.size, 0)
  spare.truncate(keys.size)
  for shift in 0..key_bits by digit_bits {
    sort_by_digit(keys, edit spare, shift, digit_bits)
    swap(edit keys, edit spare)
  }
}

// Keys that have the same digit stay in order.
fn sort_by_digit(keys: [u64], edit sorted: [u64], shift: Int, digit_bits: Int) {
  require 0 <= shift < 64, 1 <= digit_bits <= max_digit_bits

  mask = (u64(1) << digit_bits) - 1
  var places = [0; 1 << max_digit_bits]
  for key in keys { places[Int((key >> shift) & mask)] += 1 }

  var total = 0
  for edit place in places[..1 << digit_bits] { total += replace(edit place, total) }

  for key in keys {
    edit place = places[Int((key >> shift) & mask)]
    sorted[place] = key
    place += 1
  }
}
