// Gives each distinct name a number, counting from 0 in the order that they're added.
//
// It's a hash table with linear probing. A large catalog doesn't fit in the cache, so a lookup is
// mostly two waits for memory, one for the slot and one for the name. `find_each` overlaps those
// waits for many names, which is why this isn't a Map.
import ./lines { Span }

pub type Names {
  slots: List<u64>,    // 0, or the top of a name's hash above where its entry starts
  entries: List<u8>,   // a byte of padding, and then each name's number, its size and its bytes
  starts: List<Size>,  // where each entry starts, by number
} where slots.size.is_power_of_two()

const start_bits = 48
const start_mask = (u64(1) << start_bits) - 1
const header_bytes = 16

pub fn Names.new() -> Names {
  Names { slots: List.filled(16, u64(0)), entries: [0], starts: [] }
}

pub fn Names.size(self) -> Size { @starts.size }

pub fn Names.name(self, number: Int) -> [u8] { @name_at(@starts[number]) }

inline fn Names.name_at(self, start: Size) -> [u8] {
  @entries[start + header_bytes..][..Int(@entries.load_le64(start + 8))]
}

inline fn Names.home(self, hash: u64) -> Size { Int(hash & u64(@slots.size - 1)) }

inline fn Names.find(self, name: [u8], hash: u64) -> Int? {
  var at = @home(hash)
  while @slots[at] != 0 {
    start = Int(@slots[at] & start_mask)
    if (@slots[at] ^ hash) >> start_bits == 0 and @name_at(start) == name {
      return Int(@entries.load_le64(start))
    }

    at = (at + 1) & (@slots.size - 1)
  }

  none
}

const group_size = 64

// Calls `f` with each span in turn, and the number of the name that it spans, if that has one.
pub inline fn Names.find_each(self, text: [u8], spans: [Span], f: fn(Span, Int?)) {
  var hashes = [u64(0); group_size]
  for group in spans.chunks(group_size) {
    for i, span in group {
      hashes[i] = hash_of(text[span.start..span.end])
      @slots.prefetch(@home(hashes[i]))
    }

    for hash in hashes[..group.size] {
      start = Int(@slots[@home(hash)] & start_mask)
      @entries.prefetch(start)
      @entries.prefetch(start + 2 * header_bytes)
    }

    for i, span in group { f(span, @find(text[span.start..span.end], hashes[i])) }
  }
}

// Returns the name's number, and adds the name if it's new.
pub fn Names.add(edit self, name: [u8]) -> ignorable Int {
  if @find(name, hash_of(name)) is some(known) { return known }

  number = @size()
  @starts.push(@entries.size)
  @entries.put_le64(u64(number))
  @entries.put_le64(u64(name.size))
  @entries.extend(name)
  if 2 * @size() <= @slots.size {
    @give_slot(number)
  } else {
    @slots = List.filled(2 * @slots.size, u64(0))
    for each_number in 0..@size() { @give_slot(each_number) }
  }

  number
}

fn Names.give_slot(edit self, number: Int) {
  hash = hash_of(@name(number))
  var at = @home(hash)
  while @slots[at] != 0 { at = (at + 1) & (@slots.size - 1) }
  @slots[at] = (hash & ~start_mask) | u64(@starts[number])
}

// A name of 8 to 32 bytes is read as four words, which may overlap, so that no branch depends on
// its exact size.
inline fn hash_of(name: [u8]) -> u64 {
  var hash = u64(name.size), rest = name
  if name.size < 8 { return mix(mix(name.load_le64_padded(), hash), 0) }
  while rest.size > 32 {
    hash = mix(mix(rest.load_le64(0), hash), rest.load_le64(8))
    rest = rest[16..]
  }

  last = rest.size - 8
  front = mix(rest.load_le64(0), rest.load_le64(min(8, last)))
  back = mix(rest.load_le64(max(last - 8, 0)), rest.load_le64(last))
  mix(front ^ hash, back)
}

// Folds a 128-bit product in half. The constants are arbitrary.
inline fn mix(a: u64, b: u64) -> u64 {
  x = a ^ 0x9e37_79b9_7f4a_7c15
  y = b ^ 0xd1b5_4a32_d192_ed03
  (x *% y) ^ x.mul_high(y)
}
