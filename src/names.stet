// Gives each distinct name a number, counting from 0 in the order that they're added.
//
// It's a hash table with linear probing. A large catalog doesn't fit in the cache, so a lookup is
// mostly two waits for memory, one for the slot and one for the name. `find_all` overlaps those
// waits for many names, which is why this isn't a Map.
import masks
import ./lines { Span }

pub type Id = u32

// No name has this number, or a higher one.
pub const not_known: Id = u32.max_value() - 1

// The numbers have run out.
pub data TooManyProducts {}

pub type Names {
  // A slot is 0 if it's free. Otherwise the bits of `id_mask` have an Id plus 1, and the others are
  // a tag from the name's hash.
  slots: List<u32>,
  cards: List<Card>,  // by Id
  long_names: List<u8>,
} where slots.size.is_power_of_two()

// A name, padded with zeros, and its size in the last byte of a cache line. If the name doesn't
// fit, the card has its start and its end in `long_names`, and `is_long` for a size.
type Card = [u8; card_bytes]

const card_bytes = 64
const size_at = card_bytes - 1
const is_long: u8 = 255

pub fn Names.new() -> Names {
  Names { slots: List.filled(16, u32(0)), cards: [], long_names: [] }
}

pub fn Names.size(self) -> Size { @cards.size }

pub fn Names.name(self, id: Int) -> [u8] {
  card = @cards[id][..]
  if card[size_at] == is_long {
    return @long_names[Int(card.load_le64(0))..Int(card.load_le64(8))]
  }

  card[..card[size_at]]
}

pub inline fn Names.prefetch(self, id: Id) { @cards.prefetch(id) }

inline fn Names.home(self, hash: u64) -> Size { Int(hash & u64(@slots.size - 1)) }

inline fn Names.id_mask(self) -> u32 { u32.wrap(@slots.size - 1) }

inline fn Names.tag(self, hash: u64) -> u32 { u32(hash >> 32) & ~@id_mask() }

// Returns the first Id that has this hash's tag and that `is_wanted`, or else `not_known`.
inline fn Names.probe(self, hash: u64, is_wanted: fn(Id) -> Bool) -> Id {
  var at = @home(hash)
  while @slots[at] != 0 {
    untagged = @slots[at] ^ @tag(hash)
    if untagged <= @id_mask() and is_wanted(untagged - 1) { return untagged - 1 }
    at = (at + 1) & (@slots.size - 1)
  }

  not_known
}

fn Names.find(self, name: [u8], hash: u64) -> Id { @probe(hash, id => @name(id) == name) }

const group_size = 128

// Sets each of `ids` to the number of the name that its span has, or to `not_known`. Returns the
// positions of those that aren't known.
pub simd fn Names.find_all(self, text: [u8], spans: [Span], edit ids: [Id]) -> List<Size> {
  require ids.size == spans.size

  // A prefetch holds up the core until its page is found, so each has a short loop to itself, where
  // several can look for theirs at once.
  var hashes = [u64(0); group_size]
  for first in 0..spans.size by group_size {
    size = min(group_size, spans.size - first)
    group = spans[first..first + size]
    edit guesses = ids[first..first + size]
    for i, span in group { hashes[i] = hash_in(text, span) }
    for hash in hashes[..size] { @slots.prefetch(@home(hash)) }
    for i in 0..size { guesses[i] = @probe(hashes[i], _ => true) }
    for id in guesses { @cards.prefetch(id) }
    for i, span in group {
      if guesses[i] >= @cards.size or not is_on_card(text, span, @cards[guesses[i]]) {
        guesses[i] = not_known
      }
    }
  }

  // Only a guess has been ruled out for these, so they get a full search.
  var unknown = List<Size>(), at: Size = 0
  while ids[at..].find(not_known) is some(skipped) {
    at += skipped
    name = text[spans[at].start..spans[at].end]
    ids[at] = @find(name, hash_of(name))
    if ids[at] == not_known { unknown.push(at) }
    at += 1
  }

  unknown
}

// Compares a whole card at once. It may miss a name that's long, or is at the end of the text.
inline fn is_on_card(text: [u8], span: Span, card: Card) -> Bool {
  if span.start + card_bytes > text.size { return false }
  beside = text[span.start..][..card_bytes]
  same_bytes = masks.first_set_bit(masks.bitmask_x64(k => beside[k] != card[k]))
  size = span.end - span.start
  size == card[size_at] and size <= same_bytes
}

// Returns the name's number, and adds the name if it's new.
pub fn Names.add(edit self, name: [u8]) -> ignorable Id {
  known = @find(name, hash_of(name))
  if known != not_known { return known }

  id = @size()
  @add_card(name)
  @give_slots(id)
  Id(id)
}

// Adds the names of `others`, in order. None of them may be here already.
pub fn Names.add_all(edit self, others: Names) {
  first = @size()
  for id in 0..others.size() {
    if others.cards[id][size_at] == is_long {
      @add_card(others.name(id))
    } else {
      @cards.push(others.cards[id])
    }
  }

  @give_slots(first)
}

fn Names.add_card(edit self, name: [u8]) {
  var card: Card = [0; card_bytes]
  if name.size < card_bytes {
    card[size_at] = u8(name.size)
    card[..name.size].copy_from(name)
  } else {
    card[size_at] = is_long
    card.store_le64(0, u64(@long_names.size))
    @long_names.extend(name)
    card.store_le64(8, u64(@long_names.size))
  }

  @cards.push(card)
}

// Finds slots for the cards from `first_new` on, or for all of them if the table has to grow.
simd fn Names.give_slots(edit self, first_new: Size) {
  if @size() > not_known { fail TooManyProducts {} }

  var from = first_new
  if 2 * @size() > @slots.size {
    @slots = List.filled(1 << u64(2 * @size() - 1).bit_width(), u32(0))
    from = 0
  }

  var hashes = [u64(0); slots_at_once]
  for first in from..@size() by slots_at_once {
    size = min(slots_at_once, @size() - first)
    for i, card in @cards[first..first + size] {
      name_size = card[size_at]
      hashes[i] = if name_size == is_long {
        hash_of(@name(first + i))
      } else {
        hash_block(card, name_size, name_size)
      }

      @slots.prefetch(@home(hashes[i]))
    }

    for i, hash in hashes[..size] {
      var at = @home(hash)
      while @slots[at] != 0 { at = (at + 1) & (@slots.size - 1) }
      @slots[at] = @tag(hash) | u32(first + i + 1)
    }
  }
}

const slots_at_once = 32

// Returns `hash_of` the span's name, and is quicker if there's a card's worth of text from its
// start.
inline fn hash_in(text: [u8], span: Span) -> u64 {
  size = span.end - span.start
  if 0 <= size <= card_bytes and span.start + card_bytes <= text.size {
    return hash_block(text[span.start..][..card_bytes], size, u64(size))
  }

  hash_of(text[span.start..span.end])
}

simd fn hash_of(name: [u8]) -> u64 {
  var hash = u64(name.size)
  if name.size < card_bytes {
    var padded: Card = [0; card_bytes]
    padded[..name.size].copy_from(name)
    return hash_block(padded, name.size, hash)
  }

  // The last block may overlap the one before it.
  for at in 0..name.size by card_bytes {
    hash = hash_block(name[min(at, name.size - card_bytes)..][..card_bytes], card_bytes, hash)
  }

  hash
}

const words_per_card = card_bytes / 8

// For each size, the bits of a block's words that are in its first that many bytes.
const size_masks = List.filled_by(card_bytes + 1, size => {
  var words = [u64(0); words_per_card]
  for at in 0..size { words[at / 8] |= u64(0xff) << (8 * (at % 8)) }
  words
})

// These are arbitrary.
const word_keys = List.filled_by(words_per_card, k => mix(mix(u64(k), 1), 2))

// Hashes the first `size` bytes, a word in each lane, so that no branch depends on the size.
inline fn hash_block(block: [u8], size: Size, seed: u64) -> u64 {
  require block.size == card_bytes, size <= card_bytes

  var words = [u64(0); words_per_card], sum = u64(0)
  for k in 0..words_per_card {
    words[k] = (block.load_le64(8 * k) & size_masks[size][k]) ^ word_keys[k]
  }

  for k in 0..words_per_card { sum = sum +% ((words[k] & 0xffff_ffff) * (words[k] >> 32)) }
  mix(sum, seed)
}

// Folds a 128-bit product in half. The constants are arbitrary.
inline fn mix(a: u64, b: u64) -> u64 {
  x = a ^ 0x9e37_79b9_7f4a_7c15
  y = b ^ 0xd1b5_4a32_d192_ed03
  (x *% y) ^ x.mul_high(y)
}
