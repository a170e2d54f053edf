import random
import ./helpers

test "baskets of every size lose their discarded products, and are sorted" (seed: u32) {
  var rng = random.new(seed), baskets = Baskets.new(), ids = List.filled_by(40, id => u32(id))
  rank_of = ids.map(id => if rng.chance(0.2) { discarded } else { id * 100_000_007 })
  for _ in 0..3 {
    block = List.filled_by(rng.below(10), _ => {
      rng.shuffle(edit ids)
      copy ids[..1 + rng.below(1 + rng.below(ids.size))]
    })

    baskets.load(helpers.saved_bytes(block), block.flatten().size, 5, rank_of)
    sorted =
      block.map(basket => basket.map(id => rank_of[id]).filter(rank => rank != discarded).sorted())
    expect baskets.ranks[..baskets.size] == sorted.flatten()
    expect baskets.earlier[..baskets.size]
      == sorted.flat_map(basket => List.filled_by(basket.size, i => u32(i)))
    expect baskets.low_halves[..2 * baskets.size].load_le16s(half => half)
      == sorted.flatten().map(rank => u16.wrap(rank))
  }
}
