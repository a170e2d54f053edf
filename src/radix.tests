import random
import ./helpers
import ./store { Store }

const band = Band { start: 65_530, end: 65_560 }
const band_of = strips.band_of_each_row([Band { start: 0, end: band.start }, band])

test "narrow, wide and stored pairs are combined as a Map would count them" (seed: u32) {
  var rng = random.new(seed), sorter = Sorter.new()
  if rng.chance(0.5) { sorter.floor = u32.max_value() - u32(rng.below(500)) }
  var ranks = List.filled_by(50, i => u32(if i < 20 { i } else { band.start - 20 + i }))
  for min_count in 1..=3 {
    baskets = List.filled_by(rng.below(8), _ => {
      rng.shuffle(edit ranks)
      copy ranks[..1 + rng.below(ranks.size)]
    })

    var expected = Map<(Rank, Rank), Int>(), found = Map<(Rank, Rank), Int>()
    for basket in baskets {
      for row in basket.filter(rank => rank >= band.start) {
        for column in basket.filter(rank => rank < row) { expected.increment((row, column)) }
      }
    }

    var bytes = List<u8>(), large = Store.new(u32(rng.below(200)))
    for (number, packet) in helpers.packets_with_store(
      baskets,
      band_of,
      1 + rng.below(100),
      band.start,
      edit large,
    ) {
      if number == 1 { bytes.extend(packet) }
    }

    bytes.grow_by(column_bytes, 0xff)
    sorter.combine(
      band,
      bytes,
      bytes.size - column_bytes,
      large.take_all(),
      min_count,
      (row, totals) => {
        for total in totals { found.get_or_insert((row, total.rank), 0) += total.together }
      },
    )

    expected.retain((_, count) => count >= min_count)
    expect found == expected
  }
}
