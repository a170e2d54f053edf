import random
import ./helpers
import ./store { Store }

const bands = [
  Band { start: 0, end: 10 },
  Band { start: 10, end: 65_546 },
  Band { start: 65_546, end: 65_556 },
]

const band_of = band_of_each_row(bands)

test "each pair is filed once, under the band of its less popular product" (seed: u32) {
  var rng = random.new(seed)
  var ranks = List.filled_by(60, i => u32(if i < 20 { i } else { 65_496 + i }))
  baskets = List.filled_by(rng.below(6), _ => {
    rng.shuffle(edit ranks)
    copy ranks[..1 + rng.below(1 + rng.below(ranks.size))]
  })

  var expected = List<(Int, Int)>(), found = List<(Int, Int)>()
  for basket in baskets {
    for row in basket {
      for column in basket.filter(rank => rank < row) { expected.push((row, column)) }
    }
  }

  for (number, strips) in helpers.packets_of(baskets, band_of, 1 + rng.below(100)) {
    var at = 0
    while at < strips.size {
      header = header_at(strips, at)
      row = bands[number].start + header.row_in(bands[number])
      expect row < bands[number].end
      each_column(strips, at, column => found.push((row, column)))
      at += header.size
    }
  }

  expect found.sorted() == expected.sorted()
}

test "what Bins passes on is what the claims about counting take for granted" (seed: u32) {
  var rng = random.new(seed), large = Store.new(u32(rng.below(400)))
  var ranks = List.filled_by(60, i => u32(if i < 40 { i } else { 65_490 + i }))
  baskets = List.filled_by(rng.below(6), _ => {
    rng.shuffle(edit ranks)
    copy ranks[..1 + rng.below(ranks.size)]
  })

  packets = helpers.packets_with_store(baskets, band_of, 1 + rng.below(100), 10, edit large)
  stored = large.take_all()
  claim every packet in packets { strip_spec.are_strips(packet.1, 0, bands[packet.0], stored) }
}
