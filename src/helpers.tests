import ./baskets { Baskets }
import ./lines { BadLine }
import ./saved
import ./store { Store }
import ./strips { Bins }
import ./survey { Survey }

// Returns the bytes of a saved block whose width is 5, with their slack.
pub fn saved_bytes(baskets: [List<u32>]) -> List<u8> {
  var bytes = List.filled(saved.slack_bytes, u8(0))
  for basket in baskets {
    for i, id in basket {
      saved.store(edit bytes, bytes.size - saved.slack_bytes, id, i == 0)
      bytes.grow_by(5, 0)
    }
  }

  bytes
}

// Returns each bin of strips as it's emptied, with its band's number. The baskets hold ranks.
pub fn packets_of(ranked: [List<u32>], band_of: [u32], bin_bytes: Size) -> List<(Int, List<u8>)> {
  var full = Store.new(0)
  packets_with_store(ranked, band_of, bin_bytes, band_of.size, edit full)
}

// The same, where the rows from `boundary` on may use the store.
pub fn packets_with_store(
  ranked: [List<u32>],
  band_of: [u32],
  bin_bytes: Size,
  boundary: Size,
  edit large: Store,
) -> List<(Int, List<u8>)> {
  rank_of = ranked.flatten()
  ids = ranked.map(basket => basket.map(rank => u32(rank_of.find(rank) else panic("it's there"))))
  var baskets = Baskets.new(), packets = List<(Int, List<u8>)>()
  baskets.load(saved_bytes(ids), rank_of.size, 5, rank_of)

  var bins = Bins.new(List.filled(band_of[band_of.size - 1] + 1, bin_bytes))
  bins.add(
    baskets,
    band_of,
    boundary,
    columns => large.keep(columns),
    (band, bytes) => packets.push((band, copy bytes)),
  )
  bins.flush((band, bytes) => packets.push((band, copy bytes)))
  packets
}

// The number of the line that `read` refuses, and the name of its problem.
pub fn refusal_of<R, E>(read: fn() -> R fails BadLine | E) -> (Int, Text)? {
  _ = read() catch BadLine(bad) { return (bad.number, "{bad.problem.name}") }
  none
}

pub fn sorted_baskets(found: Survey) -> List<List<Text>> {
  var baskets = List<List<Text>>(), bytes = List<u8>()
  for block in found.baskets.blocks {
    found.baskets.read(block, edit bytes)
    for at in 0..block.extent.size by block.width {
      (id, is_first) = saved.load(bytes, at, block.width)
      if is_first { baskets.push([]) }
      baskets[baskets.size - 1].push(found.names.name(id).utf8_lossy())
    }
  }

  baskets.sorted()
}
