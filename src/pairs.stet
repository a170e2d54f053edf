// The second pass, which counts pairs in the saved baskets, a batch at a time.
import cores
import ./batch { BandIndex, Block }
import ./budget { Budget }
import ./catalog { Catalog, Rank }
import ./plan
import ./scratch { Extent, Scratch }
import ./tile { Tile }

// Calls `found` once for each pair that reaches `min_count`, with its two ranks and its total.
pub fn count(
  saved: Scratch,
  blocks: [Extent],
  catalog: Catalog,
  budget: Budget,
  min_count: Int,
  found: fn(Rank, Rank, Size),
) {
  bands = plan.tiles(catalog, budget)
  index = BandIndex.new(bands)
  var tiles = bands.map(band => Tile.new(band))
  for extents in batches(blocks, budget.batch_bytes) {
    baskets = cores.map(extents, extent => Block.new(saved.read(extent), catalog.ranks, index))
    tiles.parallel_each((band, edit tile) => {
      batch.each_row(baskets, band, (row, columns) => tile.add(row, columns))
    })
  }

  for tile in tiles { tile.each_pair(min_count, found) }
}

// Groups the blocks, so that only the last block of a group takes it past `batch_bytes`.
fn batches(blocks: [Extent], batch_bytes: Size) -> List<[Extent]> {
  var groups = List<[Extent]>(), first = 0, bytes = 0
  for i, block in blocks {
    bytes += block.size
    if bytes >= batch_bytes or i + 1 == blocks.size {
      groups.push(blocks[first..i + 1])
      first = i + 1
      bytes = 0
    }
  }

  groups
}
