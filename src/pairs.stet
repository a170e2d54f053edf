// The second pass, which counts pairs in the saved baskets, a batch at a time.
import cores
import ./batch { BandIndex, Block }
import ./budget { Budget }
import ./catalog { Rank }
import ./plan { Plan }
import ./saved { Saved }
import ./scratch { Extent }
import ./spill { Spill }
import ./tile { Tile }

// The baskets that the first pass saved.
pub data Baskets { saved: read Saved, ranks: [Rank] }

// Calls `found` once for each pair that reaches `min_count`, with its two ranks and its total.
// Spills go in `folder`.
pub fn count(
  baskets: Baskets,
  plan: Plan,
  budget: Budget,
  folder: Path,
  min_count: Int,
  found: fn(Rank, Rank, Size),
) {
  index = BandIndex.new(plan.tiles + plan.spills)
  var tiles = plan.tiles.map(band => Tile.new(band))
  spills = plan.spills.map(band => Spill.new(band, folder))
  spill_numbers = List.filled_by(spills.size, number => number)
  var runs = List.filled(spills.size, List<Extent>())

  for group in batches(baskets.saved.blocks, budget.batch_bytes) {
    blocks = cores.map(group, block => {
      var bytes = List<u8>()
      baskets.saved.read(block, edit bytes)
      Block.new(bytes, block.width, baskets.ranks, index)
    })

    tiles.parallel_each((band, edit tile) => {
      batch.each_row(blocks, band, (row, columns) => tile.add(row, columns))
    })

    new_runs = cores.map(spill_numbers, n => spills[n].add(blocks, plan.tiles.size + n, budget))
    for n, written in new_runs { runs[n].extend(written) }
  }

  // A rare companion tends to be a strong one. If those are found first, most later pairs can be
  // turned away with one comparison.
  totals = cores.map(spill_numbers, n => spills[n].total(runs[n], min_count, budget))
  for n, spill in reverse spills { spill.each_pair(totals[n], budget, found) }
  for tile in reverse tiles { tile.each_pair(min_count, found) }
}

// Groups the blocks, so that only the last block of a group takes it past `batch_bytes`.
fn batches(blocks: [saved.Block], batch_bytes: Size) -> List<[saved.Block]> {
  var groups = List<[saved.Block]>(), first = 0, bytes = 0
  for i, block in blocks {
    bytes += block.extent.size
    if bytes >= batch_bytes or i + 1 == blocks.size {
      groups.push(blocks[first..i + 1])
      first = i + 1
      bytes = 0
    }
  }

  groups
}
