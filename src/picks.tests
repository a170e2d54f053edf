import random
import system { FakeDisk }

with Fs, Disk, FileInfo, FileControl = FakeDisk.new()

test "entries read back, with totals on both sides of 16 bits" {
  section = Band { start: 70_000, end: 135_536 }
  totals: List<Size> = [1, 65_534, 65_535, 65_536, 1 << 56, 2]
  product: Size = each(70_000, 131_072, 135_535)
  entries = totals.map(together => Entry { product, companion: u32.max_value() - 2, together })
  var bytes = List<u8>(), found = List<Entry>()
  for entry in entries { put_entry(edit bytes, entry) }
  each_entry(bytes, section, (entry, _) => found.push(entry))
  expect found == entries
}

const product_count = 24

test "with a bar for every product, just the strongest are listed, in short batches" (seed: u32) {
  var rng = random.new(seed), expected = List<Entry>()
  sales: List<Size> =
    List<Size>.filled_by(product_count, _ => 4 + rng.below(30)).sorted().reversed()
  wanted = Wanted { sales, min_count: 1, top: 1 + rng.below(8) }
  budget = Budget { batch_lines: product_count, write_bytes: 100 }
  bands: List<Band> = [Band { start: 0, end: product_count }]
  var picker = Picker { ..Picker.new(1, budget, "."), unbarred: 1 << 20 }
  var rows = List.filled_by(product_count, row => Rank(row))
  rng.shuffle(edit rows)
  for row in rows {
    totals = List.filled_by(row, column => Total { rank: Rank(column), together: 1 + rng.below(4) })
    picker.add_row(row, totals, wanted, strips.band_of_each_row(bands))
    for total in totals {
      expected.push(Entry { product: row, companion: total.rank, together: total.together })
      expected.push(Entry { product: total.rank, companion: row, together: total.together })
    }
  }

  expect picker.bars.size >= product_count
  filled = Shelves.of([(take picker.packer).finish()])
  var chosen = Picks { unlisted: [Sections { bands, shelves: filled }] }
  var found = List<Entry>()
  while chosen.next_batch(wanted, budget, ".") is some(pages) {
    listed = found.size
    for page in pages {
      each_entry(page.entries, page.section, (entry, _) => found.push(entry))
    }

    expect found.size - listed <= 2 * budget.batch_lines
  }

  expected.sort_by(
    entry => (entry.product, -F64(entry.together) / F64(sales[entry.companion]), entry.companion)
  )
  expect found
    == expected.chunks_by(entry => entry.product).flat_map(own => copy own.first_items(wanted.top))
}
