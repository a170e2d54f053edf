test "entries read back, with totals on both sides of 16 bits" {
  section = Band { start: 70_000, end: 135_536 }
  totals: List<Size> = [1, 65_534, 65_535, 65_536, 1 << 56, 2]
  product: Size = each(70_000, 131_072, 135_535)
  entries = totals.map(together => Entry { product, companion: u32.max_value() - 2, together })
  var bytes = List<u8>(), found = List<Entry>()
  for entry in entries { put_entry(edit bytes, entry) }
  each_entry(bytes, section, (entry, _) => found.push(entry))
  expect found == entries
}
