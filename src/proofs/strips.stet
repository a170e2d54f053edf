// The terms and lemmas of the proofs that strips read back.
part of strips

spec fn has_header(bytes: [u8], at: Int, row: u32, size: Int) -> Bool {
  0 <= at
    and at + 3 <= bytes.size
    and bytes[at] == size
    and bytes.load_le16(at + 1) == u16.wrap(row)
}

// A product's pairs are usual just if there are none, or if they fit one narrow strip.
spec fn is_header_of(header: u32, baskets: Baskets, product: Int) -> Bool {
  0 <= product < min(baskets.ranks.size, baskets.earlier.size)
    and u16.wrap(header >> 8) == u16.wrap(baskets.ranks[product])
    and u8.wrap(header)
      == if product == 0 or baskets.earlier[product] == 0 {
        3
      } else if baskets.earlier[product] <= 16 and baskets.ranks[product - 1] < 1 << 16 {
        3 + 2 * Int(baskets.earlier[product])
      } else {
        unusual
      }
}

spec fn needs_one_strip(baskets: Baskets, product: Int, header: u32, low_halves: [u8]) -> Bool {
  baskets.low_halves == low_halves
    and baskets.is_sorted_to(product)
    and is_header_of(header, baskets, product)
    and u8.wrap(header) > 3
}

spec fn is_whole_row(bytes: [u8], at: Int, end: Int, baskets: Baskets, product: Int) -> Bool {
  baskets.is_sorted_to(product)
    and is_strip(
      bytes,
      at,
      end,
      [],
      baskets.ranks[product],
      baskets.ranks[product - baskets.earlier[product]..product],
    )
}

proof fn header_reads_back(bytes: [u8], at: Int, row: Rank, size: Int) {
  require has_header(bytes, at, row, size)
  claim every band: Band { not band.has(row) or row_at(bytes, at, band) == row }
}

proof fn narrow_strip_reads_back(
  bytes: [u8],
  at: Int,
  baskets: Baskets,
  product: Int,
  from: Int,
  count: Int,
) {
  claim if baskets.is_sorted_to(product)
      and product - baskets.earlier[product] <= from
      and 0 < count <= min(16, product - from)
      and baskets.ranks[from + count - 1] < first_wide_column
      and has_header(bytes, at, baskets.ranks[product], 3 + 2 * count)
      and at + 35 <= bytes.size
      and 2 * from + 32 <= baskets.low_halves.size
      and bytes[at + 3..at + 35] == baskets.low_halves[2 * from..2 * from + 32] {
    is_strip(
      bytes,
      at,
      at + 3 + 2 * count,
      [],
      baskets.ranks[product],
      baskets.ranks[from..from + count],
    )
  }
}
