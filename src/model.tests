// The report, worked out in the slow and obvious way. This calls none of the program's code.

data Entry { name: Text, together: Int, sales: Int }

pub fn expected_report(baskets: [List<Text>], min_count: Int, top: Int) -> Text {
  basket_count = baskets.count(basket => not basket.is_empty())
  sets = baskets.map(basket => Set.of(basket))
  products = Set.of(baskets.flatten())
    .keys()
    .map(name => (name, sets.count(basket => basket.has(name))))
    .sorted_by(((name, sales)) => (-sales, name[..]))

  var report = "product,companion,together,product_baskets,companion_baskets,lift\n"
  for (product, sales) in products {
    var entries = List<Entry>()
    for (name, other_sales) in products {
      together = sets.count(basket => basket.has(product) and basket.has(name))
      if name != product and together >= min_count {
        entries.push(Entry { name, together, sales: other_sales })
      }
    }

    // The numbers are small, so floats compare them exactly.
    entries.sort_by(
      entry => (-F64(entry.together) / F64(entry.sales), -entry.sales, entry.name[..])
    )
    for entry in entries.first_items(min(top, entries.size)) {
      lift = (entry.together * basket_count).mul_div(1000, sales * entry.sales, :half_up)
        else panic("it's small")
      report.add("{product},{entry.name},{entry.together},{sales},{entry.sales},")
      report.add("{lift / 1000}.{(lift % 1000).zero_pad(3)}\n")
    }
  }

  report
}
