// The report, worked out in the slow and obvious way. This calls none of the program's code.

data Entry { name: Text, together: Int, sales: Int }

pub fn expected_report(baskets: [List<Text>], min_count: Int, top: Int) -> Text {
  basket_count = baskets.count(basket => not basket.is_empty())
  sets = baskets.map(basket => Set.of(basket))
  products = Set.of(baskets.flatten())
    .keys()
    .map(name => (name, sets.count(basket => basket.has(name))))
    .sorted_by(((name, sales)) => (-sales, name[..]))

  var report = "product,companion,together,product_baskets,companion_baskets,lift\n"
  for (product, sales) in products {
    var entries = List<Entry>()
    for (name, other_sales) in products {
      together = sets.count(basket => basket.has(product) and basket.has(name))
      if name != product and together >= min_count {
        entries.push(Entry { name, together, sales: other_sales })
      }
    }

    // The numbers are small, so floats compare them exactly.
    entries.sort_by(
      entry => (-F64(entry.together) / F64(entry.sales), -entry.sales, entry.name[..])
    )
    for entry in entries.first_items(min(top, entries.size)) {
      lift = (entry.together * basket_count).mul_div(1000, sales * entry.sales, :half_up)
        else panic("it's small")
      report.add("{product},{entry.name},{entry.together},{sales},{entry.sales},")
      report.add("{lift / 1000}.{(lift % 1000).zero_pad(3)}\n")
    }
  }

  report
}

pub type Reason = no_baskets | only_singles | too_rare

// Why no pair is listed, or none if one is.
pub fn expected_reason(baskets: [List<Text>], min_count: Int) -> Reason? {
  if baskets.all(basket => basket.is_empty()) { return :no_baskets }
  if baskets.all(basket => basket.all(name => name == basket[0])) { return :only_singles }

  products = Set.of(baskets.flatten()).keys()
  for a in products {
    for b in products {
      together = baskets.count(basket => basket.has(a) and basket.has(b))
      if a != b and together >= min_count { return none }
    }
  }

  :too_rare
}

pub type Problem = zero_byte | misplaced_cr | bad_quotes

// The first bad line, and the first Problem that it has.
pub data BadLine { number: Int, problem: Problem }

// Returns each line's names, reading one byte at a time.
pub fn baskets_in(text: [u8], separator: u8) -> List<List<Text>> {
  var baskets = List<List<Text>>()
  for line in text.split_inclusive('\n') {
    number = baskets.size + 1
    if line.has(0) { fail BadLine { number, problem: :zero_byte } }
    if line.cut('\r').1 is some(rest) and rest.any(byte => byte is not '\r' | '\n') {
      fail BadLine { number, problem: :misplaced_cr }
    }

    baskets.push(names_in(line, separator) else fail BadLine { number, problem: :bad_quotes })
  }

  baskets
}

type Place = before_name | in_name | in_quotes | at_quote | after_quotes

fn without_blanks(name: [u8]) -> Text {
  if name.trim().strip_prefix("\u{feff}") is some(rest) { return without_blanks(rest) }
  name.trim().utf8_lossy()
}

fn names_in(line: [u8], separator: u8) -> List<Text>? {
  var names = List<Text>(), name = List<u8>(), place = Place.before_name
  for byte in concat([line, [separator]]) {
    if byte == separator and place != :in_quotes {
      if not without_blanks(name).is_empty() { names.push(without_blanks(name)) }
      name.clear()
      place = :before_name
    } else if byte == '"' and place is :before_name | :at_quote {
      if place == :at_quote { name.push(byte) }
      place = :in_quotes
    } else if byte == '"' and place == :in_quotes {
      place = :at_quote
    } else if place is :at_quote | :after_quotes {
      if not byte.is_space() { return none }
      place = :after_quotes
    } else {
      name.push(byte)
      if place != :in_quotes {
        place = if without_blanks(name).is_empty() { :before_name } else { :in_name }
      }
    }
  }

  if place == :in_quotes { none } else { names }
}
