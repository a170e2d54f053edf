// The report, worked out in the slow and obvious way. This calls none of the program's code.

data Entry { name: Text, together: Int, sales: Int }

pub fn expected_report(baskets: [List<Text>], min_count: Int, top: Int) -> Text {
  basket_count = baskets.count(basket => not basket.is_empty())
  sets = baskets.map(basket => Set.of(basket))
  products = Set.of(baskets.flatten())
    .keys()
    .map(name => (name, sets.count(basket => basket.has(name))))
    .sorted_by(((name, sales)) => (-sales, name[..]))

  var report = "product,companion,together,product_baskets,companion_baskets,lift\n"
  for (product, sales) in products {
    var entries = List<Entry>()
    for (name, other_sales) in products {
      together = sets.count(basket => basket.has(product) and basket.has(name))
      if name != product and together >= min_count {
        entries.push(Entry { name, together, sales: other_sales })
      }
    }

    // The numbers are small, so floats compare them exactly.
    entries.sort_by(
      entry => (-F64(entry.together) / F64(entry.sales), -entry.sales, entry.name[..])
    )
    for entry in entries.first_items(min(top, entries.size)) {
      lift = (entry.together * basket_count).mul_div(1000, sales * entry.sales, :half_up)
        else panic("it's small")
      report.add("{product},{entry.name},{entry.together},{sales},{entry.sales},")
      report.add("{lift / 1000}.{(lift % 1000).zero_pad(3)}\n")
    }
  }

  report
}

// The baskets that have at most `max_basket` different products.
pub fn within(baskets: [List<Text>], max_basket: Int) -> List<List<Text>> {
  baskets.filter(basket => Set.of(basket).size <= max_basket)
}

pub type Reason = no_baskets | only_singles | too_large | too_rare

// Why no pair is listed, or none if one is.
pub fn expected_reason(baskets: [List<Text>], min_count: Int, max_basket: Int) -> Reason? {
  if baskets.all(basket => basket.is_empty()) { return :no_baskets }
  if baskets.all(basket => basket.all(name => name == basket[0])) { return :only_singles }

  kept = within(baskets, max_basket)
  if kept.all(basket => basket.all(name => name == basket[0])) { return :too_large }

  products = Set.of(kept.flatten()).keys()
  for a in products {
    for b in products {
      together = kept.count(basket => basket.has(a) and basket.has(b))
      if a != b and together >= min_count { return none }
    }
  }

  :too_rare
}

pub type Problem = zero_byte | misplaced_cr | bad_quotes

// The first bad line, and the first Problem that it has.
pub data BadLine { number: Int, problem: Problem }

// Returns each line's names, reading one byte at a time.
pub fn baskets_in(text: [u8], separator: u8) -> List<List<Text>> {
  var baskets = List<List<Text>>()
  for line in text.split_inclusive('\n') {
    number = baskets.size + 1
    if line.has(0) { fail BadLine { number, problem: :zero_byte } }
    if has_misplaced_cr(line) { fail BadLine { number, problem: :misplaced_cr } }
    baskets.push(names_in(line, separator) else fail BadLine { number, problem: :bad_quotes })
  }

  baskets
}

// The number of the first bad line, and the name of its problem.
pub fn first_bad_line(text: [u8], separator: u8) -> (Int, Text)? {
  _ = baskets_in(text, separator) catch bad { return (bad.number, "{bad.problem.name}") }
  none
}

fn has_misplaced_cr(line: [u8]) -> Bool {
  line.cut('\r').1 is some(rest) and rest.any(byte => byte is not '\r' | '\n')
}

type Place = before_name | in_name | in_quotes | at_quote | after_quotes

// Reads a byte that doesn't end a field. Returns none if it's text after a closing quote.
fn Place.after(self, byte: u8, edit name: List<u8>) -> Place? {
  if byte == '"' and self is :before_name | :at_quote {
    if self == :at_quote { name.push(byte) }
    return :in_quotes
  }

  if byte == '"' and self == :in_quotes { return :at_quote }
  if self is :at_quote | :after_quotes {
    return if byte.is_space() { :after_quotes } else { none }
  }

  name.push(byte)
  if self == :in_quotes { return self }
  if without_blanks(name).is_empty() { :before_name } else { :in_name }
}

pub fn without_blanks(name: [u8]) -> Text {
  if name.trim().strip_prefix("\u{feff}") is some(rest) { return without_blanks(rest) }
  name.trim().utf8_lossy()
}

fn names_in(line: [u8], separator: u8) -> List<Text>? {
  var names = List<Text>(), name = List<u8>(), place = Place.before_name
  for byte in concat([line, [separator]]) {
    if byte == separator and place != :in_quotes {
      if not without_blanks(name).is_empty() { names.push(without_blanks(name)) }
      name.clear()
      place = :before_name
    } else {
      place = try place.after(byte, edit name)
    }
  }

  if place == :in_quotes { none } else { names }
}

pub data Cell { text: Text, spans_lines: Bool }

// A row of an export, and the line that it begins on.
pub data Row { line: Int, cells: List<Cell> = [] }

// Returns an export's rows, as far as the first that can't be split, reading one byte at a time.
pub fn rows_in(text: [u8], separator: u8) -> (List<Row>, BadLine?) {
  var rows = List<Row>(), row = Row { line: 1 }, cell = List<u8>(), place = Place.before_name
  for index, line in text.split_inclusive('\n') {
    number = row.line
    if line.has(0) { return (rows, BadLine { number, problem: :zero_byte }) }
    if has_misplaced_cr(line) { return (rows, BadLine { number, problem: :misplaced_cr }) }
    for byte in concat([line.cut('\n').0, "\n"]) {
      if (byte == separator or byte == '\n') and place != :in_quotes {
        row.cells.push(Cell { text: without_blanks(cell), spans_lines: cell.has('\n') })
        cell.clear()
        place = :before_name
        if byte == '\n' { rows.push(replace(edit row, Row { line: index + 2 })) }
      } else {
        place =
          place.after(byte, edit cell) else return (rows, BadLine { number, problem: :bad_quotes })
      }
    }
  }

  (
    rows,
    if place == :in_quotes { BadLine { number: row.line, problem: :bad_quotes } } else { none },
  )
}

pub data Sale { order: Text, product: Text, quantity: Int }

pub data BadRow { line: Int }

// Returns the rows that have products. `names` has the order's column, the product's, and perhaps
// the quantity's.
pub fn sales_in(text: [u8], separator: u8, names: [Text]) -> List<Sale> {
  (all_rows, unsplit) = rows_in(text, separator)
  rows = all_rows.filter(row => row.cells.any(cell => cell.text != ""))
  var sales = List<Sale>()
  for index, row in rows {
    bad = BadRow { line: row.line }
    if index > 0 and names[..2].all(name => row.cells.any(cell => cell.text == name)) { fail bad }
    if row.cells.size != rows[0].cells.size { fail bad }

    var named = List<Text>()
    for name in names {
      at = rows[0].cells.find_where(cell => cell.text == name) else fail bad
      if rows[0].cells.count(cell => cell.text == name) > 1 { fail bad }
      if row.cells[at].spans_lines { fail bad }
      named.push(row.cells[at].text)
    }

    if index == 0 or named[1] == "" { continue }
    quantity: Str = named.get(2) else "1"
    digits = quantity.trim_prefix("-")
    if named[0] == "" or digits.size is not 1..=9 or not digits.bytes.all(b => b.is_digit()) {
      fail bad
    }

    sales.push(Sale {
      order: named[0],
      product: named[1],
      quantity: quantity.to_int() else panic("it's digits"),
    })
  }

  if unsplit is some(bad) { fail BadRow { line: bad.number } }
  sales
}

// Returns the orders that are left with any products, as sorted baskets.
pub fn baskets_of(sales: [Sale]) -> List<List<Text>> {
  var baskets = Map<Text, List<Text>>()
  for sale in sales {
    alike = sales.filter(other => other.order == sale.order and other.product == sale.product)
    if alike.sum(other => other.quantity) > 0 {
      _ = baskets.get_or_insert(sale.order, []).push_unique(sale.product)
    }
  }

  baskets.values().map(basket => basket.sorted()).sorted()
}
