import random
import ./lines { Separator }
import ./model { Sale }

const all_three: List<Text> = ["order", "product", "qty"]

fn sales_of(
  text: Str,
  names: [Text] = all_three,
  separator: Separator = :comma,
  lines_at_once: Int = 1,
) -> List<Sale> {
  named = names.map(name => copy name.bytes)
  columns = Columns { order: named[0], product: named[1], quantity: named.get(2) }
  var reader = Reader.new(columns, separator.byte), sales = List<Sale>()
  for group in text.bytes.split_inclusive('\n').chunks(lines_at_once) {
    var chunk = concat(group)
    batch = reader.read(edit chunk)
    for i, quantity in batch.quantities {
      order = batch.text[batch.orders[i].start..batch.orders[i].end].utf8_lossy()
      product = batch.text[batch.products[i].start..batch.products[i].end].utf8_lossy()
      sales.push(Sale { order, product, quantity })
    }
  }

  reader.finish()
  sales
}

const one_rose = Sale { order: "7", product: "Rose", quantity: 1 }

test "the header is the first row that isn't blank, and its columns may be anywhere" {
  expect sales_of("\n,,,,\nqty,note,\" product \",order,note\n1,,Rose,7,\n,\n") == [one_rose]
  expect sales_of("product,qty,order\nRose,-x,7", all_three[..2]) == [one_rose]
  expect sales_of(" , \n\"\n\"").is_empty()
}

test "a row goes on after a note that spans lines" {
  expect sales_of("order,note,product,more,qty\n7,\"a\n8,,Oud,,1\n\",Rose,\"\n\",1") == [one_rose]
}

test "a row with no product adds nothing, whatever its order and quantity" {
  expect sales_of("order,product,qty\n7,,n/a\n,\" \",1\n\"\n\",\"\n\",\n").is_empty()
}

test "a quantity is one to nine digits, with an optional minus sign" {
  expect parse_quantity("007") == 7 and parse_quantity("-0") == 0
  expect parse_quantity("-999999999") == -999_999_999
  expect parse_quantity(each("", "-", "--1", "+1", "1.0", "- 1", "1e3", "0000000001", "1-")) is none
}

test "a header has to have each named column once, and on one line" {
  expect sales_of("\norder,Product,qty") fails BadRow {
    line: 2,
    problem: :missing_column(:product),
  }

  expect sales_of("qty,order,product,qty") fails BadRow { problem: :repeated_column(:quantity), .. }
  expect sales_of("\"order\n\",product,qty") fails BadRow { problem: :spans_lines(:order), .. }
  expect sales_of("order,product,\"product\ntype\",qty\n7,Rose,,1") == [one_rose]
}

test "each kind of bad row is refused, by the line that it begins on" {
  for (row, problem) in [
    ("product,order", Problem.second_header),
    ("\"order\n\",product,qty,", :second_header),
    (",Rose,order,product", :second_header),
    ("order,product,\"a\nb\"c", :bad_text(:bad_quotes)),
    ("order,product,\"a\nb\rc\"", :bad_text(:misplaced_cr)),
    ("order,product,\"a\n\u{0}\"", :bad_text(:zero_byte)),
    ("7,Rose,1", :wrong_size(3, 4)),
    ("total,,,\"\n\",", :wrong_size(5, 4)),
    ("7,\"Rose\n\",1,", :spans_lines(:product)),
    ("\"7\n8\",,1,", :spans_lines(:order)),
    ("7,,\"1\n2\",", :spans_lines(:quantity)),
    (" ,Rose,1,", :no_order),
    ("7,Rose,,", :bad_quantity),
    ("7,Rose,1,\"a\nb", :bad_text(:bad_quotes)),
    ("7,Rose,1,\"a\n\u{0}\"", :bad_text(:zero_byte)),
  ] {
    _ = sales_of("order,product,qty,note\n7,Oud,1,\"a\nb\"\n{row}\n,Iris,1,\n") catch bad {
      expect bad == BadRow { line: 4, problem }
      continue
    }

    panic("the row was accepted")
  }
}

const usual_fields: List<Text> = ["1", "-2", "007", "\"3\"", "\u{feff}4", "", "\"\""]

const odd_fields: List<Text> = [
  "Rose",
  "qty",
  "1234567890",
  "\"1\n\"",
  "\"\r\n\"",
  "\"a\n1,1\"",
  "\"",
  ",",
  " ",
  "\r",
  "\u{0}",
]

// The columns' names as a header may write them, and fields that only look like those.
const headings: List<Text> = [
  "order",
  "\u{feff}\"order\"",
  "\"order\n\"",
  "product",
  "\" product \"",
  "qty",
  "Order",
  "products",
  "\"order\nproduct\"",
  "1",
]

test "an export is read or refused as the model says, wherever the chunks end" (
  seed: u32,
  separator: Separator,
  has_quantity: Bool,
) {
  names = all_three[..2 + Int(has_quantity)]
  var rng = random.new(seed)
  for _ in 0..20 {
    var header = all_three + ["note"]
    rng.shuffle(edit header)
    var grid = [header].list()
    for _ in 0..rng.below(6) {
      grid.push(header.map(_ => usual_fields[rng.below(usual_fields.size)]))
    }

    for _ in 0..rng.below(3) {
      grid[rng.below(grid.size)][rng.below(header.size)] = odd_fields[rng.below(odd_fields.size)]
    }

    if rng.below(3) == 0 {
      names_and_others = List.filled_by(3 + rng.below(3), _ => headings[rng.below(headings.size)])
      grid.insert(1 + rng.below(grid.size), names_and_others)
    }

    grid.insert(rng.below(grid.size + 1), List<Text>.filled(rng.below(6), ""))
    text = grid.map(row => row.join("{Char(separator.byte)}")).join("\n")
    lines_at_once = 1 + rng.below(4)
    expected = model.sales_in(text, separator.byte, names) catch bad {
      expect sales_of(text, names, separator, lines_at_once) fails BadRow { line, .. }
        and line == bad.line
      continue
    }

    expect sales_of(text, names, separator, lines_at_once) == expected
  }
}
