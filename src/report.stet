// Writes the report as CSV, with a line for each companion of each product.
import ./budget { Budget }
import ./catalog { Catalog }
import ./picks { Picks, Wanted }

const header = "product,companion,together,product_baskets,companion_baskets,lift\n"

// Lists the products from the best seller down, and each one's companions from the strongest down.
pub fn write<E>(
  catalog: Catalog,
  chosen: Picks,
  wanted: Wanted,
  budget: Budget,
  add: fn([u8]) fails E,
) {
  add(header)
  for section in 0..chosen.section_count() {
    for page in chosen.pages(section, wanted, budget) {
      var text = List<u8>()
      picks.each_entry(page.entries, page.section, (entry, _) => {
        sales = catalog.sales[entry.product]
        other_sales = catalog.sales[entry.companion]
        lift = lift_in_thousandths(entry.together, sales, other_sales, catalog.basket_count)
        add_name(edit text, catalog.name(entry.product))
        add_name(edit text, catalog.name(entry.companion))
        text.extend("{entry.together},{sales},{other_sales},")
        text.extend("{lift / 1000}.{Int(lift % 1000).zero_pad(3)}\n")
      })

      add(text)
    }
  }
}

// Lift is how many times more often two products are bought together than they would be by chance.
// A half rounds up.
fn lift_in_thousandths(together: Size, sales: Size, other_sales: Size, basket_count: Size) -> i128 {
  require sales > 0, other_sales > 0
  claim (2 * result - 1) * sales * other_sales
    <= 2000 * together * basket_count
    < (2 * result + 1) * sales * other_sales

  by_chance = i128(sales) * other_sales
  (i128(together) * basket_count * 2000 + by_chance) / (2 * by_chance)
}

test lift_in_thousandths {
  1, 1, 1, 1                         => 1000
  2, 4, 3, 4                         => 667
  1, 2000, 2000, 2000                => 1
  1, 2001, 2001, 2001                => 0
  1 << 55, 1 << 55, 1 << 55, 1 << 56 => 2000
}

const needs_quotes = ascii_set(",\"\r")

fn add_name(edit line: List<u8>, name: [u8]) {
  if name.find_in(needs_quotes) is none {
    line.extend(name)
  } else {
    line.extend(concat(["\"", name.replace("\"", "\"\""), "\""]))
  }

  line.push(',')
}

test "a name is quoted only if it has to be" {
  var line = List<u8>()
  for name in ["No. 5", "Oud, Intense", `5" vial`] { add_name(edit line, name) }
  expect line == `No. 5,"Oud, Intense","5"" vial",`.bytes
}
