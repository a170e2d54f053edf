// Writes the report as CSV, with a line for each companion of each product.
import cores
import ./budget { Budget }
import ./catalog { Catalog }
import ./labels { Labels }
import ./picks { Page, Picks, Wanted }
import ./pool { Pool }

const header = "product,companion,together,product_baskets,companion_baskets,lift\n"

// Texts are used again, since fresh memory costs more than formatting does.
locked port Texts = Pool<List<u8>>

// Lists the products from the best seller down, and each one's companions from the strongest down.
// Returns whether there's any line after the header.
pub fn write<E: Copy>(
  catalog: Catalog,
  names: Labels,
  take chosen: Picks,
  wanted: Wanted,
  budget: Budget,
  folder: Path,
  add: concurrent fn([u8]) fails E,
) -> Bool {
  add(header)
  var listed_bytes = 0
  with Texts = Pool<List<u8>>.new() {
    while chosen.next_batch(wanted, budget, folder) is some(pages) {
      listed_bytes += cores.fold(
        pages,
        :in_order,
        0,
        page => {
          var text = Texts.borrow() else []
          size = format(catalog, names, page, edit text)
          (text, size)
        },
        (edit total, take formatted) => {
          add(formatted.0[..formatted.1])
          total += formatted.1
          Texts.put_back(take formatted.0)
        },
      )
    }
  }

  listed_bytes > 0
}

// This is room for two short labels and four numbers.
const line_room = 256

// How many bytes of entries ahead a companion's name is fetched. Its place is fetched twice as
// early.
const prefetch_bytes = 64

// Writes a page's lines at the start of `text`, and returns their size.
simd fn format(catalog: Catalog, names: Labels, page: Page, edit text: List<u8>) -> Size {
  var at: Size = 0
  picks.each_entry(page.entries, page.section, (entry, entry_at) => {
    names.prefetch_bounds(page.guess_companion(entry_at + 2 * prefetch_bytes))
    soon = page.guess_companion(entry_at + prefetch_bytes)
    catalog.sales.prefetch(soon)
    names.prefetch_text(soon)

    sales = catalog.sales[entry.product]
    other_sales = catalog.sales[entry.companion]
    if text.size < at + line_room { text.grow_by(16 * line_room, 0) }
    at = names.put(entry.product, edit text, at, line_room)
    at = names.put(entry.companion, edit text, at, line_room)
    at = put_number(edit text, at, entry.together, ',')
    at = put_number(edit text, at, sales, ',')
    at = put_number(edit text, at, other_sales, ',')
    (whole, thousandths) = split_lift(entry.together, sales, other_sales, catalog.basket_count)
    at = put_number(edit text, at, whole, '.')
    text.store_le32(at, (four_digits[thousandths] >> 8) | (u32('\n') << 24))
    at += 4
  })

  at
}

// Each number below 10,000 in ASCII, with its first digit in the lowest byte.
const four_digits = List.filled_by(10_000, n => n.zero_pad(4).bytes.load_le32(0))

// Writes a number and the byte that follows it, and returns where they end.
inline fn put_number(edit text: [u8], at: Size, number: Size, after: u8) -> Size {
  var end = at
  if number < 100_000_000 {
    digits = u64(four_digits[number / 10_000]) | (u64(four_digits[number % 10_000]) << 32)

    // The last digit is never taken for a leading zero.
    zeros = (digits ^ 0x0030_3030_3030_3030).trailing_zeros() / 8
    text.store_le64(at, digits >> (8 * zeros))
    end += 8 - zeros
  } else {
    digits = "{number}"
    end += digits.size
    text[at..end].copy_from(digits.bytes)
  }

  text[end] = after
  end + 1
}

// Returns the whole part of a lift and its thousandths, in 64 bits where the numbers allow.
inline fn split_lift(
  together: Size,
  sales: Size,
  other_sales: Size,
  basket_count: Size,
) -> (Size, Size) {
  require sales > 0, other_sales > 0
  claim i128(result.0) * 1000 + result.1
    == lift_in_thousandths(together, sales, other_sales, basket_count)
  claim result.1 < 1000

  by_chance = i128(sales) * other_sales
  observed = i128(together) * basket_count
  if by_chance < 1 << 60 and observed < 1 << 51 {
    lift = (Int(observed) * 2000 + Int(by_chance)) / (2 * Int(by_chance))
    return (lift / 1000, lift % 1000)
  }

  lift = lift_in_thousandths(together, sales, other_sales, basket_count)
  (Size(lift / 1000), Size(lift % 1000))
}

// Lift is how many times more often two products are bought together than they would be by chance.
// A half rounds up.
fn lift_in_thousandths(together: Size, sales: Size, other_sales: Size, basket_count: Size) -> i128 {
  require sales > 0, other_sales > 0
  claim (2 * result - 1) * sales * other_sales
    <= 2000 * together * basket_count
    < (2 * result + 1) * sales * other_sales

  by_chance = i128(sales) * other_sales
  (i128(together) * basket_count * 2000 + by_chance) / (2 * by_chance)
}

test lift_in_thousandths {
  1, 1, 1, 1                         => 1000
  2, 4, 3, 4                         => 667
  1, 2000, 2000, 2000                => 1
  1, 2001, 2001, 2001                => 0
  1 << 55, 1 << 55, 1 << 55, 1 << 56 => 2000
}
