// Adds up the quantities of some orders in memory, to find what's left in their baskets.
import ./names { Id }
import ./rows { Quantity }

pub data Sale { order: [u8], product: Id, quantity: Quantity }

// A product in an order. A ledger numbers its orders from 0.
pub data Item { order: u32, product: Id }

pub type Ledger {
  numbers: Map<List<u8>, u32> = Map(),
  totals: Map<Item, i128> = Map(),
  order_bytes: Size = 0,
}

pub fn Ledger.new() -> Ledger { Ledger {} }

pub fn Ledger.add(edit self, sale: Sale) {
  next = u32(@numbers.size)
  order = copy @numbers.get_or_insert(sale.order, next)
  if order == next { @order_bytes += sale.order.size }
  @totals.get_or_insert(Item { order, product: sale.product }, 0) += sale.quantity
}

// What an order or an item takes, with its Map's spare room and the lists that it's copied to.
const entry_bytes = 128

// Whether it takes more memory than `bytes`, and could be divided.
pub fn Ledger.is_too_large(self, bytes: Size) -> Bool {
  @numbers.size > 1 and (@numbers.size + @totals.size) * entry_bytes + @order_bytes > bytes
}

// Returns the items that weren't all returned, an order at a time.
pub fn Ledger.kept(self) -> List<Item> {
  var items = List<Item>()
  for item, total in @totals {
    if total > 0 { items.push(item) }
  }

  items.sort_by_int(item => item.order)
  items
}
