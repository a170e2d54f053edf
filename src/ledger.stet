// Adds up the quantities of some orders in memory, to find what's left in their baskets.
import ./names { Id }
import ./rows { Quantity }

pub data Sale { order: [u8], product: Id, quantity: Quantity }

// A product in an order. A ledger numbers its orders from 0.
pub data Item { order: u32, product: Id }

pub type Ledger {
  numbers: Map<List<u8>, u32> = Map(),
  totals: Map<Item, i128> = Map(),
  order_bytes: Size = 0,
}
  claim every at in 0..@numbers.size { @numbers.value_at(at) == at }
  claim every item, _ in @totals { item.order < @numbers.size }

// How many of a product an order has bought, less those that it has returned.
spec fn Ledger.net(self, order: [u8], product: Id) -> i128 {
  number = @numbers.get(order) else return 0
  @totals.get(Item { order: number, product }) else 0
}

pub fn Ledger.new() -> Ledger {
  claim every order: List<u8> {
    every product: Id { result.net(order, product) == 0 }
  }

  Ledger {}
}

pub fn Ledger.add(edit self, sale: Sale) {
  claim @net(sale.order, sale.product) == (old self).net(sale.order, sale.product) + sale.quantity

  // A return never cancels another order's sale, or another product's.
  claim every other: List<u8> {
    every product: Id {
      if other != sale.order or product != sale.product {
        @net(other, product) == (old self).net(other, product)
      }
    }
  }

  next = u32(@numbers.size)
  order = copy @numbers.get_or_insert(sale.order, next)
  if order == next { @order_bytes += sale.order.size }
  @totals.get_or_insert(Item { order, product: sale.product }, 0) += sale.quantity
}

// What an order or an item takes, with its Map's spare room and the lists that it's copied to.
const entry_bytes = 128

// Whether it takes more memory than `bytes`, and could be divided.
pub fn Ledger.is_too_large(self, bytes: Size) -> Bool {
  @numbers.size > 1 and (@numbers.size + @totals.size) * entry_bytes + @order_bytes > bytes
}

// Returns the items that weren't all returned, an order at a time.
pub fn Ledger.kept(self) -> List<Item> {
  claim every item: Item { result.has(item) == ((@totals.get(item) else 0) > 0) }
  claim every at in 1..result.size { result[at - 1].order <= result[at].order }

  var items = List<Item>()
  for item, total in @totals {
    if total > 0 { items.push(item) }
  }

  items.sort_by_int(item => item.order)
  items
}
