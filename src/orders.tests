import random
import system { FakeDisk }
import ./model

with Fs, Disk, FileInfo, FileControl = FakeDisk.new()

// Returns each ledger's baskets. The products are named by their Ids.
fn grouped(sales: [model.Sale], budget: Budget) -> List<List<List<Text>>> {
  var spiller = Spiller.new(budget.order_shelves, budget, ".")
  for sale in sales {
    product = Id(sale.product.to_int() else panic("it's a number"))
    spiller.add(Sale { order: sale.order, product, quantity: sale.quantity })
  }

  orders = spiller.finish()
  var ledgers = List<List<List<Text>>>()
  for shelf in orders.in_use {
    orders.each_ledger(shelf, budget, ".", ledger => {
      items = ledger.kept()
      baskets = items.chunks_by(item => item.order)
      ledgers.push(baskets.map(basket => basket.map(item => "{item.product}").sorted()))
    })
  }

  ledgers
}

test "orders come out as the model's baskets, however often they're spilled" (seed: u32) {
  var rng = random.new(seed)
  sales = List.filled_by(rng.below(100), _ => model.Sale {
    order: "0".repeat([0, 1, 200][rng.below(3)]) + "{rng.below(6)}",
    product: "{[0, 1, 128, 4_294_967_293][rng.below(4)]}",
    quantity: [1, 1, 2, 0, -1, 999_999_999, -999_999_999][rng.below(7)],
  })

  budget = Budget {
    write_bytes: 1 + rng.below(500),
    order_shelves: 2 + rng.below(3),
    sale_packet_bytes: 1 + rng.below(300),
    ledger_bytes: 1 << rng.below(14),
  }

  expect grouped(sales, budget).flatten().sorted() == model.baskets_of(sales)
}

test "no ledger holds many orders, even if they only grow once all have begun" {
  sales =
    List.filled_by(2000, n => model.Sale { order: "{n % 20}", product: "{n / 20}", quantity: 1 })
  ledgers = grouped(sales, Budget { write_bytes: 512, order_shelves: 2, ledger_bytes: 30_000 })
  expect ledgers.all(baskets => baskets.size <= 2)
  expect ledgers.flatten().map(basket => basket.size) == List.filled(20, 100)
}
