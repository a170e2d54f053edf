fn kept_of(sales: [(Str, Id, Quantity)]) -> List<(u32, Id)> {
  var ledger = Ledger.new()
  for (order, product, quantity) in sales { ledger.add(Sale { order, product, quantity }) }
  ledger.kept().map(item => (item.order, item.product))
}

test "an order's items come together, once each, and 007 isn't 7" {
  expect kept_of([("7", 1, 1), ("007", 1, 1), ("7", 2, 1), ("7", 1, 5)]) == [(0, 1), (0, 2), (1, 1)]
}

test "a return cancels a sale in its own order, even if it comes first" {
  expect kept_of([("a", 1, -1), ("a", 1, 1), ("a", 2, 0), ("b", 1, -3)]).is_empty()
  expect kept_of([("a", 1, 2), ("b", 1, -2), ("a", 2, -2), ("a", 1, -1)]) == [(0, 1)]
}

test "totals are exact beyond 32 bits" {
  sales = List<(Str, Id, Quantity)>.filled(each(3, 5), ("a", 1, 999_999_999))
  returns = List<(Str, Id, Quantity)>.filled(sales.size, ("a", 1, -999_999_999))
  expect kept_of(sales) == [(0, 1)]
  expect kept_of(returns).is_empty() and kept_of(sales + returns).is_empty()
}

test "long orders count toward a ledger's size, but one order is never too large" {
  var ledger = Ledger.new()
  ledger.add(Sale { order: "a".repeat(5000), product: 1, quantity: 1 })
  expect not ledger.is_too_large(1)
  ledger.add(Sale { order: "b", product: 1, quantity: 1 })
  expect ledger.is_too_large(5000) and not ledger.is_too_large(6000)
}
