import ./model

type Product = Id where it < 6
type Limit = Int where 2 <= it <= 6

// Returns each basket's products afterward, and the number of baskets that were left out.
fn after_leaving_out(baskets: [List<Id>], most: MaxBasket) -> (List<List<Id>>, Size) {
  var ids = baskets.flatten(), numbers = List<Size>()
  for number, basket in baskets { numbers.grow_by(basket.size, number) }

  left_out = leave_out(edit ids, edit numbers, most)
  var kept = List.filled(baskets.size, List<Id>())
  for at, number in numbers { kept[number].push(ids[at]) }
  (kept, left_out)
}

test "a basket at the limit stays, however often it repeats its products" {
  expect after_leaving_out([[1, 2, 3], [1, 2], [], [4, 4, 5, 4, 5], [1, 1, 1, 2, 3]], 2)
    == ([[], [1, 2], [], [4, 4, 5, 4, 5], []], 2)
  expect after_leaving_out([[1, 2, 3]], Int.max_value()) == ([[1, 2, 3]], 0)
  expect after_leaving_out([], 2) == ([], 0)
}

fn named(baskets: [List<Id>]) -> List<List<Text>> {
  baskets.filter(basket => not basket.is_empty()).map(basket => basket.map(id => "{id}"))
}

test "just the model's baskets stay" (drawn: List<List<Product>>, most: Limit) {
  baskets = drawn.map(basket => basket.map(product => Id(product)))
  expected = model.within(named(baskets), most)
  (kept, left_out) = after_leaving_out(baskets, most)
  expect named(kept) == expected
  expect left_out == named(baskets).size - expected.size
}
