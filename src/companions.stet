// Keeps each product's strongest companions, as the pairs' totals arrive in any order.
import ./catalog { Rank }

pub data Companion {
  rank: Rank,
  sales: Size,     // the number of baskets that have the companion
  together: Size,  // the number that have both products
}

// Among one product's companions, lift is proportional to `together / sales`, which is compared
// exactly. A tie goes to the better seller, which has more evidence behind it, and then by name.
fn is_stronger(a: Companion, b: Companion) -> Bool {
  left = i128(a.together) * b.sales
  right = i128(b.together) * a.sales
  left > right or (left == right and a.rank < b.rank)
}

fn is_weaker(a: Companion, b: Companion) -> Bool { is_stronger(b, a) }

pub type Companions {
  top: Int where it >= 1,
  kept: List<Heap<Companion>>,  // by Rank, with the weakest first
}

pub fn Companions.new(product_count: Size, top: Int) -> Companions {
  require top >= 1

  Companions { top, kept: List.filled_by(product_count, _ => Heap<Companion>()) }
}

// Offers each product of a pair as a companion of the other. `sales` is by Rank.
pub fn Companions.add_pair(edit self, a: Rank, b: Rank, together: Size, sales: [Size]) {
  @offer(a, Companion { rank: b, sales: sales[b], together })
  @offer(b, Companion { rank: a, sales: sales[a], together })
}

fn Companions.offer(edit self, product: Rank, companion: Companion) {
  edit kept = @kept[product]
  if kept.size < @top {
    kept.push(companion, is_weaker)
  } else if kept.peek() is some(weakest) and is_stronger(companion, weakest) {
    kept.replace_first(companion, is_weaker)
  }
}

// Returns a product's companions, strongest first.
pub fn Companions.of(self, product: Int) -> List<Companion> {
  var companions = copy @kept[product].unordered()
  companions.sort_with(is_stronger)
  companions
}
