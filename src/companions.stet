// Keeps each product's strongest companions, as the pairs' totals arrive in any order.
import ./catalog { Rank }

// The number of baskets that have both some product and the one with this rank.
pub data Total { rank: Rank, together: Size }

pub data Companion {
  rank: Rank,
  sales: Size,     // the number of baskets that have the companion
  together: Size,  // the number that have both products
}

// Among one product's companions, lift is proportional to `together / sales`, which is compared
// exactly. A tie goes to the better seller, which has more evidence behind it, and then by name.
fn is_stronger(a: Companion, b: Companion) -> Bool {
  // Selling less alone, or more with the product, never counts against a companion.
  claim if 0 < a.sales < b.sales and a.together >= b.together > 0 { result }
  claim if 0 < a.sales <= b.sales and a.together > b.together { result }

  left = i128(a.together) * b.sales
  right = i128(b.together) * a.sales
  left > right or (left == right and a.rank < b.rank)
}

// Any two companions come in one order, and no three form a cycle. So the strongest few are the
// same whichever order the pairs arrive in.
pub proof fn strength_is_a_total_order(a: Companion, b: Companion, c: Companion) {
  require a.sales > 0, b.sales > 0, c.sales > 0
  claim if a.rank != b.rank { is_stronger(a, b) != is_stronger(b, a) }
  claim if is_stronger(a, b) and is_stronger(b, c) { is_stronger(a, c) }
}

fn is_weaker(a: Companion, b: Companion) -> Bool { is_stronger(b, a) }

pub type Companions {
  top: Int where it >= 1,
  standings: List<Standing>,    // by Rank
  kept: List<Heap<Companion>>,  // by Rank, with the weakest first
}

// Most pairs are turned away, and this has all that it takes to do so, in one place in memory.
// `to_beat` is the weakest companion that's kept, or `nobody` while there's room for more.
type Standing { sales: Size, to_beat: Companion }

const nobody = Companion { rank: 0, sales: 1, together: 0 }

// `sales` is by Rank.
pub fn Companions.new(sales: [Size], top: Int) -> Companions {
  require top >= 1

  Companions {
    top,
    standings: sales.map(count => Standing { sales: count, to_beat: nobody }),
    kept: List.filled_by(sales.size, _ => Heap<Companion>()),
  }
}

// Offers each product of a pair as a companion of the other.
pub inline fn Companions.add_pair(edit self, a: Rank, b: Rank, together: Size) {
  @offer(a, Companion { rank: b, sales: @standings[b].sales, together })
  @offer(b, Companion { rank: a, sales: @standings[a].sales, together })
}

inline fn Companions.offer(edit self, product: Rank, companion: Companion) {
  if is_stronger(companion, @standings[product].to_beat) { @keep(product, companion) }
}

fn Companions.keep(edit self, product: Rank, companion: Companion) {
  edit kept = @kept[product]
  if kept.size < @top {
    kept.push(companion, is_weaker)
  } else {
    kept.replace_first(companion, is_weaker)
  }

  if kept.size == @top and kept.peek() is some(weakest) { @standings[product].to_beat = weakest }
}

// Returns a product's companions, strongest first.
pub fn Companions.of(self, product: Int) -> List<Companion> {
  var companions = copy @kept[product].unordered()
  companions.sort_with(is_stronger)
  companions
}
