// The products that are common enough to be in a qualifying pair, renumbered by popularity.
import ./names { Names }
import ./survey { Id }

// The best seller has rank 0. Products that sell equally are ranked by name, so that a rank doesn't
// depend on the order of the baskets.
pub type Rank = u32

pub const discarded: Rank = u32.max_value()

pub type Catalog {
  pub readonly basket_count: Size,
  pub readonly sales: List<Size>,  // the number of baskets that have each product, by Rank
  pub readonly ranks: List<Rank>,  // by Id
  ids: List<Id>,                   // by Rank
  names: Names,
}

// A pair is in no more baskets than either of its products, so none that reaches `min_count` is
// lost when the products that don't reach it are discarded.
pub fn Catalog.new(
  take names: Names,
  sales: [Size],
  basket_count: Size,
  min_count: Int,
) -> Catalog {
  var ids = List<Id>()
  for id, count in sales {
    if count >= min_count { ids.push(Id(id)) }
  }

  ids.sort_by(id => (-sales[id], names.name(id)))
  var ranks = List.filled(sales.size, discarded)
  for rank, id in ids { ranks[id] = Rank(rank) }
  Catalog { basket_count, sales: ids.map(id => sales[id]), ranks, ids, names }
}

pub fn Catalog.size(self) -> Size { @sales.size }

pub fn Catalog.name(self, rank: Int) -> [u8] { @names.name(@ids[rank]) }
