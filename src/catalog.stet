// The products that are common enough to be in a qualifying pair, renumbered by popularity.
import parallel
import ./names { Id, Names }

// The best seller has rank 0. Products that sell equally are ranked by name, so that a rank doesn't
// depend on the order of the baskets.
pub type Rank = u32

pub const discarded: Rank = u32.max_value()

pub type Catalog {
  pub readonly basket_count: Size,
  pub readonly sales: List<Size>,  // the number of baskets that have each product, by Rank
  pub readonly ranks: List<Rank>,  // by Id
  pub readonly ids: List<Id>,      // by Rank
}

// A pair is in no more baskets than either of its products, so none that reaches `min_count` is
// lost when the products that don't reach it are discarded.
pub fn Catalog.new(names: Names, sales: [Size], basket_count: Size, min_count: Int) -> Catalog {
  claim result.ranks.size == sales.size
  claim every id in 0..sales.size {
    if sales[id] < min_count { result.ranks[id] == discarded }
  }

  tested claim every id in 0..sales.size {
    if sales[id] >= min_count {
      result.ranks[id] < result.sales.size and result.sales[result.ranks[id]] == sales[id]
    }
  }

  var ids = List<Id>()
  for id, count in sales {
    invariant every kept in ids { kept < id and sales[kept] >= min_count }

    if count >= min_count { ids.push(Id(id)) }
  }

  sort_by_popularity(edit ids, sales, names)
  var ranks = List.filled(sales.size, discarded)
  for rank, id in ids { ranks[id] = Rank(rank) }

  Catalog { basket_count, sales: ids.map(id => sales[id]), ranks, ids }
}

fn sort_by_popularity(edit ids: [Id], sales: [Size], names: Names) {
  claim every id in ids {
    any before in old ids { before == id }
  }

  ids.sort_by_int(id => -sales[id])

  var bounds: List<Int> = [0]
  for end in 1..=ids.size {
    if end == ids.size or sales[ids[end]] != sales[ids[end - 1]] { bounds.push(end) }
  }

  parallel.parts(edit ids, bounds, (_, edit tied) => tied.sort_by(id => names.name(id)))
}

pub fn Catalog.size(self) -> Size { @sales.size }
