// The products that are common enough to be in a qualifying pair, renumbered by popularity.
import parallel
import ./names { Id, Names }

// The best seller has rank 0. Products that sell equally are ranked by name, so that a rank doesn't
// depend on the order of the baskets.
pub type Rank = u32

pub const discarded: Rank = u32.max_value()

pub type Catalog {
  pub readonly basket_count: Size,
  pub readonly sales: List<Size>,  // the number of baskets that have each product, by Rank
  pub readonly ranks: List<Rank>,  // by Id
  pub readonly ids: List<Id>,      // by Rank
}

// A pair is in no more baskets than either of its products, so none that reaches `min_count` is
// lost when the products that don't reach it are discarded.
pub fn Catalog.new(names: Names, sales: [Size], basket_count: Size, min_count: Int) -> Catalog {
  claim result.ranks.size == sales.size
  claim every id in 0..sales.size {
    if sales[id] < min_count { result.ranks[id] == discarded }
  }

  // Each of the others has a rank of its own, with its count.
  claim result.basket_count == basket_count and result.ids.size == result.sales.size
  claim every id in 0..sales.size {
    if sales[id] >= min_count {
      result.ranks[id] < result.sales.size
        and result.sales[result.ranks[id]] == sales[id]
        and result.ids[result.ranks[id]] == id
    }
  }

  // Each rank is one of theirs, and the ranks are in order of popularity.
  claim every rank, id in result.ids { id < sales.size and result.ranks[id] == rank }
  claim every id in result.ids { id < sales.size and sales[id] >= min_count }
  claim is_by_popularity(result.ids, sales)
  claim every i in 1..result.ids.size {
    if result.sales[i - 1] == result.sales[i] {
      names.name(result.ids[i - 1]) <= names.name(result.ids[i])
    }
  }

  var ids = List<Id>()
  for id, count in sales {
    invariant every kept in ids { kept < id and sales[kept] >= min_count }
    invariant every seen in 0..id {
      if sales[seen] >= min_count {
        any kept in ids { kept == seen }
      }
    }

    invariant ids.all_distinct(kept => kept)

    if count >= min_count { ids.push(Id(id)) }
  }

  spec unsorted = ids
  sort_by_popularity(edit ids, sales, names)
  proof permutation_distinct(ids, unsorted, id => id)
  var ranks = List.filled(sales.size, discarded)
  for rank, id in ids {
    invariant every earlier in 0..rank { ranks[ids[earlier]] == earlier }

    ranks[id] = Rank(rank)
  }

  Catalog { basket_count, sales: ids.map(id => sales[id]), ranks, ids }
}

spec fn is_by_popularity(ids: [Id], sales: [Size]) -> Bool {
  (every id in ids { id < sales.size })
    and every i in 1..ids.size { sales[ids[i - 1]] >= sales[ids[i]] }
}

fn sort_by_popularity(edit ids: [Id], sales: [Size], names: Names) {
  proved require every id in ids { id < sales.size }
  claim is_permutation(ids, old ids)
  claim is_by_popularity(ids, sales)
  claim every i in 1..ids.size {
    if sales[ids[i - 1]] == sales[ids[i]] { names.name(ids[i - 1]) <= names.name(ids[i]) }
  }

  ids.sort_by_int(id => -sales[id])

  var bounds: List<Int> = [0]
  for end in 1..ids.size + 1 {
    invariant bounds.size > 0 and 0 <= bounds[bounds.size - 1] < end
    invariant every i in bounds[bounds.size - 1]..min(end, ids.size) {
      sales[ids[i]] == sales[ids[bounds[bounds.size - 1]]]
    }

    invariant every k in 1..bounds.size { are_tied(ids, sales, bounds[k - 1], bounds[k]) }

    invariant every k in 1..bounds.size {
      bounds[k] == ids.size or sales[ids[bounds[k]]] != sales[ids[bounds[k] - 1]]
    }

    invariant end <= ids.size or bounds[bounds.size - 1] == ids.size

    if end == ids.size or sales[ids[end]] != sales[ids[end - 1]] { bounds.push(end) }
  }

  spec by_sales = ids
  parallel.parts(edit ids, bounds, (part, edit tied) => {
    invariant every i in 1..bounds[part] {
      if sales[ids[i - 1]] == sales[ids[i]] { names.name(ids[i - 1]) <= names.name(ids[i]) }
    }

    invariant is_permutation(ids, by_sales)
    invariant every i, id in ids { id < sales.size and sales[id] == sales[by_sales[i]] }

    sort_by_name(edit tied, names)
  })
}

fn sort_by_name(edit ids: [Id], names: Names) {
  claim is_permutation(ids, old ids)
  claim every id in ids {
    any before in old ids { before == id }
  }

  claim every i in 1..ids.size { names.name(ids[i - 1]) <= names.name(ids[i]) }

  ids.sort_by(id => names.name(id))
}

spec fn are_tied(ids: [Id], sales: [Size], start: Int, end: Int) -> Bool {
  0 <= start <= end <= ids.size and every i in start..end {
    ids[i] < sales.size and ids[start] < sales.size and sales[ids[i]] == sales[ids[start]]
  }
}

pub fn Catalog.size(self) -> Size { @sales.size }
