// Drops the repeats from a long line while it's still being split, since a name takes far more
// memory to keep track of than it does as text.
import ./names { Id }

pub type Sieve { is_seen: List<Bool> = [] }  // by Id
  claim every mark in @is_seen { not mark }

pub fn Sieve.new() -> Sieve { Sieve {} }

// Moves one of each product to the start of a basket, and returns how many there are. Each Id is
// below `id_count`.
pub fn Sieve.drop_repeats(edit self, edit basket: [Id], id_count: Size) -> Size {
  claim result <= basket.size
  claim every id: Id { basket[..result].has(id) == (old basket).has(id) }
  claim every j in 0..result { not basket[..j].has(basket[j]) }

  @is_seen.grow_to(id_count, false)
  var kept: Size = 0
  for at in 0..basket.size {
    invariant kept <= at
    invariant every i in at..basket.size { basket[i] == (old basket)[i] }
    invariant every other: Id { (@is_seen.get(other) == true) == basket[..kept].has(other) }

    // What's kept has just the products that have been passed.
    invariant every other: Id { basket[..kept].has(other) == (old basket)[..at].has(other) }

    id = basket[at]
    if @is_seen[id] { continue }
    @is_seen[id] = true
    basket[kept] = id
    kept += 1
  }

  for at, id in basket[..kept] {
    invariant every other, mark in @is_seen {
      not mark or any k in at..kept { basket[k] == other }
    }

    @is_seen[id] = false
  }

  kept
}
