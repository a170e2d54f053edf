// Keeps the narrow columns of large baskets in memory. Each product of such a basket pairs with all
// of those before it, so it would be spilled many times over if strips couldn't refer to it here.

pub port type Store { columns: List<u8>, most_bytes: u32 }
  claim @columns.size <= @most_bytes

pub fn Store.new(most_bytes: u32) -> Store { Store { columns: [], most_bytes } }

// Returns where the columns now start, or none if there's no room for them.
pub fn Store.keep(edit self, columns: [u8]) -> u32? {
  claim (result is none) == (old @columns.size + columns.size > @most_bytes)
  claim if result is some(at) {
    at == old @columns.size and @columns == old @columns + columns
  }

  claim if result is none { @columns == old @columns }

  if @columns.size + columns.size > @most_bytes { return none }
  @columns.extend(columns)
  u32(@columns.size - columns.size)
}

pub fn Store.take_all(edit self) -> List<u8> { @columns.take() }
