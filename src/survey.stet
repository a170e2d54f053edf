// What the first pass finds: the number of baskets that each product is in, and the baskets
// themselves, which are saved as numbers for the second pass.
//
// src/basket_files.stet or src/exports.stet reads the input, and gives each core a Share to fill.
import ./budget { Budget }
import ./names { Id, Names }
import ./saved { Block, Saved, Width }
import ./scratch { Appender }
import ./tally { Tally }
import ./trade { MaxBasket }

pub data Survey {
  names: Names,
  sales: List<Size>,   // the number of baskets that have each product, by Id
  basket_count: Size,  // leaves out empty baskets
  too_large: Size,     // the number of baskets that were left out, which only add to `names`
  pair_rate: F64,      // a pair's usual total, divided by the sales of both its products
  baskets: Saved,      // in no particular order, and each with no product repeated
}

// Whether any basket that stays has two different products. Each adds one to the sales for each
// that it has.
pub fn Survey.has_pairs(self) -> Bool { @sales.sum() > @basket_count }

// These two count the baskets that were too large as well, each of which has a pair.
pub fn Survey.input_has_baskets(self) -> Bool { @basket_count > 0 or @too_large > 0 }

pub fn Survey.input_has_pairs(self) -> Bool { @has_pairs() or @too_large > 0 }

// Leaves out those that were always returned, or only in baskets that were too large.
pub fn Survey.product_count(self) -> Int { @sales.count(count => count > 0) }

// The baskets that one core has counted and saved.
pub type Share {
  file: Appender,
  block_bytes: Size,
  max_basket: MaxBasket?,
  too_large: Size = 0,
  blocks: List<Block> = [],
  width: Width = 1,  // of the block that isn't sealed yet
  tally: Tally = Tally.new(),
  numbers: List<u8> = [],
}

// The saved baskets go in `folder`.
pub fn Share.new(budget: Budget, folder: Path, max_basket: MaxBasket?) -> Share {
  file = Appender.new(folder, budget.write_bytes)
  Share { file, block_bytes: budget.block_bytes, max_basket }
}

// Counts and saves some whole baskets, apart from those that are too large. Each of `ids` is below
// `id_count`, and `baskets` has the number of the basket that it's in. Those numbers never fall.
pub fn Share.add(edit self, edit ids: [Id], edit baskets: List<Size>, id_count: Size) {
  require ids.size == baskets.size

  if @max_basket is some(most) { @too_large += trade.leave_out(edit ids, edit baskets, most) }

  width = saved.width_for(Id(id_count))
  @numbers.grow_to(width * baskets.size + saved.slack_bytes, 0)
  @tally.make_room(id_count)
  size = @tally.add(ids[..baskets.size], baskets, width, edit @numbers)
  @save(size, width)
}

// Saves the first `size` bytes of `numbers`.
fn Share.save(edit self, size: Size, width: Width) {
  if width != @width or @file.unsealed() >= @block_bytes { @end_block() }
  @width = width
  @file.add(@numbers[..size])
}

fn Share.end_block(edit self) {
  if @file.unsealed() > 0 {
    @blocks.push(Block { file: 0, extent: @file.seal(), width: @width })
  }
}

pub fn Survey.of(take names: Names, take shares: List<Share>) -> Survey {
  var sales = List<Size>.filled(names.size(), 0), basket_count = 0
  pair_count = shares.sum(share => share.tally.pair_count)
  too_large = shares.sum(share => share.too_large)
  var baskets = Saved { files: [], blocks: [] }
  for unfinished in take shares {
    var share = unfinished
    share.end_block()
    share.tally.add_sales_to(edit sales)
    basket_count += share.tally.basket_count
    baskets.blocks.extend(share.blocks.map(block => Block { ..block, file: baskets.files.size }))
    baskets.files.push((take share.file).finish())
  }

  pair_rate = 2.0 * pair_count / max(sales.sum(count => F64(count)), 1.0).powi(2)
  Survey { names, sales, basket_count, too_large, pair_rate, baskets }
}
