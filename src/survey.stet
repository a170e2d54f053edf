// The first pass, and the only one that reads the input. It counts the baskets that each product is
// in, and saves the baskets as numbers for the second pass.
//
// All cores look names up in one table, which can't change while they do. So the input is read in
// rounds, and the names that are new in a round join that table when the round ends.
import cores
import ./budget { Budget }
import ./chunks { Chunk, Input, Source }
import ./lines { BadQuotes, Separator, Span }
import ./names { Id, Names, TooManyProducts, not_known }
import ./pool { Pool }
import ./saved { Block, Saved, Width }
import ./scratch { Appender }

pub data Survey {
  names: Names,
  sales: List<Size>,   // the number of baskets that have each product, by Id
  basket_count: Size,  // leaves out empty baskets
  pair_rate: F64,      // a pair's usual total, divided by the sales of both its products
  baskets: Saved,      // in no particular order, and each with no product repeated
}

locked port Workers = Pool<Worker>
locked port Newcomers = NewNames

// The first rounds are short, since most of their names are new.
const longest_round = 1024

// The saved baskets go in `folder`.
pub fn read(take input: Input, separator: Separator, budget: Budget, folder: Path) -> Survey {
  Input { source, file } = take input
  var round = Round { source }, known = Names.new(), round_size = 1, line_count = 0
  with Workers = Pool<Worker>.new(), Newcomers = NewNames {} {
    while round.chunks_left == 0 {
      round.chunks_left = round_size
      (line_count, round) = cores.fold_stream(
        round,
        Round.next,
        :in_order,
        line_count,
        (take chunk) => {
          var worker = Workers.borrow()
            else Worker { file: Appender.new(folder, budget.write_bytes) }
          (start, end) = chunk.load(file, edit worker.text)
          outcome = worker.add_lines(start, end, separator, known, budget)
          Workers.put_back(worker)
          outcome
        },
        (edit total, take outcome) => match outcome {
          :lines(count) => total += count
          :bad_line(number) => fail BadQuotes { line_number: total + number }
        },
      )

      new_names = Newcomers.take_all()
      for id in 0..new_names.size() { known.add(new_names.name(id)) }
      round_size = min(round_size + round_size.ceil_div(2), longest_round)
    }

    combine(known, Workers.take_all())
  }
}

// A round that ends with chunks left has reached the end of the input.
type Round { source: Source, chunks_left: Size = 0 }

fn Round.next(edit self) -> Chunk? {
  if @chunks_left == 0 { return none }
  chunk = try @source.next()
  @chunks_left -= 1
  chunk
}

// A core can only count lines from the start of its chunk.
type Outcome = lines(Size) | bad_line(Int)

// The names that are new in this round. Their Ids follow those of the known names.
port type NewNames { names: Names = Names.new() }

// Sets the `ids` at the `unknown` positions, and returns the number of Ids that are now in use.
pub fn NewNames.number(
  edit self,
  text: [u8],
  spans: [Span],
  unknown: [Size],
  known_count: Size,
  edit ids: [Id],
) -> Size fails TooManyProducts {
  for at in unknown {
    id = known_count + @names.add(text[spans[at].start..spans[at].end])
    if id >= not_known { fail TooManyProducts {} }
    ids[at] = Id(id)
  }

  known_count + @names.size()
}

pub fn NewNames.take_all(edit self) -> Names { replace(edit @names, Names.new()) }

// One core's share of the survey, and the buffers that it uses for each chunk.
type Worker {
  file: Appender,
  blocks: List<Block> = [],
  tally: Tally = Tally {},
  text: List<u8> = [],
  spans: List<Span> = [],
  ids: List<Id> = [],
  numbers: List<u8> = [],
}

// Counts and saves the baskets in a part of `text`.
fn Worker.add_lines(
  edit self,
  start: Size,
  end: Size,
  separator: Separator,
  known: Names,
  budget: Budget,
) -> Outcome {
  edit text = @text[start..end]
  line_count = lines.split(edit text, separator.byte, edit @spans) catch bad {
    return :bad_line(bad.line_number)
  }

  @ids.grow_to(@spans.size, 0)
  edit ids = @ids[..@spans.size]
  unknown = known.find_all(text, @spans, edit ids)
  var id_count = known.size()
  if not unknown.is_empty() {
    id_count = Newcomers.number(text, @spans, unknown, id_count, edit ids)
  }

  width = saved.width_for(Id(id_count))
  @numbers.grow_to(width * ids.size + saved.slack_bytes, 0)
  @tally.make_room(id_count, line_count + 1)
  size = @tally.add(ids, @spans, width, edit @numbers)
  @save(size, width, budget)
  :lines(line_count)
}

// Saves the first `size` bytes of `numbers`.
fn Worker.save(edit self, size: Size, width: Width, budget: Budget) {
  extent = @file.append(@numbers[..size])
  if edit @blocks.last() is some(last)
      and last.width == width
      and last.extent.size < budget.block_bytes {
    last.extent.size += size
  } else {
    @blocks.push(Block { file: 0, extent, width })
  }
}

fn combine(take names: Names, take workers: List<Worker>) -> Survey {
  var sales = List<Size>.filled(names.size(), 0), basket_count = 0
  pair_count = workers.sum(worker => worker.tally.pair_count)
  var baskets = Saved { files: [], blocks: [] }
  for worker in take workers {
    worker.tally.add_sales_to(edit sales)
    basket_count += worker.tally.basket_count()
    baskets.blocks.extend(worker.blocks.map(block => Block { ..block, file: baskets.files.size }))
    baskets.files.push((take worker.file).finish())
  }

  pair_rate = 2.0 * pair_count / max(sales.sum(count => F64(count)), 1.0).powi(2)
  Survey { names, sales, basket_count, pair_rate, baskets }
}

// Counts in 32 bits, to make the most of the cache, and settles those counts before they overflow.
type Tally {
  recent: List<ProductTally> = [],
  recent_baskets: u32 = 0,
  settled: List<Size> = [],
  settled_baskets: Size = 0,
  pair_count: F64 = 0.0,
}

// Baskets are numbered from 1, so a new product's `last_basket` matches none of them.
type ProductTally { sales: u32 = 0, last_basket: u32 = 0 }

fn Tally.basket_count(self) -> Size { @settled_baskets + @recent_baskets }

fn Tally.add_sales_to(self, edit sales: [Size]) {
  for id, product in @recent { sales[id] += product.sales }
  for id, count in @settled { sales[id] += count }
}

fn Tally.make_room(edit self, id_count: Size, more_baskets: Size) {
  if more_baskets + @recent_baskets > u32.max_value() {
    var settled = List<Size>.filled(max(@recent.size, @settled.size), 0)
    @add_sales_to(edit settled)
    self = Tally { settled, settled_baskets: @basket_count(), pair_count: @pair_count }
  }

  @recent.grow_to(id_count, ProductTally {})
}

// How many names ahead a product's tally is fetched.
const prefetch_distance = 32

// Counts each product once for each basket that it's in, and writes it to `numbers` once. Returns
// the size of those.
fn Tally.add(edit self, ids: [Id], spans: [Span], width: Width, edit numbers: [u8]) -> Size {
  require ids.size == spans.size

  edit products = @recent[..]
  var basket = @recent_baskets, line = -1, size = 0, basket_size = 0, pair_count = 0
  for i, id in ids {
    if ids.get(i + prefetch_distance) is some(later) { products.prefetch(later) }
    starts_basket = spans[i].line != line
    line = spans[i].line
    basket += u32(Int(starts_basket))
    saved.store(edit numbers, size, id, starts_basket)

    edit product = products[id]
    is_new = Int(product.last_basket != basket)
    product.last_basket = basket
    product.sales += u32(is_new)
    size += width * is_new
    basket_size = basket_size * (1 - Int(starts_basket))
    pair_count += basket_size * is_new
    basket_size += is_new
  }

  @recent_baskets = basket
  @pair_count += F64(pair_count)
  size
}
