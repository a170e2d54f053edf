// The first pass, and the only one that reads the input. It counts the baskets that each product is
// in, and saves the baskets as numbers for the second pass.
//
// All cores look names up in one table, which can't change while they do. So the input is read in
// rounds, and the names that are new in a round join that table when the round ends.
import cores
import ./budget { Budget }
import ./chunks { Chunk, Input, Source }
import ./lines { BadLine, Mentions, Separator, Span }
import ./names { Id, Names, TooManyProducts, not_known }
import ./pool { Pool }
import ./saved { Block, Saved, Width }
import ./scratch { Appender }
import ./sieve { Sieve }
import ./tally { Tally }
import ./trade { MaxBasket }

pub data Survey {
  names: Names,
  sales: List<Size>,   // the number of baskets that have each product, by Id
  basket_count: Size,  // leaves out empty baskets
  too_large: Size,     // the number of baskets that were left out, which only add to `names`
  pair_rate: F64,      // a pair's usual total, divided by the sales of both its products
  baskets: Saved,      // in no particular order, and each with no product repeated
}

// Whether any basket has two different products. Each adds one to the sales for each that it has.
pub fn Survey.has_pairs(self) -> Bool { @sales.sum() > @basket_count }

// Leaves out those that were always returned, or only in baskets that were too large.
pub fn Survey.product_count(self) -> Int { @sales.count(count => count > 0) }

locked port Workers = Pool<Worker>
locked port Newcomers = NewNames

// The first rounds are short, since most of their names are new.
const longest_round = 1024

// The saved baskets go in `folder`.
pub fn read(
  take input: Input,
  separator: Separator,
  budget: Budget,
  folder: Path,
  max_basket: MaxBasket? = none,
) -> Survey {
  // Neither a report nor a bad line comes from a file until it's known not to have changed.
  claim if succeeds or fails BadLine { .. } {
    input.file is none or chunks.InputFile.fail_if_changed returned _
  }

  Input { source, file } = take input
  var round = Round { source }, known = Names.new(), round_size = 1, line_count = 0
  with Workers = Pool<Worker>.new(), Newcomers = NewNames {} {
    while round.chunks_left == 0 {
      round.chunks_left = round_size
      (line_count, round) = cores.fold_stream(
        round,
        Round.next,
        :in_order,
        line_count,
        (take chunk) => {
          var worker = Workers.borrow() else Worker { share: Share.new(budget, folder, max_basket) }
          (start, end) = chunk.load(file, edit worker.text)
          outcome = worker.add_lines(start, end, separator, known, budget)
          Workers.put_back(worker)
          outcome
        },
        (edit total, take outcome) => match outcome {
          :lines(count) => total += count
          :bad_line(bad) => fail BadLine { ..bad, number: total + bad.number }
        },
      ) catch BadLine(bad) {
        // A line may only look bad because it was still being written.
        if file is some(unfinished) { unfinished.fail_if_changed() }
        fail bad
      }

      known.add_all(Newcomers.take_all())
      round_size = min(round_size + round_size.ceil_div(2), longest_round)
    }

    if file is some(finished) { finished.fail_if_changed() }
    var shares = List<Share>()
    for worker in take Workers.take_all() { shares.push(take worker.share) }
    Survey.of(known, shares)
  }
}

// A round that ends with chunks left has reached the end of the input.
type Round { source: Source, chunks_left: Size = 0 }

fn Round.next(edit self) -> Chunk? {
  if @chunks_left == 0 { return none }
  chunk = try @source.next()
  @chunks_left -= 1
  chunk
}

// A core can only count lines from the start of its chunk.
type Outcome = lines(Size) | bad_line(BadLine)

// The names that are new in this round. Their Ids follow those of the known names.
port type NewNames { names: Names = Names.new() }

// Sets the `ids` at the `unknown` positions, and returns the number of Ids that are now in use.
pub fn NewNames.number(
  edit self,
  text: [u8],
  spans: [Span],
  unknown: [Size],
  known_count: Size,
  edit ids: [Id],
) -> Size fails TooManyProducts {
  for at in unknown {
    id = known_count + @names.add(text[spans[at].start..spans[at].end])
    if id >= not_known { fail TooManyProducts {} }
    ids[at] = Id(id)
  }

  known_count + @names.size()
}

pub fn NewNames.take_all(edit self) -> Names { replace(edit @names, Names.new()) }

// One core's share of the survey, and the buffers that it uses for each chunk.
type Worker {
  share: Share,
  sieve: Sieve = Sieve.new(),
  text: List<u8> = [],
  found: Mentions = Mentions {},
  ids: List<Id> = [],
}

// Counts and saves the baskets in a part of `text`.
fn Worker.add_lines(
  edit self,
  start: Size,
  end: Size,
  separator: Separator,
  known: Names,
  budget: Budget,
) -> Outcome {
  edit text = @text[start..end]
  edit ids = @ids
  edit repeats = @sieve
  var id_count = known.size()
  ids.clear()
  line_count = lines.split(
    edit text,
    separator.byte,
    edit @found,
    budget.chunk_bytes,
    (so_far, edit found) => {
      // Only a chunk's last line can be of any length, so just that one loses its repeats.
      number_the_rest(so_far, found.spans, known, edit ids, edit id_count)
      first = found.lines.partition_point(line => line < found.lines[found.lines.size - 1])
      kept = first + repeats.drop_repeats(edit ids[first..], id_count)
      ids.truncate(kept)
      found.truncate(kept)
    },
  ) catch BadLine(bad) {
    return :bad_line(bad)
  }

  number_the_rest(text, @found.spans, known, edit ids, edit id_count)
  @share.add(edit ids, edit @found.lines, id_count)
  :lines(line_count)
}

// Adds an Id for each of `spans` that has none yet, and keeps `id_count` above them all.
fn number_the_rest(
  text: [u8],
  spans: [Span],
  known: Names,
  edit ids: List<Id>,
  edit id_count: Size,
) {
  first = ids.size
  ids.grow_to(spans.size, 0)
  unknown = known.find_all(text, spans[first..], edit ids[first..])
  if not unknown.is_empty() {
    id_count = Newcomers.number(text, spans[first..], unknown, known.size(), edit ids[first..])
  }
}

// The baskets that one core has counted and saved.
pub type Share {
  file: Appender,
  block_bytes: Size,
  max_basket: MaxBasket?,
  too_large: Size = 0,
  blocks: List<Block> = [],
  width: Width = 1,  // of the block that isn't sealed yet
  tally: Tally = Tally.new(),
  numbers: List<u8> = [],
}

// The saved baskets go in `folder`.
pub fn Share.new(budget: Budget, folder: Path, max_basket: MaxBasket?) -> Share {
  file = Appender.new(folder, budget.write_bytes)
  Share { file, block_bytes: budget.block_bytes, max_basket }
}

// Counts and saves some whole baskets, apart from those that are too large. Each of `ids` is below
// `id_count`, and `baskets` has the number of the basket that it's in. Those numbers never fall.
pub fn Share.add(edit self, edit ids: [Id], edit baskets: List<Size>, id_count: Size) {
  require ids.size == baskets.size

  if @max_basket is some(most) { @too_large += trade.leave_out(edit ids, edit baskets, most) }

  width = saved.width_for(Id(id_count))
  @numbers.grow_to(width * baskets.size + saved.slack_bytes, 0)
  @tally.make_room(id_count)
  size = @tally.add(ids[..baskets.size], baskets, width, edit @numbers)
  @save(size, width)
}

// Saves the first `size` bytes of `numbers`.
fn Share.save(edit self, size: Size, width: Width) {
  if width != @width or @file.unsealed() >= @block_bytes { @end_block() }
  @width = width
  @file.add(@numbers[..size])
}

fn Share.end_block(edit self) {
  if @file.unsealed() > 0 {
    @blocks.push(Block { file: 0, extent: @file.seal(), width: @width })
  }
}

pub fn Survey.of(take names: Names, take shares: List<Share>) -> Survey {
  var sales = List<Size>.filled(names.size(), 0), basket_count = 0
  pair_count = shares.sum(share => share.tally.pair_count)
  too_large = shares.sum(share => share.too_large)
  var baskets = Saved { files: [], blocks: [] }
  for unfinished in take shares {
    var share = unfinished
    share.end_block()
    share.tally.add_sales_to(edit sales)
    basket_count += share.tally.basket_count
    baskets.blocks.extend(share.blocks.map(block => Block { ..block, file: baskets.files.size }))
    baskets.files.push((take share.file).finish())
  }

  pair_rate = 2.0 * pair_count / max(sales.sum(count => F64(count)), 1.0).powi(2)
  Survey { names, sales, basket_count, too_large, pair_rate, baskets }
}
