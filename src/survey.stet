// The first pass, and the only one that reads the input. It counts the baskets that each product is
// in, and saves the baskets as numbers for the second pass.
//
// All cores look names up in one table, which can't change while they do. So the input is read in
// rounds, and the names that are new in a round join that table when the round ends.
import cores
import io
import streams
import system
import ./lines { Separator }
import ./names { Id, Names, TooManyProducts, not_known }
import ./scratch { Extent, Scratch }

// Each saved block is a series of little-endian Ids, with this after each basket.
pub const end_of_basket: Id = u32.max_value()

pub data Survey {
  names: Names,
  sales: List<Size>,     // the number of baskets that have each product, by Id
  basket_count: Size,    // leaves out empty baskets
  blocks: List<Extent>,  // the baskets that have a pair, each with no product repeated
}

// The first rounds are short, since most of their names are new.
const longest_round = 64

pub fn read(
  take input: io.Reader,
  separator: Separator,
  chunk_bytes: Size,
  saved: Scratch,
) -> Survey {
  var source = Source {
    input,
    lines: streams.LineReader.new_batching(system.no_limit, chunk_bytes),
  }

  var tally = Tally {}, known = Names.new(), round_size = 1
  while not source.has_ended {
    source.chunks_left = round_size
    (tally, source) = cores.fold_stream(
      source,
      Source.next,
      :in_order,
      tally,
      (take chunk) => look_up(chunk, separator, known),
      (edit total, take found) => total.add(found, known.size(), saved),
    )

    for number in 0..tally.new_names.size() { known.add(tally.new_names.name(number)) }
    tally.new_names = Names.new()
    round_size = min(2 * round_size, longest_round)
  }

  Survey {
    names: known,
    sales: tally.products.map(product => product.sales),
    basket_count: tally.basket_count,
    blocks: tally.blocks,
  }
}

type Source {
  input: io.Reader,
  lines: streams.LineReader,
  chunks_left: Size = 0,  // in this round
  has_ended: Bool = false,
}

// Whole lines of the input.
type Chunk { text: List<u8>, first_line_number: Int }

const byte_order_mark: [u8] = [0xef, 0xbb, 0xbf]

fn Source.next(edit self) -> Chunk? {
  if @chunks_left == 0 { return none }
  @chunks_left -= 1

  first_line_number = @lines.number + 1
  has_lines = @lines.next(() => @input.next()) catch streams.LineTooLong(_) {
    panic("lines have no limit")
  }

  if not has_lines {
    @has_ended = true
    return none
  }

  var text = @lines.take_line_with_ending()
  if first_line_number == 1 and text.starts_with(byte_order_mark) {
    text.remove_range(0, byte_order_mark.size)
  }

  Chunk { text, first_line_number }
}

// A chunk's baskets. There's an entry in `unknown` for each `not_known` in `ids`.
type Found { ids: List<Id>, unknown: List<lines.Span>, text: List<u8> }

fn look_up(take chunk: Chunk, separator: Separator, known: Names) -> Found {
  var text = take chunk.text, spans = List<lines.Span>()
  _ = lines.split(edit text, separator.byte, edit spans) catch bad {
    fail lines.BadQuotes { line_number: chunk.first_line_number - 1 + bad.line_number }
  }

  var numbers = List.filled(spans.size, not_known), ids = List<Id>()
  unknown = known.find_all(text, spans, edit numbers).map(at => spans[at])
  for i, span in spans {
    ids.push(numbers[i])
    if spans.get(i + 1)?.line != span.line { ids.push(end_of_basket) }
  }

  Found { ids, unknown, text }
}

type Tally {
  new_names: Names = Names.new(),  // their Ids follow those of the known names
  products: List<ProductTally> = [],
  basket_count: Size = 0,
  blocks: List<Extent> = [],
}

// Baskets are numbered from 1, so a new product's `last_basket` matches none of them.
type ProductTally { sales: Size = 0, last_basket: Size = 0 }

fn Tally.add(edit self, take found: Found, known_count: Size, saved: Scratch) {
  var ids = take found.ids, next = 0
  for span in found.unknown {
    number = known_count + @new_names.add(found.text[span.start..span.end])
    if number >= not_known { fail TooManyProducts {} }
    while ids[next] != not_known { next += 1 }
    ids[next] = Id(number)
  }

  @products.grow_to(known_count + @new_names.size(), ProductTally {})
  block = @count_sales(ids)
  if not block.is_empty() { @blocks.push(saved.append(block)) }
}

// Counts each product once for each basket that it's in, and returns the block to save.
fn Tally.count_sales(edit self, ids: [Id]) -> List<u8> {
  var block = List.filled(4 * ids.size, u8(0)), basket_start: Size = 0, end: Size = 0
  for id in ids {
    block.store_le32(end, id)
    if id == end_of_basket {
      product_count = (end - basket_start) / 4
      @basket_count += Int(product_count > 0)
      if product_count >= 2 { basket_start = end + 4 }
      end = basket_start
    } else {
      edit product = @products[id]
      is_first = Int(product.last_basket != @basket_count + 1)
      product.last_basket = @basket_count + 1
      product.sales += is_first
      end += 4 * is_first
    }
  }

  block.truncate(end)
  block
}
