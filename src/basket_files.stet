// The first pass for a file with a basket to a line.
//
// All cores look names up in one table, which can't change while they do. So the input is read in
// rounds, and the names that are new in a round join that table when the round ends.
import cores
import ./budget { Budget }
import ./chunks { Chunk, Input, InputFile, Source, Verdict }
import ./lines { BadLine, Mentions, Separator, Span }
import ./names { Id, Names, TooManyProducts, not_known }
import ./pool { Pool }
import ./sieve { Sieve }
import ./survey { Share, Survey }
import ./trade { MaxBasket }

locked port Workers = Pool<Worker>
locked port Newcomers = NewNames

// The first rounds are short, since most of their names are new.
const longest_round = 1024

// The saved baskets go in `folder`.
pub fn read(
  take input: Input,
  separator: Separator,
  budget: Budget,
  folder: Path,
  max_basket: MaxBasket? = none,
) -> Survey {
  // Neither a report nor a bad line comes from a file until it's known not to have changed.
  claim if succeeds or fails BadLine { .. } {
    input.file is none or chunks.InputFile.fail_if_changed returned _
  }

  Input { source, file } = take input
  with Workers = Pool<Worker>.new(), Newcomers = NewNames {} {
    verdict: Verdict<Names, BadLine> = {
      :accepted(read_rounds(source, file, separator, budget, folder, max_basket))
    } catch BadLine(bad) {
      :refused(bad)
    }

    known = chunks.confirm(verdict, file)
    var shares = List<Share>()
    for worker in take Workers.take_all() { shares.push(take worker.share) }
    Survey.of(known, shares)
  }
}

// Adds all of the baskets to the Workers' shares, and returns the names that were in them.
fn read_rounds(
  take source: Source,
  file: InputFile?,
  separator: Separator,
  budget: Budget,
  folder: Path,
  max_basket: MaxBasket?,
) -> Names {
  var round = Round { source }, known = Names.new(), round_size = 1, line_count = 0
  while round.chunks_left == 0 {
    round.chunks_left = round_size
    (line_count, round) = cores.fold_stream(
      round,
      Round.next,
      :in_order,
      line_count,
      (take chunk) => {
        var worker = Workers.borrow() else Worker { share: Share.new(budget, folder, max_basket) }
        (start, end) = chunk.load(file, edit worker.text)
        outcome = worker.add_lines(start, end, separator, known, budget)
        Workers.put_back(worker)
        outcome
      },
      (edit total, take outcome) => match outcome {
        :lines(count) => total += count
        :bad_line(bad) => fail BadLine { ..bad, number: total + bad.number }
      },
    )

    known.add_all(Newcomers.take_all())
    round_size = min(round_size + round_size.ceil_div(2), longest_round)
  }

  known
}

// A round that ends with chunks left has reached the end of the input.
type Round { source: Source, chunks_left: Size = 0 }

fn Round.next(edit self) -> Chunk? {
  if @chunks_left == 0 { return none }
  chunk = try @source.next()
  @chunks_left -= 1
  chunk
}

// A core can only count lines from the start of its chunk.
type Outcome = lines(Size) | bad_line(BadLine)

// The names that are new in this round. Their Ids follow those of the known names.
port type NewNames { names: Names = Names.new() }

// Sets the `ids` at the `unknown` positions, and returns the number of Ids that are now in use.
pub fn NewNames.number(
  edit self,
  text: [u8],
  spans: [Span],
  unknown: [Size],
  known_count: Size,
  edit ids: [Id],
) -> Size fails TooManyProducts {
  for at in unknown {
    id = known_count + @names.add(text[spans[at].start..spans[at].end])
    if id >= not_known { fail TooManyProducts {} }
    ids[at] = Id(id)
  }

  known_count + @names.size()
}

pub fn NewNames.take_all(edit self) -> Names { replace(edit @names, Names.new()) }

// One core's share of the survey, and the buffers that it uses for each chunk.
type Worker {
  share: Share,
  sieve: Sieve = Sieve.new(),
  text: List<u8> = [],
  found: Mentions = Mentions {},
  ids: List<Id> = [],
}

// Counts and saves the baskets in a part of `text`.
fn Worker.add_lines(
  edit self,
  start: Size,
  end: Size,
  separator: Separator,
  known: Names,
  budget: Budget,
) -> Outcome {
  edit text = @text[start..end]
  edit ids = @ids
  var id_count = known.size()
  ids.clear()
  line_count = lines.split(
    edit text,
    separator.byte,
    edit @found,
    budget.chunk_bytes,
    (so_far, edit found) => {
      // Only a chunk's last line can be of any length, so just that one loses its repeats.
      number_the_rest(so_far, found.spans, known, edit ids, edit id_count)
      first = found.lines.partition_point(line => line < found.lines[found.lines.size - 1])
      kept = first + @sieve.drop_repeats(edit ids[first..], id_count)
      ids.truncate(kept)
      found.truncate(kept)
    },
  ) catch BadLine(bad) {
    return :bad_line(bad)
  }

  number_the_rest(text, @found.spans, known, edit ids, edit id_count)
  @share.add(edit ids, edit @found.lines, id_count)
  :lines(line_count)
}

// Adds an Id for each of `spans` that has none yet, and keeps `id_count` above them all.
fn number_the_rest(
  text: [u8],
  spans: [Span],
  known: Names,
  edit ids: List<Id>,
  edit id_count: Size,
) {
  first = ids.size
  ids.grow_to(spans.size, 0)
  unknown = known.find_all(text, spans[first..], edit ids[first..])
  if not unknown.is_empty() {
    id_count = Newcomers.number(text, spans[first..], unknown, known.size(), edit ids[first..])
  }
}
