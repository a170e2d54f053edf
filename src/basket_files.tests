import file_changes
import io
import random
import system { FakeDisk, FakeStdin }
import tasks
import ./helpers { refusal_of, sorted_baskets }
import ./model

with Fs, Disk, FileInfo, FileControl = FakeDisk.new()

fn survey_of(text: Str, chunk_bytes: Size, max_basket: MaxBasket? = none) -> Survey {
  Fs.files["baskets"] = copy text.bytes
  read(chunks.open("baskets", chunk_bytes), :comma, Budget { write_bytes: 16 }, ".", max_basket)
}

fn read_all(take input: Input) -> Survey { read(input, :comma, Budget {}, ".") }

fn Survey.sales_by_name(self) -> List<(Text, Int)> {
  List.filled_by(@names.size(), id => (@names.name(id).utf8_lossy(), Int(@sales[id]))).sorted()
}

test "a product counts once in a basket, wherever the chunks end" {
  text = "\u{feff}rose,oud,rose\n\niris,iris\r\noud,musk,iris\n,\nmusk,rose"
  found = survey_of(text, each(1, 2, 3, 7, 20, 1000))

  expect found.sales_by_name() == [("iris", 2), ("musk", 2), ("oud", 2), ("rose", 2)]
  expect found.basket_count == 4
  expect sorted_baskets(found)
    == [["iris"], ["musk", "rose"], ["oud", "musk", "iris"], ["rose", "oud"]]
}

test "cores that meet the same new names give each one Id" {
  baskets: List<List<Text>> = List.filled_by(12, n => ["p{n / 3}", "q{n / 2}"])
  simulate(() => {
    found = survey_of(baskets.map(basket => basket.join(",")).join("\n"), 6) catch _ { return }
    read_back = sorted_baskets(found) catch _ { return }
    expect found.names.size() == 10 and read_back == baskets
  })
}

test "however the cores share the baskets, one with two products is noticed" {
  middle = each("a,a", "a,b")
  simulate(only: [], () => {
    found = survey_of("a\nb,b\n\nc\n{middle}\nb\nd,d,d\n", 4)
    expect found.has_pairs() == (middle == "a,b")
  })
}

test "however the cores share the baskets, those that are too large are neither counted nor saved" {
  chunk_bytes = each(1, 12, 1000)
  simulate(only: [], () => {
    found = survey_of("a,b,c\na,a,b,a\n\nc,d,d,e\nb,c,e,a\nc\nb,e,a", chunk_bytes, max_basket: 2)
    expect found.basket_count == 2 and found.too_large == 4
    expect found.sales_by_name() == [("a", 1), ("b", 1), ("c", 1), ("d", 0), ("e", 0)]
    expect sorted_baskets(found) == [["a", "b"], ["c"]]
  })
}

test "long lines are read whole, and Ids widen as the catalog grows" (seed: u32) {
  var rng = random.new(seed)
  baskets: List<List<Text>> =
    List.filled_by(4, _ => List.filled_by(1 + rng.below(600), n => "p{n}"))
  found = survey_of(baskets.map(basket => basket.join(",")).join("\n"), 100 + rng.below(1000))
  expect sorted_baskets(found) == baskets.sorted()
}

test "a long line keeps each of its products, wherever its repeats are dropped" (seed: u32) {
  var rng = random.new(seed)
  baskets: List<List<Text>> = List.filled_by(4, _ => {
    variety = 1 + rng.below(300)
    List.filled_by(
      1 + rng.below([3, 4000][rng.below(2)]),
      n => "{rng.below(1 + n % variety + n / 99)}",
    )
  })

  text = baskets.map(basket => basket.join([",", " ,,"][rng.below(2)])).join("\n")
  max_basket: MaxBasket = 2 + rng.below(400)
  found = survey_of(text, 1 << (6 + rng.below(7)), max_basket)
  kept = model.within(baskets, max_basket).map(basket => Set.of(basket).keys())
  expect sorted_baskets(found) == kept.sorted()
  expect found.too_large == baskets.size - kept.size
}

test "sales are exact beyond 8 bits, and a product counts again a whole group later" {
  times = each(254, 255, 256, 512)
  found = survey_of(("b\n" + "a,a\n".repeat(times)).repeat(2), 1 << 16)
  expect found.sales_by_name() == [("a", 2 * times), ("b", 2)]
  expect found.basket_count == 2 * times + 2
}

test "a bad line is numbered from the start of the input" {
  text = "a,b\n\n".repeat(100) + "\"c\na,b\n\"d\n"
  expect survey_of(text, each(1, 16, 1000)) fails BadLine { number: 201, problem: :bad_quotes }
}

table Piece | text: Str {
  name      | "a"
  comma     | ","
  blank     | " "
  quote     | "\""
  zero      | "\u{0}"
  cr        | "\r"
  lf        | "\n"
  crlf      | "\r\n"
  good_line | "a,b\n"
}

test "the model's first bad line is refused, from a file or a pipe, wherever the chunks end" (
  pieces: List<Piece>,
) {
  text = pieces.map(piece => piece.text).join("")
  Fs.files["baskets"] = copy text.bytes
  expected = model.first_bad_line(text, ',')
  for chunk_bytes in [1, 2, 5, 1000] {
    expect refusal_of(() => read_all(chunks.open("baskets", chunk_bytes))) == expected
    with Stdin = FakeStdin.new(text) {
      expect refusal_of(() => read_all(chunks.open(none, chunk_bytes))) == expected
    }
  }
}

test "a file that shrinks while it's read is a failure" {
  Fs.files["baskets"] = "a,b\n".repeat(10).into_bytes()
  input = chunks.open("baskets", 8)
  io.open_to_write("baskets").resize(20)
  expect read_all(input) fails io.Error { reason: :changed, .. }
}

test "a file that changes once it's open is said to have, whatever is in either version" (
  before: List<Piece>,
  after: List<Piece>,
) {
  texts = [before, after].map(pieces => pieces.map(piece => piece.text).join(""))
  if texts[0] == texts[1] { return }
  for chunk_bytes in [1, 5, 1000] {
    Fs.write_file("baskets", texts[0])
    input = chunks.open("baskets", chunk_bytes)
    _ = tasks.sleep(1s)
    file_changes.create("baskets").add(texts[1])
    expect read_all(input) fails io.Error { reason: :changed, .. }
  }
}

test "empty input has no baskets" {
  found = survey_of("", 10)
  expect found.basket_count == 0 and found.sales.is_empty() and found.baskets.blocks.is_empty()
}
