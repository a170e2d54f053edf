import random
import ./helpers { refusal_of }
import ./model

// Shows each name in brackets, and each line's end as a period.
fn shown(input: Str, separator: Separator = :comma) -> Text {
  var text = copy input.bytes, found = Mentions { spans: [Span { start: 0, end: 0 }], lines: [0] }
  line_feeds = split(edit text, separator.byte, edit found, 1, (_, edit _) => {})
  expect line_feeds == input.count("\n")

  var lines = List<Text>.filled(input.bytes.split_inclusive('\n').size, "")
  for at, span in found.spans {
    lines[found.lines[at]].add("[{text[span.start..span.end].utf8_lossy()}]")
  }

  lines.map(line => line + ".").join("")
}

test "names are split at the separator, and trimmed" {
  expect shown("") == ""
  expect shown("Rose,Oud Noir\nIris\n") == "[Rose][Oud Noir].[Iris]."
  expect shown(" Rose ,\tOud\r\n\r\n,,Iris,") == "[Rose][Oud]..[Iris]."
  expect shown("a,b;c", :semicolon) == "[a,b][c]."
  expect shown("a b\t\tc", :tab) == "[a b][c]."
  expect shown("1  2 3 \n4", :space) == "[1][2][3].[4]."
}

test "a quoted name can hold separators and quotes" {
  expect shown(`"Oud, Intense",Rose`) == "[Oud, Intense][Rose]."
  expect shown(`Rose, "The ""One""" ,"",5" vial`) == `[Rose][The "One"][5" vial].`
  expect shown("\" Rose \"\r\n\"Iris\"") == "[Rose].[Iris]."
}

test "broken quotes are refused, with their line" {
  expect shown("a\n\n\"b,c\nd\"") fails BadLine { number: 3, problem: :bad_quotes }
  expect shown(`"a`) fails BadLine { number: 1, problem: :bad_quotes }
  expect shown(`"a""`) fails BadLine { number: 1, problem: :bad_quotes }
  expect shown(`"a"b,c`) fails BadLine { number: 1, problem: :bad_quotes }
}

test "a zero byte is refused, unless an earlier line is bad" {
  expect shown("a\n\nb,c\u{0}\n\"d") fails BadLine { number: 3, problem: :zero_byte }
  expect shown("a\n\"b\u{0}") fails BadLine { number: 2, problem: :zero_byte }
  expect shown("a\n\"b\n\u{0}") fails BadLine { number: 2, problem: :bad_quotes }
}

test "a misplaced CR is its line's problem, unless that line has a zero byte" {
  expect shown("a\n\"b\"\r\"c\"\r") fails BadLine { number: 2, problem: :misplaced_cr }
  expect shown("a\rb\n\u{0}") fails BadLine { number: 1, problem: :misplaced_cr }
  expect shown("a\rb\u{0}\n") fails BadLine { number: 1, problem: :zero_byte }
  expect shown("\"a\r\nb\rc") fails BadLine { number: 1, problem: :bad_quotes }
}

test "CRs and zeros at every place around a vector's width" {
  for size in 1..200 {
    name = "x".repeat(size)
    expect shown("{name}\r\r\n{name}\r") == "[{name}].[{name}]."
    for after in ["y", "y\n{name}"] {
      expect shown("{name}\r{after}") fails BadLine { number: 1, problem: :misplaced_cr }
      expect shown("{name}\r\r{after}") fails BadLine { number: 1, problem: :misplaced_cr }
      expect shown("{name}\r\n\u{0}{after}") fails BadLine { number: 2, problem: :zero_byte }
    }
  }
}

test "names of every length around a vector's width" {
  for size in 1..100 {
    name = "x".repeat(size)
    expect shown("{name},{name}\n{name}") == "[{name}][{name}].[{name}]."
  }
}

const pieces: List<Text> = [
  "a",
  "Oud Noir",
  "Eau de Parfum Intense, Édition Limitée; 100 ml, with a travel spray",
  "!",
  ",",
  ",",
  ";",
  " ",
  "\t",
  "\r",
  "\r\n",
  "\n",
  "\n",
  `"a,b; c"`,
  `" ""x"" "`,
  `5" vial`,
  "\u{feff}",
  "\"\u{feff}a\"",
  "Ｒose",  // This starts with the same byte as a byte-order mark.
]

test "any text is split as the model splits it" (seed: u32, separator: Separator) {
  var rng = random.new(seed), input = "", expected = ""
  for _ in 0..rng.below(200) {
    line = List.filled_by(rng.below(8), _ => pieces[rng.below(pieces.size)]).join("") + "\n"
    baskets = model.baskets_in(line, separator.byte) catch bad {
      expect refusal_of(() => shown(line, separator)) == (bad.number, bad.problem.name)
      continue
    }

    input.add(line)
    for basket in baskets { expected.add(basket.map(name => "[{name}]").join("") + ".") }
  }

  expect shown(input, separator) == expected
}
