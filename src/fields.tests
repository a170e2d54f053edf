import random
import ./lines { Separator }
import ./model { Cell, Row }

// Returns the whole rows, and the line and the problem of the one that's refused.
fn rows_of(text: [u8], separator: Separator, lines_at_once: Int) -> (List<Row>, (Int, Text)?) {
  var splitter = Splitter.new(separator.byte), rows = List<Row>(), cells = List<Cell>()
  {
    for group in text.split_inclusive('\n').chunks(lines_at_once) {
      var chunk = concat(group)
      splitter.split(edit chunk, field => {
        cells.push(Cell { text: field.text.utf8_lossy(), spans_lines: field.spans_lines })
        if field.ends_row { rows.push(Row { line: field.row_line, cells: cells.take() }) }
      })
    }

    splitter.finish()
  } catch bad {
    return (rows, (bad.number, "{bad.problem.name}"))
  }

  (rows, none)
}

// Shows each row's line and then its fields in brackets, or else its problem.
fn shown(text: Str, separator: Separator = :comma) -> Text {
  (rows, bad) = rows_of(text, separator, 1)
  var parts: List<Text> =
    rows.map(row => "{row.line}{row.cells.map(cell => "[{cell.text}]").join("")}")
  if bad is some((line, problem)) { parts.push("{line} {problem}") }
  parts.join(" ")
}

test "an empty field keeps its place" {
  expect shown("") == ""
  expect shown("\u{feff}a, b ,\r\n\n,\"\",c,") == "1[a][b][] 2[] 3[][][c][]"
  expect shown("\ta b\t\t\"c\" \t", :tab) == "1[][a b][][c][]"
  expect shown("1  \"2 3\"", :space) == "1[1][][2 3]"
}

test "a quoted field may span lines, and a quote inside a plain one opens nothing" {
  expect shown("a,\"b\r\n\"\"c\"\",d\" ,e\nf") == "1[a][b\n\"c\",d][e] 3[f]"
  expect shown("\"\n \n\",\"\na\n\",\"a\n\nb\nc\"") == "1[][a][a\nb]"
  expect shown("5\" vial\n6\" vial") == "1[5\" vial] 2[6\" vial]"
}

test "a row is refused by the line that it begins on" {
  expect shown("a\n\"b\nc\nd") == "1[a] 2 bad_quotes"
  expect shown("a\n\"b\nc\"d\n\u{0}") == "1[a] 2 bad_quotes"
  expect shown("a\n\"b\nc\",\"\n\u{0}\"") == "1[a] 2 zero_byte"
  expect shown("\"a\n\"\n\"b\nc\rd\"") == "1[a] 3 misplaced_cr"
}

const pieces: List<Text> = [
  "a",
  "Eau de Parfum Intense, Édition Limitée; 100 ml, with a travel spray",
  "x".repeat(31),
  ",",
  ";",
  " ",
  "\t",
  "\r\n",
  "\n",
  "\u{feff}",
]

// A field is sometimes left as it came, so that it may be several, or be broken.
fn drawn_field(edit rng: random.Rng) -> Text {
  var text = List.filled_by(rng.below(6), _ => pieces[rng.below(pieces.size)]).join("")
  if rng.below(30) == 0 { text.add(["\"", "\r", "\u{0}"][rng.below(3)]) }
  match rng.below(4) {
    0 => text
    1 => "\"{text}\"\"{text}\""
    else => "\"{text}\""
  }
}

fn excerpt_of(cell: Cell) -> Cell {
  kept = cell.text.lines().map(line => model.without_blanks(line)).filter(line => line != "")
  Cell { ..cell, text: kept.first_items(2).join("\n") }
}

test "any text is split as the model splits it, wherever the chunks end" (
  seed: u32,
  separator: Separator,
) {
  var rng = random.new(seed), text = ""
  for _ in 0..rng.below(30) {
    if not text.is_empty() {
      text.add(if rng.below(3) == 0 { "\n" } else { "{Char(separator.byte)}" })
    }

    text.add(drawn_field(edit rng))
  }

  (rows, bad) = model.rows_in(text, separator.byte)
  for lines_at_once in [1, 3, 1000] {
    (found, refusal) = rows_of(text, separator, lines_at_once)
    expect found == rows.map(row => Row { ..row, cells: row.cells.map(excerpt_of) })
    expect refusal?.0 == bad?.number and refusal?.1 == bad?.problem.name
  }
}
