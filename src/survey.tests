import system { FakeDisk }

with Fs, Disk, FileInfo, FileControl = FakeDisk.new()

fn survey_of(text: Str, chunk_bytes: Size, saved: Scratch) -> Survey {
  Fs.files["baskets"] = copy text.bytes
  read(io.reader("baskets"), :comma, chunk_bytes, saved)
}

test "a product counts once in a basket, wherever the chunks end" {
  saved = Scratch.new(".")
  text = "\u{feff}rose,oud,rose\n\niris,iris\r\noud,musk,iris\n,\nmusk,rose"
  found = survey_of(text, each(1, 7, 20, 1000), saved)

  expect List.filled_by(found.names.size(), id => found.names.name(id).utf8_lossy())
    == ["rose", "oud", "iris", "musk"]
  expect found.sales == [2, 2, 2, 2]
  expect found.basket_count == 4

  ids = found.blocks.flat_map(block => saved.read(block).load_le32s(id => id))
  expect ids == [0, 1, end_of_basket, 1, 3, 2, end_of_basket, 3, 0, end_of_basket]
}

test "a bad line is numbered from the start of the input" {
  text = "a,b\n\n".repeat(100) + "\"c\na,b\n\"d\n"
  expect survey_of(text, each(1, 16, 1000), Scratch.new(".")) fails lines.BadQuotes {
    line_number: 201,
  }
}

test "empty input has no baskets" {
  found = survey_of("", 10, Scratch.new("."))
  expect found.basket_count == 0 and found.sales.is_empty() and found.blocks.is_empty()
}
