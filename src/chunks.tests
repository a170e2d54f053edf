import system { FakeDisk }

with Fs, Disk, FileInfo, FileControl = FakeDisk.new()

table Piece | text: Str {
  letter    | "a"
  line_feed | "\n"
  mark      | "\u{feff}"
  long_name | "a".repeat(overshoot_bytes - 2)
}

type Pieces = List<Piece> where it.size <= 12

test "the chunks have each line once, whether they're ranges or are read in order" (
  pieces: Pieces,
) {
  text = pieces.map(piece => piece.text).join("")
  Fs.files["in"] = copy text.bytes
  is_in_order = each(false, true)
  for chunk_bytes in [2 + text.size / 100, 3 + text.size / 3, overshoot_bytes, text.size + 1] {
    var input = if is_in_order {
      Input { source: in_order(io.reader("in"), chunk_bytes), file: none }
    } else {
      open("in", chunk_bytes)
    }

    var buffer = List<u8>(), joined = List<u8>()
    while take input.source.next() is some(chunk) {
      (start, end) = chunk.load(input.file, edit buffer)
      expect start == end or joined.is_empty() or joined.ends_with("\n")
      joined.extend(buffer[start..end])
    }

    expect joined == text.bytes
  }
}
