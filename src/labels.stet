// The products' names as the report prints them: quoted if they have to be, and with a comma after.
// They wait in a temporary file while the pairs are counted.
import cores
import ./budget { Budget }
import ./names { Id, Names }
import ./scratch { Appender, Extent, Scratch, seal_bytes }

// `text` has each label in order of rank, and `bounds` has a zero and then where each ends, in 8
// bytes.
pub unique type SavedLabels { text: OnePiece, bounds: OnePiece }

unique type OnePiece { piece: Extent, file: Scratch }

fn OnePiece.of(take file: Appender) -> OnePiece {
  piece = file.seal()
  OnePiece { piece, file: file.finish() }
}

// Returns the piece, and `slack` more bytes.
fn OnePiece.load(self, slack: Size) -> List<u8> {
  var bytes = List.filled(@piece.size + max(slack, seal_bytes), u8(0))
  @file.read_into(@piece, edit bytes)
  bytes.truncate(@piece.size + slack)
  bytes
}

// `ids` is by Rank. A core takes a page's worth of them at a time.
pub fn save(take names: Names, ids: [Id], folder: Path, budget: Budget) -> SavedLabels {
  var bounds_file = Appender.new(folder, budget.write_bytes)
  bounds_file.add(u64(0).le_bytes())
  (text, bounds) = cores.fold(
    ids.chunks(budget.page_lines).list(),
    :in_order,
    (Appender.new(folder, budget.write_bytes), bounds_file),
    group => labels_of(names, group),
    (edit files, take group) => {
      start = files.0.unsealed()
      var ends = List<u8>()
      ends.put_le64s(group.ends, end => u64(start + end))
      files.0.add(group.text)
      files.1.add(ends)
    },
  )

  SavedLabels { text: OnePiece.of(text), bounds: OnePiece.of(bounds) }
}

type Group { text: List<u8>, ends: List<Size> }

fn labels_of(names: Names, ids: [Id]) -> Group {
  var text = List<u8>(), ends = List<Size>()
  for id in ids { names.prefetch(id) }
  for id in ids {
    name = names.name(id)
    if name.find_in(needs_quotes) is none {
      text.extend(name)
    } else {
      text.extend(concat(["\"", name.replace("\"", "\"\""), "\""]))
    }

    text.push(',')
    ends.push(text.size)
  }

  Group { text, ends }
}

const needs_quotes = ascii_set(",\"\r")

// A label of up to this size is copied as one vector, so `text` has as many bytes to spare.
pub const short_bytes = 64

pub type Labels { text: List<u8>, bounds: List<u8> }

pub fn SavedLabels.load(take self) -> Labels {
  Labels { text: @text.load(short_bytes), bounds: @bounds.load(0) }
}

// These two are only hints, so a rank may be out of range. The first should come well before.
pub inline fn Labels.prefetch_bounds(self, rank: u32) { @bounds.prefetch(8 * Int(rank)) }

pub inline fn Labels.prefetch_text(self, rank: u32) {
  if @bounds.le64(8 * Int(rank)) is some(start) {
    @text.prefetch(Size(start))
    @text.prefetch(Size(start) + short_bytes - 1)
  }
}

// Writes a label at `at`, and returns where it ends. `out` needs `short_bytes` from there on. For a
// longer label it grows, to leave `room` bytes after it.
pub inline fn Labels.put(self, rank: Size, edit out: List<u8>, at: Size, room: Size) -> Size {
  start = Size(@bounds.load_le64(8 * rank))
  size = Size(@bounds.load_le64(8 * rank + 8)) - start
  if size <= short_bytes {
    out[at..at + short_bytes].copy_from(@text[start..start + short_bytes])
  } else {
    out.grow_to(at + size + room, 0)
    out[at..at + size].copy_from(@text[start..start + size])
  }

  at + size
}
