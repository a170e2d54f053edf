// The products' names as the report prints them: quoted if they have to be, and with a comma after.
// They wait in a temporary file while the pairs are counted.
import cores
import ./names { Id, Names }
import ./scratch { Scratch }

// `text` has each label in order of rank, and `ends` has where each ends, in 8 bytes.
pub unique type SavedLabels { text: Scratch, ends: Scratch }

// `ids` is by Rank. A core takes `group_size` of them at a time.
pub fn save(take names: Names, ids: [Id], folder: Path, group_size: Size) -> SavedLabels {
  files = SavedLabels { text: Scratch.new(folder), ends: Scratch.new(folder) }
  _ = cores.fold(
    ids.chunks(group_size).list(),
    :in_order,
    0,
    group => labels_of(names, group),
    (edit _, take group) => {
      start = files.text.append(group.text).at
      var ends = List<u8>()
      ends.put_le64s(group.ends, end => u64(start + end))
      _ = files.ends.append(ends)
    },
  )

  files
}

type Group { text: List<u8>, ends: List<Size> }

fn labels_of(names: Names, ids: [Id]) -> Group {
  var text = List<u8>(), ends = List<Size>()
  for id in ids { names.prefetch(id) }
  for id in ids {
    name = names.name(id)
    if name.find_in(needs_quotes) is none {
      text.extend(name)
    } else {
      text.extend(concat(["\"", name.replace("\"", "\"\""), "\""]))
    }

    text.push(',')
    ends.push(text.size)
  }

  Group { text, ends }
}

const needs_quotes = ascii_set(",\"\r")

// A label of up to this size is copied as one vector, so `text` has as many bytes to spare.
pub const short_bytes = 64

pub type Labels { text: List<u8>, bounds: List<u8> }

pub fn SavedLabels.load(take self) -> Labels {
  size = @text.size()
  var text = List.filled(size + short_bytes, u8(0)), bounds = List.filled(8 + @ends.size(), u8(0))
  @text.read_into(0, edit text[..size])
  @ends.read_into(0, edit bounds[8..])
  Labels { text, bounds }
}

// These two are only hints, so a rank may be out of range. The first should come well before.
pub inline fn Labels.prefetch_bounds(self, rank: u32) { @bounds.prefetch(8 * Int(rank)) }

pub inline fn Labels.prefetch_text(self, rank: u32) {
  if @bounds.le64(8 * Int(rank)) is some(start) {
    @text.prefetch(Size(start))
    @text.prefetch(Size(start) + short_bytes - 1)
  }
}

// Writes a label at `at`, and returns where it ends. `out` needs `short_bytes` from there on. For a
// longer label it grows, to leave `room` bytes after it.
pub inline fn Labels.put(self, rank: Size, edit out: List<u8>, at: Size, room: Size) -> Size {
  start = Size(@bounds.load_le64(8 * rank))
  size = Size(@bounds.load_le64(8 * rank + 8)) - start
  if size <= short_bytes {
    out[at..at + short_bytes].copy_from(@text[start..start + short_bytes])
  } else {
    out.grow_to(at + size + room, 0)
    out[at..at + size].copy_from(@text[start..start + size])
  }

  at + size
}
