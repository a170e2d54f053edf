import file_details
import system { FakeDisk }
import tasks

with Fs, Disk, FileInfo, FileControl = FakeDisk.new()

fn Scratch.read(self, piece: Extent) -> List<u8> {
  var bytes = List.filled(piece.size + seal_bytes, u8(0))
  @read_into(piece, edit bytes)
  copy bytes[..piece.size]
}

const rose = Extent { at: 0, size: 4 }
const oud = Extent { at: 8, size: 3 }

test "what's appended is read back, from a file with no name" {
  scratch = Scratch.new(".")
  expect scratch.append(0, "rose") == oud.at and scratch.append(oud.at, "oud") == scratch.size()
  expect scratch.read(oud) == "oud".bytes and scratch.read(rose) == "rose".bytes
  expect io.list_names(".").is_empty()
}

test "an Appender's pieces are read back, wherever its buffer ends" {
  var file = Appender.new(".", each(1..20))
  file.add("ro")
  file.add("se")
  expect file.seal() == rose
  file.add("oud")
  expect file.seal() == oud
  scratch = file.finish()
  expect scratch.read(oud) == "oud".bytes and scratch.read(rose) == "rose".bytes
}

test "a short read and a full disk are failures" {
  scratch = Scratch.new(".")
  end = scratch.append(0, "rose")
  expect scratch.read(Extent { at: 2, size: 3 }) fails :damaged
  Fs.free_bytes = 0
  expect scratch.append(end, "oud") fails :refused(_)
}

test "whichever call to the disk fails as a Scratch is made, no file is left" {
  Fs.failing_calls = [each(0..12)]
  _ = Scratch.new(".") catch _ {}
  Fs.failing_calls = []
  expect io.list_names(".").is_empty()
}

test "a job that's canceled, as when another fails, leaves no file" {
  tasks.limit_waits(0s, () => {
    _ = Scratch.new(".") catch _ {}
  })

  expect io.list_names(".").is_empty()
}

test "a Scratch is private, and its folder needn't be readable" {
  file_details.make_folder("drop", 0o300)
  scratch = Scratch.new("drop")
  expect file_details.metadata_of(scratch.file).mode == 0o600
}

test "a piece that's changed, zeroed or misplaced is refused" {
  scratch = Scratch.new(".")
  end = scratch.append(0, "rose")
  good = scratch.file.read_all()
  for at in 0..end {
    for bit in 0..8 {
      scratch.write(at, [good[at] ^ u8(1 << bit)])
      expect scratch.read(rose) fails :damaged
      scratch.write(0, good)
    }
  }

  scratch.write(end, good)
  expect scratch.read(Extent { ..rose, at: end }) fails :damaged
  scratch.write(0, List.filled(end, u8(0)))
  expect scratch.read(rose) fails :damaged
}
