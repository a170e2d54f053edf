import system { FakeDisk }

with Fs, Disk, FileInfo, FileControl = FakeDisk.new()

test "what's appended is read back, from a file with no name" {
  scratch = Scratch.new(".")
  first = scratch.append("rose")
  second = scratch.append("oud")
  expect scratch.read(second) == "oud".bytes and scratch.read(first) == "rose".bytes
  expect io.list_names(".").is_empty()
}

test "a short read and a full disk are failures" {
  scratch = Scratch.new(".")
  scratch.append("rose")
  expect scratch.read(Extent { at: 2, size: 3 }) fails ScratchFailed { .. }
  Fs.free_bytes = 0
  expect scratch.append("oud") fails ScratchFailed { .. }
}
