import system { FakeDisk }

with Fs, Disk, FileInfo, FileControl = FakeDisk.new()

fn read_back(entries: [(u64, Int)], buffer_bytes: Positive) -> List<(u64, Int)> {
  file = Scratch.new(".")
  _ = file.append(0, "an earlier run")
  var writer = Writer.new(file, buffer_bytes)
  for (key, count) in entries { writer.add(file, key, count) }
  run = writer.finish(file)
  _ = file.append(file.size(), "a later run")

  var reader = Reader.new(file, run), found = List<(u64, Int)>()
  while reader.key != past_end {
    found.push((reader.key, reader.count))
    reader.advance(file)
  }

  found
}

type Key = u64 where it < past_end
type Count = Int where it >= 1
type BufferBytes = Int where 1 <= it <= 50

test "a run reads back as it was written" (entries: List<(Key, Count)>, buffer_bytes: BufferBytes) {
  rising: List<(u64, Int)> = entries.map(((key, count)) => (u64(key), Int(count))).sorted()
  expect read_back(rising, buffer_bytes) == rising
}

test "numbers at the edge of each size" {
  var entries: List<(u64, Int)> = [(0, 1)], key = u64(0)
  for bits in 0..=60 {
    for gap in [(1 << bits) - 1, 1 << bits] {
      key += u64(gap)
      entries.push((key, gap + 1))
    }
  }

  entries.push((past_end - 1, Int.max_value()))
  expect read_back(entries, each(1, 16, 17, 18, 4096)) == entries
}
