import system { FakeDisk }

with Fs, Disk, FileInfo, FileControl = FakeDisk.new()

fn written(name: Str) -> Text {
  var all = Names.new(), text = List.filled(1 + short_bytes, u8(0))
  all.add(name)
  all.add("a better seller")
  end = save(all, [1, 0], ".", Budget { page_lines: 1, write_bytes: 100 })
    .load()
    .put(1, edit text, 1, 0)
  text[1..end].utf8_lossy()
}

test "a name is quoted only if it has to be" {
  expect ["No. 5", "Oud, Intense", `5" vial`].map(name => written(name)).join("")
    == `No. 5,"Oud, Intense","5"" vial",`
  for size in 1..300 {
    name = "x".repeat(size)
    expect written(name) == "{name},"
    expect written("{name}\r") == "\"{name}\r\","
    expect written(`"`.repeat(size)) == `"`.repeat(2 * size + 2) + ","
  }
}
