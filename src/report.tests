import ./names { Names }

fn written(name: Str) -> Text {
  var all = Names.new(), text = List.filled(1 + line_room, u8(0))
  all.add(name)
  end = put_name(edit text, 1, Catalog.new(all, [1], 1, 1), 0)
  text[1..end].utf8_lossy()
}

test "a name is quoted only if it has to be" {
  expect ["No. 5", "Oud, Intense", `5" vial`].map(name => written(name)).join("")
    == `No. 5,"Oud, Intense","5"" vial",`
  for size in 1..300 {
    name = "x".repeat(size)
    expect written(name) == "{name},"
    expect written("{name}\r") == "\"{name}\r\","
    expect written(`"`.repeat(size)) == `"`.repeat(2 * size + 2) + ","
  }
}

test "numbers of every length" {
  number = Int(10).pow(each(0..=16)) + each(-1, 0, 1)
  var text = [u8(0); 20]
  end = put_number(edit text, 1, number, ',')
  expect text[1..end] == "{number},".bytes
}

test "lifts on both sides of 64 bits" {
  expect split_lift(2, 4, 3, 4) == (0, 667)
  expect split_lift(1, 1, 1, (1 << 51) - 1) == ((1 << 51) - 1, 0)
  expect split_lift(1, 1, 1, 1 << 56) == (1 << 56, 0)
  expect split_lift(1 << 30, 1 << 31, 1 << 31, 3 << 31) == (1, 500)
}
