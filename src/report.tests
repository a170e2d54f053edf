test "numbers of every length" {
  number = Int(10).pow(each(0..=16)) + each(-1, 0, 1)
  var text = [u8(0); 20]
  end = put_number(edit text, 1, number, ',')
  expect text[1..end] == "{number},".bytes
}

test "lifts on both sides of 64 bits" {
  expect split_lift(2, 4, 3, 4) == (0, 667)
  expect split_lift(1, 1, 1, (1 << 51) - 1) == ((1 << 51) - 1, 0)
  expect split_lift(1, 1, 1, 1 << 56) == (1 << 56, 0)
  expect split_lift(1 << 30, 1 << 31, 1 << 31, 3 << 31) == (1, 500)
}
