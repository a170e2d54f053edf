test "a product reads back as it was stored, whatever follows it" (id: Id, is_first: Bool) {
  width = width_for(id)
  var bytes = [u8(0); 16]
  store(edit bytes, 0, id, is_first)
  store(edit bytes, width, u32.max_value(), true)
  expect load(bytes, 0, width) == (id, is_first)
}
