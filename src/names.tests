test "Names agrees with a plain list" (added: List<List<u8>>, other: List<u8>) {
  var names = Names.new(), model = List<List<u8>>()
  for name in added + added {
    expect names.find(name) == model.find(name)
    model.push_unique(name)
    expect names.add(name) == model.find(name)
  }

  expect names.size() == model.size and names.find(other) == model.find(other)
  for number, name in model { expect names.name(number) == name }
}
