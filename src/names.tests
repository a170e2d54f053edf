fn Names.look_up(self, name: [u8]) -> Int? {
  var found: Int? = none
  @find_each(name, [Span { start: 0, end: name.size }], (_, number) => { found = number })
  found
}

test "Names agrees with a plain list" (added: List<List<u8>>, other: List<u8>) {
  var names = Names.new(), model = List<List<u8>>()
  for name in added + added {
    expect names.look_up(name) == model.find(name)
    model.push_unique(name)
    expect names.add(name) == model.find(name)
  }

  expect names.size() == model.size and names.look_up(other) == model.find(other)
  for number, name in model { expect names.name(number) == name }
}

test "every byte of a name affects its hash" {
  var names = Names.new(), hashes = Set<u64>(), text = List<u8>(), spans = List<Span>()
  for size in 1..80 {
    for at in 0..size {
      name = List.filled_by(size, i => if i == at { u8('b') } else { u8('a') })
      hashes.add(hash_of(name))
      names.add(name)
      spans.push(Span { start: text.size, end: text.size + size })
      text.extend(name)
    }
  }

  var found = List<Int?>()
  names.find_each(text, spans, (_, number) => found.push(number))
  expect hashes.size == spans.size
  expect found == List.filled_by(spans.size, number => some(number))
}

test "a name isn't mistaken for another that has the same hash" {
  var names = Names.new()
  names.add("rose")
  expect names.find("iris", hash_of("rose")) is none
}
