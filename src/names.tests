fn Names.look_up(self, name: [u8]) -> Int? {
  // A name is compared in another way at the end of the text.
  text = concat([name, ",".repeat(card_bytes), name])
  spans = [Span { start: 0, end: name.size }, Span { start: text.size - name.size, end: text.size }]
  var ids = [Id(0); 2]
  unknown = @find_all(text, spans, edit ids)
  expect ids[0] == ids[1] and unknown.size == ids.count(id => id == not_known)
  if ids[0] == not_known { none } else { Int(ids[0]) }
}

test "Names agrees with a plain list" (added: List<List<u8>>, other: List<u8>) {
  var names = Names.new(), model = List<List<u8>>()
  for name in added + added {
    expect names.look_up(name) == model.find(name)
    model.push_unique(name)
    expect Int(names.add(name)) == model.find(name)
  }

  expect names.size() == model.size and names.look_up(other) == model.find(other)
  for number, name in model { expect names.name(number) == name }
}

test "every byte of a name affects its hash" {
  var names = Names.new(), hashes = Set<u64>(), text = List<u8>(), spans = List<Span>()
  for size in 1..80 {
    for at in 0..size {
      name = List.filled_by(size, i => if i == at { u8('b') } else { u8('a') })
      hashes.add(hash_of(name))
      names.add(name)
      spans.push(Span { start: text.size, end: text.size + size })
      text.extend(name)
    }
  }

  var found = List.filled(spans.size, not_known)
  expect names.find_all(text, spans, edit found).is_empty()
  expect hashes.size == spans.size
  expect found == List.filled_by(spans.size, number => Id(number))
}

test "a name isn't mistaken for another that has the same hash" {
  var names = Names.new()
  names.add("rose")
  expect names.find("iris", hash_of("rose")) == not_known
}

test "a guess isn't trusted, though its slot has the name's tag" {
  var names = Names.new()
  names.add("rose")
  hash = hash_of("iris")
  names.slots[names.home(hash)] = names.tag(hash) | 1
  expect names.probe(hash, _ => true) == 0 and names.look_up("iris") is none
}

test "a card matches only its own name" {
  size = each(1, 31, 32, 63, 64, 255)
  var names = Names.new(), text = List.filled(300, u8('a'))
  names.add(text[..size])
  for end in 1..text.size {
    is_same = end == 1 + size and size < card_bytes
    expect is_on_card(text, Span { start: 1, end }, names.cards[0]) == is_same
  }

  for at in 1..=size {
    text[at] = 'b'
    expect not is_on_card(text, Span { start: 1, end: 1 + size }, names.cards[0])
    text[at] = 'a'
  }
}

test "short and long names are found after they've moved to another table" {
  all: List<Text> = List.filled_by(100, size => "x".repeat(size + 1))
  var names = Names.new()
  for group in all.chunks(each(1, 7, 70)) {
    var others = Names.new()
    for name in group { others.add(name) }
    names.add_all(others)
  }

  for id, name in all { expect names.look_up(name) == id }
}
