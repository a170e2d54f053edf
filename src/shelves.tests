import random
import system { FakeDisk }

with Fs, Disk, FileInfo, FileControl = FakeDisk.new()

// Reads a shelf a few packets at a time, and returns its words in order.
fn words_on(
  shelves: Shelves,
  shelf: Int,
  edit buffer: List<u8>,
  edit rng: random.Rng,
) -> List<Text> {
  var cursor = shelves.open(shelf), found = List<Text>()
  while cursor.unread > 0 {
    size = shelves.read(edit cursor, 1 + rng.below(40), 50, edit buffer)
    expect buffer.size >= size + 50
    for word in buffer[..size].words() { found.push(word.utf8_lossy()) }
  }

  found.sorted()
}

test "each shelf gives back its own packets, whole, from every file" (seed: u32) {
  var rng = random.new(seed), added = List.filled(4, List<Text>())
  var filers = List.filled_by(3, _ => Filer.new(".", added.size, 1 + rng.below(100)))
  for _ in 0..rng.below(30) {
    shelf = rng.below(added.size)
    word = "{rng.below(1 << rng.below(60))}"
    filers[rng.below(filers.size)].add(shelf, "{word} ")
    added[shelf].push(word)
  }

  shelves = Shelves.of(filers)
  var buffer = List<u8>()
  for shelf, words in added {
    expect words_on(shelves, shelf, edit buffer, edit rng) == words.sorted()
  }
}

test "a Packer files each item whole, however large, and keeps none back" (seed: u32) {
  var rng = random.new(seed), added = List.filled(3, List<Text>())
  var packer = Packer.new(".", added.size, 1 + rng.below(100), 1 + rng.below(40))
  for number in 0..rng.below(30) {
    shelf = rng.below(added.size)
    word = "x".repeat([0, 5, 100][rng.below(3)]) + "{number}"
    packer.add(shelf, (edit packet) => packet.extend("{word} "))
    added[shelf].push(word)
  }

  shelves = Shelves.of([packer.finish()])
  var buffer = List<u8>()
  for shelf, words in added {
    expect words_on(shelves, shelf, edit buffer, edit rng) == words.sorted()
  }
}
