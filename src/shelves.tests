import random
import system { FakeDisk }

with Fs, Disk, FileInfo, FileControl = FakeDisk.new()

test "each shelf gives back its own packets, whole, from every file" (seed: u32) {
  var rng = random.new(seed), added = List.filled(4, List<Text>())
  var filers = List.filled_by(3, _ => Filer.new(".", added.size, 1 + rng.below(100)))
  for _ in 0..rng.below(30) {
    shelf = rng.below(added.size)
    word = "{rng.below(1 << rng.below(60))}"
    filers[rng.below(filers.size)].add(shelf, "{word} ")
    added[shelf].push(word)
  }

  shelves = Shelves.of(filers)
  var buffer = List<u8>()
  for shelf, words in added {
    var cursor = shelves.open(shelf), found = List<Text>()
    while cursor.unread > 0 {
      size = shelves.read(edit cursor, 1 + rng.below(40), 50, edit buffer)
      expect buffer.size >= size + 50
      for word in buffer[..size].words() { found.push(word.utf8_lossy()) }
    }

    expect found.sorted() == words.sorted()
  }
}
