import file_details
import io
import random
import system { FakeDisk, FakeStdin }
import ./helpers
import ./model

with Fs, Disk, FileInfo, FileControl = FakeDisk.new()

const columns = Columns {
  order: "order".bytes.list(),
  product: "product".bytes.list(),
  quantity: "qty".bytes.list(),
}

const tiny = Budget {
  chunk_bytes: 16,
  write_bytes: 64,
  order_shelves: 2,
  sale_packet_bytes: 8,
  ledger_bytes: 1,
}

fn paths_of(files: [Text]) -> List<Path?> {
  var paths = List<Path?>()
  for number, text in files {
    Fs.files["month{number}"] = copy text.bytes
    path: Path = "./month{number}"
    paths.push(path)
  }

  paths
}

fn baskets_in(paths: [Path?], budget: Budget, max_basket: MaxBasket? = none) -> List<List<Text>> {
  found = read(paths, columns, :comma, budget, ".", max_basket)
  baskets = helpers.sorted_baskets(found).map(basket => basket.sorted()).sorted()
  expect found.basket_count == baskets.size
  for id, count in found.sales {
    expect count == baskets.count(basket => basket.has(found.names.name(id).utf8_lossy()))
  }

  baskets
}

const notes: List<Text> = ["", "5\" vial", "\"Wrap it.\r\n1,1,1,1\n\n\"\"please\"\"\""]

// Writes the sales with the columns in any order.
fn export_of(sales: [model.Sale], edit rng: random.Rng) -> Text {
  var places: List<Int> = [0, 1, 2, 3]
  var grid: List<List<Text>> = [["order", "product", "qty", "note"]]
  rng.shuffle(edit places)
  for sale in sales {
    grid.push([sale.order, sale.product, "{sale.quantity}", notes[rng.below(notes.size)]])
  }

  grid.map(row => places.map(at => row[at]).join(",")).join(["\n", "\r\n", "\n,,\n"][rng.below(3)])
}

test "exports give the model's baskets, however their rows are ordered and shared" (seed: u32) {
  var rng = random.new(seed)
  var sales = List.filled_by(rng.below(60), _ => model.Sale {
    order: "{rng.below(12)}",
    product: "p{rng.below(5)}",
    quantity: rng.below(5) - 2,
  })

  expected = model.baskets_of(sales)
  rng.shuffle(edit sales)
  piped = export_of(sales.split_off(rng.below(sales.size + 1)), edit rng)
  var paths =
    paths_of(sales.chunks(1 + rng.below(30)).map(some_sales => export_of(some_sales, edit rng)))
  paths.insert(rng.below(paths.size + 1), none)
  budget = Budget { ..tiny, chunk_bytes: 1 << rng.below(10), ledger_bytes: 1 << rng.below(14) }
  with Stdin = FakeStdin.new(piped) { expect baskets_in(paths, budget) == expected }
  with Stdin = FakeStdin.new(piped) {
    expect baskets_in(paths, budget, max_basket: 2) == model.within(expected, 2)
  }
}

test "exports that are joined are refused where the second begins" (seed: u32) {
  var rng = random.new(seed), texts = List<Text>()
  for _ in 0..2 + rng.below(2) {
    sales =
      List.filled_by(rng.below(4), n => model.Sale { order: "1", product: "{n}", quantity: 1 })
    texts.push(["", "\u{feff}"][rng.below(2)] + export_of(sales, edit rng) + "\n")
  }

  paths = paths_of([texts.join("")])
  named = Columns { ..columns, quantity: if rng.below(2) == 0 { none } else { columns.quantity } }
  budget = Budget { ..tiny, chunk_bytes: 1 << rng.below(10) }
  expect read(paths, named, :comma, budget, ".") fails BadExport { row, .. }
    and row == BadRow { line: texts[0].count("\n") + 1, problem: :second_header }
}

test "each file counts once, however often it's given and by whatever names" (seed: u32) {
  var rng = random.new(seed)
  batches = List.filled_by(3, _ => List.filled_by(rng.below(8), _ => model.Sale {
    order: "{rng.below(2)}",
    product: "p{rng.below(3)}",
    quantity: rng.below(7) - 3,
  }))

  // The fourth file is a copy of the first, and the fifth is piped.
  texts = batches.map(sales => export_of(sales, edit rng))
  _ = paths_of(texts + [texts[0]])
  var names: List<(Int, Path?)> = [(4, none)]
  for file in 0..4 {
    path: Path = "month{file}"
    file_details.make_symlink_below(io.Folder.open_to_edit("."), "soft{file}", "month{file}")
    file_details.make_hard_link(path, "hard{file}")
    spellings: List<Path> = [path, "./month{file}", "/here/month{file}", "soft{file}", "hard{file}"]
    for spelling in spellings { names.push((file, spelling)) }
  }

  given = List.filled_by(rng.below(12), _ => names[rng.below(names.size)])
  sales = Set.of(given.map(name => name.0)).keys().flat_map(file => batches[file % 3])
  with Stdin = FakeStdin.new(texts[1]) {
    expect baskets_in(given.map(name => name.1), tiny) == model.baskets_of(sales)
  }
}

const sold = "order,product,qty\nA,Rose,2\nB,Iris,1\nC,Musk,1\nA,Oud,1\nD,Oud,1\nB,Rose,1\n"

test "with cores that race and a disk that fails, the baskets are right or the run fails" {
  paths = paths_of([sold, "qty,order,product\n-1,B,Iris\n-1,C,Musk\n"])
  expected: List<List<Text>> = [["Oud"], ["Oud", "Rose"], ["Rose"]]
  if each(false, true) {
    simulate(only: [], () => { expect baskets_in(paths, tiny) == expected })
  } else {
    simulate(() => {
      found = baskets_in(paths, tiny) catch _ { return }
      expect found == expected
    })
  }
}

test "a quote can't be closed in the next file" {
  paths = paths_of([sold, "order,product,qty,note\nA,Rose,1,\"a\n", "b\"\n"])
  simulate(only: [], () => {
    expect baskets_in(paths, tiny) fails BadExport {
      file: some("./month1"),
      row: BadRow { line: 2, .. },
      ..,
    }
  })
}
