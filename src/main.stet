// together [OPTIONS] [FILE]
//
// Reads baskets, counts the pairs of products in them, and prints each product's best companions.
import cli
import cores
import file_changes
import io
import settings
import ./budget { Budget }
import ./catalog { Catalog }
import ./chunks
import ./labels
import ./lines { BadLine, Separator }
import ./names { TooManyProducts }
import ./pairs { Pairs }
import ./picks { Picks, Wanted }
import ./plan { Plan }
import ./report
import ./scratch { Scratch, ScratchFailed }
import ./survey { Survey }
import ./tile

// The only files that it makes have no names.
claim never uses files except [
  files.read,
  file_changes.create_unnamed,
  io.File.write_at,
  io.File.resize,
]

type AtLeastOne = Int where it >= 1, "must be at least 1"

type Memory { bytes: Size } where bytes >= budget.least_memory

Memory is Shown {
  fn text(self) -> Text {
    if @bytes % (1 << 20) == 0 { "{@bytes >> 20}M" } else { "{@bytes}" }
  }
}

Memory is FromText {
  misfit = "must be a size of at least 1M, such as 64M or 2G"

  fn read(text: Str) -> Memory? {
    bytes = try Size.of(try settings.SizeBase.binary.parse_size(text))
    if bytes >= budget.least_memory { Memory { bytes } } else { none }
  }
}

// Lists the products that are bought together. Each line of FILE, or of standard input, is a basket
// of product names.
data Options {
  file: cli.FileOrDash?,
  min_count: AtLeastOne = 5,  // leave out pairs that are in fewer baskets than this
  top: AtLeastOne = 5,  // how many companions to list for each product
  all: Bool,  // list every companion, in place of --top
  separator: Separator = :comma,  // what's between the names in a basket
  memory: Memory = Memory { bytes: 256 << 20 },  // how much to use for counting pairs
  dense: Size?,  // count this many best sellers in the triangle, and spill the rest
  stats: Bool,  // say on standard error how the counting was divided
}

Options is cli.Cli {
  file as "FILE",
  min_count as "-m --min-count N",
  top as "-t --top N",
  separator as "-s --separator",
  memory as "--memory SIZE",
  dense as "--dense N"
}

data OutputLost { cause: io.Error }

fn print(text: [u8]) {
  io.write_stdout(text) catch cause { fail OutputLost { cause } }
}

// What a shell reports for a program whose reader went away, as after `| head`.
const broken_pipe = 141

data TriangleTooLarge { most_rows: Size }

fn choose_boundary(dense: Size?, catalog: Catalog, pair_rate: F64, sizes: Budget) -> Size {
  wanted = dense else return plan.best_boundary(catalog, pair_rate, sizes)
  boundary = min(wanted, catalog.size())
  most_rows = plan.most_dense_rows(sizes.triangle_cells)
  if boundary > most_rows { fail TriangleTooLarge { most_rows } }
  boundary
}

// What to say if the report turns out to list no pair.
fn why_empty(found: Survey, options: Options) -> Text {
  if found.basket_count == 0 { return "the input has no baskets" }
  if not found.has_pairs() {
    used = options.separator.name
    return "no basket has two different products with {used} as the separator; try --separator"
  }

  "no pair reaches the minimum count of {options.min_count}; try a lower --min-count"
}

fn run(options: Options) {
  // No failure to print is passed over.
  claim if succeeds { io.write_stdout never failed }

  // Without --stats, there's one message if the report is empty, and none if it isn't.
  claim if succeeds and not options.stats {
    any report.write returned has_listed { io.print_error.calls.size == Int(not has_listed) }
  }

  cores.at_most(budget.useful_cores(options.memory.bytes))
  core_count = min(cores.count(), budget.most_cores)
  var sizes = Budget.within(options.memory.bytes, core_count)
  input = chunks.open(options.file?.path(), sizes.chunk_bytes)
  folder = io.temp_folder()
  found = survey.read(input, options.separator, sizes, folder)
  reason = why_empty(found, options)

  // A tiny input is counted sooner than other cores could be started.
  if found.sales.size < 256 and found.baskets.blocks.size <= 1 { cores.at_most(1) }
  catalog = Catalog.new(found.names, found.sales, found.basket_count, options.min_count)

  boundary = choose_boundary(options.dense, catalog, found.pair_rate, sizes)
  sizes = Budget.within(options.memory.bytes, core_count, Size(tile.cells_before(boundary)))
  bands = Plan.new(catalog, found.pair_rate, boundary, sizes)
  if options.stats {
    io.print_error("baskets: {catalog.basket_count}")
    io.print_error("products: {found.sales.size}")
    io.print_error("too rare: {found.sales.size - catalog.size()}")
    io.print_error("dense: {boundary} in {bands.tiles.size.with_noun("tile", "tiles")}")
    io.print_error(
      "spilled: {catalog.size() - boundary} in {bands.spills.size.with_noun("band", "bands")}"
    )
  }

  kept_names = labels.save(take found.names, catalog.ids, folder, sizes)
  counted = Pairs.of(take found.baskets, catalog.ranks, bands, sizes, folder)
  top = if options.all { Int.max_value() } else { options.top }
  wanted = Wanted { sales: catalog.sales, min_count: options.min_count, top }
  chosen = Picks.of(counted, wanted, sizes, folder)
  has_listed = report.write(catalog, kept_names.load(), chosen, wanted, sizes, folder, print)
  if not has_listed { io.print_error("together: {reason}") }
}

fn main() -> u8 {
  claim if run failed _ { result != 0 }

  options = cli.read<Options>("together") catch e { return cli.report(e) }
  run(options) catch failure {
    return match failure {
      BadLine(bad) => io.report(1, "together: line {bad.number}: {bad.problem.message}")
      TooManyProducts(_) => io.report(1, "together: there are too many different products")
      TriangleTooLarge(e) =>
        io.report(2, "together: --dense can be at most {e.most_rows} with this much --memory")
      io.Error(e) => io.report(2, "together: {e}")
      ScratchFailed(:refused(e)) => io.report(3, "together: can't use a temporary file: {e}")
      ScratchFailed(:damaged) => io.report(3, "together: a temporary file was damaged")
      OutputLost(e) if e.cause.reason is :closed => broken_pipe
      OutputLost(e) => io.report(3, "together: the report is incomplete: {e.cause}")
    }
  }

  0
}
