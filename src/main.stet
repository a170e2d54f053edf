// together [OPTIONS] [FILE]
// together --order-column NAME --product-column NAME [OPTIONS] [FILE...]
//
// Reads baskets, counts the pairs of products in them, and prints each product's best companions.
import cli
import cores
import io
import settings
import system
import ./basket_files
import ./budget { Budget }
import ./chunks
import ./exports { BadExport }
import ./job { Job, TriangleTooLarge }
import ./lines { BadLine, Separator }
import ./names { TooManyProducts }
import ./report
import ./rows { Columns }
import ./scratch { ScratchFailed }
import ./survey { Survey }
import ./trade { MaxBasket }

// The only files that it makes have no names.
claim never uses files except [files.read, scratch.create_unnamed, io.File.write_at, io.File.resize]

type AtLeastOne = Int where it >= 1, "must be at least 1"

type Memory { bytes: Size } where bytes >= budget.least_memory

Memory is Shown {
  fn text(self) -> Text {
    if @bytes % (1 << 20) == 0 { "{@bytes >> 20}M" } else { "{@bytes}" }
  }
}

Memory is FromText {
  misfit = "must be a size of at least 1M, such as 64M or 2G"

  fn read(text: Str) -> Memory? {
    bytes = try Size.of(try settings.SizeBase.binary.parse_size(text))
    if bytes >= budget.least_memory { Memory { bytes } } else { none }
  }
}

// Lists the products that are bought together. Each line of FILE, or of standard input, is a basket
// of product names. With --order-column, each FILE is an export with a header and a row for each
// order line.
data Options {
  files: List<cli.FileOrDash>,
  min_count: AtLeastOne = 5,  // leave out pairs that are in fewer baskets than this
  top: AtLeastOne = 5,  // how many companions to list for each product
  all: Bool,  // list every companion, in place of --top
  max_basket: MaxBasket?,  // leave out baskets that have more different products than this
  separator: Separator = :comma,  // what's between a basket's names, or a row's fields
  order_column: Text?,  // the column of an export that says which order a row is in
  product_column: Text?,  // the one that has its product
  quantity_column: Text?,  // the one that has its quantity, so that returns cancel sales
  memory: Memory = Memory { bytes: 256 << 20 },  // how much to use for grouping and counting
  dense: Size?,  // count this many best sellers in the triangle, and spill the rest
  stats: Bool,  // say on standard error how the counting was divided
}

Options is cli.Cli {
  files as "FILE",
  min_count as "-m --min-count N",
  top as "-t --top N",
  max_basket as "--max-basket N",
  separator as "-s --separator",
  order_column as "--order-column NAME",
  product_column as "--product-column NAME",
  quantity_column as "--quantity-column NAME",
  memory as "--memory SIZE",
  dense as "--dense N"
}

fn bad_options(message: LogLine) -> cli.Error { cli.invalid("together", message) }

fn column_name(argument: Str) -> List<u8> {
  bytes = system.raw_name_bytes(argument)
  name = lines.trimmed(bytes, 0, bytes.size)
  if name.start == name.end { fail bad_options("a column's name can't be empty") }
  bytes[name.start..name.end]
}

// Returns none if the input has a basket to a line.
fn Options.columns(self) -> Columns? {
  if @order_column is none and @product_column is none and @quantity_column is none {
    if @files.size > 1 {
      fail bad_options("too many arguments for [FILE]: expected at most 1")
    }

    return none
  }

  (some(order), some(product)) = (@order_column.map(column_name), @product_column.map(column_name))
    else fail bad_options("exports need both --order-column and --product-column")
  quantity = @quantity_column.map(column_name)
  if order == product or quantity == order or quantity == product {
    fail bad_options("the same column can't be named twice")
  }

  Columns { order, product, quantity }
}

data OutputLost { cause: io.Error }

fn print(text: [u8]) {
  io.write_stdout(text) catch cause { fail OutputLost { cause } }
}

// What a shell reports for a program whose reader went away, as after `| head`.
const broken_pipe = 141

// What to say if the report turns out to list no pair.
fn why_empty(found: Survey, options: Options) -> Text {
  if not found.input_has_baskets() { return "the input has no baskets" }
  if not found.input_has_pairs() {
    if options.order_column is not none {
      return "no basket has two different products; try another --order-column"
    }

    used = options.separator.name
    return "no basket has two different products with {used} as the separator; try --separator"
  }

  if not found.has_pairs() {
    return "every basket that has a pair was left out; try a higher --max-basket"
  }

  "no pair reaches the minimum count of {options.min_count}; try a lower --min-count"
}

fn read_input(options: Options, columns: Columns?, budget: Budget, folder: Path) -> Survey {
  var paths: List<Path?> = options.files.map(file => file.path())
  if paths.is_empty() { paths.push(none) }
  match columns {
    some(named) => exports.read(paths, named, options.separator, budget, folder, options.max_basket)
    none => {
      input = chunks.open(paths[0], budget.chunk_bytes)
      basket_files.read(input, options.separator, budget, folder, options.max_basket)
    }
  }
}

// Starts as many cores as are worth their share of the memory, and returns how many that is.
fn start_cores(memory: Size, folder: Path) -> Int {
  cores.at_most(budget.useful_cores(memory))
  scratch.start_cores(folder)
  min(cores.count(), budget.most_cores)
}

// A tiny input is counted sooner by one core than it could be shared among them.
fn is_tiny(found: Survey) -> Bool { found.sales.size < 256 and found.baskets.blocks.size <= 1 }

fn print_stats(job: Job, options: Options) {
  Job { found, catalog, boundary, bands, .. } = job
  io.print_error("baskets: {catalog.basket_count}")
  if options.max_basket is not none { io.print_error("too large: {found.too_large}") }
  io.print_error("products: {found.product_count()}")
  io.print_error("too rare: {found.product_count() - catalog.size()}")
  io.print_error("dense: {boundary} in {bands.tiles.size.with_noun("tile", "tiles")}")
  io.print_error(
    "spilled: {catalog.size() - boundary} in {bands.spills.size.with_noun("band", "bands")}"
  )
}

fn run(options: Options, columns: Columns?) {
  // No failure to print is passed over.
  claim if succeeds { io.write_stdout never failed }

  // No core is still to start once there may be temporary files.
  claim before read_input(_, _, _, _) { scratch.start_cores returned _ }

  // Nothing is printed until all of the exports have been accepted.
  claim before io.write_stdout(_) { columns is none or exports.read returned _ }
  claim if succeeds { exports.read never failed }

  // Without --stats, there's one message if the report is empty, and none if it isn't.
  claim if succeeds and not options.stats {
    any report.write returned has_listed { io.print_error.calls.size == Int(not has_listed) }
  }

  folder = io.temp_folder()
  memory = options.memory.bytes
  core_count = start_cores(memory, folder)

  // The triangle's size depends on the input, so at first its whole share of the memory is set
  // aside. Once it's known, a second budget gives the cores what the triangle doesn't need.
  first_budget = Budget.within(memory, core_count)
  found = read_input(options, columns, first_budget, folder)
  reason = why_empty(found, options)
  if is_tiny(found) { cores.at_most(1) }
  job = Job.new(found, options.min_count, options.dense, first_budget, dense_cells => {
    Budget.within(memory, core_count, dense_cells)
  })

  if options.stats { print_stats(job, options) }
  top = if options.all { Int.max_value() } else { options.top }
  has_listed = job.write_report(top, folder, print)
  if not has_listed { io.print_error("together: {reason}") }
}

fn main() -> u8 {
  claim if run failed _ { result != 0 }

  options = cli.read<Options>("together") catch e { return cli.report(e) }
  columns = options.columns() catch e { return cli.report(e) }
  run(options, columns) catch failure {
    return match failure {
      BadLine(bad) => io.report(1, "together: line {bad.number}: {bad.problem.message}")
      BadExport(bad) => io.report(1, "together: {bad}")
      TooManyProducts(_) => io.report(1, "together: there are too many different products")
      TriangleTooLarge(e) =>
        io.report(2, "together: --dense can be at most {e.most_rows} with this much --memory")
      io.Error(e) => io.report(2, "together: {e}")
      ScratchFailed(:refused(e)) => io.report(3, "together: can't use a temporary file: {e}")
      ScratchFailed(:damaged) => io.report(3, "together: a temporary file was damaged")
      OutputLost(e) if e.cause.reason is :closed => broken_pipe
      OutputLost(e) => io.report(3, "together: the report is incomplete: {e.cause}")
    }
  }

  0
}
