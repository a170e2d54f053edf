// together [OPTIONS] [FILE]
//
// Reads baskets, counts the pairs of products in them, and prints each product's best companions.
import cli
import io
import ./budget { Budget }
import ./catalog { Catalog }
import ./companions { Companions }
import ./lines { BadQuotes, Separator }
import ./pairs
import ./plan { Plan }
import ./report
import ./scratch { Scratch, ScratchFailed }
import ./survey { TooManyProducts }

type AtLeastOne = Int where it >= 1, "must be at least 1"

// Lists the products that are bought together. Each line of FILE, or of standard input, is a basket
// of product names.
data Options {
  file: cli.FileOrDash?,
  min_count: AtLeastOne = 5,  // leave out pairs that are in fewer baskets than this
  top: AtLeastOne = 5,  // how many companions to list for each product
  all: Bool,  // list every companion, in place of --top
  separator: Separator = :comma,  // what's between the names in a basket
  dense: Size?,  // count this many best sellers in the triangle, and spill the rest
}

Options is cli.Cli {
  file as "FILE",
  min_count as "-m --min-count N",
  top as "-t --top N",
  separator as "-s --separator",
  dense as "--dense N"
}

data OutputLost { cause: io.Error }

fn run(options: Options, budget: Budget) {
  input = io.reader_or_stdin(options.file?.path())
  folder = io.temp_folder()
  saved = Scratch.new(folder)
  found = survey.read(input, options.separator, budget.chunk_bytes, saved)
  catalog = Catalog.new(found.names, found.sales, found.basket_count, options.min_count)

  boundary = min(options.dense else plan.best_boundary(catalog, budget), catalog.size())
  bands = Plan.new(catalog, boundary, budget)
  baskets = pairs.Baskets { file: saved, blocks: found.blocks, ranks: catalog.ranks }
  top = if options.all { Int.max_value() } else { options.top }
  var best = Companions.new(catalog.size(), top)
  pairs.count(baskets, bands, budget, folder, options.min_count, (a, b, together) => {
    best.add_pair(a, b, together, catalog.sales)
  })

  io.with_stdout(add => report.write(catalog, best, add)) catch cause { fail OutputLost { cause } }
}

fn main() -> u8 {
  options = cli.read<Options>("together") catch e { return cli.report(e) }
  run(options, Budget {}) catch failure {
    return match failure {
      BadQuotes(bad) => io.report(
        1,
        "together: line {bad.line_number}: a quoted name must end at its closing quote",
      )
      TooManyProducts(_) => io.report(1, "together: there are too many different products")
      io.Error(e) => io.report(2, "together: {e}")
      ScratchFailed(e) => io.report(3, "together: can't use a temporary file: {e.cause}")
      OutputLost(e) => io.report(3, "together: the report is incomplete: {e.cause}")
    }
  }

  0
}
