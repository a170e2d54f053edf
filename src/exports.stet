// The first pass for a shop's exports, which have a row for each order line.
//
// One core splits a chunk into rows while another numbers the products in the chunk before it, and
// spills their sales. When the last file has been read, all cores make those into baskets.
import cores
import system
import ./budget { Budget }
import ./chunks { Input, InputFile, Source, Verdict }
import ./distinct_files { DistinctFiles }
import ./ledger { Sale }
import ./lines { Separator }
import ./names { Id, Names }
import ./orders { Orders, Spiller }
import ./pool { Pool }
import ./rows { BadRow, Batch, Columns, Reader, Role }
import ./survey { Share, Survey }
import ./trade { MaxBasket }

// Standard input has no name.
pub data BadExport { file: Text?, row: BadRow, columns: Columns }

pub BadExport is Shown {
  fn text(self) -> LogLine {
    file: LogLine = if @file is some(name) { "{quoted(name)}: " } else { "" }
    problem: LogLine = match @row.problem {
      :bad_text(kind) => kind.message
      :missing_column(role) => "the header has no column {@column(role)}"
      :repeated_column(role) => "the header has the column {@column(role)} more than once"
      :second_header => "this row is a second header; give the exports as separate files"
      :wrong_size(found, expected) => "the header has {expected} fields, but this row has {found}"
      :spans_lines(role) => "a field in the column {@column(role)} can't span lines"
      :no_order => "a row with a product must have an order"
      :bad_quantity => "a quantity must be one to nine digits, with an optional minus sign"
    }

    "{file}line {@row.line}: {problem}"
  }
}

fn BadExport.column(self, role: Role) -> LogLine {
  name = @columns.name(role) else panic("only a named column has problems")
  quoted(system.decode_file_name(name))
}

fn quoted(name: Str) -> LogLine { system.unquoted_line("\"{name}\"") }

// A path that's none is standard input. A file is read only where it first comes. Temporary files
// go in `folder`.
pub fn read(
  paths: [Path?],
  columns: Columns,
  separator: Separator,
  budget: Budget,
  folder: Path,
  max_basket: MaxBasket? = none,
) -> Survey {
  claim if succeeds { Reader.read never failed and Reader.finish never failed }

  var sales = Sales { spiller: Spiller.new(budget.order_shelves, budget, folder) }
  for path in DistinctFiles.of(paths) {
    input = chunks.open(path, budget.chunk_bytes)
    sales = add_export(sales, input, columns, separator) catch BadRow(row) {
      fail BadExport { file: path.map(name => name.text()), row, columns }
    }
  }

  Sales { names, spiller } = take sales
  survey_of(names, spiller.finish(), budget, folder, max_basket)
}

fn add_export(
  take sales: Sales,
  take input: Input,
  columns: Columns,
  separator: Separator,
) -> Sales {
  claim if succeeds { Reader.read never failed and Reader.finish never failed }

  // Neither sales nor a bad row come from a file until it's known not to have changed.
  claim if succeeds or fails BadRow { .. } {
    input.file is none or chunks.InputFile.fail_if_changed returned _
  }

  Input { source, file } = take input
  verdict: Verdict<Sales, BadRow> = {
    (all_sales, _) = cores.fold_stream(
      Export { source, reader: Reader.new(columns, separator.byte) },
      (edit export) => export.next(file),
      :in_order,
      sales,
      (take batch) => batch,
      (edit so_far, take batch) => so_far.add(batch),
    )

    :accepted(all_sales)
  } catch BadRow(bad) {
    :refused(bad)
  }

  chunks.confirm(verdict, file)
}

type Export { source: Source, reader: Reader, text: List<u8> = [] }

fn Export.next(edit self, file: InputFile?) -> Batch? {
  chunk = @source.next() else {
    @reader.finish()
    return none
  }

  (start, end) = chunk.load(file, edit @text)
  @reader.read(edit @text[start..end])
}

type Sales { names: Names = Names.new(), spiller: Spiller }

fn Sales.add(edit self, batch: Batch) {
  var ids = List<Id>.filled(batch.products.size, 0)
  for at in @names.find_all(batch.text, batch.products, edit ids) {
    ids[at] = @names.add(batch.text[batch.products[at].start..batch.products[at].end])
  }

  for at, span in batch.orders {
    order = batch.text[span.start..span.end]
    @spiller.add(Sale { order, product: ids[at], quantity: batch.quantities[at] })
  }
}

locked port Shares = Pool<Share>

// Counts and saves the baskets that are left in the orders, after any returns.
fn survey_of(
  take names: Names,
  take orders: Orders,
  budget: Budget,
  folder: Path,
  max_basket: MaxBasket?,
) -> Survey {
  with Shares = Pool<Share>.new() {
    _ = cores.map(orders.in_use, shelf => {
      var share = Shares.borrow() else Share.new(budget, folder, max_basket)
      orders.each_ledger(shelf, budget, folder, ledger => {
        items = ledger.kept()
        var ids = items.map(item => item.product)
        var baskets: List<Size> = items.map(item => Size(item.order))
        share.add(edit ids, edit baskets, names.size())
      })

      Shares.put_back(share)
    })

    Survey.of(names, Shares.take_all())
  }
}
