// Counts the pairs in one band of rows that has no counters. They're read from the band's shelf
// into a buffer, sorted and combined. If they fill the buffer more than once, each result is
// written out as a run, and the runs are added together at the end.
import sorted/numbers
import ./budget { Budget }
import ./catalog { Rank }
import ./companions { Total, are_totals }
import ./radix { Sorter }
import ./runs { Reader, Run, Writer, past_end }
import ./scratch { Scratch, ScratchFailed }
import ./shelves { Shelves }
import ./strips { Band, column_bytes }

// One band, and where its strips are.
pub data Spill { band: Band, shelves: read Shelves, shelf: Int, store: [u8] }

// One core's working space.
pub type Counter { strips: List<u8> = [], sorter: Sorter = Sorter.new() }

pub fn Counter.new() -> Counter { Counter {} }

// Calls `found` with each row in order that has pairs that reach `min_count`, and with their
// totals. Runs go in `folder`.
pub fn Counter.count(
  edit self,
  spill: Spill,
  min_count: Int,
  budget: Budget,
  folder: Path,
  found: fn(Rank, [Total]) fails ScratchFailed,
) {
  // However many pairs the band has, it asks for a buffer's worth, and opens few runs at a time.
  claim before Shelves.read(_, _, wanted, _, _) { wanted <= budget.buffer_bytes }
  claim before merge(_, group, _, _, _) { group.size <= budget.fan_in }

  var cursor = spill.shelves.open(spill.shelf)
  if cursor.unread == 0 { return }
  if cursor.unread <= budget.buffer_bytes {
    size = spill.shelves.read(edit cursor, budget.buffer_bytes, column_bytes, edit @strips)
    return @sorter.combine(spill.band, @strips, size, spill.store, min_count, found)
  }

  // A run's totals are partial, so even the smallest has to be kept.
  file = Scratch.new(folder)
  var written = List<Run>()
  while cursor.unread > 0 {
    size = spill.shelves.read(edit cursor, budget.buffer_bytes, column_bytes, edit @strips)
    var writer = Writer.new(file, budget.run_buffer_bytes)
    @sorter.combine(
      spill.band,
      @strips,
      size,
      spill.store,
      1,
      (row, totals) => write_row(edit writer, file, row, totals),
    )
    written.push(writer.finish(file))
  }

  while written.size > budget.fan_in {
    written = written.chunks(budget.fan_in).map(group => {
      var writer = Writer.new(file, budget.run_buffer_bytes)
      merge(file, group, spill.band, 1, (row, totals) => write_row(edit writer, file, row, totals))
      writer.finish(file)
    })
  }

  merge(file, written, spill.band, min_count, found)
}

fn key_of(row: Rank, column: Rank) -> u64 { (u64(row) << 32) + column }

fn row_of(key: u64) -> Rank { Rank(key >> 32) }

fn column_of(key: u64) -> Rank { Rank(key % (1 << 32)) }

// A key gives its pair back, so no two pairs are ever combined, and it's never taken for a run's
// end.
pub proof fn key_identifies_pair(row: Rank, column: Rank) {
  require column < row
  claim row_of(key_of(row, column)) == row and column_of(key_of(row, column)) == column
  claim key_of(row, column) != past_end
}

fn write_row(edit writer: Writer, file: Scratch, row: Rank, totals: [Total]) {
  var order = List.filled_by(totals.size, i => (u64(totals[i].rank) << 32) + u32(i))
  numbers.sort_u64s(edit order)
  for place in order {
    total = totals[u32.wrap(place)]
    writer.add(file, key_of(row, total.rank), total.together)
  }
}

// Merges a whole row at a time, into a total for each column. Unlike with a heap, an entry costs
// the same however many runs there are.
fn merge(
  file: Scratch,
  written: [Run],
  band: Band,
  min_count: Int,
  found: fn(Rank, [Total]) fails ScratchFailed,
) {
  var readers = written.map(run => Reader.new(file, run))
  var sums = RowSums.new(band.end), totals = List<Total>()
  while readers.min_by(reader => reader.key)?.key is some(lowest) and lowest != past_end {
    row = row_of(lowest)
    for edit reader in readers {
      while reader.key < key_of(row, row) {
        sums.add(column_of(reader.key), reader.count)
        reader.advance(file)
      }
    }

    sums.drain(min_count, edit totals)
    if not totals.is_empty() { found(row, totals) }
  }
}

// One row's totals. The first `used` of `columns` are those whose totals aren't zero.
type RowSums { by_column: List<Size>, columns: List<Rank>, used: Size = 0 }
  claim @used <= @columns.size
  claim every column: Rank {
    @columns[..@used].count_of(column) == Int(@total(column) > 0)
  }

spec fn RowSums.total(self, column: Int) -> Int { @by_column.get(column) else 0 }

fn RowSums.new(size: Size) -> RowSums {
  claim every column: Int { result.total(column) == 0 }

  RowSums { by_column: List.filled(size, 0), columns: List.filled(size + 1, 0) }
}

inline fn RowSums.add(edit self, column: Rank, count: Int) {
  require count > 0
  claim every other: Int {
    @total(other) == (old self).total(other) + if other == column { count } else { 0 }
  }

  @columns[@used] = column
  @used += Int(@by_column[column] == 0)
  @by_column[column] += count
}

// Replaces `totals` with those that reach `min_count`, and sets them all back to zero.
fn RowSums.drain(edit self, min_count: Int, edit totals: List<Total>) {
  require min_count > 0
  claim are_totals(totals, 1 << 32, min_count, column => (old self).total(column))
  claim every column: Rank { @total(column) == 0 }

  totals.clear()
  for i, rank in @columns[..@used] {
    invariant every column: Rank {
      Int(@by_column.get(column) else 0)
        == if @columns[..i].count_of(column) > 0 { 0 } else { (old self).total(column) }
    }

    together = replace(edit @by_column[rank], 0)
    if together >= min_count { totals.push(Total { rank, together }) }
  }

  @used = 0
}
