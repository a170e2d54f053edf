// Counts the pairs in one band of rows that has no counters. Its pairs are buffered as keys,
// sorted, combined and written out as runs, which are added together at the end.
import ./batch { Band, Block }
import ./budget { Budget }
import ./catalog { Rank }
import ./radix
import ./runs { Reader, Writer, past_end }
import ./scratch { Extent, Scratch }

// Jobs on other cores only borrow a Spill, so it's their caller who keeps the list of its runs.
pub unique type Spill { layout: Layout, file: Scratch }

pub fn Spill.new(band: Band, folder: Path) -> Spill {
  Spill { layout: Layout.new(band), file: Scratch.new(folder) }
}

// A key has the number of the band's rows that come after the pair's row, and in its low bits the
// number of that row's columns that come after the pair's column. So keys are short, which makes
// them quick to sort, and the rarest products come first.
type Layout { band: Band, column_bits: Int where 1 <= it <= 32 }

fn Layout.new(band: Band) -> Layout {
  Layout { band, column_bits: u64(Rank(band.end)).bit_width() }
}

fn Layout.key_bits(self) -> Int { u64(@band.end - @band.start - 1).bit_width() + @column_bits }

// A row's keys are the `row` numbers from this one on.
fn Layout.first_key(self, row: Rank) -> u64 { u64(@band.end - 1 - row) << @column_bits }

fn Layout.key(self, row: Rank, column: Rank) -> u64 { @first_key(row) + (row - 1 - column) }

fn Layout.row(self, key: u64) -> Rank { Rank(u64(@band.end - 1) - (key >> @column_bits)) }

fn Layout.column(self, key: u64) -> Rank {
  row = @row(key)
  row - 1 - Rank(key - @first_key(row))
}

// A key gives its pair back, so no two pairs are ever combined. It also fits in the bits that are
// sorted.
pub proof fn key_identifies_pair(band: Band, row: Rank, column: Rank) {
  require band.start <= row < band.end <= u32.max_value(), column < row

  spec layout = Layout.new(band)
  spec key = layout.key(row, column)
  claim layout.row(key) == row and layout.column(key) == column
  claim Int(key) < 1 << layout.key_bits()
}

// Writes out the pairs that a batch has in this band, which is its `band_number`, and returns the
// new runs. The buffer may fill in the middle of a basket, so a basket can be of any size.
pub fn Spill.add(self, baskets: [Block], band_number: Int, budget: Budget) -> List<Extent> {
  var keys = List<u64>(), spare = List<u64>(), written = List<Extent>()
  batch.each_row(baskets, band_number, (row, columns) => {
    for column in columns {
      if keys.size == budget.buffer_keys { written.push(@write_run(edit keys, edit spare, budget)) }
      keys.push(@layout.key(row, column))
    }
  })

  if not keys.is_empty() { written.push(@write_run(edit keys, edit spare, budget)) }
  written
}

// Sorts the keys, writes each distinct one with its count, and empties the buffer.
fn Spill.write_run(self, edit keys: List<u64>, edit spare: List<u64>, budget: Budget) -> Extent {
  radix.sort(edit keys, edit spare, @layout.key_bits())
  var writer = Writer.new(@file, budget.run_buffer_bytes), first = 0
  for i, key in keys {
    if keys.get(i + 1) != key {
      writer.add(@file, key, i + 1 - first)
      first = i + 1
    }
  }

  keys.clear()
  writer.finish(@file)
}

// Adds up all of the band's runs, and returns one that has the pairs that reach `min_count`.
pub fn Spill.total(self, written: [Extent], min_count: Int, budget: Budget) -> Extent {
  var waiting = copy written
  while waiting.size > budget.fan_in {
    // These totals are partial, so even the smallest has to be kept.
    waiting = waiting.chunks(budget.fan_in).map(group => @merge(group, 1, budget))
  }

  @merge(waiting, min_count, budget)
}

// Merges a whole row at a time, into a total for each column. Unlike with a heap, an entry costs
// the same however many runs there are.
fn Spill.merge(self, written: [Extent], min_count: Int, budget: Budget) -> Extent {
  var readers = written.map(run => Reader.new(@file, run, budget.run_buffer_bytes))
  var writer = Writer.new(@file, budget.run_buffer_bytes)
  var totals = RowTotals.new(@layout.band.end)
  while readers.min_by(reader => reader.key)?.key is some(lowest) and lowest != past_end {
    row = @layout.row(lowest)
    first_key = @layout.first_key(row)
    for edit reader in readers {
      while reader.key < first_key + row {
        totals.add(u32(reader.key - first_key), reader.count)
        reader.advance(@file)
      }
    }

    totals.drain(min_count, (place, total) => writer.add(@file, first_key + place, total))
  }

  writer.finish(@file)
}

// One row's totals, by the place of their keys in the row. The first `used` of `places` are those
// whose totals aren't zero.
type RowTotals { by_place: List<Int>, places: List<u32>, used: Size = 0 }

fn RowTotals.new(size: Size) -> RowTotals {
  RowTotals { by_place: List.filled(size, 0), places: List.filled(size + 1, 0) }
}

inline fn RowTotals.add(edit self, place: u32, count: Int) {
  @places[@used] = place
  @used += Int(@by_place[place] == 0)
  @by_place[place] += count
}

// Passes on the totals that reach `min_count`, in order of place, and sets them all back to zero.
fn RowTotals.drain<E>(edit self, min_count: Int, found: fn(u32, Int) fails E) {
  var kept = 0
  for i in 0..@used {
    place = @places[i]
    qualifies = Int(@by_place[place] >= min_count)
    @by_place[place] *= qualifies
    @places[kept] = place
    kept += qualifies
  }

  @places[..kept].sort_by_int(place => place)
  for place in @places[..kept] { found(place, replace(edit @by_place[place], 0)) }
  @used = 0
}

// Calls `found` with the row, the column and the count of each pair in a run.
pub fn Spill.each_pair(self, run: Extent, budget: Budget, found: fn(Rank, Rank, Size)) {
  var reader = Reader.new(@file, run, budget.run_buffer_bytes)
  while reader.key != past_end {
    found(@layout.row(reader.key), @layout.column(reader.key), reader.count)
    reader.advance(@file)
  }
}
