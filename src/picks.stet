// Picks each product's strongest companions from the pairs' totals.
//
// The totals come a row at a time, but a pair belongs to its column's product too. So those that
// may be listed are spilled, to a shelf for each section of the report, and are sorted as each
// section is needed. One that's too long is split first, so memory holds only a batch of the
// report.
import cores
import ./budget { Budget }
import ./catalog { Rank }
import ./companions { Bar, Companion, Total }
import ./pairs { Pairs }
import ./plan
import ./pool { Pool }
import ./shelves { Filer, Packer, Shelves }
import ./spill { Counter }
import ./strips { Band }

// Which pairs to list. `sales` is by Rank.
pub data Wanted { sales: [Size], min_count: Int, top: Int }

inline fn Wanted.companion(self, rank: Rank, together: Size) -> Companion {
  Companion { rank, sales: @sales[rank], together }
}

// An entry is a little-endian word, with the low half of a product's rank in 16 bits, the pair's
// total in 16 and the companion's rank in 32. If the total is `large`, the real one is the next
// word.
const word_bytes = 8
const large = 0xffff

pub data Entry { product: Size, companion: Rank, together: Size }

inline fn size_of(entry: Entry) -> Size {
  if entry.together >= large { 2 * word_bytes } else { word_bytes }
}

inline fn put_entry(edit bytes: List<u8>, entry: Entry) {
  claim (old bytes).is_prefix_of(bytes) and bytes.size == old bytes.size + size_of(entry)

  // The entry comes back whole, though only the low half of its product is kept.
  claim every section: Band {
    if section.has(entry.product) { entry_at(bytes, old bytes.size, section) == entry }
  }

  total = u64(min(entry.together, large))
  word = u64(u16.wrap(entry.product)) | (total << 16) | (u64(entry.companion) << 32)
  bytes.extend(word.le_bytes())
  if total == large { bytes.put_le64(u64(entry.together)) }
}

inline fn entry_at(bytes: [u8], at: Size, section: Band) -> Entry {
  word = bytes.load_le64(at)
  total = u16.wrap(word >> 16)
  Entry {
    product: section.start + Int(u16.wrap(word) -% u16.wrap(section.start)),
    companion: Rank(word >> 32),
    together: if total == large { Size(bytes.load_le64(at + word_bytes)) } else { Size(total) },
  }
}

// Calls `f` with each entry, and where it starts.
pub inline fn each_entry<E>(bytes: [u8], section: Band, f: fn(Entry, Size) fails E) {
  var at: Size = 0
  while at < bytes.size {
    entry = entry_at(bytes, at, section)
    f(entry, at)
    at += size_of(entry)
  }
}

// Each of these but the first is a section of the one before it, which was split.
pub unique type Picks { unlisted: List<Sections> }

unique type Sections { bands: List<Band>, shelves: Shelves, next: Size = 0 }

locked port Workers = Pool<Worker>

type Worker { picker: Picker, counter: Counter = Counter.new() }

pub fn Picks.of(take pairs: Pairs, wanted: Wanted, budget: Budget, folder: Path) -> Picks {
  sections = plan.sections(wanted.sales, budget.section_count)
  section_of = strips.band_of_each_row(sections)
  with Workers = Pool<Worker>.new() {
    // A rare companion tends to be a strong one. If those are found first, most later pairs can be
    // turned away with one comparison.
    _ = cores.map(List.filled_by(pairs.band_count(), band => band).reversed(), band => {
      var worker = Workers.borrow()
        else Worker { picker: Picker.new(sections.size, budget, folder) }
      edit picker = worker.picker
      pairs.each_row(band, wanted.min_count, edit worker.counter, budget, folder, (row, totals) => {
        picker.add_row(row, totals, wanted, section_of)
      })

      Workers.put_back(worker)
    })

    pairs.discard()
    var filers = List<Filer>()
    for worker in take Workers.take_all() { filers.push((take worker.picker.packer).finish()) }
    Picks { unlisted: [Sections { bands: sections, shelves: Shelves.of(filers) }] }
  }
}

// Entries go to the shelf of their product's section.
fn entry_packer(section_count: Size, budget: Budget, folder: Path) -> Packer {
  Packer.new(folder, section_count, budget.write_bytes, budget.entry_packet_bytes)
}

// Chooses which of one core's totals may be listed, and spills those as entries.
type Picker {
  packer: Packer,
  most_bars: Size,
  bars: List<Bar> = [],  // by Rank, for the best sellers
  unbarred: Size = 0,    // the entries so far for columns that had no bar
  candidates: List<Companion> = [],
  order: List<u64> = [],
}

fn Picker.new(section_count: Size, budget: Budget, folder: Path) -> Picker {
  Picker { packer: entry_packer(section_count, budget, folder), most_bars: budget.most_bars }
}

// Few products need a bar, unless `min_count` is low. So there's one more each time that this many
// entries for each place in the top have gone without.
const entries_per_bar = 8

fn Picker.add_row(edit self, row: Rank, totals: [Total], wanted: Wanted, section_of: [u32]) {
  @bars.grow_to(min(@unbarred / wanted.top / entries_per_bar, @most_bars), Bar.new())
  sales = wanted.sales[row]
  for total in totals {
    together = total.together
    if edit @bars.get(total.rank) is some(bar) {
      if not bar.admits(Companion { rank: row, sales, together }, wanted.top) { continue }
    } else {
      @unbarred += 1
    }

    @add(section_of[total.rank], Entry { product: total.rank, companion: row, together })
  }

  if totals.size <= wanted.top {
    for total in totals {
      @add(section_of[row], Entry { product: row, companion: total.rank, together: total.together })
    }

    return
  }

  @candidates.clear()
  for total in totals {
    @candidates.push(wanted.companion(total.rank, total.together))
  }

  companions.put_strongest_first(@candidates, wanted.top, edit @order)
  for i in 0..wanted.top {
    Companion { rank, together, .. } = @candidates[Int(@order[i])]
    @add(section_of[row], Entry { product: row, companion: rank, together })
  }
}

inline fn Picker.add(edit self, section: Int, entry: Entry) {
  @packer.add(section, (edit packet) => put_entry(edit packet, entry))
}

// Returns about how many entries a section has on its shelf.
fn Sections.size(self, section: Int) -> Size { @shelves.size(section) / word_bytes }

// Returns the report's next lines, or none at its end.
pub fn Picks.next_batch(edit self, wanted: Wanted, budget: Budget, folder: Path) -> List<Page>? {
  loop {
    edit sections = try @unlisted.last()
    batch = sections.take_batch(budget.batch_lines)
    if batch.is_empty() {
      _ = @unlisted.pop()
    } else if batch is [only] and sections.is_too_long(only, wanted.top, budget.batch_lines) {
      parts = sections.split(only, budget, folder)
      @unlisted.push(parts)
    } else {
      var pages = List<Page>()
      for more in take cores.map(batch, section => sections.pages(section, wanted, budget)) {
        pages.append(more)
      }

      return pages
    }
  }
}

// Returns the next sections that have any lines, of which only the last takes them past `lines`.
// One that's longer than that is alone.
fn Sections.take_batch(edit self, lines: Size) -> List<Int> {
  var batch = List<Int>(), size = 0
  while @next < @bands.size and size < lines and (size == 0 or @size(@next) <= lines) {
    if @size(@next) > 0 { batch.push(@next) }
    size += @size(@next)
    @next += 1
  }

  batch
}

// Whether a section has several products, and may still have more than `lines` once it's thinned.
fn Sections.is_too_long(self, section: Int, top: Int, lines: Size) -> Bool {
  products = @bands[section].end - @bands[section].start
  products > 1 and @size(section) > lines and top > lines / products
}

// A batch should have this many parts of a split section, to share among the cores.
const parts_per_batch = 8

// Spills a section again, as at least two shorter ones.
fn Sections.split(self, section: Int, budget: Budget, folder: Path) -> Sections {
  whole = @bands[section]
  count = min(@size(section) * parts_per_batch / budget.batch_lines, budget.section_count)
  step = (whole.end - whole.start).ceil_div(max(count, 2))
  var parts = List<Band>()
  for start in whole.start..whole.end by step {
    parts.push(Band { start, end: min(start + step, whole.end) })
  }

  var packer = entry_packer(parts.size, budget, folder)
  var cursor = @shelves.open(section), bytes = List<u8>()
  while cursor.unread > 0 {
    size = @shelves.read(edit cursor, budget.write_bytes, 0, edit bytes)
    each_entry(bytes[..size], whole, (entry, _) => {
      packer.add(
        (entry.product - whole.start) / step,
        (edit packet) => put_entry(edit packet, entry),
      )
    })
  }

  Sections { bands: parts, shelves: Shelves.of([packer.finish()]) }
}

// Some consecutive lines of the report, as entries.
pub data Page { section: Band, entries: List<u8> }

// Returns what's likely to be the companion of an entry at `at`, for prefetching.
pub inline fn Page.guess_companion(self, at: Int) -> Rank { @entries.le32(at + 4) else 0 }

// Returns a section's lines in order.
fn Sections.pages(self, section: Int, wanted: Wanted, budget: Budget) -> List<Page> {
  var cursor = @shelves.open(section), bytes = List<u8>(), pages = List<Page>()
  while cursor.unread > 0 {
    // A shelf that's too large for the buffer is thinned out as it's read.
    kept_bytes = pages.sum(page => Int(page.entries.size))
    size = @shelves.read(edit cursor, max(budget.section_bytes, 3 * kept_bytes), 0, edit bytes)
    bytes.truncate(size)
    for page in take pages.take() { bytes.extend(page.entries) }
    pages = paginate(bytes, @bands[section], wanted, budget.page_lines)
  }

  pages
}

fn paginate(bytes: [u8], section: Band, wanted: Wanted, page_lines: Size) -> List<Page> {
  // This is a counting sort by product, of the number of each entry's first word.
  var ends = List<Size>.filled(section.end - section.start, 0), count: Size = 0
  each_entry(bytes, section, (entry, _) => { ends[entry.product - section.start] += 1 })
  for edit end in ends { count += replace(edit end, count) }

  var words = List.filled(count, u32(0))
  each_entry(bytes, section, (entry, at) => {
    edit end = ends[entry.product - section.start]
    words[end] = u32(at / word_bytes)
    end += 1
  })

  var pages = List<Page>(), entries = List<u8>(), start: Size = 0
  var candidates = List<Companion>(), order = List<u64>()
  for offset, end in ends {
    candidates.clear()
    candidates.reserve(end - start)
    for word in words[start..end] {
      entry = entry_at(bytes, Size(word) * word_bytes, section)
      candidates.push(wanted.companion(entry.companion, entry.together))
    }

    companions.put_strongest_first(candidates, wanted.top, edit order)
    for position in order.first_items(wanted.top) {
      Companion { rank, together, .. } = candidates[Int(position)]
      put_entry(edit entries, Entry { product: section.start + offset, companion: rank, together })
      if entries.size >= page_lines * word_bytes {
        pages.push(Page { section, entries: entries.take() })
      }
    }

    start = end
  }

  if not entries.is_empty() { pages.push(Page { section, entries }) }
  pages
}
