// The second pass, which counts the pairs in the saved baskets.
//
// Each core sorts baskets, and buffers their pairs in a bin for each band. It adds a full bin to
// its band's tile, or spills it to its band's shelf. The bands are then totaled independently.
import cores
import ./baskets { Baskets }
import ./budget { Budget }
import ./catalog { Rank }
import ./companions { Total }
import ./plan { Plan }
import ./pool { Pool }
import ./saved { Saved }
import ./scratch { ScratchFailed }
import ./shelves { Filer, Shelves }
import ./spill { Counter, Spill }
import ./store { Store }
import ./strips { Band, Bins }
import ./tile { Tile }

// Every pair, either counted or spilled.
pub unique type Pairs { tiles: List<Tile>, spills: List<Band>, shelves: Shelves, store: List<u8> }

// The cores share the tiles, and each tile has its own lock.
port Triangle {
  add(band: Int, strips: [u8])
  remove(band: Int) -> Tile
}

locked type SharedTile { tile: Tile = Tile.new(Band { start: 0, end: 0 }) }

SharedTile is Triangle {
  fn add(edit self, _band: Int, strips: [u8]) { @tile.add(strips) }

  fn remove(edit self, _band: Int) -> Tile {
    replace(edit @tile, Tile.new(Band { start: 0, end: 0 }))
  }
}

locked port LargeBaskets = Store
locked port Workers = Pool<Worker>

type Worker { bins: Bins, filer: Filer, block: List<u8> = [], baskets: Baskets = Baskets.new() }

// `ranks` has the Rank of each Id. Spills go in `folder`.
pub fn Pairs.of(
  take baskets: Saved,
  ranks: [Rank],
  plan: Plan,
  budget: Budget,
  folder: Path,
) -> Pairs {
  band_of = strips.band_of_each_row(plan.tiles + plan.spills)
  var triangle = plan.tiles.map(band => SharedTile { tile: Tile.new(band) })
  if triangle.is_empty() { triangle.push(SharedTile {}) }  // A port needs a provider.
  large = Store.new(budget.store_bytes)
  boundary = plan.tiles.last()?.end else 0
  with Workers = Pool<Worker>.new(), Triangle = take triangle, LargeBaskets = take large {
    // The files are read from their ends, so that the spills can reuse their space.
    _ = cores.fold(
      baskets.blocks.reversed(),
      :in_order,
      0,
      block => {
        var worker = Workers.borrow() else Worker {
          bins: Bins.new(plan.bin_sizes(budget)),
          filer: Filer.new(folder, plan.spills.size, budget.write_bytes),
        }

        baskets.read(block, edit worker.block)
        worker.baskets.load(worker.block, block.extent.size / block.width, block.width, ranks)
        worker.bins.add(
          worker.baskets,
          band_of,
          boundary,
          columns => LargeBaskets.keep(columns),
          (band, full) => pass_on(band, full, plan, edit worker.filer),
        )
        Workers.put_back(worker)
        block
      },
      (edit _, take done) => baskets.free_from(done, budget.free_bytes),
    )

    var filers = List<Filer>()
    for idle in take Workers.take_all() {
      var worker = idle
      worker.bins.flush((band, rest) => pass_on(band, rest, plan, edit worker.filer))
      filers.push(take worker.filer)
    }

    tiles = List.filled_by(plan.tiles.size, band => Triangle.remove(band))
    Pairs {
      tiles,
      spills: plan.spills,
      shelves: Shelves.of(filers),
      store: LargeBaskets.take_all(),
    }
  }
}

fn pass_on(band: Int, strips: [u8], plan: Plan, edit filer: Filer) {
  if band < plan.tiles.size {
    Triangle.add(band, strips)
  } else {
    filer.add(band - plan.tiles.size, strips)
  }
}

pub fn Pairs.band_count(self) -> Size { @tiles.size + @spills.size }

// Calls `found` with each of the band's rows that has pairs that reach `min_count`, in order, and
// with their totals.
pub fn Pairs.each_row(
  self,
  band: Int,
  min_count: Int,
  edit counter: Counter,
  budget: Budget,
  folder: Path,
  found: fn(Rank, [Total]) fails ScratchFailed,
) {
  if band < @tiles.size { return @tiles[band].each_row(min_count, found) }
  shelf = band - @tiles.size
  counter.count(
    Spill { band: @spills[shelf], shelves: @shelves, shelf, store: @store },
    min_count,
    budget,
    folder,
    found,
  )
}

pub fn Pairs.discard(take self) { (take @shelves).discard() }
