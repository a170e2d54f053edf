// Brings each order's sales together, however many there are and however far apart they lie.
//
// Sales are spilled to shelves by a hash of their order, and each shelf is then added up in a
// Ledger. One that turns out to be too large for that is spilled again, by another hash.
import leb128
import siphash
import ./budget { Budget, Positive }
import ./ledger { Ledger, Sale }
import ./names { Id }
import ./rows { Quantity }
import ./scratch { ScratchFailed }
import ./shelves { Packer, Shelves }

inline fn put_sale(edit bytes: List<u8>, sale: Sale) {
  claim (old bytes).is_prefix_of(bytes)
  claim sale_at(bytes, old bytes.size) == (sale, bytes.size)

  leb128.put(edit bytes, sale.product)
  leb128.put_zigzag(edit bytes, sale.quantity)
  leb128.put(edit bytes, u64(sale.order.size))
  bytes.extend(sale.order)
}

// Returns the sale at `start`, and where it ends.
inline fn sale_at(bytes: [u8], start: Size) -> (Sale, Size) {
  var at: Int = start
  product = Id(read_number(bytes, edit at))
  quantity = Quantity(leb128.from_zigzag(read_number(bytes, edit at)))
  size = Size(read_number(bytes, edit at))
  (Sale { order: bytes[at..at + size], product, quantity }, at + size)
}

inline fn read_number(bytes: [u8], edit at: Int) -> u64 {
  leb128.read(bytes, edit at) else panic("a packet has whole sales")
}

// Sales on their way to the shelves. `depth` is how often they've been spilled before.
pub unique type Spiller { packer: Packer, depth: u64 }

pub fn Spiller.new(shelf_count: Positive, budget: Budget, folder: Path, depth: u64 = 0) -> Spiller {
  packer = Packer.new(folder, shelf_count, budget.write_bytes, budget.sale_packet_bytes)
  Spiller { packer, depth }
}

// Orders that share a shelf at one depth have to part at a later one, whatever their bytes are.
inline fn shelf_of(order: [u8], depth: u64, shelf_count: Size) -> Size {
  Size(siphash.siphash13([0; 16], depth, order).mul_high(u64(shelf_count)))
}

pub fn Spiller.add(edit self, sale: Sale) {
  shelf = shelf_of(sale.order, @depth, @packer.shelf_count())
  @packer.add(shelf, (edit packet) => put_sale(edit packet, sale))
}

pub fn Spiller.finish(take self) -> Orders {
  all = List.filled_by(@packer.shelf_count(), shelf => shelf)
  shelves = Shelves.of([(take @packer).finish()])
  in_use = all.filter(shelf => shelves.size(shelf) > 0)
  Orders { shelves, in_use, depth: @depth }
}

// All of an order's sales are on one of the shelves that are `in_use`.
pub unique type Orders { shelves: Shelves, pub readonly in_use: List<Int>, depth: u64 }

// An order that's too large by itself is spilled until it's alone, which this makes quick.
const least_parts = 64

// Calls `found` with ledgers of whole orders, which between them have each of a shelf's sales once.
pub fn Orders.each_ledger(
  self,
  shelf: Int,
  budget: Budget,
  folder: Path,
  found: fn(Ledger) fails ScratchFailed,
) {
  var ledger = Ledger.new()
  unread = @each_sale(shelf, budget, sale => {
    ledger.add(sale)
    not ledger.is_too_large(budget.ledger_bytes)
  })

  if unread == 0 { return found(ledger) }
  _ = take ledger

  // Each part should fill about half of a ledger.
  size = @shelves.size(shelf)
  part_count = min(max(2 * size / (size - unread), least_parts), budget.order_shelves)
  parts = @split(shelf, part_count, budget, folder)
  for part in parts.in_use { parts.each_ledger(part, budget, folder, found) }
}

fn Orders.split(self, shelf: Int, part_count: Positive, budget: Budget, folder: Path) -> Orders {
  var spiller = Spiller.new(part_count, budget, folder, @depth + 1)
  _ = @each_sale(shelf, budget, sale => {
    spiller.add(sale)
    true
  })

  spiller.finish()
}

// Reads a shelf's sales until `wants_more` returns false. Returns the size of those that are left.
inline fn Orders.each_sale(
  self,
  shelf: Int,
  budget: Budget,
  wants_more: fn(Sale) -> Bool fails ScratchFailed,
) -> Size {
  var cursor = @shelves.open(shelf), bytes = List<u8>()
  while cursor.unread > 0 {
    size = @shelves.read(edit cursor, budget.sale_packet_bytes, 0, edit bytes)
    var at: Size = 0
    while at < size {
      (sale, end) = sale_at(bytes[..size], at)
      if not wants_more(sale) { return cursor.unread + size - end }
      at = end
    }
  }

  0
}
