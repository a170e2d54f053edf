// Reads one export: finds the named columns in its header, and then what each row sells.
import ./fields { Field, Splitter }
import ./lines { BadLine, Span }

pub type Role = order | product | quantity

// The names of the columns to read, already trimmed.
pub data Columns { order: List<u8>, product: List<u8>, quantity: List<u8>? }

pub fn Columns.name(self, role: Role) -> [u8]? {
  match role {
    :order => @order[..]
    :product => @product[..]
    :quantity => (try @quantity)[..]
  }
}

fn Columns.role_of(self, heading: [u8]) -> Role? {
  Role.all.first_where(role => @name(role) == heading)
}

pub type Problem =
  | bad_text(lines.Problem)
  | missing_column(Role)
  | repeated_column(Role)
  | second_header
  | wrong_size(found: Size, expected: Size)
  | spans_lines(Role)
  | no_order
  | bad_quantity

// `line` is where the row begins.
pub data BadRow { line: Int, problem: Problem }

// A return has a negative one.
pub type Quantity = Int where -999_999_999 <= it <= 999_999_999

inline fn parse_quantity(text: [u8]) -> Quantity? {
  spec sign_size = Int(text.first() == '-')
  claim (result is not none)
    == (1 <= text.size - sign_size <= 9 and every byte in text[sign_size..] { byte is '0'..='9' })
  claim if result is some(quantity) {
    quantity == (1 - 2 * sign_size) * value_of_digits(text[sign_size..], 10)
  }

  digits = text.strip_prefix("-") else text
  if digits.size > 9 { return none }
  amount = try digits.parse_digits(10)
  Quantity(if digits.size < text.size { -amount } else { amount })
}

// Some rows that have products, with an item in each list for each row. The spans are in `text`.
pub data Batch {
  text: List<u8> = [],
  orders: List<Span> = [],
  products: List<Span> = [],
  quantities: List<Quantity> = [],
}

// Lists that grew by steps would leave freed blocks of every size with each core.
fn Batch.empty_like(self) -> Batch {
  var next = Batch {}
  row_count = @orders.size * 9 / 8
  next.text.reserve(@text.size * 9 / 8)
  next.orders.reserve(row_count)
  next.products.reserve(row_count)
  next.quantities.reserve(row_count)
  next
}

inline fn Batch.keep(edit self, text: [u8]) -> Span {
  start = @text.size
  @text.extend(text)
  Span { start, end: @text.size }
}

// What matters of a row's fields so far.
type Row {
  size: Size = 0,
  is_blank: Bool = true,
  has_order_heading: Bool = false,  // in any column
  has_product_heading: Bool = false,
  spans_lines: Role? = none,  // a named column whose field does
  order: Span = Span { start: 0, end: 0 },
  product: Span = Span { start: 0, end: 0 },
  quantity: Quantity? = 1,  // With no such column, each row is a sale.
}

// Returns how many of its product a row below the header sells, or none if it has no product.
inline fn Row.sold(self, header_size: Size) -> Quantity? {
  spec has_product = not @is_blank and @product.start != @product.end
  spec is_misshapen = not @is_blank and (@size != header_size or @spans_lines is not none)
  spec is_header = @has_order_heading and @has_product_heading
  claim fails
    == (is_header
      or is_misshapen
      or (has_product and (@order.start == @order.end or @quantity is none)))

  // A second header isn't blamed for anything else, since it needn't fit the first.
  claim is_header == fails Problem.second_header

  // No product is dropped in silence, and nothing else is counted.
  claim if succeeds { (result is not none) == has_product }
  claim if succeeds and has_product { result == @quantity }

  if @has_order_heading and @has_product_heading { fail Problem.second_header }
  if @is_blank { return none }
  if @size != header_size { fail Problem.wrong_size(@size, header_size) }
  if @spans_lines is some(role) { fail Problem.spans_lines(role) }
  if @product.start == @product.end { return none }
  if @order.start == @order.end { fail Problem.no_order }
  @quantity else fail Problem.bad_quantity
}

fn check_header(roles: [Role?], columns: Columns) {
  claim if succeeds {
    every role: Role {
      if columns.name(role) is not none { roles.count(found => found == role) == 1 }
    }
  }

  for role in Role.all {
    count = roles.count(found => found == role)
    if count == 0 and columns.name(role) is not none { fail Problem.missing_column(role) }
    if count > 1 { fail Problem.repeated_column(role) }
  }
}

// Every field is tested, and most are told apart by their size or first byte, without a call.
inline fn is_heading(field: [u8], name: [u8]) -> Bool {
  claim result == (field == name)

  field.size == name.size and field.first() == name.first() and field == name
}

// Puts fields together into rows.
type Table {
  columns: Columns,
  roles: List<Role?> = [],  // of the header's fields
  has_header: Bool = false,
  row: Row = Row {},
  batch: Batch = Batch {},
}

inline fn Table.add(edit self, field: Field) {
  if not @has_header { @roles.push(@columns.role_of(field.text)) }
  if @roles.get(@row.size) is some(some(role)) {
    if field.spans_lines { @row.spans_lines = role }
    match role {
      :order => @row.order = @batch.keep(field.text)
      :product => @row.product = @batch.keep(field.text)
      :quantity => @row.quantity = parse_quantity(field.text)
    }
  }

  @row.size += 1
  @row.is_blank &= field.text.is_empty()
  if is_heading(field.text, @columns.order) { @row.has_order_heading = true }
  if is_heading(field.text, @columns.product) { @row.has_product_heading = true }
  if field.ends_row {
    @end_row() catch problem { fail BadRow { line: field.row_line, problem } }
  }
}

inline fn Table.end_row(edit self) {
  row = replace(edit @row, Row {})
  if @has_header {
    quantity = row.sold(@roles.size) else return
    @batch.orders.push(row.order)
    @batch.products.push(row.product)
    @batch.quantities.push(quantity)
  } else if row.is_blank {
    @roles.clear()
  } else {
    check_header(@roles, @columns)
    if row.spans_lines is some(role) { fail Problem.spans_lines(role) }
    @has_header = true
  }
}

// A row that isn't finished moves to the next batch.
fn Table.take_batch(edit self) -> Batch {
  full = replace(edit @batch, @batch.empty_like())
  @row.order = @batch.keep(full.text[@row.order.start..@row.order.end])
  @row.product = @batch.keep(full.text[@row.product.start..@row.product.end])
  full
}

pub type Reader { splitter: Splitter, table: Table }

pub fn Reader.new(take columns: Columns, separator: u8) -> Reader {
  Reader { splitter: Splitter.new(separator), table: Table { columns } }
}

// Returns the rows that end in `text`, which is the export's next whole lines.
pub simd fn Reader.read(edit self, edit text: [u8]) -> Batch {
  claim if succeeds { Row.sold never failed and check_header never failed }
  claim if succeeds { not (old text).has(0) }
  claim if succeeds {
    every at in 1..text.size {
      if (old text)[at - 1] == '\r' { (old text)[at] is '\r' | '\n' }
    }
  }

  edit table = @table
  @splitter.split(edit text, field => table.add(field)) catch BadLine(bad) { fail bad_row(bad) }
  table.take_batch()
}

// Call this at the end of the export.
pub fn Reader.finish(self) {
  @splitter.finish() catch bad { fail bad_row(bad) }
}

fn bad_row(bad: BadLine) -> BadRow { BadRow { line: bad.number, problem: :bad_text(bad.problem) } }
