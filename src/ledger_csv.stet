// Reads a ledger from CSV. README.md describes the columns.
import csv
import time { Date }
import unicode
import ./decimals { Money }
import ./ledger {
  Amendment, Basis, Booked, Charge, Close, Kind, Ledger, Method, Mistake, Movement, Quantity, Row,
  Weight, are_in_order, month_of,
}
import ./slips

type Column =
  | date
  | kind
  | ref
  | item
  | quantity
  | amount
  | weight
  | basis
  | id
  | replaces
  | booked_method
  | booked_cogs
  | booked_stock

// What a column's numbers may add up to, in its smallest unit and ignoring signs. No figure in the
// books is more than a few times its column's total, so this keeps them all inside an Int.
// A sum of only some of the corrections can be larger, which Flow.total allows for.
const max_column_total = 1_000_000_000_000_000_000

type Parser {
  reader: csv.Reader,
  positions: Map<Column, Int>,
  used: List<Column> = [],  // the cells of the current row that have been read
  totals: Map<Column, Int> = Map(),
  ids: Map<Text, Labeled> = Map(),  // those of the rows above
}

// The row that has an id. A movement or a charge is given by its position in Rows.
type Labeled = movement(Size) | charge(Size) | close | void | amended(on_line: Int) | several

// The rows that have been read, in the file's order.
type Rows {
  movements: List<Movement> = [],
  charges: List<Charge> = [],
  closes: List<Close> = [],
  amendments: List<Amendment> = [],
}
  claim are_in_order(@closes)

pub fn parse(text: Str) -> Ledger {
  parse_rows(text) catch csv.ParseError(e) {
    fail Mistake { line: e.line, message: "{e.kind.message()}" }
  }
}

fn parse_rows(text: Str) -> Ledger {
  var reader = csv.reader(text, ',')
  headings = if reader.next() { copy reader.row } else { [] }
  slips.check_quotes(headings, headings.size, reader.line)
  positions = find_columns(headings, reader.line)
  var parser = Parser { reader, positions }, book = Rows {}
  while parser.reader.next() {
    slips.check_quotes(parser.reader.row, headings.size, parser.reader.line)
    if parser.reader.row.size != headings.size {
      fail parser.mistake("a row has a different number of cells than the header")
    }

    if not parser.reader.row.all(cell => cell.is_blank()) { parser.add_row(edit book) }
  }

  Ledger(take book.movements, take book.charges, take book.closes, take book.amendments)
}

// Other columns are ignored, so unlike csv.named_reader, this lets them share a heading.
fn find_columns(headings: [Text], line: Int) -> Map<Column, Int> {
  var positions = Map<Column, Int>()
  for at, heading in headings {
    column = Column.from_name(unicode.trim(heading).lower_ascii()) else continue
    if positions.has(column) {
      fail Mistake { line, message: "two columns are named {column.name}" }
    }

    positions[column] = at
  }

  for column in Column.all {
    if not positions.has(column) { slips.check_not_nearly_named(column.name, headings, line) }
  }

  if not (positions.has(:date) and positions.has(:kind)) {
    fail Mistake { line: 1, message: "expected a header, with the columns date and kind" }
  }

  positions
}

fn Parser.add_row(edit self, edit book: Rows) {
  @used.clear()
  date = Date.read(@required(:date)) else fail @mistake("date must be a day such as 2026-01-31")
  kind = @required(:kind)
  if kind == "close" {
    book.closes.push(@close(date, book.closes))
    @label(:close)
  } else {
    named: Row? = if kind == "void" or not @cell(:replaces).is_empty() {
      @named_row(book)
    } else {
      none
    }

    row = @row(kind, date, named?.place() else @reader.line)
    if named is some(was) {
      book.amendments.push(Amendment { was, now: row, last_close: book.closes.last()?.month() })
    }

    @label(book.add(row))
  }

  // Whoever filled in a cell expects it to count, so don't pass over one.
  for column in Column.all {
    if not @used.has(column) and not @cell(column).is_empty() {
      fail @mistake("{column.name} must be empty for a {kind}")
    }
  }
}

fn Rows.add(edit self, take row: Row) -> Labeled {
  match take row {
    :movement(movement) => {
      @movements.push(movement)
      :movement(@movements.size - 1)
    }
    :charge(charge) => {
      @charges.push(charge)
      :charge(@charges.size - 1)
    }
    :void(_, _) => :void
  }
}

// Lets the rows below name the current one, if it has an id.
fn Parser.label(edit self, row: Labeled) {
  if @cell(:id).is_empty() { return }
  id = @code(:id)
  @ids[id] = if @ids.has(id) { :several } else { row }
}

// Returns the row that `replaces` names, which can't then be named again.
fn Parser.named_row(edit self, book: Rows) -> Row {
  id = @code(:replaces)
  labeled = @ids.get(id) else fail @mistake("no row above has the id {id}")
  row: Row = match labeled {
    :movement(at) => :movement(book.movements[at])
    :charge(at) => :charge(book.charges[at])
    :close => fail @mistake("{id} is a close, which can't be replaced or voided")
    :void => fail @mistake("{id} is a void, which can't be replaced or voided")
    :amended(line) => fail @mistake("{id} was already replaced or voided on line {line}")
    :several => fail @mistake("more than one row above has the id {id}")
  }

  @ids[id] = :amended(@reader.line)
  row
}

fn Parser.row(edit self, kind: Str, date: Date, place: Int) -> Row {
  match kind {
    "purchase" => :movement(@movement(date, place, @purchase()))
    "sale" => :movement(@movement(date, place, :sale))
    "customer_return" => :movement(@movement(date, place, :customer_return))
    "supplier_return" => :movement(@movement(date, place, @supplier_return()))
    "charge" => :charge(@charge(date, place))
    "void" => :void(@reader.line, date)
    else => fail @mistake(
      "kind must be purchase, sale, customer_return, supplier_return, charge, void or close"
    )
  }
}

fn Parser.purchase(edit self) -> Kind {
  price = @amount_within_limit()
  @check_not_negative(:amount, price)
  if @cell(:weight).is_empty() { return :purchase(price, none) }
  weight = @weight_within_limit()
  @check_not_negative(:weight, weight)
  :purchase(price, weight)
}

fn Parser.supplier_return(edit self) -> Kind {
  refund = @amount_within_limit()
  @check_not_negative(:amount, refund)
  :supplier_return(refund)
}

fn Parser.movement(edit self, date: Date, place: Int, kind: Kind) -> Movement {
  ref = @code(:ref)
  item = @code(:item)
  quantity = @quantity_within_limit()
  if quantity <= 0 { fail @mistake("quantity must be more than 0") }
  Movement { line: @reader.line, place, date, ref, item, quantity, kind }
}

fn Parser.charge(edit self, date: Date, place: Int) -> Charge {
  shipment = @code(:ref)
  amount = @amount_within_limit()
  basis = Basis.from_name(@required(:basis)) else fail @mistake("basis must be weight or value")
  Charge { line: @reader.line, place, date, shipment, amount, basis }
}

fn Parser.close(edit self, date: Date, earlier: [Close]) -> Close {
  month = month_of(date)
  if date != month.last_day() {
    fail @mistake("a close must be dated the last day of the month that it closes")
  }

  first_open = month.plus_months(1) else fail @mistake("no month would be left open")
  if earlier.last() is some(last) and month < last.first_open {
    fail @mistake("{month} was already closed on line {last.line}")
  }

  Close { line: @reader.line, first_open, booked: @booked() }
}

fn Parser.booked(edit self) -> Booked? {
  if [Column.booked_method, :booked_cogs, :booked_stock].all(column => @cell(column).is_empty()) {
    return none
  }

  title = @required(:booked_method)
  method = Method.all.first_where(each => each.title == title)
    else fail @mistake("booked_method must be oldest first or moving average")

  // These are only compared, so they have no total to keep in range.
  Booked {
    method,
    cogs: @money_without_limit(:booked_cogs),
    stock: @money_without_limit(:booked_stock),
  }
}

fn Parser.cell(self, column: Column) -> Str {
  at = @positions.get(column) else return ""
  unicode.trim(@reader.row[at])
}

fn Parser.required(edit self, column: Column) -> Text {
  @used.push(column)
  cell = @cell(column)
  if cell.is_empty() { fail @mistake("{column.name} is missing") }
  cell
}

// Reads a cell by which rows are matched.
fn Parser.code(edit self, column: Column) -> Text {
  code = @required(column)
  slips.check_code(column.name, code, @reader.line)
  code
}

// The ledger's size limits are on what's read by these three.
fn Parser.amount_within_limit(edit self) -> Money {
  @add_to_total(:amount, @money_without_limit(:amount))
}

fn Parser.quantity_within_limit(edit self) -> Quantity {
  @add_to_total(:quantity, @decimal<Quantity>(:quantity))
}

fn Parser.weight_within_limit(edit self) -> Weight {
  @add_to_total(:weight, @decimal<Weight>(:weight))
}

fn Parser.add_to_total<D: Decimal>(edit self, column: Column, number: D) -> D {
  total = i128(number.units).abs() + (@totals.get(column) else 0)
  if total > max_column_total {
    fail @mistake("the {column.name} column is too large to add up")
  }

  @totals[column] = Int(total)
  number
}

// This doesn't count toward the size limits, so it's not for money that the books add up.
fn Parser.money_without_limit(edit self, column: Column) -> Money {
  amount = @decimal<Money>(column)
  slips.check_not_thousands(column.name, @cell(column), @reader.line)
  amount
}

fn Parser.decimal<D: Decimal>(edit self, column: Column) -> D {
  cell = @required(column)
  number = D.read(cell)
    else fail @mistake("{column.name} must be a number with at most {D.places} decimal places")
  slips.check_no_exponent(column.name, cell, @reader.line)
  number
}

fn Parser.check_not_negative<D: Decimal>(self, column: Column, number: D) {
  if number.units < 0 { fail @mistake("{column.name} can't be negative") }
}

fn Parser.mistake(self, message: Str) -> Mistake { Mistake { line: @reader.line, message } }
