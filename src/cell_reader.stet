// Reads a ledger's cells by their columns, a row at a time, and keeps it within the size limits.
import csv
import unicode
import ./columns { Column, find_columns }
import ./decimals { Money }
import ./ledger { Mistake, Quantity, Weight }
import ./slips

// What a column's numbers may add up to, in its smallest unit and ignoring signs. No figure in the
// books is more than a few times its column's total, so this keeps them all inside an Int.
// A sum of only some of the corrections can be larger, which Flow.total allows for.
const max_column_total = 1_000_000_000_000_000_000

pub type CellReader {
  reader: csv.Reader,
  width: Int,  // how many cells the header has
  positions: Map<Column, Int>,
  used: List<Column> = [],  // the cells of the current row that have been read
  totals: Map<Column, Int> = Map(),
}

// Reads the header.
pub fn CellReader.new(text: Str) -> CellReader {
  var reader = csv.reader(text, ',')
  headings = if reader.next() { copy reader.row } else { [] }
  slips.check_quotes(headings, headings.size, reader.line)
  positions = find_columns(headings, reader.line)
  CellReader { reader, width: headings.size, positions }
}

// Moves to the next row that isn't blank, or returns false if there's none.
pub fn CellReader.next_row(edit self) -> Bool {
  @used.clear()
  while @reader.next() {
    slips.check_quotes(@reader.row, @width, @line())
    if @reader.row.size != @width {
      fail @mistake("a row has a different number of cells than the header")
    }

    if not @reader.row.all(cell => cell.is_blank()) { return true }
  }

  false
}

// The line on which the current row begins.
pub fn CellReader.line(self) -> Int { @reader.line }

pub fn CellReader.is_filled(self, column: Column) -> Bool { not @cell(column).is_empty() }

// Whoever filled in a cell expects it to count, so don't pass over one.
pub fn CellReader.check_all_were_read(self, kind: Str) {
  for column in Column.all {
    if not @used.has(column) and @is_filled(column) {
      fail @mistake("{column.name} must be empty for a {kind}")
    }
  }
}

fn CellReader.cell(self, column: Column) -> Str {
  at = @positions.get(column) else return ""
  unicode.trim(@reader.row[at])
}

pub fn CellReader.required(edit self, column: Column) -> Text {
  @used.push(column)
  cell = @cell(column)
  if cell.is_empty() { fail @mistake("{column.name} is missing") }
  cell
}

// Reads a cell by which rows are matched.
pub fn CellReader.code(edit self, column: Column) -> Text {
  code = @required(column)
  slips.check_code(column.name, code, @line())
  code
}

// These three read the numbers that the books add up, and count each toward its column's limit.
pub fn CellReader.amount_within_limit(edit self) -> Money {
  @add_to_total(:amount, @money(:amount))
}

pub fn CellReader.quantity_within_limit(edit self) -> Quantity {
  @add_to_total(:quantity, @decimal<Quantity>(:quantity))
}

pub fn CellReader.weight_within_limit(edit self) -> Weight {
  @add_to_total(:weight, @decimal<Weight>(:weight))
}

fn CellReader.add_to_total<D: Decimal>(edit self, column: Column, number: D) -> D {
  total = i128(number.units).abs() + (@totals.get(column) else 0)
  if total > max_column_total {
    fail @mistake("the {column.name} column is too large to add up")
  }

  @totals[column] = Int(total)
  number
}

// A booked figure is only compared, and never added up, so it doesn't count toward the limits.
pub fn CellReader.booked_figure(edit self, column: Column) -> Money { @money(column) }

fn CellReader.money(edit self, column: Column) -> Money {
  amount = @decimal<Money>(column)
  slips.check_not_thousands(column.name, @cell(column), @line())
  amount
}

fn CellReader.decimal<D: Decimal>(edit self, column: Column) -> D {
  cell = @required(column)
  number = D.read(cell)
    else fail @mistake("{column.name} must be a number with at most {D.places} decimal places")
  slips.check_no_exponent(column.name, cell, @line())
  number
}

pub fn CellReader.check_not_negative<D: Decimal>(self, column: Column, number: D) {
  if number.units < 0 { fail @mistake("{column.name} can't be negative") }
}

pub fn CellReader.mistake(self, message: Str) -> Mistake { Mistake { line: @line(), message } }
