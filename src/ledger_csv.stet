// Reads a ledger from CSV, by the cells that each kind of row has. README.md describes them.
import csv
import time { Date }
import ./cell_reader { CellReader }
import ./columns { Column }
import ./ids { Ids, Labeled }
import ./ledger {
  Amendment, Basis, Booked, Charge, Close, Kind, Ledger, Method, Mistake, Movement, Row,
  are_in_order, month_of,
}

// The rows that have been read, in the file's order.
type Rows {
  movements: List<Movement> = [],
  bills: List<Charge> = [],
  closes: List<Close> = [],
  amendments: List<Amendment> = [],
}
  claim are_in_order(@closes)

pub fn parse(text: Str) -> Ledger {
  parse_rows(text) catch csv.ParseError(e) {
    fail Mistake { line: e.line, message: "{e.kind.message()}" }
  }
}

fn parse_rows(text: Str) -> Ledger {
  var cells = CellReader(text), rows = Rows {}, ids = Ids()
  while cells.next_row() { rows.read_next(edit cells, edit ids) }
  Ledger(take rows.movements, take rows.bills, take rows.closes, take rows.amendments)
}

fn Rows.read_next(edit self, edit cells: CellReader, edit ids: Ids) {
  date = Date.read(cells.required(:date))
    else fail cells.mistake("date must be a day such as 2026-01-31")
  kind = cells.required(:kind)
  labeled: Labeled = if kind == "close" {
    @closes.push(read_close(edit cells, date, @closes))
    :close
  } else {
    named: Row? = if kind == "void" or cells.is_filled(:replaces) {
      ids.amend(cells.code(:replaces), cells.line(), @movements, @bills)
    } else {
      none
    }

    row = read_row(edit cells, kind, date, named?.place() else cells.line())
    if named is some(was) {
      @amendments.push(Amendment { was, now: row, last_close: @closes.last()?.month() })
    }

    @add(row)
  }

  if cells.is_filled(:id) { ids.add(cells.code(:id), labeled) }
  cells.check_all_were_read(kind)
}

fn Rows.add(edit self, take row: Row) -> Labeled {
  match take row {
    :movement(movement) => {
      @movements.push(movement)
      :movement(@movements.size - 1)
    }
    :charge(charge) => {
      @bills.push(charge)
      :charge(@bills.size - 1)
    }
    :void(_, _) => :void
  }
}

fn read_row(edit cells: CellReader, kind: Str, date: Date, place: Int) -> Row {
  match kind {
    "purchase" => :movement(read_movement(edit cells, date, place, read_purchase(edit cells)))
    "sale" => :movement(read_movement(edit cells, date, place, :sale))
    "customer_return" => :movement(read_movement(edit cells, date, place, :customer_return))
    "supplier_return" =>
      :movement(read_movement(edit cells, date, place, read_supplier_return(edit cells)))
    "charge" => :charge(read_charge(edit cells, date, place))
    "void" => :void(cells.line(), date)
    else => fail cells.mistake(
      "kind must be purchase, sale, customer_return, supplier_return, charge, void or close"
    )
  }
}

fn read_purchase(edit cells: CellReader) -> Kind {
  price = cells.amount_within_limit()
  cells.check_not_negative(:amount, price)
  if not cells.is_filled(:weight) { return :purchase(price, none) }
  weight = cells.weight_within_limit()
  cells.check_not_negative(:weight, weight)
  :purchase(price, weight)
}

fn read_supplier_return(edit cells: CellReader) -> Kind {
  refund = cells.amount_within_limit()
  cells.check_not_negative(:amount, refund)
  :supplier_return(refund)
}

fn read_movement(edit cells: CellReader, date: Date, place: Int, kind: Kind) -> Movement {
  ref = cells.code(:ref)
  item = cells.code(:item)
  quantity = cells.quantity_within_limit()
  if quantity <= 0 { fail cells.mistake("quantity must be more than 0") }
  Movement { line: cells.line(), place, date, ref, item, quantity, kind }
}

fn read_charge(edit cells: CellReader, date: Date, place: Int) -> Charge {
  shipment = cells.code(:ref)
  amount = cells.amount_within_limit()
  basis =
    Basis.from_name(cells.required(:basis)) else fail cells.mistake("basis must be weight or value")
  Charge { line: cells.line(), place, date, shipment, amount, basis }
}

fn read_close(edit cells: CellReader, date: Date, earlier: [Close]) -> Close {
  month = month_of(date)
  if date != month.last_day() {
    fail cells.mistake("a close must be dated the last day of the month that it closes")
  }

  first_open = month.plus_months(1) else fail cells.mistake("no month would be left open")
  if earlier.last() is some(last) and month < last.first_open {
    fail cells.mistake("{month} was already closed on line {last.line}")
  }

  Close { line: cells.line(), first_open, booked: read_booked(edit cells) }
}

fn read_booked(edit cells: CellReader) -> Booked? {
  booked_columns = [Column.booked_method, :booked_cogs, :booked_stock]
  if not booked_columns.any(column => cells.is_filled(column)) { return none }

  title = cells.required(:booked_method)
  method = Method.all.first_where(each => each.title == title)
    else fail cells.mistake("booked_method must be oldest first or moving average")

  cogs = cells.booked_figure(:booked_cogs)
  Booked { method, cogs, stock: cells.booked_figure(:booked_stock) }
}
