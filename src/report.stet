// What the accountant gets: the books under both methods, as tables.
import time { YearMonth }
import ./amendments { amendment_rows, lists_amendments }
import ./answer_cache { AnswerCache }
import ./books { Books, Entry }
import ./closes { check_booked, still_holds }
import ./decimals { Decimals, Money }
import ./flows { Flow }
import ./items { Item }
import ./ledger { Amendment, Ledger, Method, show_quantity }
import ./month_end { MonthEnd, known_for }
import ./months { Statement, corrections, statements }
import ./period { dated_through }
import ./replay { items_in, units_left }
import ./shares { Rounding }
import ./tables { Table }

pub type Section = stock | totals | months | corrections | roundings | amendments

pub type Report { fifo: Books, average: Books, amendments: List<Amendment> }
  claim @fifo.method is :fifo and @average.method is :average
  claim @fifo.close_roundings.size == @average.close_roundings.size
  claim have_same_units(@fifo.latest.items, @average.latest.items)

// The stock table has one quantity for both methods.
spec fn have_same_units(fifo: Map<Text, Item>, average: Map<Text, Item>) -> Bool {
  fifo.keys() == average.keys()
    and every name, item in fifo { average.get(name)?.stock.quantity() == item.stock.quantity() }
}

pub fn Report.of(book: Ledger) -> Report {
  // All that's proved of the books holds of the report's, for this very ledger.
  claim if succeeds {
    (any Books.of(given, _) returned kept { given == book and identical(result.fifo, kept) })
      and any Books.of(given, _) returned kept { given == book and identical(result.average, kept) }
  }

  claim if succeeds { result.amendments == book.amendments }

  // There's no report whose months table disagrees with a figure that a close recorded.
  claim if succeeds {
    every at in 0..book.closes.size {
      still_holds(book.closes, at, statements(result.fifo), statements(result.average))
    }
  }

  with Decimals = AnswerCache() { checked_report(book) }
}

// Costs the whole ledger, and holds it against what its closes recorded.
fn checked_report(book: Ledger) -> Report {
  claim if succeeds {
    (any Books.of(given, _) returned kept { given == book and identical(result.fifo, kept) })
      and any Books.of(given, _) returned kept { given == book and identical(result.average, kept) }
  }

  claim if succeeds {
    every at in 0..book.closes.size {
      still_holds(book.closes, at, statements(result.fifo), statements(result.average))
    }
  }

  fifo = Books.of(book, :fifo)
  average = Books.of(book, :average)
  check_booked(book.closes, statements(fifo), statements(average))
  Report { fifo, average, amendments: book.amendments }
}

// The stock table at the end of a month's last day.
pub fn stock_at(month: YearMonth, book: Ledger) -> Table {
  spec goods = dated_through(month, known_for(month, book))

  // There's no list unless the whole ledger passes its checks.
  claim if succeeds { checked_report(book) returned _ }

  // It has each item that had come by then, once, with its values.
  claim if succeeds { is_permutation(names_in(result.rows), items_in(goods)) }
  claim if succeeds {
    any MonthEnd.of(named, known) returned end {
      named == month
        and known == known_for(month, book)
        and shows_stock(result.rows, end.fifo.items, end.average.items)
    }
  }

  // An item with no units at the month's end has no value in the list.
  claim if succeeds {
    every cells in result.rows {
      if units_left(goods, cells[0]) == 0 { shows(cells[2], 0) and shows(cells[3], 0) }
    }
  }

  with Decimals = AnswerCache() {
    // This refuses a mistake in any month, and leaves every share that's needed in the cache.
    _ = checked_report(book)
    end = MonthEnd.of(month, known_for(month, book))
    stock_table("Closing stock at {month.last_day()}", end.fifo.items, end.average.items)
  }
}

// Nearly every sale can have a rounding, so the summary only counts them, and the amendments.
pub fn Report.summary(self) -> Text {
  var text = ""
  for section in Section.all {
    if section is not :roundings | :amendments { text.add("{@table(section).as_text()}\n") }
  }

  count = @fifo.charge_roundings.size
    + @fifo.latest.roundings.size
    + @average.latest.roundings.size
    + @fifo.close_roundings.sum(close => close.charges.size + close.costs.size)
    + @average.close_roundings.sum(close => close.costs.size)
  text.add("Rounded amounts: {count} (--table roundings lists them)\n")
  if not @amendments.is_empty() {
    text.add("Amendments: {@amendments.size} (--table amendments lists them)\n")
  }

  text
}

pub fn Report.table(self, section: Section) -> Table {
  claim if section is :stock {
    shows_stock(result.rows, @fifo.latest.items, @average.latest.items)
  }

  claim if section is :totals {
    result.rows.size == 2
      and shows_totals(result.rows[0], @fifo)
      and shows_totals(result.rows[1], @average)
  }

  claim if section is :months {
    every cells in result.rows { month_adds_up(cells) }
  }

  // These have the rows of oldest first, then those of moving average, and no others.
  claim if section is :months {
    count = statements(@fifo).size
    count <= result.rows.size
      and shows_statements(result.rows[..count], :fifo, statements(@fifo))
      and shows_statements(result.rows[count..], :average, statements(@average))
  }

  claim if section is :corrections {
    count = corrections(@fifo).size
    count <= result.rows.size
      and shows_corrections(result.rows[..count], :fifo, corrections(@fifo))
      and shows_corrections(result.rows[count..], :average, corrections(@average))
  }

  claim if section is :roundings {
    shows_roundings(result.rows, @roundings_through(@fifo.close_roundings.size))
  }

  claim if section is :amendments { lists_amendments(result.rows, @amendments) }

  match section {
    :stock => stock_table("Closing stock", @fifo.latest.items, @average.latest.items)
    :totals => Table {
      title: "Totals",
      labels: ["Method"],
      figures: ["Purchases", "Charges", "Cost of goods sold", "Closing stock"],
      rows: [totals_row(@fifo), totals_row(@average)],
    }
    :months => Table {
      title: "Months, as booked",
      labels: ["Method", "Month", "Status"],
      figures: [
        "Opening", "Purchases", "Charges", "Late costs", "COGS", "COGS correction", "Closing",
      ],
      rows: month_rows(@fifo) + month_rows(@average),
    }
    :corrections => Table {
      title: "Corrections to closed months",
      labels: ["Method", "Book in", "For", "Item"],
      figures: ["Purchases", "Charges", "Cost of goods sold", "Stock"],
      rows: correction_rows(@fifo) + correction_rows(@average),
    }
    :roundings => Table {
      title: "Rounded amounts",
      labels: ["Method", "Item", "As of"],
      figures: ["Line", "Unrounded", "Rounded"],
      rows: @rounding_rows(),
    }
    :amendments => Table {
      title: "Amendments",
      labels: ["Last close", "Version", "Date", "Kind", "Ref", "Item", "Basis"],
      figures: ["Line", "Quantity", "Amount", "Weight"],
      rows: amendment_rows(@amendments),
    }
  }
}

fn stock_table(title: Str, fifo: Map<Text, Item>, average: Map<Text, Item>) -> Table {
  proved require have_same_units(fifo, average)
  claim shows_stock(result.rows, fifo, average)
  claim is_permutation(names_in(result.rows), fifo.keys())
  claim every cells in result.rows { is_worthless_if_gone(cells, fifo) }

  names = fifo.keys().sorted()
  proof sum_by_name(fifo, names)
  proof sum_by_name(average, names)
  var rows = List<List<Text>>()
  for at, name in names {
    invariant every cells in rows { shows_item(cells, fifo, average) }
    invariant every cells in rows { is_worthless_if_gone(cells, fifo) }
    invariant names_in(rows) == names[..at]
    invariant rows.sum(cells => amount_in(cells.get(2) else ""))
      == names[..at].sum(each => value_of(fifo, each))
    invariant rows.sum(cells => amount_in(cells.get(3) else ""))
      == names[..at].sum(each => value_of(average, each))

    rows.push(stock_row(name, fifo, average))
  }

  Table { title, labels: ["Item"], figures: ["Quantity", "Oldest first", "Moving average"], rows }
}

spec fn value_of(items: Map<Text, Item>, name: Str) -> Money {
  items.get(name)?.stock.value() else 0
}

proof fn sum_by_name(items: Map<Text, Item>, names: [Text]) {
  require is_permutation(names, items.keys())
  claim names.sum(name => value_of(items, name)) == items.values().sum(item => item.stock.value())
}

fn stock_row(item: Str, fifo: Map<Text, Item>, average: Map<Text, Item>) -> List<Text> {
  proved require have_same_units(fifo, average)
  claim shows_item(result, fifo, average) and result[0] == item

  // With no units left, it's worth nothing under either method.
  claim if fifo.get(item)?.stock.quantity() == 0 { shows(result[2], 0) and shows(result[3], 0) }

  oldest_first = fifo[item].stock.on_hand()
  averaged = average[item].stock.on_hand()
  [item, show_quantity(oldest_first.quantity), "{oldest_first.value}", "{averaged.value}"]
}

fn totals_row(kept: Books) -> List<Text> {
  claim shows_totals(result, kept)

  row([kept.method.title], figures_of(Flow.total(kept.journal.map(entry => entry.flow))))
}

fn month_rows(kept: Books) -> List<List<Text>> {
  claim shows_statements(result, kept.method, statements(kept))
  claim every cells in result { month_adds_up(cells) }

  statements(kept).map(statement => month_row(kept.method.title, statement))
}

fn month_row(method: Str, statement: Statement) -> List<Text> {
  claim shows_statement(result, statement) and month_adds_up(result) and result[0] == method

  status = if statement.is_closed { "closed" } else { "open" }
  own = statement.own
  late = statement.corrections
  row(
    [method, "{statement.month}", status],
    [
      statement.opening,
      own.purchases,
      own.charges,
      late.purchases + late.charges,
      own.sold,
      late.sold,
      statement.closing(),
    ],
  )
}

fn correction_rows(kept: Books) -> List<List<Text>> {
  claim shows_corrections(result, kept.method, corrections(kept))

  corrections(kept).map(entry => correction_row(kept.method.title, entry))
}

fn correction_row(method: Str, entry: Entry) -> List<Text> {
  claim shows_correction(result, entry) and result[0] == method

  row([method, "{entry.booked_in}", "{entry.month}", entry.item], figures_of(entry.flow))
}

fn Report.rounding_rows(self) -> List<List<Text>> {
  claim shows_roundings(result, @roundings_through(@fifo.close_roundings.size))

  var rows =
    rows_as_of("final", @fifo.charge_roundings, @fifo.latest.roundings, @average.latest.roundings)
  for at, close in @fifo.close_roundings {
    average = @average.close_roundings[at]
    rows.append(rows_as_of("{close.month}", close.charges, close.costs, average.costs))
  }

  rows
}

fn rows_as_of(
  as_of: Str,
  charges: [Rounding],
  fifo: [Rounding],
  average: [Rounding],
) -> List<List<Text>> {
  claim shows_roundings(result, charges + fifo + average)

  rounding_rows("both", as_of, charges)
    + rounding_rows(Method.fifo.title, as_of, fifo)
    + rounding_rows(Method.average.title, as_of, average)
}

fn rounding_rows(method: Str, as_of: Str, roundings: [Rounding]) -> List<List<Text>> {
  claim shows_roundings(result, roundings)

  roundings.map(each => [method, each.item, as_of, "{each.line}", each.unrounded, "{each.amount}"])
}

fn figures_of(flow: Flow) -> List<Money> { [flow.purchases, flow.charges, flow.sold, flow.stock] }

fn row(labels: List<Text>, figures: [Money]) -> List<Text> {
  claim result.size == labels.size + figures.size and result[..labels.size] == labels
  claim every at, figure in figures { shows(result[labels.size + at], figure) }

  labels + figures.map(figure => figure.text())
}

// What the claims above mean by a cell's amount is what a reader would take from its text.
spec fn shows(cell: Str, amount: Money) -> Bool {
  Money.read(cell) is some(shown) and shown == amount
}

spec fn amount_in(cell: Str) -> Money { Money.read(cell) else 0 }

// Each row has its item's values, and they add up to the value of all the items.
spec fn shows_stock(rows: [List<Text>], fifo: Map<Text, Item>, average: Map<Text, Item>) -> Bool {
  (every cells in rows { shows_item(cells, fifo, average) })
    and rows.sum(cells => amount_in(cells.get(2) else ""))
      == fifo.values().sum(item => item.stock.value())
    and rows.sum(cells => amount_in(cells.get(3) else ""))
      == average.values().sum(item => item.stock.value())
}

spec fn shows_item(cells: [Text], fifo: Map<Text, Item>, average: Map<Text, Item>) -> Bool {
  cells.size == 4
    and shows(cells[2], value_of(fifo, cells[0]))
    and shows(cells[3], value_of(average, cells[0]))
}

spec fn names_in(rows: [List<Text>]) -> [Text] { rows.map(cells => cells.first() else "") }

spec fn is_worthless_if_gone(cells: [Text], items: Map<Text, Item>) -> Bool {
  cells.size == 4
    and if (items.get(cells[0])?.stock.quantity() else 0) == 0 {
      shows(cells[2], 0) and shows(cells[3], 0)
    }
}

spec fn shows_totals(cells: [Text], kept: Books) -> Bool {
  cells.size == 5
    and cells[0] == kept.method.title
    and shows(cells[1], kept.journal.sum(entry => entry.flow.purchases))
    and shows(cells[2], kept.journal.sum(entry => entry.flow.charges))
    and shows(cells[3], kept.journal.sum(entry => entry.flow.sold))
    and shows(cells[4], kept.latest.items.values().sum(item => item.stock.value()))
}

spec fn shows_statements(rows: [List<Text>], method: Method, all: [Statement]) -> Bool {
  rows.size == all.size and every at, statement in all {
    shows_statement(rows[at], statement) and rows[at][0] == method.title
  }
}

spec fn shows_statement(cells: [Text], statement: Statement) -> Bool {
  cells.size == 10
    and cells[1] == statement.month.text()
    and (cells[2] == "closed") == statement.is_closed
    and shows(cells[3], statement.opening)
    and shows(cells[4], statement.own.purchases)
    and shows(cells[5], statement.own.charges)
    and shows(cells[6], statement.corrections.purchases + statement.corrections.charges)
    and shows(cells[7], statement.own.sold)
    and shows(cells[8], statement.corrections.sold)
    and shows(cells[9], statement.opening + statement.own.stock + statement.corrections.stock)
}

// The opening stock and all that was spent equal the cost of goods sold and the closing stock.
spec fn month_adds_up(cells: [Text]) -> Bool {
  cells.size == 10
    and amount_in(cells[3]) + amount_in(cells[4]) + amount_in(cells[5]) + amount_in(cells[6])
      == amount_in(cells[7]) + amount_in(cells[8]) + amount_in(cells[9])
}

spec fn shows_corrections(rows: [List<Text>], method: Method, all: [Entry]) -> Bool {
  rows.size == all.size and every at, entry in all {
    shows_correction(rows[at], entry) and rows[at][0] == method.title
  }
}

spec fn shows_correction(cells: [Text], entry: Entry) -> Bool {
  cells.size == 8
    and cells[1] == entry.booked_in.text()
    and cells[2] == entry.month.text()
    and cells[3] == entry.item
    and shows(cells[4], entry.flow.purchases)
    and shows(cells[5], entry.flow.charges)
    and shows(cells[6], entry.flow.sold)
    and shows(cells[7], entry.flow.stock)
}

// The final roundings, and then those of the first `count` closes.
spec fn Report.roundings_through(self, count: Int) -> [Rounding] {
  if count > 0
      and @fifo.close_roundings.get(count - 1) is some(fifo)
      and @average.close_roundings.get(count - 1) is some(average) {
    @roundings_through(count - 1) + (fifo.charges + fifo.costs + average.costs)
  } else {
    @fifo.charge_roundings + @fifo.latest.roundings + @average.latest.roundings
  }
}

spec fn shows_roundings(rows: [List<Text>], all: [Rounding]) -> Bool {
  rows.size == all.size and every at, rounding in all { shows_rounding(rows[at], rounding) }
}

spec fn shows_rounding(cells: [Text], rounding: Rounding) -> Bool {
  cells.size == 6
    and cells[1] == rounding.item
    and cells[3].to_int() == rounding.line
    and cells[4] == rounding.unrounded
    and shows(cells[5], rounding.amount)
}
