// What has to be true of every report. Most of these read the tables of generated ledgers.
import csv
import ./decimals { Money }
import ./drawn { Changes, Steps, amend, draw, drawn_csv, entered_csv }
import ./ledger { Basis, Method, Mistake }
import ./model { Cents, Month, Row, is_valid, show_month }
import ./model_entries { Entered, entries_of, is_possible, typed_right }
import ./model_report
import ./printed {
  cents_in, column_sum, expect_tables_to_add_up, printed, printed_lines, report_of,
}
import ./samples { csv_of }

test "the printed tables agree with a plain model" (steps: Steps) {
  set_time_limit(120s)
  rows = draw(steps, invalid => { expect report_of(drawn_csv(invalid)) fails Mistake { .. } })
  expect_as_modeled(report_of(drawn_csv(rows)), entries_of(rows))
}

test "they agree with it when rows are replaced and voided too" (steps: Steps, changes: Changes) {
  set_time_limit(120s)
  entries = amend(draw(steps, _ => {}), changes, invalid => {
    expect report_of(entered_csv(invalid)) fails Mistake { .. }
  })

  expect_as_modeled(report_of(entered_csv(entries)), entries)
}

fn expect_as_modeled(valued: Report, entries: [Entered]) {
  expect printed(valued, :stock) == model_report.stock_rows(entries)
  expect printed(valued, :totals) == model_report.totals_rows(entries)
  expect printed(valued, :months) == model_report.month_rows(entries)
  expect printed(valued, :corrections) == model_report.correction_rows(entries)
  expect printed(valued, :amendments) == model_report.amendment_rows(entries)

  roundings = model_report.rounding_rows(entries)
  expect printed(valued, :roundings) == roundings

  count = entries.count(entry => entry.names is not none)
  last_line = if count == 0 { "" } else { "Amendments: {count} (--table amendments lists them)\n" }
  expect valued.summary()
    .ends_with("\nRounded amounts: {roundings.size} (--table roundings lists them)\n{last_line}")
}

// The figures of the months up to `last`, without their status, and the corrections booked in them.
fn booked_through(valued: Report, last: Str) -> List<List<Text>> {
  months = printed(valued, :months).filter(cells => cells[1] <= last)
  months.map(cells => cells[..2] + cells[3..])
    + printed(valued, :corrections).filter(cells => cells[1] <= last)
}

test "whatever rows are added at the bottom, a closed month stays as it was" (steps: Steps) {
  set_time_limit(120s)
  rows = draw(steps, _ => {})
  final = report_of(drawn_csv(rows))

  // The ledger grows a row at a time, and gets a report whenever it's valid.
  for size in 0..=rows.size {
    if not is_valid(rows[..size], false) { continue }
    valued = report_of(drawn_csv(rows[..size]))

    // This includes a close in the next row, since closing a month mustn't change it either.
    close = rows.first_items(size + 1).last_where(row => row.kind is :close) else continue
    last = show_month(close.month.number)
    expect booked_through(valued, last) == booked_through(final, last)
  }
}

test "no replacement or void changes a month that was closed above it" (
  steps: Steps,
  changes: Changes,
) {
  set_time_limit(120s)
  entries = amend(draw(steps, _ => {}), changes, _ => {})
  final = report_of(entered_csv(entries))
  for size in 0..entries.size {
    close = entries[..size].last_where(entry => entry.is_close()) else continue
    if not is_possible(entries[..size]) { continue }
    last = show_month(close.row.month.number)
    expect booked_through(report_of(entered_csv(entries[..size])), last)
      == booked_through(final, last)
  }
}

// A month's purchases, charges and cost of goods sold, with every correction to it.
fn corrected(valued: Report, method: Str, month: Str) -> List<i128> {
  own = printed(valued, :months).filter(cells => cells[0] == method and cells[1] == month)
  later = printed(valued, :corrections).filter(cells => cells[0] == method and cells[2] == month)
  [
    column_sum(own, 4) + column_sum(later, 4),
    column_sum(own, 5) + column_sum(later, 5),
    column_sum(own, 7) + column_sum(later, 6),
  ]
}

// Moving a row changes the lines of the others, and the order of the list.
fn final_roundings_without_lines(valued: Report) -> List<List<Text>> {
  final = printed(valued, :roundings).filter(cells => cells[2] == "final")
  final.map(cells => cells[..2] + cells[4..]).sorted()
}

test "a bill that misses a close costs the goods as if it had come on time" (
  steps: Steps,
  extra: Row,
  by_weight: Bool,
  is_credit: Bool,
  closed: Month,
) {
  set_time_limit(120s)
  var rows = draw(steps, _ => {})
  close = Row { ..extra, month: closed, kind: :close }
  if is_valid(rows + [close], false) { rows.push(close) }
  bill = Row { ..extra, kind: :charge(by_weight, is_credit) }
  if not (is_valid([bill] + rows, false) and is_valid(rows + [bill], false)) { return }

  late = report_of(drawn_csv(rows + [bill]))
  on_time = report_of(drawn_csv([bill] + rows))
  never_closed = report_of(drawn_csv(([bill] + rows).filter(row => row.kind is not :close)))
  for other in [on_time, never_closed] {
    expect printed(late, :stock) == printed(other, :stock)
    expect printed(late, :totals) == printed(other, :totals)
    expect final_roundings_without_lines(late) == final_roundings_without_lines(other)
    for method in Method.all {
      for month in Month.all.map(month => show_month(month.number)) {
        expect corrected(late, method.title, month) == corrected(other, method.title, month)
      }
    }
  }
}

test "an amended ledger ends up as one that was typed right" (steps: Steps, changes: Changes) {
  set_time_limit(120s)
  entries = amend(draw(steps, _ => {}), changes, _ => {})
  amended = report_of(entered_csv(entries))
  right = report_of(drawn_csv(typed_right(entries).filter(row => row.kind is not :close)))
  expect printed(amended, :stock) == printed(right, :stock)
  expect printed(amended, :totals) == printed(right, :totals)
  expect final_roundings_without_lines(amended) == final_roundings_without_lines(right)
}

// Lines are often alike here, so that their shares tie, and some are free.
data Line { price: Small, weight: Small }
type Small = Int where 0 <= it <= 3

// Returns charges on S1 that come to `total`: these parts, and then the rest.
fn in_parts(total: Money, parts: [Cents], basis: Str) -> List<Text> {
  amounts = parts.map(cents => Money.units(cents))
  (amounts + [total - amounts.sum()]).map(amount => "2026-02-01,charge,S1,,,{amount},,{basis}")
}

test "credits that cancel all that a shipment cost leave it at nothing, however they're split" (
  others: List<Line>,
  freight: List<Cents>,
  adjustments: List<Cents>,
) {
  lines = [Line { price: 1, weight: 1 }] + others
  purchases = List.filled_by(
    lines.size,
    at => "2026-01-05,purchase,S1,item{at},1,{lines[at].price},{lines[at].weight},",
  )
  rows = purchases
    + in_parts(0, freight, "weight")
    + in_parts(-Money(lines.sum(line => line.price)), adjustments, "value")
  stock = printed(report_of(csv_of(rows)), :stock)
  expect stock.size == lines.size and stock.all(cells => cells[2..] == ["0.00", "0.00"])
}

test "a bill waits at a close if only a free sample has come, and the rest bears it" {
  valued = report_of(csv_of([
    "2026-01-05,purchase,S1,sample,1,0.00,,",
    "2026-01-06,charge,S1,,,30.00,,value",
    "2026-01-31,close,,,,,,",
    "2026-02-03,purchase,S1,tea,10,100.00,,",
  ]))
  expect printed_lines(valued, :months) == [
    "oldest first,2026-01,closed,0.00,0.00,0.00,0.00,0.00,0.00,0.00",
    "oldest first,2026-02,open,0.00,100.00,30.00,0.00,0.00,0.00,130.00",
    "moving average,2026-01,closed,0.00,0.00,0.00,0.00,0.00,0.00,0.00",
    "moving average,2026-02,open,0.00,100.00,30.00,0.00,0.00,0.00,130.00",
  ]
}

// A line of one shipment, which may be free or weigh nothing.
data Delivery { is_free: Bool, is_weightless: Bool, in_january: Bool, is_above_close: Bool }

fn Delivery.can_bear(self, basis: Basis) -> Bool {
  if basis is :value { not @is_free } else { not @is_weightless }
}

fn delivery_row(line: Delivery) -> Text {
  month = if line.in_january { "01" } else { "02" }
  price = if line.is_free { 0 } else { 5 }
  weight = if line.is_weightless { 0 } else { 2 }
  "2026-{month}-05,purchase,S1,tea,1,{price},{weight},"
}

test "a close books the bills that it can spread, and leaves the others for later" (
  deliveries: List<Delivery>,
  bills: [(Basis, Cents); 2],
) {
  lines = deliveries.first_items(4)
  above = lines.filter(line => line.is_above_close)
  rows = above.map(delivery_row)
    + bills.map(((basis, cents)) => "2026-01-06,charge,S1,,,{Money.units(cents)},,{basis.name}")
    + ["2026-01-31,close,,,,,,"]
    + lines.filter(line => not line.is_above_close).map(delivery_row)
  text = csv_of(rows)
  if not bills.all(((basis, _)) => lines.any(line => line.can_bear(basis))) {
    expect report_of(text) fails Mistake { message, .. } and not message.contains("close")
    return
  }

  // January bears the part of each bill that falls on the goods that it knew of, to a cent a line.
  valued = report_of(text)
  january = printed(valued, :months).filter(cells => cells[..2] == ["oldest first", "2026-01"])
  var least = 0, most = 0
  for (basis, cents) in bills {
    bearers = above.filter(line => line.can_bear(basis))
    for line in bearers {
      if line.in_january {
        least += cents / bearers.size
        most += Int(cents).ceil_div(bearers.size)
      }
    }
  }

  expect least <= column_sum(january, 5) <= most
  expect cents_in(printed(valued, :totals)[0][2]) == bills.sum(((_, cents)) => Int(cents))
}

test "the printed tables add up, and agree with each other" (steps: Steps) {
  set_time_limit(120s)
  expect_tables_to_add_up(report_of(drawn_csv(draw(steps, _ => {}))))
}

test "the text has the same headings and cells as the CSV" (steps: Steps) {
  valued = report_of(drawn_csv(draw(steps, _ => {})))
  for section in Section.all {
    text = valued.table(section).as_text()
    expect valued.summary().contains(text) == (section is not :roundings | :amendments)
    if printed(valued, section).is_empty() {
      expect text.ends_with(": none\n")
    } else {
      expect text.lines()[1..].map(line => line.words().list().join(" "))
        == csv.rows(valued.table(section).as_csv(), ',').map(cells => cells.join(" "))
    }
  }
}

test "a return to a supplier can make the moving average's cost of goods sold negative" {
  valued = report_of(csv_of([
    "2026-01-05,purchase,S1,tea,1,1,,",
    "2026-01-06,purchase,S2,tea,1,99,,",
    "2026-01-07,supplier_return,S2,tea,1,99,,",
  ]))
  expect printed(valued, :totals).map(cells => cells[3..].join(" "))
    == ["0.00 1.00", "-49.00 50.00"]
}

expect report_of(csv_of([])).summary().starts_with("Closing stock: none\n")

const example: Str = embed "../example/ledger.csv"

test "a damaged ledger is valued or refused, without a panic" (position: u16, new_byte: u8?) {
  var input = copy example.bytes
  index = Int(position) % input.size
  if new_byte is some(byte) { input[index] = byte } else { input.truncate(index) }
  _ = report_of(input.utf8_lossy()).summary() catch Mistake(mistake) { expect mistake.line >= 1 }
}
