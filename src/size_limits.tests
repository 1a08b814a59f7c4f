// No ledger within the size limits overflows. These tests draw ledgers that are right at them.
import ./decimals { Money }
import ./drawn { Changes, Steps, amend, draw }
import ./ledger { Mistake, Quantity, Weight }
import ./printed { expect_tables_to_add_up, printed, report_of }
import ./report { Report }
import ./samples { amended_csv_of, csv_of }

// Multiplies the quantities, amounts and weights by as much as their columns' limits allow.
fn at_the_limits(rows: [Text]) -> Report {
  var grid = rows.map(row => row.split(',').map(cell => Text(cell)))
  scale_up<Quantity>(edit grid, 4)
  scale_up<Money>(edit grid, 5)
  scale_up<Weight>(edit grid, 6)
  report_of(amended_csv_of(grid.map(cells => cells.join(","))))
}

fn scale_up<D: Decimal>(edit grid: List<List<Text>>, column: Int) {
  total = grid.filter_map(cells => D.read(cells[column])).sum(number => number.units.abs())
  for edit cells in grid {
    number = D.read(cells[column]) else continue
    if total > 0 {
      cells[column] = D.units(number.units * (10.pow(18) / total)).text()
    }
  }
}

test "a ledger of any kinds of row is valued at the size limits" (steps: Steps, changes: Changes) {
  set_time_limit(120s)
  entries = amend(draw(steps, _ => {}), changes, _ => {})
  valued = at_the_limits(
    List.filled_by(entries.size, at => entries[at].as_csv(at))
  ) catch Mistake(e) {
    // A credit that only just fitted may have owed that to rounding.
    expect e.message.starts_with("credit notes bring the cost")
    return
  }

  expect_tables_to_add_up(valued)
}

// A year in which all the stock is sold in January and comes back in February. Either month may
// have other trade in between, and the fate is what's done about the two rows below the close.
data Year { fate: Fate, trades_in_january: Bool, trades_in_february: Bool }
type Fate = kept | voided | moved | entered_late
type YearCount = Int where 1 <= it <= 40

// Only a long run of like years can pile the same value up, so a few drawn ones are repeated.
test "the same value may go out and come back any number of times, and all be corrected" (
  first: Year,
  second: Year?,
  count: YearCount,
  is_freight: Bool,
  is_closed_again: Bool,
) {
  set_time_limit(120s)
  (price, freight) = if is_freight { (0, 1) } else { (1, 0) }
  var rows: List<Text> = [
    "1980-01-01,purchase,S,tea,1,{price},1,,,",
    "1980-01-01,charge,S,,,{freight},,weight,,",
  ]
  var below = List<Text>()
  for number in 1981..1981 + count {
    year = if number % 2 == 0 { second else first } else { first }
    for (month, kind) in [(1, "sale"), (2, "customer_return")] {
      id = "{number}-{month}"
      row = "{number}-0{month}-15,{kind},I{number},tea,1,,,,{id},"
      if year.fate is :entered_late { below.push(row) } else { rows.push(row) }
      if year.fate is :voided { below.push("2026-01-01,void,,,,,,,,{id}") }
      if year.fate is :moved {
        below.push("{number}-0{month + 2}-15,{kind},I{number},tea,1,,,,,{id}")
      }
    }

    for (day, trades) in [("01-20", year.trades_in_january), ("02-10", year.trades_in_february)] {
      if trades {
        rows.push("{number}-{day},purchase,F,tea,1,0,,,,")
        rows.push("{number}-{day},sale,G,tea,1,,,,,")
      }
    }
  }

  if is_closed_again { below.push("2026-01-31,close,,,,,,,,") }
  valued = at_the_limits(rows + ["2025-12-31,close,,,,,,,,"] + below)
  expect_tables_to_add_up(valued)

  never_closed = at_the_limits(rows + below.filter(row => not row.contains("close")))
  expect printed(valued, :stock) == printed(never_closed, :stock)
  expect printed(valued, :totals) == printed(never_closed, :totals)
}

test "the largest numbers that a ledger may hold are valued to the cent" {
  valued = report_of(csv_of([
    "2026-01-01,purchase,S1,tea,300000000000000,9000000000000000,1000000000000000,",
    "2026-01-02,sale,I1,tea,300000000000000,,,",
    "2026-01-31,close,,,,,,",
    "2026-02-01,charge,S1,,,1000000000000000,,weight",
    "9999-12-31,customer_return,I1,tea,100000000000000,,,",
  ]))
  expect valued.summary().contains("100000000000000  3333333333333333.33  3333333333333333.33")
}
