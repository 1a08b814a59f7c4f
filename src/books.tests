import ./ledger { Mistake, Quantity }
import ./model { Name, Row, position }
import ./months { statements }
import ./samples { ledger_of }

// Returns what's booked once January has been closed with half of a shipment sold. An entry reads
// "booked in, for month: purchases charges sold stock".
fn after_january(rows: [Str]) -> List<Text> {
  book = ledger_of([
    "2026-01-05,purchase,S1,tea,10,100,,",
    "2026-01-06,sale,I1,tea,5,,,",
    "2026-01-31,close,,,,,,",
    rows.join("\n"),
  ])
  var entries = Books.of(book, each(Method.all)).journal.map(describe)
  expect entries.remove(0) == "1 for 1: 100.00 0.00 50.00 50.00"
  entries
}

fn describe(entry: Entry) -> Text {
  flow = entry.flow
  amounts = "{flow.purchases} {flow.charges} {flow.sold} {flow.stock}"
  "{entry.booked_in.month} for {entry.month.month}: {amounts}"
}

test "a closed month that nothing touches has no correction" {
  expect after_january(["2026-03-01,sale,I2,tea,1,,,"]) == ["3 for 3: 0.00 0.00 10.00 -10.00"]
}

test "a late bill is booked in the first open month, whatever its date" {
  date = each("2026-01-10", "2026-02-10", "9999-12-31")
  expect after_january(["{date},charge,S1,,,30,,value"]) == ["2 for 1: 0.00 30.00 15.00 15.00"]
}

test "a correction stays where it was booked when that month closes too" {
  expect after_january([
    "2026-02-10,charge,S1,,,30,,value",
    "2026-03-31,close,,,,,,",
    "2026-04-10,charge,S1,,,-10,,value",
  ]) == ["2 for 1: 0.00 30.00 15.00 15.00", "4 for 1: 0.00 -10.00 -5.00 -5.00"]
}

test "a sale that's entered after its month has closed is a correction" {
  expect after_january(["2026-01-31,sale,I2,tea,1,,,"]) == ["2 for 1: 0.00 0.00 10.00 -10.00"]
}

test "a bill or a sale that's ahead of its goods at a close waits for them" {
  expect after_january([
    "2026-02-20,charge,S2,,,4,,value",
    "2026-03-02,sale,I2,rice,1,,,",
    "2026-02-28,close,,,,,,",
    "2026-03-01,purchase,S2,rice,2,10,,",
  ]) == ["3 for 3: 10.00 4.00 7.00 7.00"]
}

test "a close isn't refused over a bill for goods that arrive in an open month" {
  // Above the close, S2 has only a free sample, so there's no value to spread its bill by.
  expect after_january([
    "2026-03-01,purchase,S2,rice,1,0,,",
    "2026-02-20,charge,S2,,,4,,value",
    "2026-02-28,close,,,,,,",
    "2026-03-02,purchase,S2,rice,2,10,,",
  ]) == ["3 for 3: 10.00 4.00 0.00 14.00"]
}

test "a month can't have been closed with goods sold that weren't yet entered" {
  expect after_january([
    "2026-02-10,sale,I2,tea,6,,,",
    "2026-02-28,close,,,,,,",
    "2026-02-01,purchase,S2,tea,2,10,,",
  ]) fails Mistake {
    line: 5,
    message: "only 5 of tea in stock on 2026-02-10, going by the rows above the close on line 6",
  }
}

// Generated rows follow these, so that most of them find something to sell, return or charge.
const opening_rows: [Row] = [
  Row { month: 1, ref: :a, item: :a, units: 7, cents: 1000, kind: :purchase(1) },
  Row { month: 1, ref: :a, item: :b, units: 6, cents: 2003, kind: :purchase(2) },
  Row { month: 1, ref: :b, item: :a, units: 7, cents: 3001, kind: :purchase(3) },
  Row { month: 1, ref: :a, item: :a, units: 5, cents: 0, kind: :sale },
]

fn books_of(lines: [Text], method: Method) -> Books {
  Books.of(ledger_of([lines.join("\n")]), method)
}

fn sold_and_stock(entries: [Entry]) -> (Int, Int) {
  (entries.sum(entry => entry.flow.sold.units), entries.sum(entry => entry.flow.stock.units))
}

// January is closed after the first batch of rows, and February after the second. A row in any
// batch may be dated in any month.
test "the books agree with a plain model" (batches: [List<Row>; 3], method: Method) {
  set_time_limit(120s)
  is_average = method is :average
  var rows = copy opening_rows, lines = opening_rows.map(row => row.as_csv()), known = List<Int>()
  for index, batch in batches {
    for row in batch {
      if Name.all.all(item => position(rows + [row], item, 4, is_average) is not none) {
        rows.push(row)
        lines.push(row.as_csv())
      } else {
        expect books_of(lines + [row.as_csv()], method) fails Mistake { .. }
      }
    }

    known.push(rows.size)
    lines.push(["2026-01-31,close,,,,,,", "2026-02-28,close,,,,,,", ""][index])
  }

  books = books_of(lines, method)
  for item in Name.all {
    entries = books.journal.filter(entry => entry.item == item.name)
    for month in 1..=4 {
      then = position(rows[..known[min(month, 3) - 1]], item, month, is_average) else panic("valid")
      now = position(rows, item, month, is_average) else panic("valid")
      expect sold_and_stock(entries.filter(e => e.booked_in.month <= month))
        == (then.sold, then.stock)
      expect sold_and_stock(entries.filter(e => e.month.month <= month)) == (now.sold, now.stock)
    }

    last = position(rows, item, 4, is_average) else panic("valid")
    on_hand = books.latest.items[item.name].stock.on_hand()
    expect on_hand.quantity == Quantity(last.units) and on_hand.value.units == last.stock
  }

  expect statements(books).last()?.closing() == books.journal.sum(entry => entry.flow.stock)
}
