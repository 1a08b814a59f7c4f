import ./ledger { Mistake }
import ./samples { ledger_of }

// Returns what's booked once January has been closed with half of a shipment sold. An entry reads
// "booked in, for month: purchases charges sold stock".
fn after_january(rows: [Text]) -> List<Text> {
  january: List<Text> = [
    "2026-01-05,purchase,S1,tea,10,100,,",
    "2026-01-06,sale,I1,tea,5,,,",
    "2026-01-31,close,,,,,,",
  ]
  ledger = ledger_of(january + rows)
  var entries = Books.of(ledger, each(Method.all)).journal.map(describe)
  expect entries.remove(0) == "1 for 1: 100.00 0.00 50.00 50.00"
  entries
}

fn describe(entry: Entry) -> Text {
  flow = entry.flow
  amounts = "{flow.purchases} {flow.charges} {flow.sold} {flow.stock}"
  "{entry.booked_in.month} for {entry.month.month}: {amounts}"
}

test "a closed month that nothing touches has no correction" {
  expect after_january(["2026-03-01,sale,I2,tea,1,,,"]) == ["3 for 3: 0.00 0.00 10.00 -10.00"]
}

test "a late bill is booked in the first open month, whatever its date" {
  date = each("2026-01-10", "2026-02-10", "9999-12-31")
  expect after_january(["{date},charge,S1,,,30,,value"]) == ["2 for 1: 0.00 30.00 15.00 15.00"]
}

test "a correction stays where it was booked when that month closes too" {
  expect after_january([
    "2026-02-10,charge,S1,,,30,,value",
    "2026-03-31,close,,,,,,",
    "2026-04-10,charge,S1,,,-10,,value",
  ]) == ["2 for 1: 0.00 30.00 15.00 15.00", "4 for 1: 0.00 -10.00 -5.00 -5.00"]
}

test "a sale that's entered after its month has closed is a correction" {
  expect after_january(["2026-01-31,sale,I2,tea,1,,,"]) == ["2 for 1: 0.00 0.00 10.00 -10.00"]
}

test "a bill or a sale that's ahead of its goods at a close waits for them" {
  expect after_january([
    "2026-02-20,charge,S2,,,4,,value",
    "2026-03-02,sale,I2,rice,1,,,",
    "2026-02-28,close,,,,,,",
    "2026-03-01,purchase,S2,rice,2,10,,",
  ]) == ["3 for 3: 10.00 4.00 7.00 7.00"]
}

test "a close isn't refused over a bill for goods that arrive in an open month" {
  // Above the close, S2 has only a free sample, so there's no value to spread its bill by.
  expect after_january([
    "2026-03-01,purchase,S2,rice,1,0,,",
    "2026-02-20,charge,S2,,,4,,value",
    "2026-02-28,close,,,,,,",
    "2026-03-02,purchase,S2,rice,2,10,,",
  ]) == ["3 for 3: 10.00 4.00 0.00 14.00"]
}

test "a month can't have been closed with goods sold that weren't yet entered" {
  expect after_january([
    "2026-02-10,sale,I2,tea,6,,,",
    "2026-02-28,close,,,,,,",
    "2026-02-01,purchase,S2,tea,2,10,,",
  ]) fails Mistake {
    line: 5,
    message: "only 5 of tea in stock on 2026-02-10, going by the rows above the close on line 6",
  }
}
