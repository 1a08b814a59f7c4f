import ./drawn { Changes, Steps, amend, draw, entered_csv }
import ./ledger { Method }
import ./model { Month, show_month }
import ./model_entries { is_possible }
import ./model_report
import ./printed { cents_in, column_sum, printed, printed_at, report_of }
import ./samples { amended_csv_of, csv_of }

fn list_at(month: Str, ledger_text: Str) -> List<Text> {
  printed_at(month, ledger_text).map(cells => cells.join(" "))
}

test "the later lines of a shipment bring their shares of a bill with them" {
  rows = csv_of([
    "2028-02-20,purchase,S1,tea,10,100.00,10,",
    "2028-02-29,sale,I1,tea,4,,,",
    "2028-03-02,purchase,S1,coffee,5,50.00,20,",
    "2028-04-09,charge,S1,,,100.00,,weight",
  ])
  expect list_at("2028-02", rows) == ["tea 6 80.00 80.00"]
  expect list_at("2028-03", rows) == ["coffee 5 116.67 116.67", "tea 6 80.00 80.00"]
}

test "an open month has its replacements, and the late bills for the months before it" {
  expect list_at("2026-02", amended_csv_of([
    "2026-01-05,purchase,S1,tea,10,100.00,,,,",
    "2026-01-20,sale,I1,tea,4,,,,,",
    "2026-01-31,close,,,,,,,,",
    "2026-02-02,charge,S1,,,20.00,,value,,",
    "2026-02-06,purchase,S2,tea,10,1500.00,,,P2,",
    "2026-02-17,sale,I2,tea,8,,,,,",
    "2026-03-03,sale,I3,tea,5,,,,,",
    "2026-02-06,purchase,S2,tea,10,150.00,,,,P2",
  ])) == ["tea 8 120.00 111.00"]
}

test "a row below a close first shows in the list for the first open month" {
  (late_row, february) = each(
    ("2026-01-10,charge,S1,,,20.00,,value,,", "tea 6 72.00 72.00"),
    ("2026-01-25,sale,I2,tea,6,,,,,", "tea 0 0.00 0.00"),
    ("2026-01-05,purchase,S1,tea,10,50.00,,,,P1", "tea 6 30.00 30.00"),
    ("2026-02-01,void,,,,,,,,I1", "tea 10 100.00 100.00"),
  )
  rows = amended_csv_of([
    "2026-01-05,purchase,S1,tea,10,100.00,,,P1,",
    "2026-01-20,sale,I1,tea,4,,,,I1,",
    "2026-01-31,close,,,,,,,,",
    late_row,
  ])
  expect list_at("2026-01", rows) == ["tea 6 60.00 60.00"]
  expect list_at("2026-02", rows) == [february]
}

test "a closed month goes by the first close that covers it, and counts a later-dated bill above" {
  rows = csv_of([
    "2026-01-05,purchase,S1,tea,10,100.00,,",
    "2026-02-10,charge,S1,,,10.00,,value",
    "2026-01-31,close,,,,,,",
    "2026-02-11,charge,S1,,,20.00,,value",
    "2026-03-05,sale,I1,tea,5,,,",
    "2026-03-31,close,,,,,,",
    "2026-04-01,charge,S1,,,40.00,,value",
  ])
  expect list_at("2026-01", rows) == ["tea 10 110.00 110.00"]
  expect list_at("2026-02", rows) == ["tea 10 130.00 130.00"]
  expect list_at("2026-03", rows) == ["tea 5 65.00 65.00"]
  expect list_at("2026-04", rows) == ["tea 5 85.00 85.00"]
}

test "a bill that waited at a close isn't in that month's list" {
  rows = csv_of([
    "2026-01-05,purchase,S1,sample,1,0.00,,",
    "2026-01-06,charge,S1,,,30.00,,value",
    "2026-01-31,close,,,,,,",
    "2026-01-20,purchase,S1,tea,10,100.00,,",
  ])
  expect list_at("2026-01", rows) == ["sample 1 0.00 0.00"]
  expect list_at("2026-02", rows) == ["sample 1 0.00 0.00", "tea 10 130.00 130.00"]
}

// These come before, among, between and after the months that can have rows.
const listed_months: [Int] = [9, 10, 11, 12, 13, 14, 22, 23]

test "each month's list agrees with the model, and with the months table" (
  steps: Steps,
  changes: Changes,
) {
  set_time_limit(120s)
  entries = amend(draw(steps, _ => {}), changes, _ => {})
  months = printed(report_of(entered_csv(entries)), :months)
  for month in listed_months {
    stock = printed_at(show_month(month), entered_csv(entries))
    expect stock == model_report.stock_rows_at(month, entries)
    for cells in stock {
      if cells[1] == "0" { expect cells[2..] == ["0.00", "0.00"] }
    }

    for at, method in Method.all {
      latest =
        months.last_where(cells => cells[0] == method.title and cells[1] <= show_month(month))
      expect column_sum(stock, 2 + at) == (latest.map(cells => cents_in(cells[9])) else 0)
    }
  }
}

test "nothing that's entered below a close changes a closed month's list" (
  steps: Steps,
  changes: Changes,
) {
  set_time_limit(120s)
  entries = amend(draw(steps, _ => {}), changes, _ => {})
  for at, entry in entries {
    if not (entry.is_close() and is_possible(entries[..at + 1])) { continue }
    for month in listed_months.filter(month => month <= entry.row.month.number) {
      expect printed_at(show_month(month), entered_csv(entries))
        == printed_at(show_month(month), entered_csv(entries[..at + 1]))
    }
  }
}

fn shares_asked_of_python() -> Int { Decimals.prorate.calls.size + Decimals.spread.calls.size }

// So its roundings are among the report's, and it takes little longer.
test "a month's list needs no share that the report doesn't work out" (
  steps: Steps,
  changes: Changes,
  month: Month,
) {
  set_time_limit(120s)
  entries = amend(draw(steps, _ => {}), changes, _ => {})
  _ = report_of(entered_csv(entries))
  for_report = shares_asked_of_python()
  _ = printed_at(show_month(month.number), entered_csv(entries))
  expect shares_asked_of_python() - for_report == for_report
}
