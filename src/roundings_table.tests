import ./drawn { Steps, draw, drawn_csv }
import ./model { Measure, Month, Row, is_valid }
import ./printed { printed, printed_lines, report_of }
import ./report { Report }
import ./samples { csv_of }

test "a closed month's rounding stays listed when a late bill replaces it" {
  january: List<Text> = [
    "2026-01-05,purchase,S1,tea,3,10,,", "2026-01-20,sale,I1,tea,1,,,", "2026-01-31,close,,,,,,",
  ]
  at_close = report_of(csv_of(january))
  expect at_close.table(:roundings).rows.map(cells => cells[cells.size - 1]) == ["3.33", "3.33"]

  later = report_of(csv_of(january + ["2026-01-28,charge,S1,,,2,,value"]))
  expect later.table(:months).rows[0][7] == "3.33"
  expect later.summary().contains("Rounded amounts: 2 (")
  expect later.table(:roundings).as_csv().lines() == [
    "Method,Item,As of,Line,Unrounded,Rounded",
    "oldest first,tea,2026-01,3,3.333333...,3.33",
    "moving average,tea,2026-01,3,3.333333...,3.33",
  ]
}

// Each rounding's method, item, line and amounts.
fn listed_roundings(valued: Report) -> List<List<Text>> {
  printed(valued, :roundings).map(cells => cells[..2] + cells.last_items(3))
}

test "the roundings that were listed when a month was closed stay listed" (
  steps: Steps,
  later: List<Row>,
  closed: Month,
) {
  set_time_limit(120s)
  var rows = draw(steps, _ => {}).filter(row => row.month.number <= closed.number)
  rows.push(Row { month: closed, ref: :a, item: :tea, units: Measure { count: 1 }, kind: :close })
  if not is_valid(rows, false) { return }

  at_close = listed_roundings(report_of(drawn_csv(rows)))
  for row in later.first_items(10) {
    if is_valid(rows + [row], false) { rows.push(row) }
  }

  still_listed = listed_roundings(report_of(drawn_csv(rows)))
  for rounding in at_close { expect still_listed.has(rounding) }
}

test "a close's rounding is left out if it's a final one, or an earlier close's" {
  valued = report_of(csv_of([
    "2026-01-05,purchase,S1,tea,3,10.00,,",
    "2026-01-06,purchase,S2,rice,3,20.00,,",
    "2026-01-20,sale,I1,tea,1,,,",
    "2026-01-20,sale,I1,rice,1,,,",
    "2026-01-31,close,,,,,,",
    "2026-02-10,sale,I2,tea,1,,,",
    "2026-02-28,close,,,,,,",
    "2026-03-02,charge,S1,,,2.00,,value",
  ]))
  expect printed_lines(valued, :roundings) == [
    "oldest first,rice,final,5,6.666666...,6.67",
    "moving average,rice,final,5,6.666666...,6.67",
    "oldest first,tea,2026-01,4,3.333333...,3.33",
    "moving average,tea,2026-01,4,3.333333...,3.33",
    "oldest first,tea,2026-02,7,3.335,3.34",
    "moving average,tea,2026-02,7,3.335,3.34",
  ]
}

test "a close lists all of a charge's rounded shares, even two alike or one for an open month" {
  valued = report_of(csv_of([
    "2026-12-05,purchase,S1,tea,1,1,,",
    "2026-12-05,purchase,S1,tea,1,1,,",
    "2027-01-05,purchase,S1,rice,1,1,,",
    "2026-12-06,charge,S1,,,2,,value",
    "2026-12-31,close,,,,,,",
    "2027-01-06,purchase,S1,salt,1,1,,",
  ]))
  expect printed_lines(valued, :roundings) == [
    "both,tea,2026-12,5,0.666666...,0.67",
    "both,tea,2026-12,5,0.666666...,0.67",
    "both,rice,2026-12,5,0.666666...,0.66",
  ]
}
