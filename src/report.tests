// What has to be true of every report. Each test reads the printed tables of generated ledgers.
import ./drawn { Steps, draw, printed, report_of }
import ./ledger { Mistake }
import ./model { is_valid, show_month }
import ./model_report

test "the printed tables agree with a plain model" (steps: Steps) {
  set_time_limit(120s)
  rows = draw(steps, invalid => { expect report_of(invalid) fails Mistake { .. } })
  valued = report_of(rows)
  expect printed(valued, :stock) == model_report.stock_rows(rows)
  expect printed(valued, :totals) == model_report.totals_rows(rows)
  expect printed(valued, :months) == model_report.month_rows(rows)
  expect printed(valued, :corrections) == model_report.correction_rows(rows)

  roundings = model_report.rounding_rows(rows)
  expect printed(valued, :roundings) == roundings
  expect valued.summary().contains("\nRounded amounts: {roundings.size} (")
}

// The figures of the months up to `last`, without their status, and the corrections booked in them.
fn booked_through(valued: Report, last: Str) -> List<List<Text>> {
  months = printed(valued, :months).filter(cells => cells[1] <= last)
  months.map(cells => cells[..2] + cells[3..])
    + printed(valued, :corrections).filter(cells => cells[1] <= last)
}

test "whatever rows are added at the bottom, a closed month stays as it was" (steps: Steps) {
  set_time_limit(120s)
  rows = draw(steps, _ => {})
  final = report_of(rows)

  // The ledger grows a row at a time, and gets a report whenever it's valid.
  for size in 0..=rows.size {
    if not is_valid(rows[..size], false) { continue }
    valued = report_of(rows[..size])

    // This includes a close in the next row, since closing a month mustn't change it either.
    close = rows.first_items(size + 1).last_where(row => row.kind is :close) else continue
    last = show_month(close.month.number)
    expect booked_through(valued, last) == booked_through(final, last)
  }
}
