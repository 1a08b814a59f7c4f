// What has to be true of every report. Each test reads the printed tables of generated ledgers.
import ./drawn { Steps, draw, printed, report_of }
import ./ledger { Mistake }
import ./model_report

test "the printed tables agree with a plain model" (steps: Steps) {
  set_time_limit(120s)
  rows = draw(steps, invalid => { expect report_of(invalid) fails Mistake { .. } })
  valued = report_of(rows)
  expect printed(valued, :stock) == model_report.stock_rows(rows)
  expect printed(valued, :totals) == model_report.totals_rows(rows)
  expect printed(valued, :months) == model_report.month_rows(rows)
  expect printed(valued, :corrections) == model_report.correction_rows(rows)

  roundings = model_report.rounding_rows(rows)
  expect printed(valued, :roundings) == roundings
  expect valued.summary().contains("\nRounded amounts: {roundings.size} (")
}
