// Helpers for tests that value a ledger, and read back what's printed for it.
import csv
import time { YearMonth }
import ./decimals { Money }
import ./ledger { Method }
import ./ledger_csv
import ./month_end { stock_at }
import ./report { Report, Section }
import ./tables { Table }

pub fn report_of(ledger_text: Str) -> Report { Report.of(ledger_csv.parse(ledger_text)) }

// A table's cells as `--csv` prints them, without the headings.
pub fn printed(valued: Report, section: Section) -> List<List<Text>> {
  cells_of(valued.table(section))
}

// The same, with commas between the cells.
pub fn printed_lines(valued: Report, section: Section) -> List<Text> {
  printed(valued, section).map(cells => cells.join(","))
}

// The cells of the stock at the end of a month, such as 2026-01.
pub fn printed_at(month: Str, ledger_text: Str) -> List<List<Text>> {
  named = YearMonth.parse(month) else panic("{month} isn't a month")
  cells_of(stock_at(named, ledger_csv.parse(ledger_text)))
}

fn cells_of(shown: Table) -> List<List<Text>> { copy csv.rows(shown.as_csv(), ',')[1..] }

// It's an i128 because, at the size limits, a column can add up to more than a Money holds.
pub fn cents_in(cell: Str) -> i128 {
  (Money.read(cell) else panic("{cell} isn't an amount")).units
}

pub fn column_sum(rows: [List<Text>], column: Int) -> i128 {
  rows.sum(cells => cents_in(cells[column]))
}

pub fn expect_tables_to_add_up(valued: Report) {
  stock = printed(valued, :stock)
  for cells in stock {
    expect cents_in(cells[2]) >= 0 and cents_in(cells[3]) >= 0
    if cells[1] == "0" { expect cells[2] == "0.00" and cells[3] == "0.00" }
  }

  for at, method in Method.all {
    months = printed(valued, :months).filter(cells => cells[0] == method.title)
    corrections = printed(valued, :corrections).filter(cells => cells[0] == method.title)
    expect corrections.all(correction => months.any(cells => cells[1] == correction[1]))
    for cells in corrections {
      expect cents_in(cells[4]) + cents_in(cells[5]) == cents_in(cells[6]) + cents_in(cells[7])
    }

    var balance = i128(0)
    for cells in months {
      [opening, purchases, charges, late_costs, sold, late_sold, closing] =
        cells[3..].map(cents_in) else panic("a month has seven figures")
      expect opening == balance
      expect opening + purchases + charges + late_costs - sold - late_sold == closing
      booked_here = corrections.filter(correction => correction[1] == cells[1])
      expect late_costs == column_sum(booked_here, 4) + column_sum(booked_here, 5)
      expect late_sold == column_sum(booked_here, 6)
      balance = closing
    }

    totals = printed(valued, :totals)[at]
    expect totals[0] == method.title
    expect totals[1..].map(cents_in) == [
      column_sum(months, 4) + column_sum(corrections, 4),
      column_sum(months, 5) + column_sum(corrections, 5),
      column_sum(months, 7) + column_sum(months, 8),
      balance,
    ]
    expect column_sum(stock, 2 + at) == balance
  }
}
