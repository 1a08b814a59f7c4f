// What the accountant gets: the books under both methods, as tables.
import ./amendments_table { amendments_table, lists_amendments }
import ./answer_cache { AnswerCache }
import ./books { Books }
import ./closes { check_booked, still_holds }
import ./corrections_table { corrections_table, lists_corrections }
import ./decimals { Decimals }
import ./ledger { Amendment, Ledger }
import ./months { statements }
import ./months_table { lists_months, month_adds_up, months_table }
import ./roundings_table { count_roundings, lists_roundings, roundings_table }
import ./stock_table { have_same_units, shows_stock, stock_table }
import ./tables { Table }
import ./totals_table { lists_totals, totals_table }

pub type Section = stock | totals | months | corrections | roundings | amendments

pub type Report { fifo: Books, average: Books, amendments: List<Amendment> }
  claim @fifo.method is :fifo and @average.method is :average
  claim @fifo.close_roundings.size == @average.close_roundings.size
  claim have_same_units(@fifo.latest.items, @average.latest.items)

pub fn Report.of(ledger: Ledger) -> Report {
  // All that's proved of the books holds of the report's, for this very ledger.
  claim if succeeds {
    (any Books.of(given, _) returned books { given == ledger and identical(result.fifo, books) })
      and any Books.of(given, _) returned books {
        given == ledger and identical(result.average, books)
      }
  }

  claim if succeeds { result.amendments == ledger.amendments }

  // There's no report whose months table disagrees with a figure that a close recorded.
  claim if succeeds {
    every at in 0..ledger.closes.size {
      still_holds(ledger.closes, at, statements(result.fifo), statements(result.average))
    }
  }

  with Decimals = AnswerCache() { checked_report(ledger) }
}

// Costs the whole ledger, and holds it against what its closes recorded. Unlike Report.of, it
// leaves the cache of shares to its caller, which can then go on using it.
pub fn checked_report(ledger: Ledger) -> Report {
  claim if succeeds {
    (any Books.of(given, _) returned books { given == ledger and identical(result.fifo, books) })
      and any Books.of(given, _) returned books {
        given == ledger and identical(result.average, books)
      }
  }

  claim if succeeds {
    every at in 0..ledger.closes.size {
      still_holds(ledger.closes, at, statements(result.fifo), statements(result.average))
    }
  }

  fifo = Books.of(ledger, :fifo)
  average = Books.of(ledger, :average)
  check_booked(ledger.closes, statements(fifo), statements(average))
  Report { fifo, average, amendments: ledger.amendments }
}

// Nearly every sale can have a rounding, so the summary only counts them, and the amendments.
pub fn Report.summary(self) -> Text {
  var text = ""
  for section in Section.all {
    if section is not :roundings | :amendments { text.add("{@table(section).as_text()}\n") }
  }

  count = count_roundings(@fifo, @average)
  text.add("Rounded amounts: {count} (--table roundings lists them)\n")
  if not @amendments.is_empty() {
    text.add("Amendments: {@amendments.size} (--table amendments lists them)\n")
  }

  text
}

pub fn Report.table(self, section: Section) -> Table {
  claim if section is :stock {
    shows_stock(result.rows, @fifo.latest.items, @average.latest.items)
  }

  claim if section is :totals { lists_totals(result.rows, @fifo, @average) }
  claim if section is :months { lists_months(result.rows, @fifo, @average) }
  claim if section is :months {
    every cells in result.rows { month_adds_up(cells) }
  }

  claim if section is :corrections { lists_corrections(result.rows, @fifo, @average) }
  claim if section is :roundings { lists_roundings(result.rows, @fifo, @average) }
  claim if section is :amendments { lists_amendments(result.rows, @amendments) }

  match section {
    :stock => stock_table("Closing stock", @fifo.latest.items, @average.latest.items)
    :totals => totals_table(@fifo, @average)
    :months => months_table(@fifo, @average)
    :corrections => corrections_table(@fifo, @average)
    :roundings => roundings_table(@fifo, @average)
    :amendments => amendments_table(@amendments)
  }
}
