// Serves `--month`, which lists the stock at the end of a month's last day.
import time { YearMonth }
import ./answer_cache { AnswerCache }
import ./closes { newly_closes }
import ./decimals { Decimals }
import ./ledger { Counted, Ledger }
import ./period { Period, dated_through }
import ./replay { Replay, counts_units, items_in, units_left }
import ./report { checked_report }
import ./stock_table { names_in, shows_stock, stock_table }
import ./tables { Table, shows }

pub fn stock_at(month: YearMonth, ledger: Ledger) -> Table {
  spec goods = dated_through(month, known_for(month, ledger))

  // There's no list unless the whole ledger passes its checks.
  claim if succeeds { checked_report(ledger) returned _ }

  // It has each item that had come by then, once, with its values.
  claim if succeeds { is_permutation(names_in(result.rows), items_in(goods)) }
  claim if succeeds {
    any MonthEnd.of(named, known) returned end {
      named == month
        and known == known_for(month, ledger)
        and shows_stock(result.rows, end.fifo.items, end.average.items)
    }
  }

  // An item with no units at the month's end has no value in the list.
  claim if succeeds {
    every cells in result.rows {
      if units_left(goods, cells[0]) == 0 { shows(cells[2], 0) and shows(cells[3], 0) }
    }
  }

  with Decimals = AnswerCache() {
    // This refuses a mistake in any month, and leaves every share that's needed in the cache.
    _ = checked_report(ledger)
    end = MonthEnd.of(month, known_for(month, ledger))
    stock_table("Closing stock at {month.last_day()}", end.fifo.items, end.average.items)
  }
}

// The rows that a month's figures come from. Once it's closed, no later row may change them.
fn known_for(month: YearMonth, ledger: Ledger) -> Counted {
  claim if ledger.closes.all(close => close.first_open <= month) { result == ledger.final() }
  claim every at, close in ledger.closes {
    if newly_closes(ledger.closes, at, month) { result == ledger.above(close.line) }
  }

  close = ledger.closes.first_where(each => month < each.first_open) else return ledger.final()
  ledger.above(close.line)
}

data MonthEnd { fifo: Replay, average: Replay }

fn MonthEnd.of(month: YearMonth, known: Counted) -> MonthEnd {
  spec goods = dated_through(month, known)
  claim if succeeds {
    counts_units(result.fifo.items, goods) and counts_units(result.average.items, goods)
  }

  // Those goods are costed with their shares of their shipments' bills, whatever the bills' dates.
  claim before Period.through(named, rows) { named == month and rows == known }
  claim before Replay.of(movements, borne, _) {
    movements == goods and any Period.through(_, _) returned period { borne == period.borne }
  }

  claim if succeeds {
    (any Replay.of(_, _, used) returned replay { used is :fifo and identical(result.fifo, replay) })
      and any Replay.of(_, _, used) returned replay {
        used is :average and identical(result.average, replay)
      }
  }

  period = Period.through(month, known)
  MonthEnd { fifo: period.replay(:fifo), average: period.replay(:average) }
}
