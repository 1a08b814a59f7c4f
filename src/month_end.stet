// The stock at the end of a month's last day.
import time { YearMonth }
import ./closes { newly_closes }
import ./ledger { Counted, Ledger }
import ./period { Period, dated_through }
import ./replay { Replay, counts_units }

pub data MonthEnd { fifo: Replay, average: Replay }

// The rows that a month's figures come from. Once it's closed, no later row may change them.
pub fn known_for(month: YearMonth, book: Ledger) -> Counted {
  claim if book.closes.all(close => close.first_open <= month) { result == book.final() }
  claim every at, close in book.closes {
    if newly_closes(book.closes, at, month) { result == book.above(close.line) }
  }

  close = book.closes.first_where(each => month < each.first_open) else return book.final()
  book.above(close.line)
}

pub fn MonthEnd.of(month: YearMonth, known: Counted) -> MonthEnd {
  spec goods = dated_through(month, known)
  claim if succeeds {
    counts_units(result.fifo.items, goods) and counts_units(result.average.items, goods)
  }

  // Those goods are costed with their shares of their shipments' bills, whatever the bills' dates.
  claim before Period.through(named, rows) { named == month and rows == known }
  claim before Replay.of(movements, borne, _) {
    movements == goods and any Period.through(_, _) returned period { borne == period.borne }
  }

  claim if succeeds {
    (any Replay.of(_, _, used) returned replay { used is :fifo and identical(result.fifo, replay) })
      and any Replay.of(_, _, used) returned replay {
        used is :average and identical(result.average, replay)
      }
  }

  period = Period.through(month, known)
  MonthEnd { fifo: period.replay(:fifo), average: period.replay(:average) }
}
