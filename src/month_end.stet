// The stock at the end of a month's last day.
import time { YearMonth }
import ./charges { allocate, bills_due }
import ./ledger { Counted, Ledger, month_of }
import ./replay { Replay }

pub data MonthEnd { fifo: Replay, average: Replay }

// The rows that a month's figures come from. Once it's closed, no later row may change them.
pub fn known_for(month: YearMonth, book: Ledger) -> Counted {
  close = book.closes.first_where(each => month < each.first_open) else return book.final()
  book.above(close.line)
}

pub fn MonthEnd.of(month: YearMonth, known: Counted) -> MonthEnd {
  count = known.movements.partition_point(movement => month_of(movement.date) <= month)

  // A bill is spread over its whole shipment, so the lines that come later keep their shares.
  allocation = allocate(known.movements, bills_due(known.charges, known.movements, count))
  MonthEnd {
    fifo: Replay.of(known.movements[..count], allocation.charges[..count], :fifo),
    average: Replay.of(known.movements[..count], allocation.charges[..count], :average),
  }
}
