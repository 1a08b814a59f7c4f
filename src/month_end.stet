// The stock at the end of a month's last day.
import time { YearMonth }
import ./charges { allocate, bills_due, is_due }
import ./closes { newly_closes }
import ./ledger { Counted, Ledger, Movement, month_of }
import ./replay { Replay, counts_units }

pub data MonthEnd { fifo: Replay, average: Replay }

// The rows that a month's figures come from. Once it's closed, no later row may change them.
pub fn known_for(month: YearMonth, book: Ledger) -> Counted {
  claim if book.closes.all(close => close.first_open <= month) { result == book.final() }
  claim every at, close in book.closes {
    if newly_closes(book.closes, at, month) { result == book.above(close.line) }
  }

  close = book.closes.first_where(each => month < each.first_open) else return book.final()
  book.above(close.line)
}

pub spec fn dated_through(month: YearMonth, known: Counted) -> [Movement] {
  known.movements.filter(movement => month_of(movement.date) <= month)
}

pub fn MonthEnd.of(month: YearMonth, known: Counted) -> MonthEnd {
  spec goods = dated_through(month, known)
  claim if succeeds {
    counts_units(result.fifo.items, goods) and counts_units(result.average.items, goods)
  }

  // Those goods are costed with their shares of their shipments' bills, whatever the bills' dates.
  claim before allocate(movements, bills) {
    movements == known.movements
      and bills == known.charges.filter(bill => is_due(bill, known.movements, goods))
  }

  claim before Replay.of(movements, borne, _) {
    movements == goods and any allocate(_, _) returned spread { borne.is_prefix_of(spread.charges) }
  }

  claim if succeeds {
    (any Replay.of(_, _, used) returned replay { used is :fifo and identical(result.fifo, replay) })
      and any Replay.of(_, _, used) returned replay {
        used is :average and identical(result.average, replay)
      }
  }

  count = known.movements.partition_point(movement => month_of(movement.date) <= month)
  prove known.movements[..count] == goods

  // A bill is spread over its whole shipment, so the lines that come later keep their shares.
  allocation = allocate(known.movements, bills_due(known.charges, known.movements, count))
  MonthEnd {
    fifo: Replay.of(known.movements[..count], allocation.charges[..count], :fifo),
    average: Replay.of(known.movements[..count], allocation.charges[..count], :average),
  }
}
