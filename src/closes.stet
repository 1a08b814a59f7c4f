// Holds the figures that each close recorded against the months table. They differ if the rows
// above a close are no longer those that it was booked from.
import time { YearMonth }
import ./ledger { Close, Mistake, are_in_order }
import ./months { Statement }

// A month is newly closed by the first close that doesn't leave it open.
pub spec fn newly_closes(closes: [Close], at: Int, month: YearMonth) -> Bool {
  month < closes[at].first_open and every earlier in 0..at { closes[earlier].first_open <= month }
}

// Whether closes[at] recorded nothing, or just what its method's statements say.
pub spec fn still_holds(closes: [Close], at: Int, fifo: [Statement], average: [Statement]) -> Bool {
  booked = closes[at].booked else return true
  all = if booked.method is :fifo { fifo } else { average }
  booked.cogs == all.sum(each => if newly_closes(closes, at, each.month) {
    each.own.sold + each.corrections.sold
  } else {
    0
  })
    and booked.stock
      == (all.last_where(each => each.month < closes[at].first_open)?.closing() else 0)
}

pub fn check_booked(closes: [Close], fifo: [Statement], average: [Statement]) {
  proved require are_in_order(closes)
  claim if succeeds {
    every at in 0..closes.size { still_holds(closes, at, fifo, average) }
  }

  // A ledger is only refused over a close that doesn't hold, and the first of those is named.
  claim if fails Mistake(mistake) {
    any at, close in closes {
      mistake.line == close.line
        and not still_holds(closes, at, fifo, average)
        and every earlier in 0..at { still_holds(closes, earlier, fifo, average) }
    }
  }

  for at, close in closes {
    invariant every earlier in 0..at { still_holds(closes, earlier, fifo, average) }

    booked = close.booked else continue
    all = if booked.method is :fifo { fifo } else { average }
    cogs = all.sum(each => if is_newly_closed(closes, at, each.month) {
      each.own.sold + each.corrections.sold
    } else {
      0
    })

    stock = all.last_where(each => each.month < close.first_open)?.closing() else 0
    if cogs != booked.cogs or stock != booked.stock {
      fail Mistake {
        line: close.line,
        message: "under {booked.method.title}, this close recorded COGS {booked.cogs} and stock"
          + " {booked.stock}, but the ledger now gives COGS {cogs} and stock {stock}",
      }
    }
  }
}

fn is_newly_closed(closes: [Close], at: Int, month: YearMonth) -> Bool {
  month < closes[at].first_open and (at == 0 or closes[at - 1].first_open <= month)
}
