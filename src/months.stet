// Adds up the journal by the month in which each entry was booked.
import time { YearMonth }
import ./books { Books, Entry }
import ./decimals { Money }
import ./flows { Figure, Flow }

pub data Statement {
  month: YearMonth,
  is_closed: Bool,
  opening: Money,
  own: Flow,
  corrections: Flow,  // to earlier months
}

pub fn Statement.closing(self) -> Money { @opening + @own.stock + @corrections.stock }

// What was booked in a month, for that month itself or else for earlier ones.
pub spec fn booked_in(
  journal: [Entry],
  month: YearMonth,
  for_itself: Bool,
  figure: Figure,
) -> Money {
  journal.sum(entry => if entry.booked_in == month and (entry.month == month) == for_itself {
    entry.flow.figure(figure)
  } else {
    0
  })
}

pub spec fn stock_before(journal: [Entry], month: YearMonth) -> Money {
  journal.sum(entry => if entry.booked_in < month { entry.flow.stock } else { 0 })
}

// Whether a statement says just what the books do of its month.
pub spec fn Statement.is_true_to(self, books: Books) -> Bool {
  @is_closed == (books.first_open is some(open) and @month < open)
    and @opening == stock_before(books.journal, @month)
    and every figure: Figure {
      @own.figure(figure) == booked_in(books.journal, @month, true, figure)
        and @corrections.figure(figure) == booked_in(books.journal, @month, false, figure)
    }
}

// Returns a statement for each month in which something was booked, in order.
pub fn statements(books: Books) -> List<Statement> {
  claim every statement in result { statement.is_true_to(books) }
  claim every entry in books.journal {
    any statement in result { statement.month == entry.booked_in }
  }

  // Each month opens where the one before it closed, and the last closes with all the stock.
  claim every at in 1..result.size {
    result[at - 1].month < result[at].month and result[at].opening == result[at - 1].closing()
  }

  claim (result.last()?.closing() else 0) == books.journal.sum(entry => entry.flow.stock)

  by_month = flows_by_month(books.journal)
  months = by_month.keys().sorted()
  prove every j in 0..months.size {
    every i in 0..j { months[i] < months[j] }
  }

  prove every entry in books.journal { months.has(entry.booked_in) }
  var all = List<Statement>(), opening = Money(0)
  proof running_stock(books.journal, months, 0)
  for at, month in months {
    invariant all.size == at
      and every i, statement in all { statement.month == months[i] and statement.is_true_to(books) }
    invariant opening == (all.last()?.closing() else 0)
    invariant every i in 1..all.size { all[i].opening == all[i - 1].closing() }
    invariant opening == stock_up_to(books.journal, months, at)

    proof running_stock(books.journal, months, at)
    booked = by_month[month]
    is_closed = books.first_open is some(open) and month < open
    statement = Statement {
      month,
      is_closed,
      opening,
      own: Flow.total(booked.own),
      corrections: Flow.total(booked.corrections),
    }

    prove every figure: Figure {
      statement.own.figure(figure) == booked.own.sum(flow => flow.figure(figure))
        and statement.corrections.figure(figure)
          == booked.corrections.sum(flow => flow.figure(figure))
    } by {
      cases figure
    }

    opening = statement.closing()
    all.push(statement)
  }

  all
}

// Returns the entries that correct a closed month, in the order that they're listed.
pub fn corrections(books: Books) -> List<Entry> {
  claim is_permutation(result, books.journal.filter(entry => entry.booked_in != entry.month))

  // Those that are booked in a month come to just the corrections in its statement.
  claim every month: YearMonth {
    every figure: Figure {
      booked_in(result, month, false, figure) == booked_in(books.journal, month, false, figure)
    }
  }

  var entries = books.journal.filter(entry => entry.is_correction())
  entries.sort_by(entry => (entry.booked_in, entry.month, entry.item[..]))
  entries
}

data MonthFlows { own: List<Flow> = [], corrections: List<Flow> = [] }

spec fn is_grouped(by_month: Map<YearMonth, MonthFlows>, journal: [Entry]) -> Bool {
  (every entry in journal { by_month.has(entry.booked_in) }) and every month: YearMonth {
    every figure: Figure {
      booked_in(journal, month, true, figure)
          == (by_month.get(month)?.own.sum(flow => flow.figure(figure)) else 0)
        and booked_in(journal, month, false, figure)
          == (by_month.get(month)?.corrections.sum(flow => flow.figure(figure)) else 0)
    }
  }
}

fn flows_by_month(journal: [Entry]) -> Map<YearMonth, MonthFlows> {
  claim is_grouped(result, journal)

  var by_month = Map<YearMonth, MonthFlows>()
  for at, entry in journal {
    invariant is_grouped(by_month, journal[..at])

    edit booked = by_month.get_or_insert(entry.booked_in, MonthFlows {})
    if entry.is_correction() {
      booked.corrections.push(entry.flow)
    } else {
      booked.own.push(entry.flow)
    }
  }

  by_month
}

// The stock before months[at], or at the very end if there's no such month.
spec fn stock_up_to(journal: [Entry], months: [YearMonth], at: Int) -> Money {
  if months.get(at) is some(month) {
    stock_before(journal, month)
  } else {
    journal.sum(entry => entry.flow.stock)
  }
}

proof fn running_stock(journal: [Entry], months: [YearMonth], at: Int) {
  require every j in 0..months.size {
    every i in 0..j { months[i] < months[j] }
  }

  require every entry in journal { months.has(entry.booked_in) }
  claim stock_up_to(journal, months, 0) == 0
  claim if months.get(at) is some(month) {
    stock_up_to(journal, months, at + 1)
      == stock_up_to(journal, months, at)
        + booked_in(journal, month, true, :stock)
        + booked_in(journal, month, false, :stock)
  }

  if journal.size > 0 { running_stock(journal[..journal.size - 1], months, at) }
}
