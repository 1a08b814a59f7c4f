// Adds up the journal by the month in which each entry was booked.
import time { YearMonth }
import ./books { Books }
import ./decimals { Money }
import ./flows { Flow }

pub data Statement {
  month: YearMonth,
  is_closed: Bool,
  opening: Money,
  own: Flow,
  corrections: Flow,  // to earlier months
}

pub fn Statement.closing(self) -> Money { @opening + @own.stock + @corrections.stock }

// Returns a statement for each month in which something was booked, in order.
pub fn statements(kept: Books) -> List<Statement> {
  var all = List<Statement>()
  for entries in kept.journal
      .sorted_by(entry => entry.booked_in)
      .chunks_by(entry => entry.booked_in) {
    var own = Flow(), corrections = Flow()
    for entry in entries {
      if entry.is_correction() { corrections.add(entry.flow) } else { own.add(entry.flow) }
    }

    month = entries[0].booked_in
    is_closed = kept.first_open is some(open) and month < open
    opening = all.last()?.closing() else 0
    all.push(Statement { month, is_closed, opening, own, corrections })
  }

  all
}
