// What the accountant has recorded. Each row keeps its line in the file, since the order of the
// lines says what was known when a month was closed. Where that order decides a cost, a row goes by
// its `place`, which is its own line, or for a replacement the place of the row that it names.
import time { Date, YearMonth }
import ./decimals { Money }

pub type Quantity = Decimal(3)
pub type Weight = Decimal(3)
pub type Basis = weight | value

pub table Method | title: Str {
  fifo           | "oldest first"
  average        | "moving average"
}

// Units of one item that came in or went out. `ref` names their shipment or their sale.
pub data Movement {
  line: Int,
  place: Int,
  date: Date,
  ref: Text,
  item: Text,
  quantity: Quantity,
  kind: Kind,
} where quantity > 0

pub type Kind =
  | purchase(price: Money, weight: Weight?)
  | sale
  | customer_return
  | supplier_return(refund: Money)

// What a movement adds to purchases, and to the units on hand.
pub spec fn Movement.paid(self) -> Money {
  match @kind {
    :purchase(price, _) => price
    :supplier_return(refund) => -refund
    :sale | :customer_return => 0
  }
}

pub spec fn Movement.quantity_in(self) -> Quantity {
  match @kind {
    :purchase(_, _) | :customer_return => @quantity
    :sale | :supplier_return(_) => -@quantity
  }
}

// A bill for freight, duty or the like. A credit note is a negative one.
pub data Charge { line: Int, place: Int, date: Date, shipment: Text, amount: Money, basis: Basis }

// A row that can be cancelled, or one that cancels another.
pub type Row = movement(Movement) | charge(Charge) | void(line: Int, date: Date)

pub fn Row.line(self) -> Int {
  match self {
    :movement(movement) => movement.line
    :charge(charge) => charge.line
    :void(line, _) => line
  }
}

pub fn Row.place(self) -> Int {
  match self {
    :movement(movement) => movement.place
    :charge(charge) => charge.place
    :void(line, _) => line
  }
}

// The row `was` stops counting where `now`, a replacement or a void, is entered.
pub data Amendment {
  was: Row,
  now: Row,
  last_close: YearMonth?,  // the month of the last close above `now`
}

// Closes every month before `first_open`.
pub data Close { line: Int, first_open: YearMonth, booked: Booked? }

pub fn Close.month(self) -> YearMonth {
  @first_open.plus_months(-1) else panic("a close is dated in the month before")
}

// The cost of goods sold that was booked in the months that a close newly closes, corrections
// included, and the stock at the end of them.
pub data Booked { method: Method, cogs: Money, stock: Money }

// Every row that was entered, including those that no longer count.
pub type Ledger {
  pub readonly movements: List<Movement>,
  pub readonly bills: List<Charge>,
  pub readonly closes: List<Close>,
  pub readonly amendments: List<Amendment>,
}
  claim @movements.sorted((a, b) => comes_first(a, b))
  claim @bills.sorted((a, b) => is_spread_first(a, b))
  claim are_in_order(@closes)

// Movements are costed by date, and by place within a day. Rows with the same place never count
// together, so their lines only keep the order from having ties.
pub spec fn comes_first(a: Movement, b: Movement) -> Bool {
  (a.date, a.place, a.line) < (b.date, b.place, b.line)
}

spec fn is_spread_first(a: Charge, b: Charge) -> Bool { (a.place, a.line) < (b.place, b.line) }

// No close opens a month again.
pub spec fn are_in_order(closes: [Close]) -> Bool {
  every later in 0..closes.size {
    every earlier in 0..later { closes[earlier].first_open < closes[later].first_open }
  }
}

pub fn Ledger.new(
  take movements: List<Movement>,
  take bills: List<Charge>,
  take closes: List<Close>,
  take amendments: List<Amendment>,
) -> Ledger {
  proved require are_in_order(closes)
  claim is_permutation(result.movements, old movements)
  claim is_permutation(result.bills, old bills)
  claim result.closes == old closes and result.amendments == old amendments

  movements.sort_by(movement => (movement.date, movement.place, movement.line))
  bills.sort_by(bill => (bill.place, bill.line))
  Ledger { movements, bills, closes, amendments }
}

// The rows that count at some point in the ledger, in the order that they're costed.
pub type Counted { pub readonly movements: List<Movement>, pub readonly bills: List<Charge> }
  claim @movements.sorted((a, b) => comes_first(a, b))

// Whether the row on `row_line` still counts at the bottom of the ledger.
pub spec fn Ledger.counts(self, row_line: Int) -> Bool {
  every amendment in @amendments { amendment.was.line() != row_line }
}

// Whether it counted when `line` was entered.
spec fn Ledger.counted_above(self, row_line: Int, line: Int) -> Bool {
  row_line < line and every amendment in @amendments {
    amendment.was.line() != row_line or amendment.now.line() >= line
  }
}

// What counts once every row has been entered.
pub fn Ledger.final(self) -> Counted {
  claim result.movements == @movements.filter(movement => @counts(movement.line))
  claim result.bills == @bills.filter(bill => @counts(bill.line))

  named = Set.of(@amendments.map(amendment => amendment.was.line()))
  Counted {
    movements: @movements.filter(movement => not named.has(movement.line)),
    bills: @bills.filter(bill => not named.has(bill.line)),
  }
}

// What was known when a line was entered.
pub fn Ledger.above(self, line: Int) -> Counted {
  claim result.movements == @movements.filter(movement => @counted_above(movement.line, line))
  claim result.bills == @bills.filter(bill => @counted_above(bill.line, line))

  var named = Set<Int>()
  for at, amendment in @amendments {
    invariant every row_line: Int {
      named.has(row_line)
        == @amendments[..at].any(each => each.was.line() == row_line and each.now.line() < line)
    }

    if amendment.now.line() < line { named.add(amendment.was.line()) }
  }

  Counted {
    movements: @movements.filter(movement => movement.line < line and not named.has(movement.line)),
    bills: @bills.filter(bill => bill.line < line and not named.has(bill.line)),
  }
}

// Rows that are added at the bottom don't change what was known, whatever their dates.
pub proof fn later_rows_were_not_known(
  before: Ledger,
  after: Ledger,
  new_movements: [Movement],
  new_bills: [Charge],
  new_amendments: [Amendment],
  line: Int,
) {
  require is_permutation(after.movements, before.movements + new_movements)
  require is_permutation(after.bills, before.bills + new_bills)
  require after.amendments == before.amendments + new_amendments
  require every movement in new_movements { movement.line >= line }
  require every bill in new_bills { bill.line >= line }
  require every amendment in new_amendments { amendment.now.line() >= line }
  require every a in before.movements {
    every b in before.movements { a.line != b.line or a == b }
  }

  require every a in before.bills {
    every b in before.bills { a.line != b.line or a == b }
  }

  claim after.above(line) == before.above(line)

  keeps_the_same(
    before.movements,
    after.movements,
    new_movements,
    m => before.counted_above(m.line, line),
    m => after.counted_above(m.line, line),
    (a, b) => comes_first(a, b),
  )
  keeps_the_same(
    before.bills,
    after.bills,
    new_bills,
    c => before.counted_above(c.line, line),
    c => after.counted_above(c.line, line),
    (a, b) => is_spread_first(a, b),
  )
}

// Sorting some rows in among others changes nothing for a filter that leaves them out.
proof fn keeps_the_same<T: Exact>(
  before: [T],
  after: [T],
  added: [T],
  kept_before: fn(T) -> Bool,
  kept_after: fn(T) -> Bool,
  is_first: fn(T, T) -> Bool,
) {
  require is_permutation(after, before + added)
  require every row in after { kept_after(row) == kept_before(row) }
  require every row in added { not kept_before(row) }
  require after.filter(kept_after).sorted(is_first)
  require every j in 0..before.size {
    every i in 0..j {
      is_first(before[i], before[j]) or identical(before[i], before[j])
    }
  }

  claim identical(after.filter(kept_after), before.filter(kept_before))

  filter_same(after, kept_after, kept_before)
  permutation_filter(after, before + added, kept_before)
  filter_join(before, added, kept_before)
  filter_none(added, kept_before)
  permutation_sorted(after.filter(kept_before), before.filter(kept_before), is_first)
}

// A mistake in the ledger, in words for the person who keeps it.
pub data Mistake { line: Int, message: Text }

pub fn month_of(date: Date) -> YearMonth {
  // Other claims name this, so they couldn't notice a slip in it.
  claim result.year == date.year and result.month == date.month

  YearMonth { year: date.year, month: date.month }
}

pub fn show_quantity(quantity: Quantity) -> Text { quantity.text().without_trailing_zeros() }
