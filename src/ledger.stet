// What the accountant has recorded. Each row keeps its line in the file, since the order of the
// lines says what was known when a month was closed.
import time { Date, YearMonth }
import ./decimals { Money }

pub type Quantity = Decimal(3)
pub type Weight = Decimal(3)
pub type Basis = weight | value

// Units of one item that came in or went out. `ref` names their shipment or their sale.
pub data Movement { line: Int, date: Date, ref: Text, item: Text, quantity: Quantity, kind: Kind }
  where quantity > 0

pub type Kind =
  | purchase(price: Money, weight: Weight?)
  | sale
  | customer_return
  | supplier_return(refund: Money)

// What a movement adds to purchases, and to the units on hand.
pub spec fn Movement.paid(self) -> Money {
  match @kind {
    :purchase(price, _) => price
    :supplier_return(refund) => -refund
    :sale | :customer_return => 0
  }
}

pub spec fn Movement.quantity_in(self) -> Quantity {
  match @kind {
    :purchase(_, _) | :customer_return => @quantity
    :sale | :supplier_return(_) => -@quantity
  }
}

// A bill for freight, duty or the like. A credit note is a negative one.
pub data Charge { line: Int, shipment: Text, amount: Money, basis: Basis }

// Closes every month before `first_open`.
pub data Close { line: Int, first_open: YearMonth }

pub data Ledger {
  movements: List<Movement> = [],  // by date, and by line within a day
  charges: List<Charge> = [],
  closes: List<Close> = [],
}

// A mistake in the ledger, in words for the person who keeps it.
pub data Mistake { line: Int, message: Text }

pub fn month_of(date: Date) -> YearMonth { YearMonth { year: date.year, month: date.month } }

pub fn show_quantity(quantity: Quantity) -> Text { quantity.text().without_trailing_zeros() }
