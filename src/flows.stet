// Money that came in, and where it went. Every figure in the books is a sum of these.
import ./decimals { Money }

pub type Flow {
  pub readonly purchases: Money,  // less refunds from suppliers
  pub readonly charges: Money,
  pub readonly sold: Money,   // the cost of goods sold
  pub readonly stock: Money,  // the change in the value of the stock
}
  claim @purchases + @charges == @sold + @stock

// Lets a claim say the same of each of a flow's figures.
pub type Figure = purchases | charges | sold | stock

pub spec fn Flow.figure(self, figure: Figure) -> Money {
  match figure {
    :purchases => @purchases
    :charges => @charges
    :sold => @sold
    :stock => @stock
  }
}

pub fn Flow.new(
  purchases: Money = 0,
  charges: Money = 0,
  sold: Money = 0,
  stock: Money = 0,
) -> Flow {
  proved require purchases + charges == sold + stock

  Flow { purchases, charges, sold, stock }
}

pub fn Flow.add(edit self, other: Flow) {
  @purchases += other.purchases
  @charges += other.charges
  @sold += other.sold
  @stock += other.stock
}

pub fn Flow.reversed(self) -> Flow { Flow(-@purchases, -@charges, -@sold, -@stock) }
