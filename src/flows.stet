// Money that came in, and where it went. Every figure in the books is a sum of these.
import ./decimals { Money }

pub type Flow {
  pub readonly purchases: Money,  // less refunds from suppliers
  pub readonly charges: Money,
  pub readonly sold: Money,   // the cost of goods sold
  pub readonly stock: Money,  // the change in the value of the stock
}
  claim @purchases + @charges == @sold + @stock

// Lets a claim say the same of each of a flow's figures.
pub type Figure = purchases | charges | sold | stock

pub spec fn Flow.figure(self, figure: Figure) -> Money {
  match figure {
    :purchases => @purchases
    :charges => @charges
    :sold => @sold
    :stock => @stock
  }
}

pub fn Flow.new(
  purchases: Money = 0,
  charges: Money = 0,
  sold: Money = 0,
  stock: Money = 0,
) -> Flow {
  proved require purchases + charges == sold + stock

  Flow { purchases, charges, sold, stock }
}

// For a running sum that's itself a figure in the books. For any other, use Flow.total.
pub fn Flow.add(edit self, other: Flow) {
  @purchases += other.purchases
  @charges += other.charges
  @sold += other.sold
  @stock += other.stock
}

// The same stock can be sold and returned in any number of months. So some of the corrections can
// come to far more than a Money holds, though all of them together don't.
pub fn Flow.total(flows: [Flow]) -> Flow {
  claim result.purchases == flows.sum(flow => flow.purchases)
  claim result.charges == flows.sum(flow => flow.charges)
  claim result.sold == flows.sum(flow => flow.sold)
  claim result.stock == flows.sum(flow => flow.stock)

  // However many flows there are, and in whatever order, only the total itself has to fit.
  claim never panics except [too_large]
  claim before too_large() {
    not (fits(flows.sum(flow => flow.purchases))
      and fits(flows.sum(flow => flow.charges))
      and fits(flows.sum(flow => flow.sold))
      and fits(flows.sum(flow => flow.stock)))
  }

  var purchases = i128(0), charges = i128(0), sold = i128(0), stock = i128(0)
  for flow in flows {
    invariant purchases + charges == sold + stock

    purchases += flow.purchases.units
    charges += flow.charges.units
    sold += flow.sold.units
    stock += flow.stock.units
  }

  Flow(money(purchases), money(charges), money(sold), money(stock))
}

spec fn fits(amount: Money) -> Bool { Int.min_value() <= amount.units <= Int.max_value() }

fn money(cents: i128) -> Money { Money.units(Int.of(cents) else too_large()) }

fn too_large() -> never { panic("the ledger's size limits keep every total in range") }

pub fn Flow.reversed(self) -> Flow { Flow(-@purchases, -@charges, -@sold, -@stock) }
