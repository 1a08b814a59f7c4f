// What each kind of movement does to the cost of one item.
import ./decimals { Money, Share }
import ./flows { Flow }
import ./ledger { Method, Mistake, Movement, Quantity, show_quantity }
import ./lots { Lot }
import ./shares
import ./stock { Shortage, Stock }

pub type Item {
  pub readonly stock: Stock,
  // What could still be returned, of each shipment and of each sale.
  bought: Map<Text, Quantity> = Map(),
  sold: Map<Text, Lot> = Map(),
}

pub fn Item.new(method: Method) -> Item { Item { stock: Stock(method) } }

// `borne` is the movement's share of its shipment's bills.
pub fn Item.apply(
  edit self,
  movement: Movement,
  borne: Money,
  edit worked_out: List<Share>,
) -> Flow {
  require borne == 0 or movement.kind is :purchase(_, _)
  claim if succeeds {
    result.purchases == movement.paid() and result.charges == borne
  }

  claim if succeeds { @stock.value() == old @stock.value() + result.stock }
  claim if succeeds {
    @stock.quantity() == old @stock.quantity() + movement.quantity_in()
  }

  claim if succeeds { worked_out == old worked_out + shares.prorated() }

  match movement.kind {
    :purchase(price, _) => @purchase(movement, price, borne)
    :sale => @sell(movement, edit worked_out)
    :customer_return => @take_back(movement, edit worked_out)
    :supplier_return(refund) => @send_back(movement, refund, edit worked_out)
  }
}

fn Item.purchase(edit self, movement: Movement, price: Money, borne: Money) -> Flow {
  cost = price + borne
  if cost < 0 {
    fail mistake(movement, "credit notes bring the cost of this purchase to {cost}")
  }

  @stock.receive(Lot(movement.quantity, cost), movement.ref)
  @bought.get_or_insert(movement.ref, 0) += movement.quantity
  Flow(purchases: price, charges: borne, stock: cost)
}

fn Item.sell(edit self, movement: Movement, edit worked_out: List<Share>) -> Flow {
  lot = @issue(movement, none, edit worked_out)
  @sold.get_or_insert(movement.ref, Lot.empty()).add(lot)
  Flow(sold: lot.value, stock: -lot.value)
}

// The units come back at the cost at which they left.
fn Item.take_back(edit self, movement: Movement, edit worked_out: List<Share>) -> Flow {
  edit sale = @sold.get(movement.ref) else fail nothing_to_return(movement, "sale")
  if movement.quantity > sale.quantity { fail too_many_returned(movement, sale.quantity) }
  lot = sale.split_off(movement.quantity, edit worked_out)
  @stock.receive(lot, none)
  Flow(sold: -lot.value, stock: lot.value)
}

// Whatever the units cost beyond their refund is an expense, so it goes to the cost of goods sold.
fn Item.send_back(
  edit self,
  movement: Movement,
  refund: Money,
  edit worked_out: List<Share>,
) -> Flow {
  edit bought = @bought.get(movement.ref) else fail nothing_to_return(movement, "purchase")
  if movement.quantity > bought { fail too_many_returned(movement, bought) }
  bought -= movement.quantity
  lot = @issue(movement, movement.ref, edit worked_out)
  Flow(purchases: -refund, sold: lot.value - refund, stock: -lot.value)
}

fn Item.issue(edit self, movement: Movement, shipment: Str?, edit worked_out: List<Share>) -> Lot {
  @stock.issue(movement.quantity, shipment, edit worked_out) catch Shortage(shortage) {
    on_hand = show_quantity(shortage.on_hand)
    fail mistake(movement, "only {on_hand} of {movement.item} in stock on {movement.date}")
  }
}

fn nothing_to_return(movement: Movement, original: Str) -> Mistake {
  mistake(movement, "no earlier {original} of {movement.item} has the ref {movement.ref}")
}

fn too_many_returned(movement: Movement, returnable: Quantity) -> Mistake {
  left = show_quantity(returnable)
  mistake(movement, "only {left} of {movement.item} left to return from {movement.ref}")
}

fn mistake(movement: Movement, message: Str) -> Mistake { Mistake { line: movement.line, message } }
