// The units of one item that are on hand, under one costing method.
import ./decimals { Money, Share }
import ./ledger { Method, Quantity }
import ./lots { Lot }
import ./shares

// Oldest-first keeps a layer for each receipt. Moving average pools them all in a single layer.
pub type Stock {
  method: Method,
  layers: List<Lot> = [],
  oldest: Size = 0,  // the layers before this one are used up
  // The positions of each shipment's layers, oldest first. A return drops those it finds used up.
  shipments: Map<Text, Deque<Size>> = Map(),
}
  // No units are left behind where nothing could take them out.
  claim @oldest <= @layers.size and every at in 0..@oldest { @layers[at].quantity == 0 }

pub data Shortage { on_hand: Quantity }

pub fn Stock.new(method: Method) -> Stock { Stock { method } }

pub spec fn Stock.quantity(self) -> Quantity { @layers.sum(layer => layer.quantity) }
pub spec fn Stock.value(self) -> Money { @layers.sum(layer => layer.value) }

pub fn Stock.on_hand(self) -> Lot {
  claim result.quantity == @quantity() and result.value == @value()

  var total = Lot.empty()
  for layer in @layers { total.add(layer) }
  total
}

pub fn Stock.receive(edit self, lot: Lot, shipment: Str?) {
  claim @quantity() == old @quantity() + lot.quantity
  claim @value() == old @value() + lot.value

  if @method is :average and @oldest < @layers.size {
    @layers[@oldest].add(lot)
  } else {
    if shipment is some(ref) {
      @shipments.get_or_insert(ref, Deque()).push_back(@layers.size)
    }

    @layers.push(lot)
  }
}

// Takes out the oldest units, after any that are left of `preferred_shipment`.
pub fn Stock.issue(
  edit self,
  quantity: Quantity,
  preferred_shipment: Str?,
  edit worked_out: List<Share>,
) -> Lot {
  require quantity > 0

  // Units that are on hand are never said to be short.
  claim if fails Shortage(_) { old @quantity() < quantity }
  claim if succeeds {
    result.quantity == quantity and @quantity() == old @quantity() - quantity
  }

  claim if succeeds { result.value + @value() == old @value() }
  claim if succeeds { worked_out == old worked_out + shares.prorated() }

  var taken = Lot.empty()
  if preferred_shipment is some(shipment) and edit @shipments.get(shipment) is some(positions) {
    while taken.quantity < quantity and positions.first() is some(at) {
      // Units only move from the layers to `taken`.
      invariant taken.quantity <= quantity and taken.quantity + @quantity() == old @quantity()

      // So does value.
      invariant taken.value + @value() == old @value()

      // No share that Python gave is left out.
      invariant worked_out == old worked_out + shares.prorated()

      fill(edit taken, quantity, edit @layers[at], edit worked_out)
      if @layers[at].quantity == 0 { positions.pop_front() }
    }
  }

  while taken.quantity < quantity {
    // No share that Python gave is left out.
    invariant worked_out == old worked_out + shares.prorated()

    if @oldest == @layers.size { fail Shortage { on_hand: taken.quantity } }
    fill(edit taken, quantity, edit @layers[@oldest], edit worked_out)
    if @layers[@oldest].quantity == 0 { @oldest += 1 }
  }

  taken
}

// Moves units to `taken`, until it has as many as are wanted or the layer is used up.
fn fill(edit taken: Lot, wanted: Quantity, edit layer: Lot, edit worked_out: List<Share>) {
  taken.add(layer.split_off(min(wanted - taken.quantity, layer.quantity), edit worked_out))
}
