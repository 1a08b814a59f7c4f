fn two_shipments(method: Method) -> Stock {
  var stock = Stock(method)
  stock.receive(Lot(10, 100), "S1")
  stock.receive(Lot(10, 200), "S2")
  stock
}

fn Stock.cost_of(edit self, quantity: Quantity, shipment: Str? = none) -> Money {
  var worked_out = List<Share>()
  @issue(quantity, shipment, edit worked_out).value
}

test "oldest first uses up one receipt before it starts the next" {
  var stock = two_shipments(:fifo)
  expect stock.cost_of(12) == 140
  expect stock.on_hand() == Lot(8, 160)
}

test "the average moves with each receipt" {
  var stock = two_shipments(:average)
  expect stock.cost_of(12) == 180
  stock.receive(Lot(2, 80), "S3")
  expect stock.cost_of(1) == 20
}

test "a preferred shipment goes first, and then the oldest" {
  var stock = two_shipments(:fifo)
  expect stock.cost_of(12, "S2") == 220
  expect stock.cost_of(8) == 80
}

test "selling one at a time leaves no cent behind" {
  var stock = Stock(each(Method.all))
  stock.receive(Lot(3, 10), "S1")
  expect [stock.cost_of(1), stock.cost_of(1), stock.cost_of(1)] == [3.33, 3.34, 3.33]
  expect stock.on_hand() == Lot.empty()
}

test "units that aren't there can't be taken" {
  var stock = two_shipments(each(Method.all))
  expect stock.cost_of(20.001) fails Shortage { on_hand: 20 }
}
