import ./samples { ledger_of }

// Returns the last row's flow. The two purchases cost 11.00 and 21.00 a unit, with their charges.
fn last_flow(method: Method, rows: Str) -> Flow {
  ledger = ledger_of([
    "2026-01-01,purchase,S1,tea,10,100,,",
    "2026-01-02,sale,I1,tea,5,,,",
    "2026-01-03,purchase,S2,tea,5,100,,",
    rows,
  ])
  var item = Item(method), worked_out = List<Share>(), flow = Flow()
  for movement in ledger.movements {
    is_purchase = movement.kind is :purchase(_, _)
    borne = Money(if is_purchase { movement.quantity.to_int(:down) } else { 0 })
    flow = item.apply(movement, borne, edit worked_out)
  }

  flow
}

test "a customer's return comes back at its sale's cost, and not at today's" {
  expect last_flow(each(Method.all), "2026-01-04,customer_return,I1,tea,2,,,")
    == Flow(sold: -22, stock: 22)
}

test "what a supplier doesn't refund is cost of goods sold" {
  row = "2026-01-04,supplier_return,S2,tea,1,20,,"
  expect last_flow(:fifo, row) == Flow(purchases: -20, sold: 1, stock: -21)
  expect last_flow(:average, row) == Flow(purchases: -20, sold: -4, stock: -16)
}

const impossible: [(Str, Str)] = [
  ("2026-01-04,sale,I2,tea,11,,,", "only 10 of tea in stock on 2026-01-04"),
  ("2026-01-04,customer_return,S1,tea,1,,,", "no earlier sale of tea has the ref S1"),
  ("2026-01-04,supplier_return,I1,tea,1,1,,", "no earlier purchase of tea has the ref I1"),
  (
    "2026-01-04,customer_return,I1,tea,3,,,\n2026-01-04,customer_return,I1,tea,3,,,",
    "only 2 of tea left to return from I1",
  ),
  (
    "2026-01-04,supplier_return,S2,tea,3,1,,\n2026-01-04,supplier_return,S2,tea,3,1,,",
    "only 2 of tea left to return from S2",
  ),
]

test "a movement that can't have happened is refused" {
  (rows, message) = impossible[each(0..impossible.size)]
  expect last_flow(each(Method.all), rows) fails Mistake { message: said, .. } and said == message
}
