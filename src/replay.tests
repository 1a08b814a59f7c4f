import ./charges { allocate }
import ./lots { Lot }
import ./ledger { Mistake }
import ./samples { ledger_of }

fn replay_of(rows: [Text]) -> Replay {
  ledger = ledger_of(rows)
  Replay.of(ledger.movements, allocate(ledger.movements, ledger.bills).borne, each(Method.all))
}

test "a late bill reaches the units that were sold, and those that came back" {
  replay = replay_of([
    "2026-01-05,purchase,S1,tea,10,100,,",
    "2026-02-05,sale,I1,tea,6,,,",
    "2026-03-05,customer_return,I1,tea,1,,,",
    "2026-04-05,charge,S1,,,30,,value",
  ])
  expect replay.flows.values() == [
    Flow(purchases: 100, charges: 30, stock: 130),
    Flow(sold: 78, stock: -78),
    Flow(sold: -13, stock: 13),
  ]
  expect replay.items["tea"].stock.on_hand() == Lot(5, 65)
}

test "a bill for goods that have sold out leaves no value behind" {
  replay = replay_of([
    "2026-01-06,sale,I1,tea,1,,,",
    "2026-01-07,sale,I2,tea,2,,,",
    "2026-01-05,purchase,S1,tea,3,9,,",
    "2026-01-20,charge,S1,,,1,,value",
  ])
  expect replay.flows.values() == [Flow(purchases: 9, charges: 1, sold: 10)]
  expect replay.items["tea"].stock.on_hand() == Lot.empty()
  expect replay.roundings
    == [Rounding { line: 2, item: "tea", unrounded: "3.333333...", amount: 3.33 }]
}

test "a credit can't make goods cost less than nothing" {
  expect replay_of([
    "2026-01-05,purchase,S1,tea,3,9,,", "2026-01-20,charge,S1,,,-9.01,,value",
  ]) fails Mistake { line: 2, message: "credit notes bring the cost of this purchase to -0.01" }
}
