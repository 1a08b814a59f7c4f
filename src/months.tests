import ./samples { ledger_of }

test "each month opens where the last one closed, and keeps its corrections apart" {
  ledger = ledger_of([
    "2026-12-05,purchase,S1,tea,10,100,,",
    "2026-12-06,sale,I1,tea,5,,,",
    "2026-12-31,close,,,,,,",
    "2027-03-01,sale,I2,tea,5,,,",
    "2027-03-10,charge,S1,,,30,,value",
  ])
  all = statements(Books.of(ledger, :fifo))
  expect all.map(
    s => "{s.month} {s.is_closed} {s.opening} {s.own.sold} {s.corrections.sold} {s.closing()}"
  )
    == [
      "2026-12 true 0.00 50.00 0.00 50.00",
      "2027-01 false 50.00 0.00 15.00 65.00",
      "2027-03 false 65.00 65.00 0.00 0.00",
    ]
}
