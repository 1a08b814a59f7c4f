import ./samples { ledger_of }

test "a period has the movements up to its last day, with their shares of a later bill" {
  known = ledger_of([
    "2026-02-01,purchase,S1,rice,1,20,,",
    "2026-01-31,purchase,S1,tea,1,10,,",
    "2026-02-01,purchase,S2,salt,1,10,,",
    "2026-03-09,charge,S1,,,6,,value",
    "2026-01-09,charge,S2,,,5,,value",
  ]).final()
  january = Period.through(YearMonth { year: 2026, month: 1 }, known)
  expect january.movements.map(movement => movement.item) == ["tea"]
  expect january.borne == [2]
  expect Period.through(YearMonth { year: 2026, month: 2 }, known).borne == [2, 4, 5]
}
