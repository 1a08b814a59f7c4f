import ./samples { ledger_of }

fn with_shipments(rows: Str) -> Allocation {
  ledger = ledger_of([
    "2026-01-05,purchase,S1,tea,10,300,10,",
    "2026-01-05,purchase,S1,rice,10,100,20,",
    "2026-01-06,sale,S1,tea,1,,,",
    "2026-01-07,purchase,S2,tea,10,0,,",
    rows,
  ])
  allocate(ledger.movements, ledger.bills)
}

test "a charge falls only on its shipment's purchases, by weight or by value" {
  expect with_shipments("2026-02-01,charge,S1,,,60,,weight").borne == [20, 40, 0, 0]
  expect with_shipments("2026-02-01,charge,S1,,,60,,value").borne == [45, 15, 0, 0]
}

test "value means the price, without earlier charges" {
  both = with_shipments("2026-02-01,charge,S1,,,60,,weight\n2026-02-01,charge,S1,,,60,,value")
  expect both == Allocation { borne: [65, 55, 0, 0], roundings: [] }
}

test "rounded shares are reported with the charge's line" {
  expect with_shipments("2026-02-01,charge,S1,,,1,,weight").roundings == [
    Rounding { line: 6, item: "tea", unrounded: "0.333333...", amount: 0.33 },
    Rounding { line: 6, item: "rice", unrounded: "0.666666...", amount: 0.67 },
  ]
}

test "a charge with nothing to spread it by is refused" {
  expect with_shipments("2026-02-01,charge,S9,,,1,,value") fails Mistake {
    line: 6,
    message: "no purchase has the ref S9",
  }

  expect with_shipments("2026-02-01,charge,S2,,,1,,value") fails Mistake {
    line: 6,
    message: "shipment S2 has no value to spread this charge by",
  }

  expect with_shipments("2026-02-01,charge,S2,,,1,,weight") fails Mistake { line: 5, .. }
}

test "a shipment that's credited in full by two notes costs nothing" {
  ledger = ledger_of([
    "2026-01-05,purchase,S1,tea,1,100,,",
    "2026-01-05,purchase,S1,rice,1,100,,",
    "2026-01-05,purchase,S1,salt,1,100,,",
    "2026-01-06,charge,S1,,,-100,,value",
    "2026-01-07,charge,S1,,,-200,,value",
  ])
  expect allocate(ledger.movements, ledger.bills).borne == [-100, -100, -100]
}

test "only a shipment with a line below zero has its charges added up, on the first one's line" {
  ledger = ledger_of([
    "2026-01-05,purchase,S1,sample,1,0,1,",
    "2026-01-05,purchase,S1,tea,1,9,1,",
    "2026-01-05,purchase,S2,rice,1,9,1,",
    "2026-01-05,purchase,S2,salt,1,9,1,",
    "2026-01-06,charge,S1,,,0.03,,weight",
    "2026-01-06,charge,S1,,,-0.01,,weight\n2026-01-06,charge,S1,,,-0.01,,weight",
    "2026-01-06,charge,S1,,,0.02,,weight",
    "2026-01-06,charge,S1,,,-0.01,,weight\n2026-01-06,charge,S1,,,-0.01,,weight",
    "2026-01-06,charge,S2,,,0.01,,weight\n2026-01-06,charge,S2,,,0.01,,weight",
  ])
  allocation = allocate(ledger.movements, ledger.bills)
  expect allocation.borne == [0.01, 0, 0.02, 0]
  expect allocation.roundings.map(rounding => rounding.line) == [6, 6, 12, 12, 13, 13]
}
