import ./samples { amended_csv_of, booked_csv_of, ledger_of }

test "each kind of row is read" {
  ledger = ledger_of([
    "2026-12-01,purchase,S1,tea,2.5,10.50,3,",
    "2026-12-02,sale,I1,tea,1,,,",
    "2026-12-03,customer_return,I1,tea,1,,,",
    "2026-12-04,supplier_return,S1,tea,1,4.20,,",
    "2026-12-31,close,,,,,,",
    "2027-01-05,charge,S1,,,-7,,value",
  ])
  expect ledger.movements.map(movement => movement.kind)
    == [:purchase(10.50, some(3)), :sale, :customer_return, :supplier_return(4.20)]
  expect ledger.movements[0].quantity == 2.5
  date = Date.read("2027-01-05") else panic("it's a date")
  expect ledger.bills
    == [Charge { line: 7, place: 7, date, shipment: "S1", amount: -7, basis: :value }]
  expect ledger.closes.map(close => "{close.line} {close.first_open}") == ["6 2027-01"]
}

const bad_rows: [(Str, Str)] = [
  ("2026-02-30,sale,I,tea,1,,,", "date must be a day such as 2026-01-31"),
  ("2026-02-01,sale,I,,1,,,", "item is missing"),
  ("2026-02-01,sale,I,tea,0,,,", "quantity must be more than 0"),
  ("2026-02-01,sale,I,tea,1,9.99,,", "amount must be empty for a sale"),
  ("2026-02-01,purchase,S,tea,1,1.005,,", "amount must be a number with at most 2 decimal places"),
  ("2026-02-01,purchase,S,tea,3,1.23457E+11,,", "amount must be written in full, with no exponent"),
  ("2026-02-01,purchase,S,tea,1,-1,,", "amount can't be negative"),
  ("2026-02-01,purchase,S,tea,1,1,-1,", "weight can't be negative"),
  ("2026-02-01,charge,S,tea,,1,,value", "item must be empty for a charge"),
  ("2026-02-01,charge,S,,,1,,volume", "basis must be weight or value"),
  (
    "2026-02-01,charge,S,,,-10000000000000000.01,,value",
    "the amount column is too large to add up",
  ),
  ("2026-02-05,close,,,,,,", "a close must be dated the last day of the month that it closes"),
  ("2026-01-31,close,,,,,,", "2026-01 was already closed on line 2"),
  ("9999-12-31,close,,,,,,", "no month would be left open"),
  ("2026-02-01,sale,I,tea,1,,", "a row has a different number of cells than the header"),
  ("2026-02-01,purchase,S,tea,1,1,000,,", "a row has a different number of cells than the header"),
  ("2026-02-01,sale,\"I", "a quote isn't closed"),
]

test "a bad row is refused, with its line" {
  (row, message) = bad_rows[each(0..bad_rows.size)]
  expect ledger_of(["2026-01-31,close,,,,,,", row]) fails Mistake { line: 3, message: said }
    and said == message
}

test "a close may record what was booked" {
  ledger = parse(booked_csv_of([
    "2026-01-31,close,,,,,,,oldest first,3.33,6.67",
    "2026-02-28,close,,,,,,,,, ",
    "2026-03-31,close,,,,,,, moving average ,-49,0",
  ]))
  expect ledger.closes.map(close => close.booked) == [
    some(Booked { method: :fifo, cogs: 3.33, stock: 6.67 }),
    none,
    some(Booked { method: :average, cogs: -49, stock: 0 }),
  ]
}

const badly_booked: [(Str, Str)] = [
  ("close,,,,,,,oldest first,,6.67", "booked_cogs is missing"),
  ("close,,,,,,,oldest first,3.33,", "booked_stock is missing"),
  ("close,,,,,,,oldest first,,", "booked_cogs is missing"),
  ("close,,,,,,,,3.33,6.67", "booked_method is missing"),
  ("close,,,,,,,,3.33,", "booked_method is missing"),
  ("close,,,,,,,,,6.67", "booked_method is missing"),
  ("close,,,,,,,fifo,3.33,6.67", "booked_method must be oldest first or moving average"),
  (
    "close,,,,,,,oldest first,3.333,0",
    "booked_cogs must be a number with at most 2 decimal places",
  ),
  ("sale,I,tea,1,,,,oldest first,3.33,6.67", "booked_method must be empty for a sale"),
  ("charge,S,,,1,,value,,0,", "booked_cogs must be empty for a charge"),
  ("purchase,S,tea,1,1,,,,,0", "booked_stock must be empty for a purchase"),
]

test "the booked cells are all filled or all empty, and only a close has them" {
  (row, message) = badly_booked[each(0..badly_booked.size)]
  expect parse(booked_csv_of(["2026-01-31,{row}"])) fails Mistake { line: 2, message: said }
    and said == message
}

expect parse(
  "date,kind,booked_method,booked_cogs\n2026-01-31,close,oldest first,0\n"
) fails Mistake { line: 2, message: "booked_stock is missing" }

expect parse("") fails Mistake { line: 1, .. }
expect ledger_of(["2026-01-01,gift,,,,,,"]) fails Mistake { line: 2, .. }

expect ledger_of(["2026-01-01,void,,,,,,"]) fails Mistake {
  line: 2,
  message: "replaces is missing",
}

test "a replaced row has to be well formed, and counts toward the limits" {
  right = "2026-01-05,purchase,S1,tea,1,1,,,,A"
  expect parse(amended_csv_of(["2026-01-05,purchase,S1,tea,1,1.005,,,A,", right])) fails Mistake {
    line: 2,
    ..,
  }

  most = "2026-01-05,purchase,S1,tea,1,10000000000000000,,,A,"
  expect parse(amended_csv_of([most, right])) fails Mistake {
    line: 3,
    message: "the amount column is too large to add up",
  }
}
