import ./ledger { Ledger }
import ./ledger_csv { parse }
import ./samples { amended_csv_of }

// Parses a row on line 8, which has ids of every sort above it and one below.
fn among_ids(row: Str) -> Ledger {
  parse(amended_csv_of([
    "2026-01-05,purchase,S1,tea,9,9,,, Open ,",
    "2026-01-06,sale,I1,tea,1,,,,twice,",
    "2026-01-07,sale,I2,tea,1,,,,gone,",
    "2026-01-08,void,,,,,,,undo,gone",
    "2026-01-31,close,,,,,,,january,",
    "2026-02-28,close,,,,,,,twice,",
    row,
    "2026-03-09,sale,I3,tea,1,,,,below,",
  ]))
}

const bad_names: [(Str, Str)] = [
  ("open", "no row above has the id open"),
  ("below", "no row above has the id below"),
  ("own", "no row above has the id own"),
  ("twice", "more than one row above has the id twice"),
  ("january", "january is a close, which can't be replaced or voided"),
  ("undo", "undo is a void, which can't be replaced or voided"),
  ("gone", "gone was already replaced or voided on line 5"),
]

test "an amendment has to name just one row above, which still counts" {
  (id, message) = bad_names[each(0..bad_names.size)]
  row = each("void,,,,,,", "sale,I4,tea,1,,,", "charge,S1,,,1,,value")
  expect among_ids("2026-03-01,{row},own,{id}") fails Mistake { line: 8, message: said }
    and said == message
}

test "an id is matched without the spaces around it, and may be used again afterward" {
  ledger = among_ids("2026-03-01,void,,,,,,,Open,\u{a0}Open")
  expect ledger.amendments.map(each => (each.was.line(), each.now.line())) == [(4, 5), (2, 8)]
}

const bad_amendments: [(Str, Str)] = [
  ("2026-03-31,close,,,,,,,,Open", "replaces must be empty for a close"),
  ("2026-03-01,void,,,,,,,Open, ", "replaces is missing"),
  (",void,,,,,,,,Open", "date is missing"),
  ("2026-03-01,void,S1,,,,,,,Open", "ref must be empty for a void"),
  ("2026-03-01,void,,,,9,,,,Open", "amount must be empty for a void"),
]

test "a void has just a date and the row that it names, and a close names none" {
  (row, message) = bad_amendments[each(0..bad_amendments.size)]
  expect among_ids(row) fails Mistake { line: 8, message: said } and said == message
}

test "a row that's been replaced is changed again by naming its replacement" {
  rows = "2026-01-05,purchase,S1,tea,10,100.00,,,A,\n2026-01-05,purchase,S1,tea,10,110.00,,,A2,A"
  expect parse(amended_csv_of([rows, "2026-01-07,void,,,,,,,,A2"])).final().movements.is_empty()
  expect parse(amended_csv_of([rows, "2026-01-07,void,,,,,,,,A"])) fails Mistake { line: 4, .. }
}

test "a replacement that repeats its named row's id can't be named by it" {
  row = "2026-01-05,sale,I1,tea,1,,,"
  expect parse(amended_csv_of(["{row},A,", "{row},A,A", "{row},,A"])) fails Mistake {
    line: 4,
    message: "more than one row above has the id A",
  }
}
