// Helpers for tests that write out a ledger.
import ./columns { Column }
import ./ledger { Ledger }
import ./ledger_csv

// The first row is on line 2.
pub fn csv_of(rows: [Text]) -> Text {
  "date,kind,ref,item,quantity,amount,weight,basis\n{rows.join("\n")}\n"
}

pub fn ledger_of(rows: [Text]) -> Ledger { ledger_csv.parse(csv_of(rows)) }

// The same, with the columns in which a close records what was booked.
pub fn booked_csv_of(rows: [Text]) -> Text {
  columns = "date,kind,ref,item,quantity,amount,weight,basis"
  "{columns},booked_method,booked_cogs,booked_stock\n{rows.join("\n")}\n"
}

// The same, with the columns by which a row names another.
pub fn amended_csv_of(rows: [Text]) -> Text {
  "date,kind,ref,item,quantity,amount,weight,basis,id,replaces\n{rows.join("\n")}\n"
}

// Each of the ledger's columns counts for something in these rows.
pub const full_rows: [Str] = [
  "2026-01-05,purchase,S1,tea,3,10,2,,P1,,,,",
  "2026-01-05,purchase,S1,tea,3,20,2,,,P1,,,",
  "2026-01-06,charge,S1,,,4,,weight,,,,,",
  "2026-01-31,close,,,,,,,,,oldest first,0,24",
]

pub fn header_with(column: Column, heading: Str) -> Text {
  Column.all.map(each => if each == column { "\"{heading}\"" } else { Text(each.name) }).join(",")
}

// The full rows, under a header in which one column has another heading.
pub fn headed(column: Column, heading: Str) -> Text {
  "{header_with(column, heading)}\n{full_rows.join("\n")}\n"
}

pub const swallowed =
  "a stray quote may have swallowed a row: a cell has a line break and many commas"
