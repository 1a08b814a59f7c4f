// Helpers for tests that write out a ledger.
import ./ledger { Ledger }
import ./ledger_csv

// The first row is on line 2.
pub fn csv_of(rows: [Text]) -> Text {
  "date,kind,ref,item,quantity,amount,weight,basis\n{rows.join("\n")}\n"
}

pub fn ledger_of(rows: [Text]) -> Ledger { ledger_csv.parse(csv_of(rows)) }

// The same, with the columns in which a close records what was booked.
pub fn booked_csv_of(rows: [Text]) -> Text {
  columns = "date,kind,ref,item,quantity,amount,weight,basis"
  "{columns},booked_method,booked_cogs,booked_stock\n{rows.join("\n")}\n"
}

// The same, with the columns by which a row names another.
pub fn amended_csv_of(rows: [Text]) -> Text {
  "date,kind,ref,item,quantity,amount,weight,basis,id,replaces\n{rows.join("\n")}\n"
}
