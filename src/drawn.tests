// Builds ledgers from generated rows, and reads back what the program prints for them.
import csv
import ./model { Cents, Few, Item, Measure, Ref, Row, RowKind, is_valid }
import ./report { Report, Section }
import ./samples { ledger_of }

// A row, and how far above the bottom of the ledger it goes. So a bill or a sale may be entered
// ahead of its goods, and a close may come anywhere.
pub data Step { row: Row, rows_below: Distance }
pub type Distance = Int where 0 <= it <= 6
pub type Steps = [List<Step>; 3]

// Every ledger has these, so that most rows find something to sell, return or charge.
const opening_rows: [Row] = [
  opening(:a, :tea, 7, 1000, :purchase(Measure { count: 1 })),
  opening(:a, :rice, 6, 2003, :purchase(Measure { count: 2 })),
  opening(:b, :tea, 7, 3001, :purchase(Measure { count: 3 })),
  opening(:a, :tea, 5, 0, :sale),
]

fn opening(ref: Ref, item: Item, count: Few, cents: Cents, kind: RowKind) -> Row {
  Row { month: :november, day: :first, ref, item, units: Measure { count }, cents, kind }
}

// Takes each step that leaves the ledger valid, and passes `refused` what the others would make.
pub fn draw<E>(steps: Steps, refused: fn([Row]) fails E) -> List<Row> {
  var rows = copy opening_rows
  for step in steps.flatten() {
    at = max(rows.size - step.rows_below, 0)
    longer = rows[..at] + [step.row] + rows[at..]
    if is_valid(longer, false) { rows = longer } else { refused(longer) }
  }

  rows
}

pub fn report_of(rows: [Row]) -> Report {
  Report.of(ledger_of([rows.map(row => row.as_csv()).join("\n")]))
}

// A table's cells as `--csv` prints them, without the headings.
pub fn printed(valued: Report, section: Section) -> List<List<Text>> {
  copy csv.rows(valued.table(section).as_csv(), ',')[1..]
}
