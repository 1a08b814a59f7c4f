// Finds the ledger's columns among a header's.
import unicode
import ./ledger { Mistake }
import ./slips

pub type Column =
  | date
  | kind
  | ref
  | item
  | quantity
  | amount
  | weight
  | basis
  | id
  | replaces
  | booked_method
  | booked_cogs
  | booked_stock

// Other columns are ignored, so unlike csv.named_reader, this lets them share a heading.
pub fn find_columns(headings: [Text], line: Int) -> Map<Column, Int> {
  var positions = Map<Column, Int>()
  for at, heading in headings {
    column = Column.from_name(unicode.trim(heading).lower_ascii()) else continue
    if positions.has(column) {
      fail Mistake { line, message: "two columns are named {column.name}" }
    }

    positions[column] = at
  }

  for column in Column.all {
    if not positions.has(column) { slips.check_not_nearly_named(column.name, headings, line) }
  }

  if not (positions.has(:date) and positions.has(:kind)) {
    fail Mistake { line: 1, message: "expected a header, with the columns date and kind" }
  }

  positions
}
