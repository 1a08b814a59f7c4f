import csv
import ./ledger_csv { parse }
import ./samples { header_with, headed, swallowed }

test "a spreadsheet's export is read, whatever the order of its columns" {
  ledger = parse(
    "\u{feff}Kind, Date,Note,Item,Ref,Quantity\r\n,,,,,\r\nsale,2026-01-02,hi,\"a, b \",I,1\r\n"
  )
  expect ledger.movements.map(movement => "{movement.line} {movement.item}") == ["3 a, b"]
}

test "two columns that are ignored may have the same heading" {
  ledger = parse("date,kind,ref,note,item,quantity,note\n2026-01-02,sale,I1,ours,tea,1,theirs\n")
  expect ledger.movements.map(movement => movement.item) == ["tea"]
}

const every_column: [Str] = [
  "date,kind,ref,item,quantity,amount,weight,basis",
  "2026-01-05,purchase,S1,tea,3,10,2,",
  "2026-01-06,charge,S1,,,4,,weight",
]

table Extra | heading: Str {
  note      | "note"
  capital   | " Note"
  blank     | ""
  lookalike | "amounts"
}

test "other columns change nothing, unless one of their cells may have swallowed a row" (
  extras: List<(Extra, u8, Text)>,
  row_like: u8,
) {
  var rows = every_column.map(line => line.split(',').map(cell => Text(cell)))
  for number, (extra, place, drawn) in extras {
    // A drawn text seldom has a carriage return and this many commas.
    cell = if number == row_like { "{drawn}\r{",".repeat(7 + extras.size)}" } else { drawn }
    at = Int(place) % (rows[0].size + 1)
    for index, edit row in rows {
      // A line feed would change the rows' line numbers.
      row.insert(at, if index == 0 { extra.heading } else { cell.replace("\n", "") })
    }
  }

  var writer = csv.Writer.for_programs(',')
  for row in rows { writer.write_row(row) }
  text = writer.take_text()
  if rows[1].any(cell => cell.has('\r') and cell.count(",") >= rows[0].size - 1) {
    expect parse(text) fails Mistake { line: 2, message } and message == swallowed
  } else {
    expect parse(text) == parse(every_column.join("\n"))
  }
}

test "a column that's read can't be there twice" {
  name = each(Column.all).name
  header = Column.all.map(column => column.name).join(",")
  expect parse("{header},{each(name, " {name.upper_ascii()}")}\n") fails Mistake { line: 1, .. }
}

table Space   | text: Str {
  plain       | " "
  tab         | "\t"
  no_break    | "\u{a0}"
  narrow      | "\u{202f}"
  ideographic | "\u{3000}"
}

test "the spaces around a heading change nothing" (before: List<Space>, after: List<Space>) {
  column = each(Column.all)
  padded =
    before.map(space => space.text).join("") + column.name + after.map(space => space.text).join("")
  expect parse(headed(column, padded)) == parse(headed(column, column.name))
  expect parse("\n{padded},{header_with(column, column.name)}\n") fails Mistake { line: 2, message }
    and message == "two columns are named {column.name}"
}
