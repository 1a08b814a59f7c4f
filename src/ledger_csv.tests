import ./samples { amended_csv_of, booked_csv_of, ledger_of }

test "each kind of row is read" {
  book = ledger_of([
    "2026-12-01,purchase,S1,tea,2.5,10.50,3,",
    "2026-12-02,sale,I1,tea,1,,,",
    "2026-12-03,customer_return,I1,tea,1,,,",
    "2026-12-04,supplier_return,S1,tea,1,4.20,,",
    "2026-12-31,close,,,,,,",
    "2027-01-05,charge,S1,,,-7,,value",
  ])
  expect book.movements.map(movement => movement.kind)
    == [:purchase(10.50, some(3)), :sale, :customer_return, :supplier_return(4.20)]
  expect book.movements[0].quantity == 2.5
  date = Date.read("2027-01-05") else panic("it's a date")
  expect book.charges
    == [Charge { line: 7, place: 7, date, shipment: "S1", amount: -7, basis: :value }]
  expect book.closes.map(close => "{close.line} {close.first_open}") == ["6 2027-01"]
}

test "a spreadsheet's export is read, whatever the order of its columns" {
  book = parse(
    "\u{feff}Kind, Date,Note,Item,Ref,Quantity\r\n,,,,,\r\nsale,2026-01-02,hi,\"a, b \",I,1\r\n"
  )
  expect book.movements.map(movement => "{movement.line} {movement.item}") == ["3 a, b"]
}

test "two columns that are ignored may have the same heading" {
  book = parse("date,kind,ref,note,item,quantity,note\n2026-01-02,sale,I1,ours,tea,1,theirs\n")
  expect book.movements.map(movement => movement.item) == ["tea"]
}

const every_column: [Str] = [
  "date,kind,ref,item,quantity,amount,weight,basis",
  "2026-01-05,purchase,S1,tea,3,10,2,",
  "2026-01-06,charge,S1,,,4,,weight",
]

table Extra | heading: Str {
  note      | "note"
  capital   | " Note"
  blank     | ""
  lookalike | "amounts"
}

test "other columns change nothing, unless one of their cells may have swallowed a row" (
  extras: List<(Extra, u8, Text)>,
) {
  var rows = every_column.map(line => line.split(',').map(cell => Text(cell)))
  for (extra, place, cell) in extras {
    at = Int(place) % (rows[0].size + 1)
    for index, edit row in rows {
      // A line feed would change the rows' line numbers.
      row.insert(at, if index == 0 { extra.heading } else { cell.replace("\n", "") })
    }
  }

  var writer = csv.Writer.for_programs(',')
  for row in rows { writer.write_row(row) }
  text = writer.take_text()
  if rows[1].any(cell => cell.has('\r') and cell.count(",") >= rows[0].size - 1) {
    expect parse(text) fails Mistake { line: 2, message } and message == swallowed
  } else {
    expect parse(text) == parse(every_column.join("\n"))
  }
}

test "a column that's read can't be there twice" {
  name = each(Column.all).name
  header = Column.all.map(column => column.name).join(",")
  expect parse("{header},{each(name, " {name.upper_ascii()}")}\n") fails Mistake { line: 1, .. }
}

// Each of the ledger's columns counts for something in these rows.
const full_rows: [Str] = [
  "2026-01-05,purchase,S1,tea,3,10,2,,P1,,,,",
  "2026-01-05,purchase,S1,tea,3,20,2,,,P1,,,",
  "2026-01-06,charge,S1,,,4,,weight,,,,,",
  "2026-01-31,close,,,,,,,,,oldest first,0,24",
]

fn header_with(column: Column, heading: Str) -> Text {
  Column.all.map(each => if each == column { "\"{heading}\"" } else { Text(each.name) }).join(",")
}

fn headed(column: Column, heading: Str) -> Text {
  "{header_with(column, heading)}\n{full_rows.join("\n")}\n"
}

table Space   | text: Str {
  plain       | " "
  tab         | "\t"
  no_break    | "\u{a0}"
  narrow      | "\u{202f}"
  ideographic | "\u{3000}"
}

test "the spaces around a heading change nothing" (before: List<Space>, after: List<Space>) {
  column = each(Column.all)
  padded =
    before.map(space => space.text).join("") + column.name + after.map(space => space.text).join("")
  expect parse(headed(column, padded)) == parse(headed(column, column.name))
  expect parse("\n{padded},{header_with(column, column.name)}\n") fails Mistake { line: 2, message }
    and message == "two columns are named {column.name}"
}

table Mark    | text: Str {
  none_at_all | ""
  space       | " "
  underscore  | "_"
  dash        | "-"
  number_sign | "#"
  digit       | "2"
  zero_width  | "\u{200b}"
  accented    | "\u{e9}"
}

// A way to write a column's name with the right letters, but for a final s.
data Spelling { marks: List<(u8, Mark)>, capitals: u16, has_s: Bool }

fn Spelling.of(self, column: Column) -> Text {
  letters = column.name.replace("_", "").trim_suffix("s") + if @has_s { "s" } else { "" }
  var parts = List.filled_by(letters.size, at => {
    letter = letters[at..at + 1]
    if ((@capitals >> at) & 1) == 1 { letter.upper_ascii() } else { Text(letter) }
  })

  for (place, mark) in @marks { parts.insert(Int(place) % (parts.size + 1), mark.text) }
  parts.join("")
}

test "however a heading is nearly right, its column is never passed over" (
  spelling: Spelling,
  is_below_blank_line: Bool,
) {
  set_time_limit(120s)
  column = each(Column.all)
  heading = spelling.of(column)
  top = if is_below_blank_line { "\n" } else { "" }
  right = parse(top + headed(column, column.name))
  if heading.trim().lower_ascii() == column.name {
    expect parse(top + headed(column, heading)) == right
    return
  }

  expect parse(top + headed(column, heading)) fails Mistake { line, message }
    and line == top.size + 1
    and message == "the heading \"{heading.trim()}\" nearly names the missing column {column.name}"

  // On either side of the right heading, it's just another column.
  header = header_with(column, column.name)
  expect parse("{top}{heading},{header}\nx,{full_rows.join("\nx,")}") == right
  expect parse("{top}{header},{heading}\n{full_rows.join(",x\n")},x") == right
}

test "a heading with other letters is ignored, even if a column is missing" {
  column = each(Column.all.filter(each => each is not :date | :kind))
  name = column.name
  heading = each("{name}ss", "s{name}", "{name} (kg)", Text(name[1..]), "s", "#", "")
  expect parse(header_with(column, heading)).movements.is_empty()
}

const swallowed = "a stray quote may have swallowed a row: a cell has a line break and many commas"

// The header and the full rows, with a column of notes at `place`. The header's note is number 0.
fn with_notes(place: Int, note_for: fn(Int) -> Text) -> List<Text> {
  lines = [Column.all.map(column => column.name).join(",")] + full_rows.map(row => Text(row))
  List.filled_by(lines.size, at => {
    var cells = lines[at].split(',').map(cell => Text(cell))
    cells.insert(place, note_for(at))
    cells.join(",")
  })
}

test "no row is lost between two stray quotes, wherever they are" {
  place = each(0..=Column.all.size)
  first = each(0..full_rows.size)
  second = each(first + 1..=full_rows.size)
  lines = with_notes(place, at => if at == first or at == second { "\"" } else { "" })
  top = each("", "\n")
  expect parse(top + lines.join(each("\n", "\r\n"))) fails Mistake { line, message }
    and line == top.size + first + 1
    and message == swallowed
}

test "a note changes nothing, unless it has a line break and as many commas as a row" {
  row_commas = Column.all.size  // with the notes, there's one more column
  count = each(0, 1, row_commas - 1, row_commas, row_commas + 1)
  line_break = each("", "\n", "\r\n", "\r", "\n\n")
  before = each(0, count / 2, count)
  note = "\"{",".repeat(before)}{line_break}{", x".repeat(count - before)}\""
  place = each(0, 4, Column.all.size)
  text = with_notes(place, at => if at == full_rows.size { note } else { "" }).join("\n")
  if line_break != "" and count >= row_commas {
    expect parse(text) fails Mistake { line: 5, message } and message == swallowed
  } else {
    expect parse(text) == parse(headed(:date, "date"))
  }
}

test "a stray quote is named in a cell that's read, or in a row of the wrong length" {
  rows = each(
    "2026-01-05,sale,I1,\",1,,,\n2026-01-06,sale,I2,\",2,,,",
    "2026-01-05,sale,\",tea,1,,,\n2026-01-06,sale,I2,\",2,,,",
  )
  expect ledger_of([rows]) fails Mistake { line: 2, message } and message == swallowed
}

const bad_rows: [(Str, Str)] = [
  ("2026-02-30,sale,I,tea,1,,,", "date must be a day such as 2026-01-31"),
  ("2026-02-01,sale,I,,1,,,", "item is missing"),
  ("2026-02-01,sale,I,tea,0,,,", "quantity must be more than 0"),
  ("2026-02-01,sale,I,tea,1,9.99,,", "amount must be empty for a sale"),
  ("2026-02-01,purchase,S,tea,1,1.005,,", "amount must be a number with at most 2 decimal places"),
  ("2026-02-01,purchase,S,tea,3,1.23457E+11,,", "amount must be written in full, with no exponent"),
  ("2026-02-01,purchase,S,tea,1,-1,,", "amount can't be negative"),
  ("2026-02-01,purchase,S,tea,1,1,-1,", "weight can't be negative"),
  ("2026-02-01,charge,S,tea,,1,,value", "item must be empty for a charge"),
  ("2026-02-01,charge,S,,,1,,volume", "basis must be weight or value"),
  (
    "2026-02-01,charge,S,,,-10000000000000000.01,,value",
    "the amount column is too large to add up",
  ),
  ("2026-02-05,close,,,,,,", "a close must be dated the last day of the month that it closes"),
  ("2026-01-31,close,,,,,,", "2026-01 was already closed on line 2"),
  ("9999-12-31,close,,,,,,", "no month would be left open"),
  ("2026-02-01,sale,I,tea,1,,", "a row has a different number of cells than the header"),
  ("2026-02-01,purchase,S,tea,1,1,000,,", "a row has a different number of cells than the header"),
  ("2026-02-01,sale,\"I", "a quote isn't closed"),
]

test "a bad row is refused, with its line" {
  (row, message) = bad_rows[each(0..bad_rows.size)]
  expect ledger_of(["2026-01-31,close,,,,,,", row]) fails Mistake { line: 3, message: said }
    and said == message
}

test "a close may record what was booked" {
  book = parse(booked_csv_of([
    "2026-01-31,close,,,,,,,oldest first,3.33,6.67",
    "2026-02-28,close,,,,,,,,, ",
    "2026-03-31,close,,,,,,, moving average ,-49,0",
  ]))
  expect book.closes.map(close => close.booked) == [
    some(Booked { method: :fifo, cogs: 3.33, stock: 6.67 }),
    none,
    some(Booked { method: :average, cogs: -49, stock: 0 }),
  ]
}

const badly_booked: [(Str, Str)] = [
  ("close,,,,,,,oldest first,,6.67", "booked_cogs is missing"),
  ("close,,,,,,,oldest first,3.33,", "booked_stock is missing"),
  ("close,,,,,,,oldest first,,", "booked_cogs is missing"),
  ("close,,,,,,,,3.33,6.67", "booked_method is missing"),
  ("close,,,,,,,,3.33,", "booked_method is missing"),
  ("close,,,,,,,,,6.67", "booked_method is missing"),
  ("close,,,,,,,fifo,3.33,6.67", "booked_method must be oldest first or moving average"),
  (
    "close,,,,,,,oldest first,3.333,0",
    "booked_cogs must be a number with at most 2 decimal places",
  ),
  ("sale,I,tea,1,,,,oldest first,3.33,6.67", "booked_method must be empty for a sale"),
  ("charge,S,,,1,,value,,0,", "booked_cogs must be empty for a charge"),
  ("purchase,S,tea,1,1,,,,,0", "booked_stock must be empty for a purchase"),
]

test "the booked cells are all filled or all empty, and only a close has them" {
  (row, message) = badly_booked[each(0..badly_booked.size)]
  expect parse(booked_csv_of(["2026-01-31,{row}"])) fails Mistake { line: 2, message: said }
    and said == message
}

expect parse(
  "date,kind,booked_method,booked_cogs\n2026-01-31,close,oldest first,0\n"
) fails Mistake { line: 2, message: "booked_stock is missing" }

// Every cell that holds a number, as the text before it and after it.
const number_cells: [(Str, Str)] = [
  ("purchase,S,tea,", ",1,,,,,"),
  ("purchase,S,tea,1,", ",,,,,"),
  ("purchase,S,tea,1,1,", ",,,,"),
  ("sale,I,tea,", ",,,,,,"),
  ("customer_return,I,tea,", ",,,,,,"),
  ("supplier_return,S,tea,", ",1,,,,,"),
  ("supplier_return,S,tea,1,", ",,,,,"),
  ("charge,S,,,", ",,value,,,"),
  ("close,,,,,,,oldest first,", ",0"),
  ("close,,,,,,,oldest first,0,", ""),
]

test "a number in any cell is read if it's written in full, and not with an exponent" (
  whole: u16,
  power: u8,
) {
  set_time_limit(120s)
  (before, after) = number_cells[each(0..number_cells.size)]
  digits = "{Int(whole) + 1}{each("", ".", ".50")}"
  _ = parse(booked_csv_of(["2026-01-31,{before}{digits}{after}"]))

  exponent = "{each("e", "E")}{each("", "+", "-", "+0")}{power % 12}"
  expect parse(booked_csv_of(["2026-01-31,{before}{digits}{exponent}{after}"])) fails Mistake {
    line: 2,
    ..,
  }
}

// Every cell that holds money, as its column and the text before it and after it.
const money_cells: [(Str, Str, Str)] = [
  ("amount", "purchase,S,tea,1,", ",,,,,"),
  ("amount", "supplier_return,S,tea,1,", ",,,,,"),
  ("amount", "charge,S,,,", ",,value,,,"),
  ("booked_cogs", "close,,,,,,,oldest first,", ",0"),
  ("booked_stock", "close,,,,,,,oldest first,0,", ""),
]

type Cents = Int where 0 <= it <= 99

test "money is never read from what may be thousands, but may have more zeros than that" (
  whole: u16?,
  cents: Cents,
  is_signed: Bool,
) {
  set_time_limit(120s)
  (column, before, after) = money_cells[each(0..money_cells.size)]
  may_be_negative = before.starts_with("charge") or before.starts_with("close")
  sign = if not is_signed { "" } else if may_be_negative { "-" } else { "+" }
  plain = "{sign}{whole.map(digits => "{digits}") else ""}.{cents.zero_pad(2)}"
  row = "2026-01-31,{before}{plain}"

  expect parse(booked_csv_of(["{row}0{each("", " ")}{after}"])) fails Mistake { line: 2, message }
    and message == "{column} {plain}0 has three digits after the point, so it may mean thousands"
  expect parse(booked_csv_of(["{row}5{after}"])) fails Mistake { line: 2, .. }
  expect parse(booked_csv_of(["{row}{each("00", "000")}{after}"]))
    == parse(booked_csv_of(["{row}{after}"]))
}

test "a quantity or a weight may have three places" {
  [tea] = ledger_of(["2026-01-05,purchase,S,tea,1.500,1500.0000,2.250,"]).movements
    else panic("there's one row")
  expect tea.quantity == 1.5 and tea.kind == :purchase(1500, some(2.25))
}

test "an item or a ref may have an exponent with no plus sign" {
  book = ledger_of(["2026-01-01,sale,1E5,2e3,1,,,"])
  expect book.movements.map(movement => "{movement.ref} {movement.item}") == ["1E5 2e3"]
}

// Every cell by which rows are matched, as its column and the text before it and after it.
const code_cells: [(Str, Str, Str)] = [
  ("ref", "purchase,", ",tea,1,1,,,,"),
  ("ref", "sale,", ",tea,1,,,,,"),
  ("ref", "customer_return,", ",tea,1,,,,,"),
  ("ref", "supplier_return,", ",tea,1,1,,,,"),
  ("ref", "charge,", ",,,1,,value,,"),
  ("item", "purchase,S,", ",1,1,,,,"),
  ("item", "sale,I,", ",1,,,,,"),
  ("item", "customer_return,I,", ",1,,,,,"),
  ("item", "supplier_return,S,", ",1,1,,,,"),
  ("id", "sale,I,tea,1,,,,", ","),
  ("id", "charge,S,,,1,,value,", ","),
  ("id", "close,,,,,,,", ","),
  ("id", "void,,,,,,,", ",A"),
  ("replaces", "sale,I,tea,1,,,,,", ""),
  ("replaces", "void,,,,,,,,", ""),
]

test "no rows are matched by a number that a spreadsheet shortened" (
  whole: u16,
  fraction: u32?,
  is_capital: Bool,
  power: u8,
  is_padded: Bool,
) {
  set_time_limit(120s)
  (column, before, after) = code_cells[each(0..code_cells.size)]
  digits = if fraction is some(more) { "{whole}.{more}" } else { "{whole}" }
  code = "{digits}{if is_capital { "E" } else { "e" }}+{power.zero_pad(2)}"
  cell = if is_padded { " {code}\u{a0}" } else { code }
  expect parse(amended_csv_of([
    "2026-01-05,purchase,S,tea,9,9,,,A,",
    "2026-01-31,{before}{cell}{after}",
  ])) fails Mistake { line: 3, message }
    and message == "{column} {code} may have lost digits, so write it in full"
}

// A code with a 9 for each run of digits.
fn shape_of(code: Str) -> Text {
  var shape = ""
  for char in code.chars {
    if char is not '0'..='9' {
      shape.push_char(char)
    } else if not shape.ends_with("9") {
      shape.add("9")
    }
  }

  shape
}

test "any other code is read as it's written, however like a shortened number it looks" {
  code = each("", "4", "400", "x4", "-4", "\u{664}")
    + each("", ".", ".006", ".0.6", ".x")
    + each("E+", "e+", "E", "E-", "+", "E++", "EE+", "E +")
    + each("", "12", "12x", "1.2", "1E+2")
  text =
    amended_csv_of(["2026-01-05,sale,{code},{code},1,,,,{code},", "2026-01-06,void,,,,,,,,{code}"])
  if ["9E+9", "9e+9", "9.9E+9", "9.9e+9"].has(shape_of(code)) {
    expect parse(text) fails Mistake { line: 2, .. }
  } else {
    book = parse(text)
    expect book.movements[0].ref == code and book.movements[0].item == code
    expect book.amendments[0].was.line() == 2
  }
}

expect parse("") fails Mistake { line: 1, .. }
expect ledger_of(["2026-01-01,gift,,,,,,"]) fails Mistake { line: 2, .. }

// Parses a row on line 8, which has ids of every sort above it and one below.
fn among_ids(row: Str) -> Ledger {
  parse(amended_csv_of([
    "2026-01-05,purchase,S1,tea,9,9,,, Open ,",
    "2026-01-06,sale,I1,tea,1,,,,twice,",
    "2026-01-07,sale,I2,tea,1,,,,gone,",
    "2026-01-08,void,,,,,,,undo,gone",
    "2026-01-31,close,,,,,,,january,",
    "2026-02-28,close,,,,,,,twice,",
    row,
    "2026-03-09,sale,I3,tea,1,,,,below,",
  ]))
}

const bad_names: [(Str, Str)] = [
  ("open", "no row above has the id open"),
  ("below", "no row above has the id below"),
  ("own", "no row above has the id own"),
  ("twice", "more than one row above has the id twice"),
  ("january", "january is a close, which can't be replaced or voided"),
  ("undo", "undo is a void, which can't be replaced or voided"),
  ("gone", "gone was already replaced or voided on line 5"),
]

test "an amendment has to name just one row above, which still counts" {
  (id, message) = bad_names[each(0..bad_names.size)]
  row = each("void,,,,,,", "sale,I4,tea,1,,,", "charge,S1,,,1,,value")
  expect among_ids("2026-03-01,{row},own,{id}") fails Mistake { line: 8, message: said }
    and said == message
}

test "an id is matched without the spaces around it, and may be used again afterward" {
  book = among_ids("2026-03-01,void,,,,,,,Open,\u{a0}Open")
  expect book.amendments.map(each => (each.was.line(), each.now.line())) == [(4, 5), (2, 8)]
}

const bad_amendments: [(Str, Str)] = [
  ("2026-03-31,close,,,,,,,,Open", "replaces must be empty for a close"),
  ("2026-03-01,void,,,,,,,Open, ", "replaces is missing"),
  (",void,,,,,,,,Open", "date is missing"),
  ("2026-03-01,void,S1,,,,,,,Open", "ref must be empty for a void"),
  ("2026-03-01,void,,,,9,,,,Open", "amount must be empty for a void"),
]

test "a void has just a date and the row that it names, and a close names none" {
  (row, message) = bad_amendments[each(0..bad_amendments.size)]
  expect among_ids(row) fails Mistake { line: 8, message: said } and said == message
}

expect ledger_of(["2026-01-01,void,,,,,,"]) fails Mistake {
  line: 2,
  message: "replaces is missing",
}

test "a row that's been replaced is changed again by naming its replacement" {
  rows = "2026-01-05,purchase,S1,tea,10,100.00,,,A,\n2026-01-05,purchase,S1,tea,10,110.00,,,A2,A"
  expect parse(amended_csv_of([rows, "2026-01-07,void,,,,,,,,A2"])).final().movements.is_empty()
  expect parse(amended_csv_of([rows, "2026-01-07,void,,,,,,,,A"])) fails Mistake { line: 4, .. }
}

test "a replacement that repeats its named row's id can't be named by it" {
  row = "2026-01-05,sale,I1,tea,1,,,"
  expect parse(amended_csv_of(["{row},A,", "{row},A,A", "{row},,A"])) fails Mistake {
    line: 4,
    message: "more than one row above has the id A",
  }
}

test "a slip is refused on its row's first line, even if that row is replaced or voided" {
  row = each(
    "4.00638E+12,1,1,,,A,,\"a\nb\"",
    "tea,1,1.500,,,A,,\"a\nb\"",
    "tea,1,1,,,A,,\"\n2026-01-05,purchase,S1,rice,1,1,,,,,\"",
  )
  text = amended_csv_of([
    "2026-01-04,purchase,S0,tea,1,1,,,,,\"two\nlines\"",
    "2026-01-05,purchase,S1,{row}",
    "2026-01-05,{each("void,,,,", "purchase,S1,tea,1,1")},,,,A,",
  ])
  expect parse(text.replace("replaces", "replaces,notes")) fails Mistake { line: 4, .. }
}

test "a replaced row has to be well formed, and counts toward the limits" {
  right = "2026-01-05,purchase,S1,tea,1,1,,,,A"
  expect parse(amended_csv_of(["2026-01-05,purchase,S1,tea,1,1.005,,,A,", right])) fails Mistake {
    line: 2,
    ..,
  }

  most = "2026-01-05,purchase,S1,tea,1,10000000000000000,,,A,"
  expect parse(amended_csv_of([most, right])) fails Mistake {
    line: 3,
    message: "the amount column is too large to add up",
  }
}
