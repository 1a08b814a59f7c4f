import ./columns { Column }
import ./ledger_csv { parse }
import ./samples {
  amended_csv_of, booked_csv_of, full_rows, header_with, headed, ledger_of, swallowed,
}

table Mark    | text: Str {
  none_at_all | ""
  space       | " "
  underscore  | "_"
  dash        | "-"
  number_sign | "#"
  digit       | "2"
  zero_width  | "\u{200b}"
  accented    | "\u{e9}"
}

// A way to write a column's name with the right letters, but for a final s.
data Spelling { marks: List<(u8, Mark)>, capitals: u16, has_s: Bool }

fn Spelling.of(self, column: Column) -> Text {
  letters = column.name.replace("_", "").trim_suffix("s") + if @has_s { "s" } else { "" }
  var parts = List.filled_by(letters.size, at => {
    letter = letters[at..at + 1]
    if ((@capitals >> at) & 1) == 1 { letter.upper_ascii() } else { Text(letter) }
  })

  for (place, mark) in @marks { parts.insert(Int(place) % (parts.size + 1), mark.text) }
  parts.join("")
}

test "however a heading is nearly right, its column is never passed over" (
  spelling: Spelling,
  is_below_blank_line: Bool,
) {
  set_time_limit(120s)
  column = each(Column.all)
  heading = spelling.of(column)
  top = if is_below_blank_line { "\n" } else { "" }
  right = parse(top + headed(column, column.name))
  if heading.trim().lower_ascii() == column.name {
    expect parse(top + headed(column, heading)) == right
    return
  }

  expect parse(top + headed(column, heading)) fails Mistake { line, message }
    and line == top.size + 1
    and message == "the heading \"{heading.trim()}\" nearly names the missing column {column.name}"

  // On either side of the right heading, it's just another column.
  header = header_with(column, column.name)
  expect parse("{top}{heading},{header}\nx,{full_rows.join("\nx,")}") == right
  expect parse("{top}{header},{heading}\n{full_rows.join(",x\n")},x") == right
}

test "a heading with other letters is ignored, even if a column is missing" {
  column = each(Column.all.filter(each => each is not :date | :kind))
  name = column.name
  heading = each("{name}ss", "s{name}", "{name} (kg)", Text(name[1..]), "s", "#", "")
  expect parse(header_with(column, heading)).movements.is_empty()
}

// The header and the full rows, with a column of notes at `place`. The header's note is number 0.
fn with_notes(place: Int, note_for: fn(Int) -> Text) -> List<Text> {
  lines = [Column.all.map(column => column.name).join(",")] + full_rows.map(row => Text(row))
  List.filled_by(lines.size, at => {
    var cells = lines[at].split(',').map(cell => Text(cell))
    cells.insert(place, note_for(at))
    cells.join(",")
  })
}

test "no row is lost between two stray quotes, wherever they are" {
  place = each(0..=Column.all.size)
  first = each(0..full_rows.size)
  second = each(first + 1..=full_rows.size)
  lines = with_notes(place, at => if at == first or at == second { "\"" } else { "" })
  top = each("", "\n")
  expect parse(top + lines.join(each("\n", "\r\n"))) fails Mistake { line, message }
    and line == top.size + first + 1
    and message == swallowed
}

test "a note changes nothing, unless it has a line break and as many commas as a row" {
  row_commas = Column.all.size  // with the notes, there's one more column
  count = each(0, 1, row_commas - 1, row_commas, row_commas + 1)
  line_break = each("", "\n", "\r\n", "\r", "\n\n")
  before = each(0, count / 2, count)
  note = "\"{",".repeat(before)}{line_break}{", x".repeat(count - before)}\""
  place = each(0, 4, Column.all.size)
  text = with_notes(place, at => if at == full_rows.size { note } else { "" }).join("\n")
  if line_break != "" and count >= row_commas {
    expect parse(text) fails Mistake { line: 5, message } and message == swallowed
  } else {
    expect parse(text) == parse(headed(:date, "date"))
  }
}

test "a stray quote is named in a cell that's read, or in a row of the wrong length" {
  rows = each(
    "2026-01-05,sale,I1,\",1,,,\n2026-01-06,sale,I2,\",2,,,",
    "2026-01-05,sale,\",tea,1,,,\n2026-01-06,sale,I2,\",2,,,",
  )
  expect ledger_of([rows]) fails Mistake { line: 2, message } and message == swallowed
}

// Every cell that holds a number, as the text before it and after it.
const number_cells: [(Str, Str)] = [
  ("purchase,S,tea,", ",1,,,,,"),
  ("purchase,S,tea,1,", ",,,,,"),
  ("purchase,S,tea,1,1,", ",,,,"),
  ("sale,I,tea,", ",,,,,,"),
  ("customer_return,I,tea,", ",,,,,,"),
  ("supplier_return,S,tea,", ",1,,,,,"),
  ("supplier_return,S,tea,1,", ",,,,,"),
  ("charge,S,,,", ",,value,,,"),
  ("close,,,,,,,oldest first,", ",0"),
  ("close,,,,,,,oldest first,0,", ""),
]

test "a number in any cell is read if it's written in full, and not with an exponent" (
  whole: u16,
  power: u8,
) {
  set_time_limit(120s)
  (before, after) = number_cells[each(0..number_cells.size)]
  digits = "{Int(whole) + 1}{each("", ".", ".50")}"
  _ = parse(booked_csv_of(["2026-01-31,{before}{digits}{after}"]))

  exponent = "{each("e", "E")}{each("", "+", "-", "+0")}{power % 12}"
  expect parse(booked_csv_of(["2026-01-31,{before}{digits}{exponent}{after}"])) fails Mistake {
    line: 2,
    ..,
  }
}

// Every cell that holds money, as its column and the text before it and after it.
const money_cells: [(Str, Str, Str)] = [
  ("amount", "purchase,S,tea,1,", ",,,,,"),
  ("amount", "supplier_return,S,tea,1,", ",,,,,"),
  ("amount", "charge,S,,,", ",,value,,,"),
  ("booked_cogs", "close,,,,,,,oldest first,", ",0"),
  ("booked_stock", "close,,,,,,,oldest first,0,", ""),
]

type Cents = Int where 0 <= it <= 99

test "money is never read from what may be thousands, but may have more zeros than that" (
  whole: u16?,
  cents: Cents,
  is_signed: Bool,
) {
  set_time_limit(120s)
  (column, before, after) = money_cells[each(0..money_cells.size)]
  may_be_negative = before.starts_with("charge") or before.starts_with("close")
  sign = if not is_signed { "" } else if may_be_negative { "-" } else { "+" }
  plain = "{sign}{whole.map(digits => "{digits}") else ""}.{cents.zero_pad(2)}"
  row = "2026-01-31,{before}{plain}"

  expect parse(booked_csv_of(["{row}0{each("", " ")}{after}"])) fails Mistake { line: 2, message }
    and message == "{column} {plain}0 has three digits after the point, so it may mean thousands"
  expect parse(booked_csv_of(["{row}5{after}"])) fails Mistake { line: 2, .. }
  expect parse(booked_csv_of(["{row}{each("00", "000")}{after}"]))
    == parse(booked_csv_of(["{row}{after}"]))
}

test "a quantity or a weight may have three places" {
  [tea] = ledger_of(["2026-01-05,purchase,S,tea,1.500,1500.0000,2.250,"]).movements
    else panic("there's one row")
  expect tea.quantity == 1.5 and tea.kind == :purchase(1500, some(2.25))
}

test "an item or a ref may have an exponent with no plus sign" {
  ledger = ledger_of(["2026-01-01,sale,1E5,2e3,1,,,"])
  expect ledger.movements.map(movement => "{movement.ref} {movement.item}") == ["1E5 2e3"]
}

// Every cell by which rows are matched, as its column and the text before it and after it.
const code_cells: [(Str, Str, Str)] = [
  ("ref", "purchase,", ",tea,1,1,,,,"),
  ("ref", "sale,", ",tea,1,,,,,"),
  ("ref", "customer_return,", ",tea,1,,,,,"),
  ("ref", "supplier_return,", ",tea,1,1,,,,"),
  ("ref", "charge,", ",,,1,,value,,"),
  ("item", "purchase,S,", ",1,1,,,,"),
  ("item", "sale,I,", ",1,,,,,"),
  ("item", "customer_return,I,", ",1,,,,,"),
  ("item", "supplier_return,S,", ",1,1,,,,"),
  ("id", "sale,I,tea,1,,,,", ","),
  ("id", "charge,S,,,1,,value,", ","),
  ("id", "close,,,,,,,", ","),
  ("id", "void,,,,,,,", ",A"),
  ("replaces", "sale,I,tea,1,,,,,", ""),
  ("replaces", "void,,,,,,,,", ""),
]

test "no rows are matched by a number that a spreadsheet shortened" (
  whole: u16,
  fraction: u32?,
  is_capital: Bool,
  power: u8,
  is_padded: Bool,
) {
  set_time_limit(120s)
  (column, before, after) = code_cells[each(0..code_cells.size)]
  digits = if fraction is some(more) { "{whole}.{more}" } else { "{whole}" }
  code = "{digits}{if is_capital { "E" } else { "e" }}+{power.zero_pad(2)}"
  cell = if is_padded { " {code}\u{a0}" } else { code }
  expect parse(amended_csv_of([
    "2026-01-05,purchase,S,tea,9,9,,,A,",
    "2026-01-31,{before}{cell}{after}",
  ])) fails Mistake { line: 3, message }
    and message == "{column} {code} may have lost digits, so write it in full"
}

// A code with a 9 for each run of digits.
fn shape_of(code: Str) -> Text {
  var shape = ""
  for char in code.chars {
    if char is not '0'..='9' {
      shape.push_char(char)
    } else if not shape.ends_with("9") {
      shape.add("9")
    }
  }

  shape
}

test "any other code is read as it's written, however like a shortened number it looks" {
  code = each("", "4", "400", "x4", "-4", "\u{664}")
    + each("", ".", ".006", ".0.6", ".x")
    + each("E+", "e+", "E", "E-", "+", "E++", "EE+", "E +")
    + each("", "12", "12x", "1.2", "1E+2")
  text =
    amended_csv_of(["2026-01-05,sale,{code},{code},1,,,,{code},", "2026-01-06,void,,,,,,,,{code}"])
  if ["9E+9", "9e+9", "9.9E+9", "9.9e+9"].has(shape_of(code)) {
    expect parse(text) fails Mistake { line: 2, .. }
  } else {
    ledger = parse(text)
    expect ledger.movements[0].ref == code and ledger.movements[0].item == code
    expect ledger.amendments[0].was.line() == 2
  }
}

test "a slip is refused on its row's first line, even if that row is replaced or voided" {
  row = each(
    "4.00638E+12,1,1,,,A,,\"a\nb\"",
    "tea,1,1.500,,,A,,\"a\nb\"",
    "tea,1,1,,,A,,\"\n2026-01-05,purchase,S1,rice,1,1,,,,,\"",
  )
  text = amended_csv_of([
    "2026-01-04,purchase,S0,tea,1,1,,,,,\"two\nlines\"",
    "2026-01-05,purchase,S1,{row}",
    "2026-01-05,{each("void,,,,", "purchase,S1,tea,1,1")},,,,A,",
  ])
  expect parse(text.replace("replaces", "replaces,notes")) fails Mistake { line: 4, .. }
}
