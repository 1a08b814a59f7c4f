// Refuses what could be read, but probably isn't what was meant. Each check is given the line on
// which the row begins, and none changes what's read.
import unicode
import ./ledger { Mistake }

// Two stray quotes in one column make a single cell of all that's between them, and that's valid
// CSV.
pub fn check_quotes(cells: [Text], width: Int, line: Int) {
  if cells.any(cell => (cell.has('\n') or cell.has('\r')) and cell.count(",") + 1 >= width) {
    fail Mistake {
      line,
      message: "a stray quote may have swallowed a row: a cell has a line break and many commas",
    }
  }
}

// A heading that was meant for a missing column would be ignored, along with its cells.
pub fn check_not_nearly_named(missing: Str, headings: [Text], line: Int) {
  near = headings.first_where(heading => stem(heading) == stem(missing)) else return
  fail Mistake {
    line,
    message: "the heading \"{unicode.trim(near)}\" nearly names the missing column {missing}",
  }
}

// Two headings with the same stem are nearly the same.
fn stem(heading: Str) -> Text {
  var letters = ""
  for byte in unicode.lower(heading).bytes {
    if byte is 'a'..='z' { letters.push(byte) }
  }

  letters.trim_suffix("s")
}

// Rows are matched by their codes, so two that were shortened alike would be taken for one.
pub fn check_code(column: Str, code: Str, line: Int) {
  if is_shortened_number(code) {
    fail Mistake { line, message: "{column} {code} may have lost digits, so write it in full" }
  }
}

// A spreadsheet saves many different long numbers as the same 4.00638E+12.
fn is_shortened_number(code: Str) -> Bool {
  (before, some(power)) = code.cut('+') else return false
  number = before.strip_suffix("E") else before.strip_suffix("e") else return false
  (whole, fraction) = number.cut('.')
  is_digits(whole) and (fraction.map(is_digits) else true) and is_digits(power)
}

fn is_digits(text: Str) -> Bool {
  not text.is_empty() and text.bytes.all(byte => byte.is_digit())
}

// A spreadsheet that writes an exponent may have dropped digits.
pub fn check_no_exponent(column: Str, number: Str, line: Int) {
  if number.has('e') or number.has('E') {
    fail Mistake { line, message: "{column} must be written in full, with no exponent" }
  }
}

// Some people write 1500 as 1.500. It's just for money, since quantities and weights do have a
// third place.
pub fn check_not_thousands(column: Str, money: Str, line: Int) {
  if money.cut('.').1?.size == 3 {
    fail Mistake {
      line,
      message: "{column} {money} has three digits after the point, so it may mean thousands",
    }
  }
}
