// What replacements and voids do to the report.
import ./drawn { printed }
import ./ledger_csv
import ./report { Report, Section }
import ./samples { amended_csv_of }

fn amended_report(rows: [Str]) -> Report { Report.of(ledger_csv.parse(amended_csv_of(rows))) }

fn table_of(section: Section, rows: [Str]) -> List<Text> {
  printed(amended_report(rows), section).map(cells => cells.join(","))
}

test "an item whose rows are voided leaves the stock, and is reversed in the first open month" {
  date = each("2025-01-01", "2026-02-04", "9999-12-31")
  rows = [
    "2026-01-05,purchase,S1,tea,10,100.00,,,A,",
    "2026-01-08,charge,S1,,,4.00,,value,B,",
    "2026-01-31,close,,,,,,,,",
    "{date},void,,,,,,,,A\n{date},void,,,,,,,,B",
  ]
  expect table_of(:stock, rows).is_empty()
  expect table_of(:months, rows)[..2] == [
    "oldest first,2026-01,closed,0.00,100.00,4.00,0.00,0.00,0.00,104.00",
    "oldest first,2026-02,open,104.00,0.00,0.00,-104.00,0.00,0.00,0.00",
  ]
  expect table_of(:corrections, rows)[0]
    == "oldest first,2026-02,2026-01,tea,-100.00,-4.00,0.00,-104.00"
}

test "a row that's voided above a close is never booked, even if it's impossible" {
  rows = ["2026-01-05,sale,I1,tea,1,,,,A,", "2026-02-04,void,,,,,,,,A", "2026-01-31,close,,,,,,,,"]
  expect table_of(:months, rows).is_empty()
}

test "the rows that are left have to be possible in the end" {
  expect amended_report([
    "2026-01-05,purchase,S1,tea,10,100.00,,,A,",
    each("2026-01-20,sale,I1,tea,4,,,,,", "2026-01-20,charge,S1,,,4,,value,,"),
    "2026-01-31,close,,,,,,,,",
    "2026-02-03,void,,,,,,,,A",
  ]) fails Mistake { line: 3, .. }
}

test "a void doesn't make up for an impossible row at a close above it" {
  expect amended_report([
    "2026-01-05,sale,I1,tea,1,,,,A,", "2026-01-31,close,,,,,,,,", "2026-01-05,void,,,,,,,,A",
  ]) fails Mistake {
    line: 2,
    message: "only 0 of tea in stock on 2026-01-05, going by the rows above the close on line 3",
  }
}
