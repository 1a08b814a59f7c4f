// stockcost LEDGER [--table NAME [--csv]]
import cli
import io
import system
import ./ledger { Mistake }
import ./ledger_csv
import ./report { Report, Section }
import ./shares { WrongAnswer }

// Values stock oldest first and by moving average, with late charges carried through to goods sold.
data Options {
  // a CSV file with the columns date, kind, ref, item, quantity, amount, weight, basis, and
  // optionally id, replaces, booked_method, booked_cogs, booked_stock
  file: cli.File,
  section: Section?,  // print just this table
  csv: Bool,          // print it as CSV
} where not csv or section is not none, "--csv needs --table"

Options is cli.Cli { file as "LEDGER", section as "--table" }

fn run(options: Options) {
  valued = Report.of(ledger_csv.parse(io.read_text(options.file.path())))
  output = match options.section {
    none => valued.summary()
    some(section) if options.csv => valued.table(section).as_csv()
    some(section) => valued.table(section).as_text()
  }

  io.with_stdout(print => print(output))
}

fn report_error(exit_code: u8, message: Str) -> u8 {
  io.report(exit_code, "stockcost: {system.unquoted_line(message)}")
}

fn main() -> u8 {
  options = cli.read<Options>("stockcost") catch e { return cli.report(e) }
  run(options) catch failure {
    return match failure {
      Mistake(mistake) => report_error(1, "line {mistake.line}: {mistake.message}")
      io.Error(e) => report_error(2, "{e}")
      WrongAnswer(_) =>
        report_error(3, "Python's arithmetic failed its check, so there's no report")
    }
  }

  0
}
