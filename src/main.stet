// stockcost LEDGER [--table NAME [--csv] [--month YYYY-MM]]
import cli
import io
import system
import time { YearMonth }
import ./ledger { Mistake }
import ./ledger_csv
import ./month_end { stock_at }
import ./report { Report, Section }
import ./shares { WrongAnswer }

// Values stock oldest first and by moving average, with late charges carried through to goods sold.
data Options {
  // a CSV file with the columns date, kind, ref, item, quantity, amount, weight, basis, and
  // optionally id, replaces, booked_method, booked_cogs, booked_stock
  file: cli.File,
  section: Section?,  // print just this table
  csv: Bool,          // print it as CSV
  month: YearMonth?,  // with --table stock, list the stock at the end of this month
}
  where month is none or section == :stock, "--month needs --table stock",
    not csv or section is not none, "--csv needs --table"

Options is cli.Cli {
  file as "LEDGER", section as "--table", month as "--month YYYY-MM"
}

fn run(options: Options) {
  ledger = ledger_csv.parse(io.read_text(options.file.path()))
  output = if options.section is some(section) {
    shown = match options.month {
      none => Report.of(ledger).table(section)
      some(month) => stock_at(month, ledger)
    }

    if options.csv { shown.as_csv() } else { shown.as_text() }
  } else {
    Report.of(ledger).summary()
  }

  io.with_stdout(print => print(output))
}

fn report_error(exit_code: u8, message: Str) -> u8 {
  io.report(exit_code, "stockcost: {system.unquoted_line(message)}")
}

fn main() -> u8 {
  options = cli.read<Options>("stockcost") catch e { return cli.report(e) }
  run(options) catch failure {
    return match failure {
      Mistake(mistake) => report_error(1, "line {mistake.line}: {mistake.message}")
      io.Error(e) => report_error(2, "{e}")
      WrongAnswer(_) =>
        report_error(3, "Python's arithmetic failed its check, so there's no report")
    }
  }

  0
}
