// stockcost LEDGER
import cli
import io
import system
import ./ledger { Mistake }
import ./ledger_csv
import ./report { Report }
import ./shares { WrongAnswer }

// Values stock oldest first and by moving average, with late charges carried through to goods sold.
data Options {
  // a CSV file with the columns date, kind, ref, item, quantity, amount, weight, basis
  file: cli.File,
}

Options is cli.Cli { file as "LEDGER" }

fn run(options: Options) {
  valued = Report.of(ledger_csv.parse(io.read_text(options.file.path())))
  io.with_stdout(print => print(valued.summary()))
}

fn report_error(exit_code: u8, message: Str) -> u8 {
  io.report(exit_code, "stockcost: {system.unquoted_line(message)}")
}

fn main() -> u8 {
  options = cli.read<Options>("stockcost") catch e { return cli.report(e) }
  run(options) catch failure {
    return match failure {
      Mistake(mistake) => report_error(1, "line {mistake.line}: {mistake.message}")
      io.Error(e) => report_error(2, "{e}")
      WrongAnswer(_) =>
        report_error(3, "Python's arithmetic failed its check, so there's no report")
    }
  }

  0
}
