// What a close recorded is held against the ledger as it now stands.
import ./decimals { Money }
import ./drawn { Steps, draw, printed, report_of }
import ./ledger { Mistake }
import ./ledger_csv
import ./model { Cents, Month, Row, is_valid, show_month }
import ./model_report
import ./report { Report, Section }
import ./samples { booked_csv_of }
import ./stock { Method }

data Figures { method: Method, cogs: Money, stock: Money }

// What an accountant reads off the model's months table, for the close in rows[at].
fn figures_for(rows: [Row], at: Int, method: Method) -> Figures {
  last = show_month(rows[at].month.number)
  previous = rows[..at].last_where(row => row.kind is :close)
  already = if previous is some(close) { show_month(close.month.number) } else { "" }
  months =
    model_report.month_rows(rows).filter(cells => cells[0] == method.title and cells[1] <= last)
  newly_closed = months.filter(cells => cells[1] > already)
  Figures {
    method,
    cogs: newly_closed.sum(cells => money(cells[7]) + money(cells[8])),
    stock: if months.last() is some(cells) { money(cells[9]) } else { 0 },
  }
}

fn money(cell: Str) -> Money { Money.read(cell) else panic("{cell} isn't an amount") }

fn report_with(rows: [Row], recorded: Map<Month, Figures>) -> Report {
  lines = rows.map(row => if row.kind is :close and recorded.get(row.month) is some(booked) {
    "{row.as_csv()},{booked.method.title},{booked.cogs},{booked.stock}"
  } else {
    "{row.as_csv()},,,"
  })

  Report.of(ledger_csv.parse(booked_csv_of([lines.join("\n")])))
}

type Edit =
  | sort_by_date
  | move(from: u8, to: u8)
  | remove(at: u8)
  | reprice(at: u8, cents: Cents)
  | mistype(close: Month, in_stock: Bool, is_over: Bool)

fn apply(change: Edit, edit rows: List<Row>, edit recorded: Map<Month, Figures>) {
  size = rows.size
  if size == 0 { return }
  match change {
    :sort_by_date => rows.sort_by(row => Text(row.as_csv()[..10]))
    :move(from, to) => {
      row = rows.remove(Int(from) % size)
      rows.insert(Int(to) % size, row)
    }
    :remove(at) => _ = rows.remove(Int(at) % size)
    :reprice(at, cents) => rows[Int(at) % size].cents = cents
    :mistype(close, in_stock, is_over) => if edit recorded.get(close) is some(booked) {
      cent = Money.units(if is_over { 1 } else { -1 })
      if in_stock { booked.stock += cent } else { booked.cogs += cent }
    }
  }
}

test "however a ledger is edited, it gets its report just if every close's figures still hold" (
  steps: Steps,
  extra: Row,
  methods: [Method?; 5],
  edits: [Edit?; 3],
) {
  set_time_limit(120s)
  var rows = draw(steps, _ => {}), recorded = Map<Month, Figures>()
  close = Row { ..extra, kind: :close }
  if is_valid(rows + [close], false) { rows.push(close) }
  for at, row in rows {
    if row.kind is :close and methods[Int(row.month)] is some(method) {
      recorded[row.month] = figures_for(rows, at, method)
    }
  }

  for change in edits {
    if change is some(made) { apply(made, edit rows, edit recorded) }
  }

  if not is_valid(rows, false) {
    expect report_with(rows, recorded) fails Mistake { .. }
    return
  }

  for at, row in rows {
    if row.kind is not :close { continue }
    booked = recorded.get(row.month) else continue
    now = figures_for(rows, at, booked.method)
    if now != booked {
      expect report_with(rows, recorded) fails Mistake { line, message }
        and line == at + 2
        and message.contains("recorded COGS {booked.cogs} and stock {booked.stock},")
        and message.ends_with("now gives COGS {now.cogs} and stock {now.stock}")
      return
    }
  }

  guarded = report_with(rows, recorded)
  plain = report_of(rows)
  for section in Section.all { expect printed(guarded, section) == printed(plain, section) }
}
