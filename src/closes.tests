// What a close recorded is held against the ledger as it now stands.
import ./decimals { Money }
import ./drawn { Steps, draw, drawn_csv }
import ./ledger { Method, Mistake }
import ./model { Cents, Month, Row, is_valid, show_month }
import ./model_entries { entries_of }
import ./model_report
import ./printed { cents_in, column_sum, printed, printed_lines, report_of }
import ./report { Report, Section }
import ./samples { booked_csv_of }

test "a late bill is booked with the month that its correction is in" {
  valued = report_of(booked_csv_of([
    "2026-01-05,purchase,S1,tea,3,10.00,,,,,",
    "2026-01-20,sale,I1,tea,1,,,,,,",
    "2026-01-31,close,,,,,,,oldest first,3.33,6.67",
    "2026-01-28,charge,S1,,,2.00,,value,,,",
    "2026-02-10,sale,I2,tea,1,,,,,,",
    "2026-02-28,close,,,,,,,moving average,4.67,4.00",
  ]))
  expect printed_lines(valued, :months) == [
    "oldest first,2026-01,closed,0.00,10.00,0.00,0.00,3.33,0.00,6.67",
    "oldest first,2026-02,closed,6.67,0.00,0.00,2.00,4.00,0.67,4.00",
    "moving average,2026-01,closed,0.00,10.00,0.00,0.00,3.33,0.00,6.67",
    "moving average,2026-02,closed,6.67,0.00,0.00,2.00,4.00,0.67,4.00",
  ]
}

test "a close may cover several months, or one in which nothing was booked" {
  valued = report_of(booked_csv_of([
    "2026-01-05,purchase,S1,tea,10,100.00,,,,,",
    "2026-01-06,purchase,S2,tea,10,200.00,,,,,",
    "2026-01-20,sale,I1,tea,4,,,,,,",
    "2026-02-10,sale,I2,tea,6,,,,,,",
    "2026-03-31,close,,,,,,,moving average,150.00,150.00",
    "2026-04-30,close,,,,,,,oldest first,0.00,200.00",
  ]))
  expect printed_lines(valued, :stock) == ["tea,10,200.00,150.00"]
}

test "the first close that differs is named, whichever method it has" {
  expect report_of(booked_csv_of([
    "2025-12-31,close,,,,,,,oldest first,0,0",
    "2026-01-05,purchase,S1,tea,3,10.00,,,,,",
    "2026-01-31,close,,,,,,,moving average,0,-10",
    "2026-02-28,close,,,,,,,oldest first,1,10",
  ])) fails Mistake { line: 4, .. }
}

test "booked figures don't count toward a ledger's limits" {
  most = "10000000000000000.00"
  valued = report_of(booked_csv_of([
    "2026-01-05,purchase,S1,tea,1,{most},,,,,",
    "2026-01-31,close,,,,,,,oldest first,0,{most}",
    "2026-02-28,close,,,,,,,oldest first,0,{most}",
  ]))
  expect printed(valued, :stock)[0][2] == most
}

data Figures { method: Method, cogs: Money, stock: Money }

// What an accountant reads off the model's months table, for the close in rows[at].
fn figures_for(rows: [Row], at: Int, method: Method) -> Figures {
  last = show_month(rows[at].month.number)
  previous = rows[..at].last_where(row => row.kind is :close)
  already = if previous is some(close) { show_month(close.month.number) } else { "" }
  months = model_report.month_rows(entries_of(rows))
    .filter(cells => cells[0] == method.title and cells[1] <= last)
  newly_closed = months.filter(cells => cells[1] > already)
  cogs = column_sum(newly_closed, 7) + column_sum(newly_closed, 8)
  stock = if months.last() is some(cells) { cents_in(cells[9]) } else { 0 }
  Figures { method, cogs: Money.units(Int(cogs)), stock: Money.units(Int(stock)) }
}

fn report_with(rows: [Row], recorded: Map<Month, Figures>) -> Report {
  lines = rows.map(row => if row.kind is :close and recorded.get(row.month) is some(booked) {
    "{row.as_csv()},{booked.method.title},{booked.cogs},{booked.stock}"
  } else {
    "{row.as_csv()},,,"
  })

  report_of(booked_csv_of(lines))
}

type Edit =
  | sort_by_date
  | move(from: u8, to: u8)
  | remove(at: u8)
  | reprice(at: u8, cents: Cents)
  | mistype(close: Month, in_stock: Bool, is_over: Bool)

fn apply(change: Edit, edit rows: List<Row>, edit recorded: Map<Month, Figures>) {
  size = rows.size
  if size == 0 { return }
  match change {
    :sort_by_date => rows.sort_by(row => Text(row.as_csv()[..10]))
    :move(from, to) => {
      row = rows.remove(Int(from) % size)
      rows.insert(Int(to) % size, row)
    }
    :remove(at) => _ = rows.remove(Int(at) % size)
    :reprice(at, cents) => rows[Int(at) % size].cents = cents
    :mistype(close, in_stock, is_over) => if edit recorded.get(close) is some(booked) {
      cent = Money.units(if is_over { 1 } else { -1 })
      if in_stock { booked.stock += cent } else { booked.cogs += cent }
    }
  }
}

test "however a ledger is edited, it gets its report just if every close's figures still hold" (
  steps: Steps,
  extra: Row,
  methods: [Method?; 5],
  edits: [Edit?; 3],
) {
  set_time_limit(120s)
  var rows = draw(steps, _ => {}), recorded = Map<Month, Figures>()
  close = Row { ..extra, kind: :close }
  if is_valid(rows + [close], false) { rows.push(close) }
  for at, row in rows {
    if row.kind is :close and methods[Int(row.month)] is some(method) {
      recorded[row.month] = figures_for(rows, at, method)
    }
  }

  for change in edits {
    if change is some(made) { apply(made, edit rows, edit recorded) }
  }

  if not is_valid(rows, false) {
    expect report_with(rows, recorded) fails Mistake { .. }
    return
  }

  for at, row in rows {
    if row.kind is not :close { continue }
    booked = recorded.get(row.month) else continue
    now = figures_for(rows, at, booked.method)
    if now != booked {
      expect report_with(rows, recorded) fails Mistake { line, message }
        and line == at + 2
        and message.contains("recorded COGS {booked.cogs} and stock {booked.stock},")
        and message.ends_with("now gives COGS {now.cogs} and stock {now.stock}")
      return
    }
  }

  guarded = report_with(rows, recorded)
  plain = report_of(drawn_csv(rows))
  for section in Section.all { expect printed(guarded, section) == printed(plain, section) }
}
