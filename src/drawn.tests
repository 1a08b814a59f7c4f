// Builds ledgers from generated rows.
import ./model { Cents, Day, Few, Item, Measure, Month, Ref, Row, RowKind, is_valid }
import ./model_entries { Entered, entries_of, is_possible, standing }
import ./samples { amended_csv_of, csv_of }

// A row, and how far above the bottom of the ledger it goes. So a bill or a sale may be entered
// ahead of its goods, and a close may come anywhere.
pub data Step { row: Row, rows_below: Distance }
pub type Distance = Int where 0 <= it <= 6
pub type Steps = [List<Step>; 3]

// Every ledger has these, so that most rows find something to sell, return or charge.
const opening_rows: [Row] = [
  opening(:a, :tea, 7, 1000, :purchase(Measure { count: 1 })),
  opening(:a, :rice, 6, 2003, :purchase(Measure { count: 2 })),
  opening(:b, :tea, 7, 3001, :purchase(Measure { count: 3 })),
  opening(:a, :tea, 5, 0, :sale),
]

fn opening(ref: Ref, item: Item, count: Few, cents: Cents, kind: RowKind) -> Row {
  Row { month: :november, day: :first, ref, item, units: Measure { count }, cents, kind }
}

// Takes each step that leaves the ledger valid, and passes `refused` what the others would make.
pub fn draw<E>(steps: Steps, refused: fn([Row]) fails E) -> List<Row> {
  var rows = copy opening_rows
  for step in steps.flatten() {
    at = max(rows.size - step.rows_below, 0)
    longer = rows[..at] + [step.row] + rows[at..]
    if is_valid(longer, false) { rows = longer } else { refused(longer) }
  }

  rows
}

pub fn drawn_csv(rows: [Row]) -> Text { csv_of(rows.map(row => row.as_csv())) }

// What's entered at the bottom of a ledger. `pick` chooses among the rows that still count.
pub type Change =
  | add(Row)
  | close(Month)
  | replace(pick: u8, Row)
  | retype(pick: u8, Cell)
  | void(pick: u8, Month)

pub type Cell = month(Month) | day(Day) | ref(Ref) | item(Item) | units(Measure) | cents(Cents)

// Changes are tried two at a time, so the first may leave the ledger impossible.
pub type Changes = List<(Change, Change?)>

// Makes each pair of changes that leaves the ledger valid, and passes `refused` the others'
// ledgers.
pub fn amend<E>(rows: [Row], changes: Changes, refused: fn([Entered]) fails E) -> List<Entered> {
  var entries = entries_of(rows)
  for (first, second) in changes {
    var longer = entries + [entry_for(first, entries)]
    if second is some(change) { longer.push(entry_for(change, longer)) }
    if is_possible(longer) { entries = longer } else { refused(longer) }
  }

  entries
}

fn entry_for(change: Change, entries: [Entered]) -> Entered {
  match change {
    :add(row) => Entered { row }
    :close(month) => Entered { row: Row { ..opening_rows[0], month, kind: :close } }
    :replace(pick, row) => naming(pick, entries, _ => Entered { row })
    :retype(pick, cell) => naming(pick, entries, row => Entered { row: retyped(row, cell) })
    :void(pick, month) =>
      naming(pick, entries, row => Entered { row: Row { ..row, month }, is_void: true })
  }
}

// With no row left to name it adds one, and a close is only ever added.
fn naming(pick: u8, entries: [Entered], entry_from: fn(Row) -> Entered) -> Entered {
  choices = standing(entries).filter(at => not entries[at].is_close())
  if choices.is_empty() { return Entered { row: opening_rows[0] } }
  named = choices[Int(pick) % choices.size]
  entry = entry_from(entries[named].row)
  if entry.is_close() { entry } else { Entered { ..entry, names: named } }
}

fn retyped(row: Row, cell: Cell) -> Row {
  match cell {
    :month(month) => Row { ..row, month }
    :day(day) => Row { ..row, day }
    :ref(ref) => Row { ..row, ref }
    :item(item) => Row { ..row, item }
    :units(units) => Row { ..row, units }
    :cents(cents) => Row { ..row, cents }
  }
}

pub fn entered_csv(entries: [Entered]) -> Text {
  amended_csv_of(List.filled_by(entries.size, at => entries[at].as_csv(at)))
}
