// The model's replacements and voids. It makes each one by editing the named row where it stands,
// and then costs that plain ledger.
import ./model { Costing, Row, costing }

// A line of the ledger. `names` is the position of the entry that it replaces or voids.
pub data Entered { row: Row, names: Int? = none, is_void: Bool = false }

pub fn entries_of(rows: [Row]) -> List<Entered> { rows.map(row => Entered { row }) }

pub fn Entered.is_close(self) -> Bool { @row.kind is :close and not @is_void }

// The positions of the entries that still count, each in the place of the one that it put right.
pub fn standing(entries: [Entered]) -> List<Int> {
  var positions = List<Int>()
  for at, entry in entries {
    if entry.names is some(named) {
      place = positions.find(named) else panic("a named entry still counts")
      if entry.is_void { _ = positions.remove(place) } else { positions[place] = at }
    } else {
      positions.push(at)
    }
  }

  positions
}

// The ledger as it would have been if it had been typed right in the first place.
pub fn typed_right(entries: [Entered]) -> List<Row> { standing(entries).map(at => entries[at].row) }

pub fn costing_of(entries: [Entered], through: Int, is_average: Bool) -> Costing? {
  positions = standing(entries)
  var costed = try costing(typed_right(entries), through, is_average)
  for edit share in costed.rounded_charges { share.line = positions[share.line - 2] + 2 }
  for edit share in costed.rounded_costs { share.line = positions[share.line - 2] + 2 }
  costed
}

// Whether the program should accept this ledger.
pub fn is_possible(entries: [Entered]) -> Bool {
  var closed = -1
  for at, entry in entries {
    if not entry.is_close() { continue }
    if entry.row.month.number <= closed { return false }
    closed = entry.row.month.number
    if costing_of(entries[..at], closed, false) is none { return false }
  }

  model.is_valid(typed_right(entries).filter(row => row.kind is not :close), false)
}

// Every entry's id is its position.
pub fn Entered.as_csv(self, at: Int) -> Text {
  cells = if @is_void { "{@row.as_csv()[..10]},void,,,,,," } else { @row.as_csv() }
  if @names is some(named) { "{cells},{at},{named}" } else { "{cells},{at}," }
}
