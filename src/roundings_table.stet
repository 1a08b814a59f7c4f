// Lists each share that was rounded: those of the final costs, and then those of each close.
import ./books { Books }
import ./ledger { Method }
import ./shares { Rounding }
import ./tables { Table, shows }

pub spec fn lists_roundings(rows: [List<Text>], fifo: Books, average: Books) -> Bool {
  shows_roundings(rows, roundings_through(fifo.close_roundings.size, fifo, average))
}

// The final roundings, and then those of the first `count` closes.
spec fn roundings_through(count: Int, fifo: Books, average: Books) -> [Rounding] {
  if count > 0
      and fifo.close_roundings.get(count - 1) is some(close)
      and average.close_roundings.get(count - 1) is some(averaged) {
    roundings_through(count - 1, fifo, average)
      + (close.charge_roundings + close.cost_roundings + averaged.cost_roundings)
  } else {
    fifo.charge_roundings + fifo.latest.roundings + average.latest.roundings
  }
}

spec fn shows_roundings(rows: [List<Text>], all: [Rounding]) -> Bool {
  rows.size == all.size and every at, rounding in all { shows_rounding(rows[at], rounding) }
}

spec fn shows_rounding(cells: [Text], rounding: Rounding) -> Bool {
  cells.size == 6
    and cells[1] == rounding.item
    and cells[3].to_int() == rounding.line
    and cells[4] == rounding.unrounded
    and shows(cells[5], rounding.amount)
}

pub fn roundings_table(fifo: Books, average: Books) -> Table {
  proved require fifo.close_roundings.size == average.close_roundings.size
  claim lists_roundings(result.rows, fifo, average)

  groups = groups_of(fifo, average)
  var rows = List<List<Text>>()
  for at, group in groups {
    invariant shows_roundings(rows, groups[..at].flat_map(done => done.roundings))

    rows.append(group.rows())
  }

  Table {
    title: "Rounded amounts",
    labels: ["Method", "Item", "As of"],
    figures: ["Line", "Unrounded", "Rounded"],
    rows,
  }
}

// How many rows the table has, which is much quicker than making them.
pub fn count_roundings(fifo: Books, average: Books) -> Int {
  proved require fifo.close_roundings.size == average.close_roundings.size

  groups_of(fifo, average).sum(group => group.roundings.size)
}

// Roundings that have the same cells under "Method" and "As of".
data Group { method: Str, as_of: Text, roundings: [Rounding] }

// Both methods bear the same shares of a charge, so those are listed once.
fn groups_of(fifo: Books, average: Books) -> List<Group> {
  proved require fifo.close_roundings.size == average.close_roundings.size
  claim result.flat_map(group => group.roundings)
    == roundings_through(fifo.close_roundings.size, fifo, average)

  var groups: List<Group> = [
    Group { method: "both", as_of: "final", roundings: fifo.charge_roundings },
    Group { method: Method.fifo.title, as_of: "final", roundings: fifo.latest.roundings },
    Group { method: Method.average.title, as_of: "final", roundings: average.latest.roundings },
  ]
  for at, close in fifo.close_roundings {
    as_of = "{close.month}"
    averaged = average.close_roundings[at]
    groups.push(Group { method: "both", as_of, roundings: close.charge_roundings })
    groups.push(Group { method: Method.fifo.title, as_of, roundings: close.cost_roundings })
    groups.push(Group { method: Method.average.title, as_of, roundings: averaged.cost_roundings })
  }

  groups
}

fn Group.rows(self) -> List<List<Text>> {
  claim shows_roundings(result, @roundings)

  @roundings.map(each => [
    @method,
    each.item,
    @as_of,
    "{each.line}",
    each.unrounded,
    "{each.amount}",
  ])
}
