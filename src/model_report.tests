// The rows that each table should have, going by the model.
import ./model { Effect, Item, Rounded, end_of_time, show_cents, show_month, show_thousandths }
import ./model_entries { Entered, costing_of }

const methods: [(Str, Bool)] = [("oldest first", false), ("moving average", true)]

// Every month that a row can be in, and every one that can be the first open month.
const months: [Int] = [10, 11, 12, 13, 14, 22, 23]

fn effects(entries: [Entered], through: Int, is_average: Bool) -> List<Effect> {
  costed = costing_of(entries, through, is_average) else panic("the ledger is valid")
  costed.effects
}

// The position of the row that closed a month.
fn close_of(month: Int, entries: [Entered]) -> Int? {
  entries.find_where(entry => entry.is_close() and entry.row.month.number >= month)
}

// Everything up to the end of a month, as it was understood when that month was closed.
fn as_booked(entries: [Entered], month: Int, is_average: Bool) -> List<Effect> {
  effects(entries[..close_of(month, entries) else entries.size], month, is_average)
}

// Purchases, charges, cost of goods sold and stock.
fn sums(all: [Effect], counts: fn(Effect) -> Bool) -> [Int; 4] {
  some_of = all.filter(counts)
  [
    some_of.sum(effect => effect.purchases),
    some_of.sum(effect => effect.charges),
    some_of.sum(effect => effect.sold),
    some_of.sum(effect => effect.stock),
  ]
}

fn change(was: [Int; 4], now: [Int; 4]) -> List<Int> { List.filled_by(4, at => now[at] - was[at]) }

fn line(labels: List<Text>, cents: [Int]) -> List<Text> { labels + cents.map(show_cents) }

pub fn stock_rows(entries: [Entered]) -> List<List<Text>> {
  stock_after(effects(entries, end_of_time, false), effects(entries, end_of_time, true))
}

pub fn stock_rows_at(month: Int, entries: [Entered]) -> List<List<Text>> {
  stock_after(as_booked(entries, month, false), as_booked(entries, month, true))
}

fn stock_after(fifo: [Effect], average: [Effect]) -> List<List<Text>> {
  Item.all.filter(item => fifo.any(effect => effect.item == item)).map(item => {
    units = fifo.filter(effect => effect.item == item).sum(effect => effect.units)
    line(
      [item.name, show_thousandths(units)],
      [
        sums(fifo, effect => effect.item == item)[3],
        sums(average, effect => effect.item == item)[3],
      ],
    )
  })
}

pub fn totals_rows(entries: [Entered]) -> List<List<Text>> {
  methods.map(((title, is_average)) => {
    line([title], sums(effects(entries, end_of_time, is_average), _ => true))
  })
}

pub fn month_rows(entries: [Entered]) -> List<List<Text>> {
  var lines = List<List<Text>>()
  corrections = correction_rows(entries)
  for (title, is_average) in methods {
    for month in months {
      was = as_booked(entries, month - 1, is_average)
      now = as_booked(entries, month, is_average)
      is_corrected = corrections.any(cells => cells[0] == title and cells[1] == show_month(month))
      if not (is_corrected or now.any(effect => effect.month == month)) { continue }

      opening = sums(was, _ => true)
      own = sums(now, effect => effect.month == month)
      late = change(opening, sums(now, effect => effect.month < month))
      status = if close_of(month, entries) is none { "open" } else { "closed" }
      lines.push(
        line(
          [title, show_month(month), status],
          [opening[3], own[0], own[1], late[0] + late[1], own[2], late[2], sums(now, _ => true)[3]],
        )
      )
    }
  }

  lines
}

pub fn correction_rows(entries: [Entered]) -> List<List<Text>> {
  var lines = List<List<Text>>()
  for (title, is_average) in methods {
    for booked_in in months {
      was = as_booked(entries, booked_in - 1, is_average)
      now = as_booked(entries, booked_in, is_average)
      for month in months.filter(month => month < booked_in) {
        for item in Item.all {
          cents = change(
            sums(was, effect => effect.month == month and effect.item == item),
            sums(now, effect => effect.month == month and effect.item == item),
          )
          if cents.any(each => each != 0) {
            lines.push(line([title, show_month(booked_in), show_month(month), item.name], cents))
          }
        }
      }
    }
  }

  lines
}

pub fn rounding_rows(entries: [Entered]) -> List<List<Text>> {
  var earlier = roundings_in(entries, end_of_time)
  var lines = earlier.map(cells => marked(cells, "final"))
  for at, entry in entries {
    if not entry.is_close() { continue }
    month = entry.row.month.number
    made = roundings_in(entries[..at], month)
    for cells in made {
      if not earlier.has(cells) { lines.push(marked(cells, show_month(month))) }
    }

    earlier.append(made)
  }

  lines
}

fn marked(cells: [Text], as_of: Text) -> List<Text> { cells[..2] + [as_of] + cells[2..] }

fn roundings_in(entries: [Entered], through: Int) -> List<List<Text>> {
  fifo = costing_of(entries, through, false) else panic("the ledger is valid")
  average = costing_of(entries, through, true) else panic("the ledger is valid")
  fifo.rounded_charges.map(share => rounding_line("both", share))
    + fifo.rounded_costs.map(share => rounding_line("oldest first", share))
    + average.rounded_costs.map(share => rounding_line("moving average", share))
}

// The unrounded amount has up to six places, and then dots if there's more.
fn rounding_line(method: Str, share: Rounded) -> List<Text> {
  scaled = share.numerator.abs() * 10_000
  millionths = scaled / share.denominator
  sign = if share.numerator < 0 { "-" } else { "" }
  digits = "{sign}{millionths / 1_000_000}.{(millionths % 1_000_000).zero_pad(6)}"
  unrounded = if scaled % share.denominator == 0 {
    digits.without_trailing_zeros()
  } else {
    "{digits}..."
  }

  line([method, share.item.name, "{share.line}", unrounded], [share.cents])
}

pub fn amendment_rows(entries: [Entered]) -> List<List<Text>> {
  var lines = List<List<Text>>(), last_close = "none"
  for at, entry in entries {
    if entry.is_close() { last_close = show_month(entry.row.month.number) }
    named = entry.names else continue
    for (version, shown) in [("was", named), ("now", at)] {
      [date, kind, ref, item, quantity, amount, weight, basis, ..] = entries[shown].as_csv(shown)
          .split(',')
          .map(cell => Text(cell))
        else panic("it's a whole row")

      // A credit of nothing is written as -0.00.
      figures = ["{shown + 2}", quantity, amount.replace("-0.00", "0.00"), weight]
      lines.push([last_close, version, date, kind, ref, item, basis] + figures)
    }
  }

  lines
}
