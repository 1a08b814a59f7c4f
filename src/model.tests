// A slow, plain costing that shares no code with the program, and doesn't use Python.

pub type Cents = Int where 0 <= it <= 100_000
pub type Few = Int where 1 <= it <= 7
pub type Month = Int where 1 <= it <= 4
pub type Name = a | b  // With only two, rows often share an item or a ref.

pub data Row { month: Month, ref: Name, item: Name, units: Few, cents: Cents, kind: RowKind }

pub type RowKind =
  | purchase(weight: Few)
  | sale
  | customer_return
  | supplier_return
  | charge(by_weight: Bool, is_credit: Bool)

pub data Position { units: Int, stock: Int, sold: Int }
data Batch { from: Name?, units: Int, cents: Int }

// The item at the end of a month, or none if its rows can't have happened.
pub fn position(rows: [Row], item: Name, through: Int, is_average: Bool) -> Position? {
  var batches = List<Batch>(), sold = 0, bought = [0, 0], sold_units = [0, 0], sold_cents = [0, 0]
  for month in 1..=through {
    for at, row in rows {
      if row.month != month or row.item != item { continue }
      ref = Int(row.ref)
      match row.kind {
        :purchase(_) => {
          cents = row.cents + rows.sum(bill => share_of(bill, at, rows))
          if cents < 0 { return none }
          batches.push(Batch { from: row.ref, units: row.units, cents })
          bought[ref] += row.units
        }
        :sale => {
          cents = try take_out(edit batches, row.units, none)
          sold += cents
          sold_units[ref] += row.units
          sold_cents[ref] += cents
        }
        :customer_return => {
          if row.units > sold_units[ref] { return none }
          cents = nearest(sold_cents[ref] * row.units, sold_units[ref])
          batches.push(Batch { from: none, units: row.units, cents })
          sold -= cents
          sold_units[ref] -= row.units
          sold_cents[ref] -= cents
        }
        :supplier_return => {
          if row.units > bought[ref] { return none }
          bought[ref] -= row.units
          sold += (try take_out(edit batches, row.units, row.ref)) - row.cents
        }
        :charge(_, _) => {}
      }

      if is_average {
        batches = [
          Batch { from: none, units: batches.sum(b => b.units), cents: batches.sum(b => b.cents) },
        ]
      }
    }
  }

  Position { units: batches.sum(b => b.units), stock: batches.sum(b => b.cents), sold }
}

fn nearest(numerator: Int, denominator: Int) -> Int {
  (2 * numerator + denominator) / (2 * denominator)
}

fn take_out(edit batches: List<Batch>, units: Int, first: Name?) -> Int? {
  var wanted = units, cents = 0
  for any_will_do in [first is none, true] {
    for edit batch in batches {
      count = min(wanted, batch.units)
      if count == 0 or not (any_will_do or batch.from == first) { continue }
      cost = nearest(batch.cents * count, batch.units)
      batch.units -= count
      batch.cents -= cost
      wanted -= count
      cents += cost
    }
  }

  if wanted == 0 { cents } else { none }
}

// What rows[at] bears of a bill, by the largest remainder.
fn share_of(bill: Row, at: Int, rows: [Row]) -> Int {
  :charge(by_weight, is_credit) = bill.kind else return 0
  sizes: List<Int> = rows.map(row => match row.kind {
    :purchase(weight) if row.ref == bill.ref => if by_weight { Int(weight) } else { Int(row.cents) }
    else => 0
  })

  if sizes[at] == 0 { return 0 }
  whole = sizes.sum()
  spare = bill.cents - sizes.sum(size => bill.cents * size / whole)

  // A tie goes to the purchase that arrived first.
  ranks = List.filled_by(rows.size, i => (-(bill.cents * sizes[i] % whole), Int(rows[i].month), i))
  ahead = ranks.count(rank => rank < ranks[at])
  cents = bill.cents * sizes[at] / whole + (if ahead < spare { 1 } else { 0 })
  if is_credit { -cents } else { cents }
}

pub fn Row.as_csv(self) -> Text {
  amount = "{@cents / 100}.{(@cents % 100).zero_pad(2)}"
  goods = "{@ref.name},{@item.name},{@units}"
  "2026-0{@month}-15," + match @kind {
    :purchase(weight) => "purchase,{goods},{amount},{weight},"
    :sale => "sale,{goods},,,"
    :customer_return => "customer_return,{goods},,,"
    :supplier_return => "supplier_return,{goods},{amount},,"
    :charge(by_weight, is_credit) => {
      sign = if is_credit { "-" } else { "" }
      basis = if by_weight { "weight" } else { "value" }
      "charge,{@ref.name},,,{sign}{amount},,{basis}"
    }
  }
}
