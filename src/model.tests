// A slow, plain costing that shares no code with the program, and doesn't use Python. Amounts are
// in cents, and quantities and weights in thousandths.

// They cross a new year, and two of them differ only in the year.
pub table Month | number: Int | last_day: Int {
  november      | 10          | 30
  december      | 11          | 31
  january       | 12          | 31
  february      | 13          | 28
  next_november | 22          | 30
}

pub table Scale | thousandths: Int {
  whole         | 1000
  quarter       | 250
  thousandth    | 1
}

// With so few of each, rows often share a day, an item or a ref, and often use up a lot exactly.
pub type Day = first | middle | last
pub type Item = rice | tea
pub type Ref = a | b | c
pub type Few = Int where 1 <= it <= 7
pub type Cents = Int where 0 <= it <= 100_000
pub data Measure { count: Few, scale: Scale = :whole }

pub data Row {
  month: Month,
  day: Day = :middle,
  ref: Ref,
  item: Item,
  units: Measure,
  cents: Cents = 0,
  kind: RowKind,
}

pub type RowKind =
  | purchase(weight: Measure)
  | sale
  | customer_return
  | supplier_return
  | charge(by_weight: Bool, is_credit: Bool)
  | close

// What one movement did.
pub data Effect {
  month: Int,
  item: Item,
  units: Int,
  purchases: Int,
  charges: Int,
  sold: Int,
  stock: Int,
}

// A share that came to numerator / denominator cents, which isn't a whole number of them.
pub data Rounded { line: Int, item: Item, numerator: Int, denominator: Int, cents: Int }

pub data Costing {
  effects: List<Effect> = [],
  rounded_charges: List<Rounded> = [],
  rounded_costs: List<Rounded> = [],
}

data Bill { line: Int, ref: Ref, by_weight: Bool, cents: Int }
data Batch { from: Ref?, units: Int, cents: Int }

data Shelf {
  batches: List<Batch> = [],
  bought: [Int; 3] = [0; 3],
  sold_units: [Int; 3] = [0; 3],
  sold_cents: [Int; 3] = [0; 3],
  fractions: List<(Int, Int)> = [],  // the shares that the current row has needed
}

// Later than any row.
pub const end_of_time = 99

// Whether the program should accept this ledger.
pub fn is_valid(rows: [Row], is_average: Bool) -> Bool {
  var closed = -1
  for at, row in rows {
    if row.kind is :charge(_, _) and not has_arrived(row.ref, rows, end_of_time) { return false }
    if row.kind is :close {
      if row.month.number <= closed { return false }
      closed = row.month.number
      if costing(rows[..at], closed, is_average) is none { return false }
    }
  }

  costing(rows, end_of_time, is_average) is not none
}

// Costs the months up to and including `through`, or returns none if they can't have happened.
pub fn costing(rows: [Row], through: Int, is_average: Bool) -> Costing? {
  var costed = Costing {}, borne = List.filled(rows.size, 0), shelves = [Shelf {}, Shelf {}]
  in_order = List.filled_by(rows.size, at => at).sorted_by(at => arrival(rows, at))
  for bill in bills_in(rows, through) {
    sizes = rows.map(row => size_of(row, bill.ref, bill.by_weight))
    if sizes.sum() == 0 { return none }
    for at in in_order {
      cents = bill.borne_by(at, rows)
      borne[at] += cents
      numerator = bill.cents * sizes[at]
      if numerator % sizes.sum() != 0 {
        costed.rounded_charges.push(Rounded {
          line: bill.line,
          item: rows[at].item,
          numerator,
          denominator: sizes.sum(),
          cents,
        })
      }
    }
  }

  for at in in_order {
    row = rows[at]
    if row.month.number > through or row.kind is :charge(_, _) | :close { continue }
    edit shelf = shelves[Int(row.item)]
    before = pooled(shelf.batches)
    (purchases, sold) = try shelf.apply(row, borne[at])
    after = pooled(shelf.batches)
    if is_average { shelf.batches = [after] }
    costed.effects.push(Effect {
      month: row.month.number,
      item: row.item,
      units: after.units - before.units,
      purchases,
      charges: borne[at],
      sold,
      stock: after.cents - before.cents,
    })

    for (numerator, denominator) in replace(edit shelf.fractions, []) {
      if numerator % denominator != 0 {
        cents = nearest(numerator, denominator)
        costed.rounded_costs.push(Rounded {
          line: at + 2,
          item: row.item,
          numerator,
          denominator,
          cents,
        })
      }
    }
  }

  costed
}

// The charges that count by `through`. A shipment with a line that they'd take below zero has just
// one of each basis.
fn bills_in(rows: [Row], through: Int) -> List<Bill> {
  var bills = List<Bill>()
  for at, row in rows {
    if row.kind is :charge(by_weight, is_credit) and has_arrived(row.ref, rows, through) {
      // At a close, it waits for something to be spread by.
      is_spreadable = rows.any(other => size_of(other, row.ref, by_weight) > 0)
      if through != end_of_time and not is_spreadable { continue }
      cents = if is_credit { -row.cents } else { Int(row.cents) }
      bills.push(Bill { line: at + 2, ref: row.ref, by_weight, cents })
    }
  }

  below_zero = List.filled_by(rows.size, at => at).filter(at => {
    rows[at].kind is :purchase(_) and rows[at].cents + bills.sum(b => b.borne_by(at, rows)) < 0
  })

  bills.filter_map(bill => {
    if below_zero.all(at => rows[at].ref != bill.ref) { return bill }
    alike = bills.filter(other => other.ref == bill.ref and other.by_weight == bill.by_weight)
    if alike[0] == bill { Bill { ..bill, cents: alike.sum(other => other.cents) } } else { none }
  })
}

fn Bill.borne_by(self, at: Int, rows: [Row]) -> Int {
  sizes = rows.map(row => size_of(row, @ref, @by_weight))
  @cents.sign() * share_of(@cents.abs(), sizes, at, rows)
}

// Returns what the row adds to purchases, and to the cost of goods sold.
fn Shelf.apply(edit self, row: Row, charges: Int) -> (Int, Int)? {
  ref = Int(row.ref)
  units = row.units.thousandths()
  match row.kind {
    :purchase(_) => {
      if row.cents + charges < 0 { return none }
      @batches.push(Batch { from: row.ref, units, cents: row.cents + charges })
      @bought[ref] += units
      (Int(row.cents), 0)
    }
    :sale => {
      cents = try @take_out(units, none)
      @sold_units[ref] += units
      @sold_cents[ref] += cents
      (0, cents)
    }
    :customer_return => {
      if units > @sold_units[ref] { return none }
      @fractions.push((@sold_cents[ref] * units, @sold_units[ref]))
      cents = nearest(@sold_cents[ref] * units, @sold_units[ref])
      @batches.push(Batch { from: none, units, cents })
      @sold_units[ref] -= units
      @sold_cents[ref] -= cents
      (0, -cents)
    }
    :supplier_return => {
      if units > @bought[ref] { return none }
      @bought[ref] -= units
      (-row.cents, (try @take_out(units, row.ref)) - row.cents)
    }
    :charge(_, _) | :close => panic("it isn't a movement")
  }
}

fn Shelf.take_out(edit self, units: Int, first: Ref?) -> Int? {
  var wanted = units, cents = 0
  for any_will_do in [first is none, true] {
    for edit batch in @batches {
      count = min(wanted, batch.units)
      if count == 0 or not (any_will_do or batch.from == first) { continue }
      @fractions.push((batch.cents * count, batch.units))
      cost = nearest(batch.cents * count, batch.units)
      batch.units -= count
      batch.cents -= cost
      wanted -= count
      cents += cost
    }
  }

  if wanted == 0 { cents } else { none }
}

fn pooled(batches: [Batch]) -> Batch {
  Batch { from: none, units: batches.sum(b => b.units), cents: batches.sum(b => b.cents) }
}

fn nearest(numerator: Int, denominator: Int) -> Int {
  (2 * numerator + denominator) / (2 * denominator)
}

fn arrival(rows: [Row], at: Int) -> (Int, Int, Int) {
  (rows[at].month.number, Int(rows[at].day), at)
}

fn has_arrived(shipment: Ref, rows: [Row], through: Int) -> Bool {
  rows.any(row => row.kind is :purchase(_) and row.ref == shipment and row.month.number <= through)
}

fn size_of(row: Row, shipment: Ref, by_weight: Bool) -> Int {
  :purchase(weight) = row.kind else return 0
  if row.ref != shipment { 0 } else if by_weight { weight.thousandths() } else { row.cents }
}

// What rows[at] bears of a bill, by the largest remainder.
fn share_of(bill: Int, sizes: [Int], at: Int, rows: [Row]) -> Int {
  if sizes[at] == 0 { return 0 }
  whole = sizes.sum()
  spare = bill - sizes.sum(size => bill * size / whole)

  // A tie goes to the purchase that arrived first.
  ranks = List.filled_by(rows.size, i => (-(bill * sizes[i] % whole), arrival(rows, i)))
  ahead = ranks.count(rank => rank < ranks[at])
  bill * sizes[at] / whole + (if ahead < spare { 1 } else { 0 })
}

fn Measure.thousandths(self) -> Int { @count * @scale.thousandths }

// Months are numbered from 0, which is January 2026.
pub fn show_month(number: Int) -> Text { "{2026 + number / 12}-{(number % 12 + 1).zero_pad(2)}" }

pub fn show_cents(cents: Int) -> Text {
  sign = if cents < 0 { "-" } else { "" }
  "{sign}{cents.abs() / 100}.{(cents.abs() % 100).zero_pad(2)}"
}

pub fn show_thousandths(count: Int) -> Text {
  "{count / 1000}.{(count % 1000).zero_pad(3)}".without_trailing_zeros()
}

pub fn Row.as_csv(self) -> Text {
  day = if @kind is :close { @month.last_day } else { [1, 15, @month.last_day][Int(@day)] }
  amount = show_cents(@cents)
  goods = "{@ref.name},{@item.name},{show_thousandths(@units.thousandths())}"
  "{show_month(@month.number)}-{day.zero_pad(2)}," + match @kind {
    :purchase(weight) => "purchase,{goods},{amount},{show_thousandths(weight.thousandths())},"
    :sale => "sale,{goods},,,"
    :customer_return => "customer_return,{goods},,,"
    :supplier_return => "supplier_return,{goods},{amount},,"
    :charge(by_weight, is_credit) => {
      sign = if is_credit { "-" } else { "" }
      basis = if by_weight { "weight" } else { "value" }
      "charge,{@ref.name},,,{sign}{amount},,{basis}"
    }
    :close => "close,,,,,,"
  }
}
