// Spreads each charge over the purchases in its shipment.
import ./decimals { Money }
import ./ledger { Basis, Charge, Mistake, Movement }
import ./shares { Rounding }

pub data Allocation {
  borne: List<Money>,  // what each of the ledger's movements bears, in the same order
  roundings: List<Rounding>,
}

spec fn is_in(movement: Movement, shipment: Str) -> Bool {
  movement.kind is :purchase(_, _) and movement.ref == shipment
}

// How much a movement counts toward a bill. Only its own shipment's purchases count at all.
spec fn stake(movement: Movement, bill: Charge) -> Int {
  :purchase(price, weight) = movement.kind else return 0
  if movement.ref != bill.shipment { return 0 }
  match bill.basis {
    :value => price.units
    :weight => weight?.units else 0
  }
}

// Whether a bill counts at a close, which knows of `movements` and closes some of them.
pub spec fn is_due(bill: Charge, movements: [Movement], closed: [Movement]) -> Bool {
  closed.any(movement => is_in(movement, bill.shipment))
    and movements.sum(each => stake(each, bill)) != 0
}

// A movement's exact share of a bill, rounded down to a cent, and rounded up.
spec fn least_share(bill: Charge, movement: Movement, movements: [Movement]) -> Int {
  whole = movements.sum(each => stake(each, bill))
  if whole > 0 { (bill.amount.units * stake(movement, bill)).floor_div(whole) } else { 0 }
}

spec fn most_share(bill: Charge, movement: Movement, movements: [Movement]) -> Int {
  whole = movements.sum(each => stake(each, bill))
  if whole > 0 { (bill.amount.units * stake(movement, bill)).ceil_div(whole) } else { 0 }
}

// The least and the most that a movement may bear of some bills, in cents.
spec fn least_of(bills: [Charge], movement: Movement, movements: [Movement]) -> Int {
  bills.sum(bill => least_share(bill, movement, movements))
}

spec fn most_of(bills: [Charge], movement: Movement, movements: [Movement]) -> Int {
  bills.sum(bill => most_share(bill, movement, movements))
}

// Whether the bills are spread in full, and each line bears its fair share of every one.
spec fn is_spread_fairly(borne: [Money], bills: [Charge], movements: [Movement]) -> Bool {
  borne.size == movements.size
    and borne.sum() == bills.sum(bill => bill.amount)
    and every at, movement in movements {
      least_of(bills, movement, movements) <= borne[at].units <= most_of(bills, movement, movements)
    }
}

pub fn allocate(movements: [Movement], bills: [Charge]) -> Allocation {
  // This holds wherever in the ledger a bill stands.
  claim if succeeds { is_spread_fairly(result.borne, bills, movements) }

  // The roundings are those of the shares that are used.
  claim if succeeds {
    any spread_each(_, _) returned used { result == used }
  }

  // Each bill is rounded by itself, so their stray cents can take a line below zero where the
  // credits don't. Such a shipment's bills are added up first.
  separately = spread_each(movements, bills)
  overdrawn = shipments_below_zero(movements, separately.borne)
  if overdrawn.is_empty() { return separately }
  spread_each(movements, combine(bills, overdrawn))
}

// The bills that count at a close of the first `count` movements. A bill waits if none of its goods
// are among those, or if none of the movements has a value or a weight to spread it by.
pub fn bills_due(bills: [Charge], movements: [Movement], count: Size) -> List<Charge> {
  require count <= movements.size
  claim if succeeds {
    result == bills.filter(bill => is_due(bill, movements, movements[..count]))
  }

  shipments = purchases_by_shipment(movements)
  var due = List<Charge>()
  for bill in bills {
    purchases = shipments.get(bill.shipment) else continue
    has_arrived = purchases.any(at => at < count)
    prove has_arrived == movements[..count].any(movement => is_in(movement, bill.shipment))
    if has_arrived and measures(purchases, movements, bill).sum() != 0 { due.push(bill) }
  }

  due
}

fn shipments_below_zero(movements: [Movement], borne: [Money]) -> Set<Text> {
  var shipments = Set<Text>()
  for at, movement in movements {
    if movement.kind is :purchase(price, _) and price + borne[at] < 0 {
      shipments.add(movement.ref)
    }
  }

  shipments
}

// Adds each bill for one of these shipments to the first that has the same shipment and basis.
fn combine(bills: [Charge], shipments: Set<Text>) -> List<Charge> {
  claim result.sum(bill => bill.amount) == bills.sum(bill => bill.amount)
  claim is_no_looser(result, bills)

  var combined = List<Charge>(), positions = Map<(Text, Basis), Int>()
  for done, bill in bills {
    invariant is_no_looser(combined, bills[..done])
    invariant every key, at in positions {
      0 <= at < combined.size and (combined[at].shipment, combined[at].basis) == key
    }

    key = (bill.shipment, bill.basis)
    if shipments.has(bill.shipment) and positions.get(key) is some(at) {
      spec first = combined[at]
      combined[at].amount += bill.amount
      prove every movements: List<Movement> {
        every movement: Movement { is_between(combined[at], first, bill, movement, movements) }
      } by {
        sum_is_between(combined[at], first, bill, movement, movements)
      }
    } else {
      positions[key] = combined.size
      combined.push(bill)
    }
  }

  combined
}

// Whether a fair share of the combined bills is always a fair share of the separate ones.
spec fn is_no_looser(combined: [Charge], bills: [Charge]) -> Bool {
  every movements: List<Movement> {
    every movement: Movement {
      least_of(bills, movement, movements) <= least_of(combined, movement, movements)
        and most_of(combined, movement, movements) <= most_of(bills, movement, movements)
    }
  }
}

spec fn is_between(sum: Charge, a: Charge, b: Charge, movement: Movement, all: [Movement]) -> Bool {
  least_share(a, movement, all) + least_share(b, movement, all) <= least_share(sum, movement, all)
    and most_share(sum, movement, all)
      <= most_share(a, movement, all) + most_share(b, movement, all)
}

// Rounding a sum once does no worse than rounding both of its parts.
proof fn sum_is_between(sum: Charge, a: Charge, b: Charge, movement: Movement, all: [Movement]) {
  require sum.amount == a.amount + b.amount
  require sum.shipment == a.shipment == b.shipment and sum.basis == a.basis == b.basis
  claim is_between(sum, a, b, movement, all)

  spec whole = all.sum(each => stake(each, sum))
  spec part = stake(movement, sum)
  if whole > 0 {
    quotients_add(a.amount.units * part, b.amount.units * part, whole)
  }
}

proof fn quotients_add(a: Int, b: Int, whole: Int) {
  require whole > 0
  claim a.floor_div(whole) + b.floor_div(whole) <= (a + b).floor_div(whole)
  claim (a + b).ceil_div(whole) <= a.ceil_div(whole) + b.ceil_div(whole)
}

fn spread_each(movements: [Movement], bills: [Charge]) -> Allocation {
  claim if succeeds { is_spread_fairly(result.borne, bills, movements) }

  // Every share that was rounded is reported.
  claim if succeeds { shares.lists_rounded(result.roundings, shares.spread_out()) }

  shipments = purchases_by_shipment(movements)
  var borne = List.filled(movements.size, Money(0)), roundings = List<Rounding>()
  for charge in bills {
    purchases = shipments.get(charge.shipment)
      else fail Mistake { line: charge.line, message: "no purchase has the ref {charge.shipment}" }
    add_charge(edit borne, edit roundings, charge, purchases, movements)
  }

  Allocation { borne, roundings }
}

spec fn positions_of(shipment: Str, movements: [Movement], end: Int) -> [Int] {
  range_list(0, min(end, movements.size)).filter(at => is_in(movements[at], shipment))
}

// Returns the positions of each shipment's purchases.
fn purchases_by_shipment(movements: [Movement]) -> Map<Text, List<Int>> {
  claim every shipment, purchases in result {
    purchases == positions_of(shipment, movements, movements.size)
  }

  claim every shipment: Text {
    result.has(shipment) == movements.any(movement => is_in(movement, shipment))
  }

  var shipments = Map<Text, List<Int>>()
  for at, movement in movements {
    invariant every shipment: Text {
      (shipments.get(shipment) else []) == positions_of(shipment, movements, at)
    }

    if movement.kind is :purchase(_, _) { shipments.get_or_insert(movement.ref, []).push(at) }
  }

  shipments
}

fn add_charge(
  edit borne: List<Money>,
  edit roundings: List<Rounding>,
  charge: Charge,
  purchases: [Int],
  movements: [Movement],
) {
  proved require borne.size == movements.size
  proved require purchases == positions_of(charge.shipment, movements, movements.size)
  claim borne.size == movements.size
  claim if succeeds {
    (old roundings).is_prefix_of(roundings)
      and shares.lists_rounded(roundings[(old roundings).size..], shares.spread_out())
  }

  claim if succeeds { borne.sum() == (old borne).sum() + charge.amount }
  claim if succeeds {
    every at, movement in movements {
      least_share(charge, movement, movements)
        <= borne[at].units - (old borne)[at].units
        <= most_share(charge, movement, movements)
    }
  }

  weights = measures(purchases, movements, charge)
  if weights.sum() == 0 {
    fail Mistake {
      line: charge.line,
      message: "shipment {charge.shipment} has no {charge.basis.name} to spread this charge by",
    }
  }

  parts = shares.spread(charge.amount, weights)
  prove every i, at in purchases {
    least_share(charge, movements[at], movements)
      <= parts[i].amount.units
      <= most_share(charge, movements[at], movements)
  } by {
    within_a_cent(charge, movements[at], movements, parts[i].amount.units)
  }

  prove every j in 0..purchases.size {
    every i in 0..j { purchases[i] < purchases[j] }
  }

  prove every at, movement in movements {
    purchases.has(at)
      or (least_share(charge, movement, movements) == 0
        and most_share(charge, movement, movements) == 0)
  }

  for done, share in parts {
    invariant (old roundings).is_prefix_of(roundings)
      and shares.lists_rounded(roundings[(old roundings).size..], parts[..done])
    invariant every i, place in purchases {
      borne[place] == (old borne)[place] + if i < done { parts[i].amount } else { 0 }
    }

    invariant every place in 0..movements.size {
      purchases.has(place) or borne[place] == (old borne)[place]
    }

    at = purchases[done]
    borne[at] += share.amount
    shares.note_rounding(edit roundings, share, charge.line, movements[at].item)
  }
}

// A share that's less than a cent from exact is the exact one, rounded down or up.
proof fn within_a_cent(bill: Charge, movement: Movement, movements: [Movement], cents: Int) {
  spec whole = movements.sum(each => stake(each, bill))

  require -whole < cents * whole - bill.amount.units * stake(movement, bill) < whole

  claim least_share(bill, movement, movements) <= cents <= most_share(bill, movement, movements)
}

proof fn stakes_add_up(bill: Charge, movements: [Movement], end: Int) {
  require 0 <= end <= movements.size
  claim positions_of(bill.shipment, movements, end).sum(at => stake(movements[at], bill))
    == movements[..end].sum(each => stake(each, bill))

  if end > 0 { stakes_add_up(bill, movements, end - 1) }
}

fn measures(purchases: [Int], movements: [Movement], charge: Charge) -> List<Int> {
  proved require purchases == positions_of(charge.shipment, movements, movements.size)
  claim if succeeds {
    result.size == purchases.size
      and (every i, at in purchases { result[i] == stake(movements[at], charge) })
      and result.sum() == movements.sum(each => stake(each, charge))
  }

  weights = purchases.map(at => measure(movements[at], charge))
  proof stakes_add_up(charge, movements, movements.size)
  weights
}

// A purchase's weight or value, whichever the charge is spread by.
fn measure(purchase: Movement, charge: Charge) -> Int {
  claim if succeeds and purchase.ref == charge.shipment { result == stake(purchase, charge) }

  :purchase(price, weight) = purchase.kind else panic("a shipment has only purchases")
  match charge.basis {
    :value => price.units
    :weight => weight?.units else fail Mistake {
      line: purchase.line,
      message: "weight is missing, and the charge on line {charge.line} is spread by weight",
    }
  }
}
