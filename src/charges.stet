// Spreads each charge over the purchases in its shipment.
import ./decimals { Money }
import ./ledger { Charge, Mistake, Movement }
import ./shares { Rounding }

pub data Allocation {
  charges: List<Money>,  // what each of the ledger's movements bears, in the same order
  roundings: List<Rounding>,
}

pub fn allocate(movements: [Movement], bills: [Charge]) -> Allocation {
  claim if succeeds { result.charges.size == movements.size }
  claim if succeeds { result.charges.sum() == bills.sum(charge => charge.amount) }

  shipments = purchases_by_shipment(movements)
  var charges = List.filled(movements.size, Money(0)), roundings = List<Rounding>()
  for charge in bills {
    purchases = shipments.get(charge.shipment)
      else fail Mistake { line: charge.line, message: "no purchase has the ref {charge.shipment}" }
    add_charge(edit charges, edit roundings, charge, purchases, movements)
  }

  Allocation { charges, roundings }
}

// Returns the positions of each shipment's purchases.
pub fn purchases_by_shipment(movements: [Movement]) -> Map<Text, List<Int>> {
  var shipments = Map<Text, List<Int>>()
  for at, movement in movements {
    if movement.kind is :purchase(_, _) { shipments.get_or_insert(movement.ref, []).push(at) }
  }

  shipments
}

fn add_charge(
  edit charges: List<Money>,
  edit roundings: List<Rounding>,
  charge: Charge,
  purchases: [Int],
  movements: [Movement],
) {
  claim if succeeds { charges.sum() == (old charges).sum() + charge.amount }

  weights = purchases.map(at => measure(movements[at], charge))
  if weights.sum() == 0 {
    fail Mistake {
      line: charge.line,
      message: "shipment {charge.shipment} has no {charge.basis.name} to spread this charge by",
    }
  }

  parts = shares.spread(charge.amount, weights)
  for done, share in parts {
    at = purchases[done]
    charges[at] += share.amount
    shares.note_rounding(edit roundings, share, charge.line, movements[at].item)
  }
}

// A purchase's weight or value, whichever the charge is spread by.
fn measure(purchase: Movement, charge: Charge) -> Int {
  :purchase(price, weight) = purchase.kind else panic("a shipment has only purchases")
  match charge.basis {
    :value => price.units
    :weight => weight?.units else fail Mistake {
      line: purchase.line,
      message: "weight is missing, and the charge on line {charge.line} is spread by weight",
    }
  }
}
