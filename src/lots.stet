// Some units of an item, and what they cost together. No unit cost is ever stored, since a rounded
// one is what leaves stray cents behind.
import ./decimals { Money, Share }
import ./ledger { Quantity }
import ./shares

pub type Lot { pub readonly quantity: Quantity, pub readonly value: Money }
  claim @quantity >= 0 and @value >= 0
  claim if @quantity == 0 { @value == 0 }

pub fn Lot.empty() -> Lot { Lot { quantity: 0, value: 0 } }

pub fn Lot.new(quantity: Quantity, value: Money) -> Lot {
  proved require quantity > 0 and value >= 0

  Lot { quantity, value }
}

pub fn Lot.add(edit self, other: Lot) {
  @quantity += other.quantity
  @value += other.value
}

// Takes out some units with their share of the value, which is also added to `worked_out`.
pub fn Lot.split_off(edit self, quantity: Quantity, edit worked_out: List<Share>) -> Lot {
  require 0 <= quantity <= @quantity
  claim if succeeds {
    result.quantity == quantity and @quantity == old @quantity - quantity
  }

  claim if succeeds { result.value + @value == old @value }
  claim if succeeds { worked_out == old worked_out + shares.prorated() }

  // The units take their share of the value to the nearest cent, and say so if it isn't exact.
  claim if succeeds {
    whole = (old @quantity).units
    gap = result.value.units * whole - (old @value).units * quantity.units
    -whole <= 2 * gap <= whole
      and (gap == 0
        or (worked_out.last() is some(share)
          and share.amount == result.value
          and share.unrounded is not none))
  }

  if quantity == 0 { return Lot.empty() }
  if quantity == @quantity { return replace(edit self, Lot.empty()) }
  share = shares.prorate(@value, quantity.units, @quantity.units)
  part = Lot { quantity, value: share.amount }
  @quantity -= part.quantity
  @value -= part.value
  worked_out.push(share)
  part
}
