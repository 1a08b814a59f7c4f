// Shares of an amount. Nothing can be proved about the Python that works them out, so each of its
// answers is checked here before the books rely on it.
import ./decimals { Decimals, Money, Share }

pub data WrongAnswer {}

// A share that wasn't a whole number of cents, and the ledger line and the item that it was for.
pub data Rounding { line: Int, item: Text, unrounded: Text, amount: Money }

// The shares that Python has given for sales and returns, and for charges, during the call that a
// claim is about.
pub spec fn prorated() -> [Share] { Decimals.prorate.calls.filter_map(call => call.result) }
pub spec fn spread_out() -> [Share] { Decimals.spread.calls.flat_map(call => call.result else []) }

// Whether the list has each of these shares that was rounded, once and in order, and nothing else.
pub spec fn lists_rounded(roundings: [Rounding], shares: [Share]) -> Bool {
  as_shares(roundings) == rounded_ones(shares)
}

pub spec fn as_shares(roundings: [Rounding]) -> [Share] {
  roundings.map(each => Share { amount: each.amount, unrounded: each.unrounded })
}

pub spec fn rounded_ones(shares: [Share]) -> [Share] {
  shares.filter(share => share.unrounded is not none)
}

pub fn note_rounding(edit roundings: List<Rounding>, share: Share, line: Int, item: Str) {
  if share.unrounded is some(unrounded) {
    roundings.push(Rounding { line, item, unrounded, amount: share.amount })
  }
}

// How far a share is from amount * part / whole, in cents, multiplied by `whole`.
fn scaled_error(share: Share, amount: Money, part: Int, whole: Int) -> i128 {
  (i128(share.amount.units) * whole - i128(amount.units) * part).abs()
}

// Whether a share is less than a cent from exact, and is marked as rounded just when it isn't
// exact.
fn is_fair(share: Share, amount: Money, part: Int, whole: Int) -> Bool {
  spec gap = share.amount.units * whole - amount.units * part
  claim result == (-whole < gap < whole and (share.unrounded is none) == (gap == 0))

  error = scaled_error(share, amount, part, whole)
  error < whole and (share.unrounded is none) == (error == 0)
}

// Returns amount * part / whole, to the nearest cent.
pub fn prorate(amount: Money, part: Int, whole: Int) -> Share {
  require amount >= 0, 0 < part <= whole
  claim if succeeds { is_fair(result, amount, part, whole) }
  claim if succeeds {
    -whole <= 2 * (result.amount.units * whole - amount.units * part) <= whole
  }

  // A part never costs more than the whole, and taking everything leaves no cent behind.
  claim if succeeds { 0 <= result.amount <= amount }
  claim if succeeds and part == whole { result.amount == amount }

  claim if succeeds { prorated() == [result] }

  share = Decimals.prorate(amount, part, whole)
  is_nearest = scaled_error(share, amount, part, whole) <= whole / 2
  if not (is_nearest and is_fair(share, amount, part, whole)) { fail WrongAnswer {} }
  share
}

// Splits an amount in proportion to the weights.
pub fn spread(amount: Money, weights: [Int]) -> List<Share> {
  require weights.sum() > 0
  claim if succeeds {
    result.size == weights.size and result.sum(share => share.amount) == amount
  }

  claim if succeeds {
    every at, share in result { is_fair(share, amount, weights[at], weights.sum()) }
  }

  claim if succeeds { spread_out() == result }

  shares = Decimals.spread(amount, weights)
  if shares.size != weights.size { fail WrongAnswer {} }
  whole = weights.sum()
  for at, share in shares {
    if not is_fair(share, amount, weights[at], whole) { fail WrongAnswer {} }
  }

  if shares.sum(share => share.amount) != amount { fail WrongAnswer {} }
  shares
}
