// Asks Python's decimal module for shares of an amount. decimals.py answers the port.

pub type Money = Decimal(2)

// `unrounded` is there only if decimal signaled that digits were lost, and shows what they were.
pub data Share { amount: Money, unrounded: Text? }

pub port Decimals {
  // Returns amount * part / whole, to the nearest cent. Half a cent rounds up.
  prorate(amount: Money, part: Int, whole: Int) -> Share

  // Returns a share for each weight. The shares add up to the amount.
  spread(amount: Money, weights: [Int]) -> List<Share>
}
