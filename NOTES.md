# Notes

## Open questions
SPEC.md is silent on these. Each says what the program does until the owner decides.

- **How does the program know what a closed month was booked at?** The ledger has a `close` row for it, and the rows above that are what was known then. Nothing is saved between runs, so editing or sorting the rows above a `close` rewrites history unnoticed.
- **Which month does a charge belong to?** The month in which its goods arrived, whatever the bill's own date. If that month is closed, the charge is a correction.
- **Does "returns" include returns to suppliers?** Yes. The refund is taken off purchases. Any gap between it and the units' cost, such as freight that isn't refunded, is cost of goods sold, since the spec's equation has no other place for it.
- **May stock go below zero?** No. Units that aren't there have no cost, so the ledger is refused.
- **How much of the arithmetic is Python's?** Every share of an amount, which is all that can round. Stet reads, adds and subtracts whole cents.

## Rules that must always hold
1. Purchases and charges equal the cost of goods sold plus remaining stock, to the cent, under both methods.
2. An item with no units left has no value left, and no item is worth less than nothing.
3. A closed month's figures never change. Corrections to it appear in the first open month.
4. A charge is spread in full, and each line of its shipment bears its fair share, to within a cent.
5. A late bill ends up costing the goods, sold or not, just as if it had come on time.
6. Every amount that had to be rounded is reported.
