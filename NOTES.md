# Notes

## Rules that must always hold
1. Purchases and charges equal the cost of goods sold plus remaining stock, to the cent, under both methods.
2. An item with no units left has no value left, at the ledger's end or at any month's, and no item is worth less than nothing.
3. A closed month stays as it was booked. No row below its `close`, not even a replacement or a void, changes its figures or its `--month` list. Corrections to it appear in the first open month.
4. A charge is spread in full, and each line of its shipment bears its fair share, to within a cent.
5. A late bill ends up costing the goods, sold or not, just as if it had come on time.
6. Every rounding behind a printed figure is listed, in closed months too.
7. No report is printed that disagrees with a figure recorded on a `close`.
8. The final stock and totals are just those of a ledger typed right in the first place, with voided rows left out.
9. Every replacement and void is listed.
10. No ledger within the size limits overflows.

## Other rules
- Movements are costed in date order, and in the file's order within a day.
- Half a cent rounds up. The units that stay keep the rest of the value, so the last ones out take all that's left.
- A charge's spare cents go to the largest remainders. A tie goes to the purchase that arrived first.
- Spreading by value goes by the purchase price, without earlier charges.
- A charge covers every purchase with its ref, including those entered after it and units that went back to the supplier.
- A charge is refused if the ledger has no such shipment, if a weight that it needs is missing, or if the weights or values add up to zero in the whole ledger.
- At a `close`, a charge waits unless one of its shipment's purchases is above that row and dated in a month that's then closed. It also waits if the weights or values that it needs add up to zero above that row.
- If rounding each charge by itself would take one of a shipment's lines below zero, its charges are added up by basis and spread as one, on the first one's line. If a line is still below zero, the ledger is refused.
- A credit has one basis, so cancelling goods by value and their freight by weight takes two credits.
- Stock can't go below zero. A ledger that takes it there is refused.
- A customer's return comes back at the recalculated cost of its sale. Under oldest first it's then the newest stock.
- Under oldest first, a return to a supplier leaves from what's left of its own shipment and then from the oldest stock.
- What a supplier doesn't refund of returned units' cost, such as freight, is cost of goods sold.
- Returns can't exceed what their sale or shipment had of that item. Rows with the same kind, ref and item count as one for that.
- At a `close`, only the months that it closes have to be possible. A replacement or void below it can't make up for a mistake in them, even by supplying a missing weight.
- A `close`'s booked figures are compared once the ledger has no other mistake.
- If a `close`'s booked figures differ, the message gives both the recorded figures and the present ones.
- The roundings table has the final roundings first, and then each close's, less those that a final row or an earlier close's already gives.
- A close's roundings include a charge's shares for purchases that are above it but dated in an open month. Two alike in one close are both listed.
- A replacement takes the named row's place wherever the file's order decides something: within a day, in a tie for a spare cent, and in the order of charges. That place passes down a chain, even through a change of kind.
- In the amendments table, "Last close" is the month of the last `close` above the new row.
- Messages and the roundings table give a replacement's own line.
- `replaces` is matched against every row above, including closes, voids and rows that no longer count. So a replacement that repeats its named row's id can't itself be named until it's given another.
- An item with no rows left leaves the stock table, and what was booked for it in closed months is reversed.
- `--month` goes by the first `close` that covers the month, if there is one. It leaves out an item that was first bought later, and shows zeros for one that had sold out.
- The months table leaves out months in which nothing was booked.
- CSV output has no byte-order mark.
- The check for a stray quote covers the header and the columns that are ignored. A line break there is a line feed or a carriage return.
- A heading's case doesn't matter, and nor do the spaces around a heading or a cell, including no-break spaces.
- A header that names one of the ledger's columns twice is refused, even if case or spaces make the two headings differ.
- Items, refs and ids are compared exactly, apart from the spaces around them. There's one currency.
- Replaced and voided rows count toward the size limits, and booked figures don't.
