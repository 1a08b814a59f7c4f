# stockcost

Values stock oldest first (FIFO) and by moving average. It spreads each late freight bill over its shipment, carries it through to the goods that were already sold, and lists the corrections for closed months. Python's `decimal` module works out every share, and signals where it rounded.

Building needs Python 3.11 or later and a C compiler. Keep the folder `main.foreign` beside the program.

    stet build
    tmp/main example/ledger.csv
    tmp/main example/ledger.csv --table roundings
    tmp/main example/ledger.csv --table corrections --csv

[example/ledger.csv](example/ledger.csv) gives [example/report.txt](example/report.txt). The exit code is 1 for a mistake in the ledger, whose line is named, 2 for a wrong option or a failure to read or write, and 3 if Python's answer fails its check.

## The ledger
It's a UTF-8 CSV file with a header. Columns may come in any order, and others, such as notes, are ignored. Every row has a `date`, such as 2026-01-31, and a `kind`. Leave the blank cells below empty.

| kind | ref | item | quantity | amount | weight | basis |
|-|-|-|-|-|-|-|
| `purchase` | the shipment | yes | yes | the whole line's price | the whole line's, if a charge needs it | |
| `sale` | the sale | yes | yes | | | |
| `customer_return` | the original sale | yes | yes | | | |
| `supplier_return` | the original shipment | yes | yes | the refund | | |
| `charge` | the shipment | | | the bill, or negative for a credit | | `weight` or `value` |
| `close` | | | | | | |

Amounts have up to two decimal places, and quantities and weights three. Enter opening stock as a purchase.

To close a month and all before it, add a `close` row dated that month's last day. The rows above it are what was known at the close, so **add new rows at the bottom, whatever their dates, and never sort the file.**

## The tables
- `stock`: each item's closing quantity, and its value under both methods.
- `totals`: purchases (less refunds) and charges, beside the cost of goods sold and the closing stock.
- `months`: each month as it was booked. "Late costs" are purchases and charges that belong to closed months, and "COGS correction" is the change in those months' cost of goods sold.
- `corrections`: what to book and when, for each closed month and item.
- `roundings`: each share that was rounded, with its line in the ledger. The full report only counts these.

On our test machine, 108,000 rows with 36 closes take 6 s and 180 MB, and a million rows with 12 closes take 36 s and 1.4 GB. Time grows with rows times closes.

## What's proved
For any ledger that's accepted, under both methods, and whatever Python answers:
- Purchases, less refunds, plus charges equal the cost of goods sold plus remaining stock, to the cent. Each entry in the books balances too, corrections included.
- An item with no units has no value, and no item has a negative quantity or value.
- Booking a replay changes no earlier entry and adds none to a closed month, and every correction goes in the first open month. Working out what was closed and known at each `close` row is only tested.

**Checked on every call:** Python's share for a sale or a return is the nearest cent. A charge's shares add up to it, and each is within a cent of exact. A share is marked as rounded exactly when it was. If a check fails, there's no report.

**Only tested:** reading the CSV, accepting every valid ledger, which purchases a charge falls on, which units each method takes, the amount of each correction, collecting the roundings, and adding up and printing the tables. Generated ledgers are compared with an independent model, in src/model.tests.
