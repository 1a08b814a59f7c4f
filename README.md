# stockcost

Values stock oldest first (FIFO) and by moving average. It spreads each late freight bill over its shipment, carries it through to the goods that were already sold, and lists the corrections for closed months. Python's `decimal` module works out every share, and signals where it rounded.

Building needs Python 3.11 or later and a C compiler. Keep the folder `main.foreign` beside the program.

    stet build
    tmp/main example/ledger.csv
    tmp/main example/ledger.csv --table roundings
    tmp/main example/ledger.csv --table corrections --csv
    tmp/main example/ledger.csv --table stock --month 2026-01

[example/ledger.csv](example/ledger.csv) gives [example/report.txt](example/report.txt). The exit code is 1 for a mistake in the ledger, whose line is named, 2 for a wrong option or a failure to read or write, and 3 if Python's answer fails its check.

## The ledger
It's a UTF-8 CSV file with a header. Columns may come in any order, and others, such as notes, are ignored. A heading's case doesn't matter, and nor do the spaces around a heading or a cell, including no-break spaces. Every row has a `date`, such as 2026-01-31, and a `kind`. Leave the blank cells below empty.

| kind | ref | item | quantity | amount | weight | basis |
|-|-|-|-|-|-|-|
| `purchase` | the shipment | yes | yes | the whole line's price | the whole line's, if a charge needs it | |
| `sale` | the sale | yes | yes | | | |
| `customer_return` | the original sale | yes | yes | | | |
| `supplier_return` | the original shipment | yes | yes | the refund | | |
| `charge` | the shipment | | | the bill, or negative for a credit | | `weight` or `value` |
| `close` | | | | | | |
| `void` | | | | | | |

Amounts have up to two decimal places, and quantities and weights three. A number with an exponent, such as 1.23457E+11, is refused, since it may have lost digits. Enter opening stock as a purchase.

The size limits are that, ignoring signs, a ledger's amounts may add up to 10^16, and its quantities and its weights to 10^15 each.

Under moving average, a return to a supplier leaves at the current average, which **can give a negative cost of goods sold.** Buy one unit for 1.00 and one for 99.00, and send the second back for 99.00: the first is then valued at 50.00, and the cost of goods sold is -49.00.

To close a month and all before it, add a `close` row dated that month's last day. The rows above it are what was known at the close, so **add new rows at the bottom, whatever their dates, and never sort the file.**

## Slips that are refused
Each of these checks names the line on which the row begins. They cover rows that were replaced or voided too, so **mend such a slip in the row itself.** They only refuse a ledger, and change no figure of one that they accept. They can't catch every slip.

- **A code that may have lost digits.** A spreadsheet can save two barcodes as the same `4.00638E+12`. So an `item`, `ref`, `id` or `replaces` is refused if it's digits, optionally a point and more digits, then `E+` or `e+`, and digits. Codes such as `12E3` are fine. Keep those columns as text, since other damage isn't caught: lost leading zeros, last digits turned to zeros, a code turned into a date, or `4,00638E+12` with a comma.
- **A heading that's nearly right.** If the header lacks one of the ledger's columns, a heading that nearly names it is refused, such as `replace` or `booked cogs`. "Nearly" means the same after ignoring case, dropping all but the letters a to z, and then dropping one final `s`. Any other heading is ignored along with its cells: a misspelling such as `replcaes`, other words such as `Weight (kg)`, or `Item #` beside `item`.
- **A stray quote.** A lone `"` in two rows, such as a ditto mark, makes one cell of all that's between them. So any cell is refused that has a line break and at least as many commas as there are between the header's columns. Other notes of several lines are fine. A real note with that many commas has to be reworded, and a swallowed row isn't caught if it was typed with too few commas.
- **A point for thousands.** An amount or a booked figure with exactly three digits after the point is refused, since `1.500` may mean 1500. `1500.0000` is fine. Quantities and weights may have three places, so **there `1.500` is one and a half.** Nor is it caught if a spreadsheet has already saved the amount as `1.5`. If a month was closed with such an amount, write it as it was booked, `1.50`, and put it right with a replacement.

## What to watch for
- **Give each shipment its own ref.** One that's used again shares its bills with the old goods. Hundreds of bills on one ref are also far slower than "rows times closes": two years of daily bills on one ref take about 100 s and 3 GB, and with a ref for each day, under a second.
- **A customer's return that goes on to the supplier may leave at another shipment's cost.** Buy one unit for 10.00 as S1, sell it, and buy one for 100.00 as S2. If the customer returns it and it goes back on S1 for 10.00, oldest first sends back S2's unit. The stock is then 10.00, and the cost of goods sold is 90.00.
- **A credit on a part-delivered shipment may have to go below the `close`.** Above it, the credit falls on just the lines that are above it too, and the ledger is refused if that takes one below zero.
- **One credit for several bills can leave a cent on a line. Voiding the bills doesn't.** Each charge is rounded by itself, so three lines of 10.00, with two bills of 10.00 and a credit of 20.00, end at 10.01, 9.99 and 10.00.

## At a month's end
A `close` can record what you booked, in three optional columns. If the ledger ever stops giving those figures, as when sorting lifts a late bill above the `close`, there's no report. The message names the first such `close`, with the recorded figures and the present ones.

1. Add the `close` row, with the three cells empty, and run `tmp/main ledger.csv --table months`.
2. In `booked_method`, write the method that you book by: `oldest first` or `moving average`.
3. In `booked_cogs`, write that method's COGS plus its COGS correction, added up over the months that this row newly closes. It may be negative.
4. In `booked_stock`, write its Closing for the last of those months. If that month has no row, take the latest before it, or 0 if there's none.

Fill in all three or none, and leave them empty on other kinds of row. They never change a figure. Here February's 4.67 is its own 4.00, and a correction of 0.67 to January:

    date,kind,ref,item,quantity,amount,weight,basis,booked_method,booked_cogs,booked_stock
    2026-01-05,purchase,S1,tea,3,10.00,,,,,
    2026-01-20,sale,I1,tea,1,,,,,,
    2026-01-31,close,,,,,,,oldest first,3.33,6.67
    2026-01-28,charge,S1,,,2.00,,value,,,
    2026-02-10,sale,I2,tea,1,,,,,,
    2026-02-28,close,,,,,,,oldest first,4.67,4.00

Only those two totals are compared, so **these edits can go unnoticed:**
- one that leaves both the same, such as moving cost between items, between purchases and charges, between COGS and its correction, or between months that one row closes
- one to a quantity, a ref or a date that changes neither total, and several whose effects cancel
- one that changes only the other method's figures
- one to the open months, or to months whose `close` has no figures
- deleting the last `close`, emptying a `close`'s three cells, or changing them to match

## Putting a row right
To put a row right without rewriting a closed month, give it an `id`, and add a row at the bottom that names that id in `replaces`. Both columns are optional. An id is any text, and changes no figure.

Here tea was entered at 5000.00 for 500.00, which came to light after January's close:

    date,kind,ref,item,quantity,amount,weight,basis,id,replaces
    2026-01-05,purchase,S1,tea,100,5000.00,,,P1,
    2026-01-05,purchase,S1,coffee,100,1000.00,,,,
    2026-01-09,charge,S1,,,300.00,,value,,
    2026-01-20,sale,I1,tea,60,,,,,
    2026-01-31,close,,,,,,,,
    2026-02-03,sale,I2,tea,10,,,,,
    2026-01-05,purchase,S1,tea,100,500.00,,,,P1

January stays as it was booked. The freight is spread again and the sales are costed again, and the difference is booked in February:

    Method        Book in  For      Item    Purchases  Charges  Cost of goods sold     Stock
    oldest first  2026-02  2026-01  coffee       0.00   150.00                0.00    150.00
    oldest first  2026-02  2026-01  tea      -4500.00  -150.00            -2790.00  -1860.00

[example/amended.csv](example/amended.csv) has those rows, with January's booked figures, and gives [example/amended_report.txt](example/amended_report.txt).

- **A replacement** is a purchase, sale, return or charge that has `replaces`. Write it out in full. Any cell may differ, even the kind. It counts on its own date, so **give it the date on which the thing happened,** and not today's.
- **A `void`** cancels the row that it names, such as an invoice that was entered twice. It has just a `date`, which affects no cost, `replaces`, and an `id` if you like.
- `replaces` has to match just one row above, which isn't a `close`, a `void`, or already replaced or voided. To change a row again, give its replacement a new id, and name that.
- The rows that still count have to be possible together at each `close` and at the end. So if you void a shipment's only purchase, void its charges too.

## The tables
- `stock`: each item's closing quantity, and its value under both methods.
- `totals`: purchases (less refunds) and charges, beside the cost of goods sold and the closing stock.
- `months`: each month as it was booked. "Late costs" are purchases and charges that belong to closed months, and "COGS correction" is the change in those months' cost of goods sold.
- `corrections`: what to book and when, for each closed month and item.
- `roundings`: each share that was rounded, with its line in the ledger. Those of the `final` recalculation come first. Then come those made in working out each `close`, marked with its month, unless a final row or an earlier close's says the same. The full report only counts these.
- `amendments`: two rows for each replacement or void, in the order entered. The named row is `was`, and the new one is `now`. "Last close" is the month of the last `close` above the new row. The full report only counts these too, if there are any.

On our test machine, 108,000 rows with 36 closes take 8 s and 220 MB, and a million rows with 12 closes take 43 s and 1.6 GB. Time grows with rows times closes, as long as each shipment has its own ref. Putting 3,500 rows right, each just after its own close, adds about a tenth. An amendment to a much older row costs more, as a very late bill does, since each later share of its item is worked out and listed again: 3,600 spread over all the earlier months add about a third with 1,000 items, and triple the time and memory with 20.

## The stock at a month's end
`--table stock --month 2026-01` lists the stock at the end of that month's last day, as text or with `--csv`. For the example, it prints:

    Closing stock at 2026-01-31
    Item    Quantity  Oldest first  Moving average
    coffee       100       1150.00         1100.00
    tea            0          0.00            0.00

- It counts the purchases, sales and returns dated in that month or before, and those purchases' shares of their shipments' charges, whatever the bills' dates.
- **A closed month is listed as it was booked.** A bill, a replacement, a void or any other row that's entered below its `close` doesn't change its list, and counts from the first open month on. There's no option to show those corrections in it. So the example's late freight is in February's list, and not in January's. Open or closed, a list adds up to that month's Closing in the months table.
- An item that was first bought later is left out, and one that had sold out has zeros.
- Any month may be named. The whole ledger is still checked, so a mistake in a later month is refused.

On our test machine, it takes about as long as the plain stock table with 36 closes, and about a fifth longer with a million rows and no close. It needs about the same memory.

## What's proved
These hold under both methods, for every ledger that gets a report. The numbers are those of the rules in [NOTES.md](NOTES.md). The proofs start after the CSV is read, and stop before the tables are laid out.

**The proofs show that the money adds up, and not that it's split correctly between stock and the cost of goods sold.** That split is only tested: that a purchase's price and charges go into its stock's value, which units each method takes, what a return comes back at, and the item and month that a sale's cost goes to.

1. **Nothing is lost.** Purchases, less refunds, plus charges equal the cost of goods sold plus remaining stock, to the cent. Each month and each correction balances too.
2. **No units, no value.** An item has the units that came in less those that went out. With none left it has no value, and it never has a negative quantity or value. Units taken from a batch get their share of its value, to the nearest cent.
3. **Closed months stay closed.** For each item, the months up to a `close` are booked from the rows above that `close`, whatever is added below it. A replacement or void below a `close` takes no row away from it. A bill among those rows waits unless some of its goods came in those months, and it has a value or weight to be spread by. Every correction is booked in a month that a `close` left as the first open one. That two separate runs print a closed month alike is only tested.
4. **A charge falls on its own shipment.** In the final costs, only that shipment's purchases bear it, by their weights or prices. Each purchase's price and share are booked to its own item, in the month of its date.
5. **A late bill is costed like any other.** The final costs are worked out from all the goods and all the bills, taking no notice of closes. For each item and month, what was booked plus its corrections comes to those costs. That moving a bill in the file changes no final cost is only tested.
6. **No rounding is dropped.** The `roundings` table has the amount of each share that was rounded, in the final costs or for a `close`, and nothing else. A charge's shares are listed once, and it's only tested that both methods use the same ones.
7. **What a close recorded still holds.** Its two booked figures are checked on every run, and there's no report whose months table disagrees with them. That check refuses only a `close` that differs, and names the first. That the booked cells change no figure is only tested.
8. **An amended row stops counting.** The final costs come from just the rows that aren't replaced or voided, in date order. It's only tested that `replaces` picks out the right row, that the replacement takes that row's place within a day, and that the result is that of a ledger typed right in the first place.
9. **Every amendment is listed.** The `amendments` table has two rows for each replacement or void, in order, with the old amount and the new.
10. **That no ledger within the size limits overflows is only tested.** One part is proved: the function that adds up the entries for `months` and `totals` can't overflow if its answer fits, however many entries there are.

**The tables show the books.** The amounts in `stock`, `totals`, `months` and `corrections` are the ones that were worked out. The items' values add up to the closing stock in `totals`. Each month opens where the one before it closed. Its late costs and its COGS correction are the sums of the `corrections` rows that are booked in it.

**With `--month`,** a closed month is costed from the rows above the first `close` that covers it, and an open month from all the rows that still count. The list has each item that those rows name by the month's end, once, valued at that day. An item with no units then has no value. There's no list unless the whole ledger passes its checks. It's only tested that the list adds up to the months table's Closing, and so agrees with what a `close` recorded, and that the `roundings` table covers its roundings.

**Checked on every call:** nothing is proved of the Python, so there's no report unless each of its answers passes a check. A share for a sale or a return has to be the nearest cent. A charge's shares have to add up to it, and each be within a cent of exact. That's a cent for each charge, so a line with many can be several cents out. A share has to be marked as rounded exactly when it was.

**Also only tested:**
- reading the CSV and the options, the checks for slips, giving a report for every valid ledger, and refusing the others
- which way half a cent goes, and which lines get a charge's spare cents
- the cells of `roundings` and `amendments` other than their amounts, and the order and repeats of a close's roundings
- the stock table's printed quantities, and its list of items without `--month`
- titles, headings, the full report's counts, the layout as text or CSV, messages and exit codes

For generated ledgers, every cell of every table is compared with an independent model, in src/model.tests and src/model_entries.tests. Other tests in src/report.tests add rows, replacements and voids below a close, move a bill across one, compare an amended ledger with one that was typed right, compare each month's list with the model, and add up the printed tables. src/closes.tests sorts and edits ledgers whose closes have figures. src/ledger_csv.tests tries each slip in every kind of cell, and src/size_limits.tests draws ledgers that are right at the size limits. test/large.py runs the built program on three years of trade, with and without amendments, and test/growth.py checks that its time grows in step with each kind of row.
