# stockcost

stockcost is for a wholesaler's accountant, whose freight bills often arrive after some of the goods are sold and the month is closed. It reads a ledger of purchases, sales, returns and bills, spreads each bill over its shipment, and costs the goods again. You get the closing stock, valued both oldest first (FIFO) and by moving average, and the corrections to book for closed months.

## An example
This ledger is [example/ledger.csv](example/ledger.csv). January has been closed, and then a freight bill of 100.00 arrives for its first shipment.

```
date,kind,ref,item,quantity,amount,weight,basis
2026-01-05,purchase,SHIP-1,coffee,100,1000.00,200,
2026-01-05,purchase,SHIP-1,tea,30,150.00,100,
2026-01-12,purchase,SHIP-2,coffee,50,650.00,100,
2026-01-20,sale,INV-1,coffee,50,,,
2026-01-20,sale,INV-1,tea,30,,,
2026-01-31,close,,,,,,
2026-02-09,charge,SHIP-1,,,100.00,,weight
2026-02-11,customer_return,INV-1,coffee,5,,,
2026-02-16,supplier_return,SHIP-2,coffee,10,130.00,,
```

Build the program, and run it on that ledger. Building needs Stet, Python 3.11 or later and a C compiler. If you move the program, keep the folder `main.foreign` beside it.

```
stet build
tmp/main example/ledger.csv
```

It prints this report:

```
Closing stock
Item    Quantity  Oldest first  Moving average
coffee        95       1106.66         1087.23
tea            0          0.00            0.00

Totals
Method          Purchases  Charges  Cost of goods sold  Closing stock
oldest first      1670.00   100.00              663.34        1106.66
moving average    1670.00   100.00              682.77        1087.23

Months, as booked
Method          Month    Status  Opening  Purchases  Charges  Late costs    COGS  COGS correction  Closing
oldest first    2026-01  closed     0.00    1800.00     0.00        0.00  650.00             0.00  1150.00
oldest first    2026-02  open    1150.00    -130.00     0.00      100.00  -53.33            66.67  1106.66
moving average  2026-01  closed     0.00    1800.00     0.00        0.00  700.00             0.00  1100.00
moving average  2026-02  open    1100.00    -130.00     0.00      100.00  -72.78            55.55  1087.23

Corrections to closed months
Method          Book in  For      Item    Purchases  Charges  Cost of goods sold  Stock
oldest first    2026-02  2026-01  coffee       0.00    66.67               33.34  33.33
oldest first    2026-02  2026-01  tea          0.00    33.33               33.33   0.00
moving average  2026-02  2026-01  coffee       0.00    66.67               22.22  44.45
moving average  2026-02  2026-01  tea          0.00    33.33               33.33   0.00

Rounded amounts: 7 (--table roundings lists them)
```

January's rows have no freight in them, because that month stays as it was booked. The bill is a late cost in February. Under oldest first, 66.67 of it falls on goods that were sold in January, and 33.33 on those that were still in stock.

## Reading the tables
`--table NAME` prints one table, and adding `--csv` prints it for a spreadsheet. The full report only counts the last two.

- `stock` gives each item's closing quantity, and its value under both methods.
- `totals` sets purchases (less refunds) and charges beside the cost of goods sold (COGS) and the closing stock.
- `months` shows each month as it was booked. "Late costs" are purchases and charges that belong to closed months, and "COGS correction" is the change in those months' COGS.
- `corrections` says what to book and when, for each closed month and item.
- `roundings` lists each share that was rounded, with its line in the ledger. "As of" says whether that was in the `final` costs, or for a month's `close`.
- `amendments` shows each replaced or voided row as it `was`, and as it is `now`.

`--table stock --month 2026-01` lists the stock at the end of any month, which adds up to that month's Closing. A closed month is listed as it was booked, with no option to show later corrections.

The exit code is 1 for a mistake in the ledger, whose line is named. It's 2 for a wrong option or a failure to read or write, and 3 if Python's arithmetic fails its check.

## Keeping the ledger
The ledger is a UTF-8 CSV file with a header. Columns may come in any order, and others, such as notes, are ignored. Every row has a `date`, such as 2026-01-31, and a `kind`. Leave the blank cells below empty.

| kind | ref | item | quantity | amount | weight | basis |
|-|-|-|-|-|-|-|
| `purchase` | the shipment | yes | yes | the whole line's price | the whole line's, if a charge needs it | |
| `sale` | the sale | yes | yes | | | |
| `customer_return` | the original sale | yes | yes | | | |
| `supplier_return` | the original shipment | yes | yes | the refund | | |
| `charge` | the shipment | | | the bill, or negative for a credit | | `weight` or `value` |
| `close` | | | | | | |
| `void` | | | | | | |

Amounts have up to two decimal places, and quantities and weights three. Enter opening stock as a purchase. A charge belongs to the month in which its goods arrived, whatever its own date.

### Closing a month
To close a month and all before it, add a `close` row dated that month's last day. The rows above it are what was known at the close. Whatever a row below it changes in a closed month is booked as a correction in the first open month. So **add new rows at the bottom, whatever their dates, and never sort the file.**

A `close` can also record what you booked, in three optional columns. If the ledger ever stops giving those figures, as when sorting lifts a late bill above the `close`, there's no report.

1. Add the `close` row, and print the `months` table.
2. In `booked_method`, write `oldest first` or `moving average`.
3. In `booked_cogs`, write that method's COGS plus its COGS correction, added up over the months that this row newly closes. It may be negative.
4. In `booked_stock`, write its Closing for the last of those months. If that month has no row, take the latest before it, or 0 if there's none.

Fill in all three or none, and leave them empty on other kinds of row. To close the example's February, you'd write `oldest first`, 13.34 (which is -53.33 plus 66.67) and 1106.66.

### Putting a row right
To put a row right without rewriting a closed month, give it an `id`, which is any text and changes no figure. Then add a row at the bottom that names that id in `replaces`. Both columns are optional.

- **A replacement** is a purchase, sale, return or charge, written out in full. Any cell may differ, even the kind. It counts on its own date, so **give it the date on which the thing happened,** and not today's.
- **A `void`** cancels the row that it names, such as an invoice that was entered twice. It has just a `date`, which affects no cost, `replaces`, and an `id` if you like.

`replaces` has to match just one row above, which isn't a `close`, a `void`, or already replaced or voided. To change a row again, give its replacement a new id, and name that. The rows that still count have to be possible together at each `close` and at the end, so if you void a shipment's only purchase, void its charges too.

In [example/amended.csv](example/amended.csv), a price of 5000.00 is replaced by 500.00 after January's close. [Its report](example/amended_report.txt) spreads the freight again, and books the difference in February.

## What to watch for
- **Give each shipment its own ref.** One that's used again shares its bills with the old goods, and hundreds of bills on one ref are very slow.
- **Under moving average, COGS can be negative,** because a return to a supplier leaves at the current average. Buy one unit for 1.00 and one for 99.00, and send the second back for 99.00. The first is then valued at 50.00, and COGS is -49.00.
- **A customer's return that goes on to the supplier may leave at another shipment's cost.** Buy one unit for 10.00 as S1, sell it, and buy one for 100.00 as S2. If the customer returns it and it goes back on S1 for 10.00, oldest first sends back S2's unit. The stock is then 10.00, and COGS is 90.00.
- **A credit on a part-delivered shipment may have to go below the `close`.** Above it, the credit falls on just the lines that are above it too, and the ledger is refused if that takes one below zero.
- **One credit for several bills can leave a cent on a line. Voiding the bills doesn't.** Each charge is rounded by itself, so three lines of 10.00, with two bills of 10.00 and a credit of 20.00, end at 10.01, 9.99 and 10.00.
- **A `close` guards only the two totals that it records,** so these edits can go unnoticed:
  - moving cost between items, between purchases and charges, between COGS and its correction, or between months that one row closes
  - any other edit that changes neither total, such as one to a quantity, a ref or a date, or several whose effects cancel
  - an edit that changes only the other method's figures, the open months, or months whose `close` has no figures
  - deleting the last `close`, emptying a `close`'s three cells, or changing them to match

### Slips that are refused
These checks refuse a ledger, and name the line on which the row begins. They never change a figure, and they can't catch every slip. They cover rows that were replaced or voided too, so **mend such a slip in the row itself.**

- **A number with an exponent is refused,** since one such as 1.23457E+11 may have lost digits.
- **A spreadsheet can save two barcodes as the same `4.00638E+12`.** So an `item`, `ref`, `id` or `replaces` is refused if it's digits, optionally a point and more digits, then `E+` or `e+`, and digits. Codes such as `12E3` are fine. Keep those columns as text, since other damage isn't caught: lost leading zeros, last digits turned to zeros, a code turned into a date, or `4,00638E+12` with a comma.
- **A heading that nearly names a missing column is refused,** such as `replace` or `booked cogs`. "Nearly" means the same after ignoring case, dropping all but the letters a to z, and then dropping one final `s`. Any other heading is ignored along with its cells: a misspelling such as `replcaes`, other words such as `Weight (kg)`, or `Item #` beside `item`.
- **A stray quote can swallow a row.** A lone `"` in two rows, such as a ditto mark, makes one cell of all that's between them. So any cell is refused that has a line break and at least as many commas as there are between the header's columns. Other notes of several lines are fine. A real note with that many commas has to be reworded, and a swallowed row isn't caught if it was typed with too few commas.
- **`1.500` may mean 1500,** so an amount or a booked figure with exactly three digits after the point is refused. `1500.0000` is fine. Quantities and weights may have three places, so **there `1.500` is one and a half.** Nor is it caught if a spreadsheet has already saved the amount as `1.5`. If a month was closed with such an amount, write it as it was booked, `1.50`, and put it right with a replacement.

## Size and speed
Ignoring signs, a ledger's amounts may add up to 10^16, and its quantities and its weights to 10^15 each. Time grows with rows times closes, as long as each shipment has its own ref. These times are from our test machine.

| Ledger | What it takes |
|-|-|
| 108,000 rows with 36 closes | 8 s and 220 MB |
| The same, with 3,500 rows put right just after their own closes | about a tenth longer |
| The same, with 3,600 put right across all the earlier months | about a third longer with 1,000 items, and triple the time and memory with 20 |
| A million rows with 12 closes | 43 s and 1.6 GB |
| Two years of daily bills on one ref | about 100 s and 3 GB, against under a second with a ref for each day |

A very late bill costs more, as amending an old row does. `--month` needs about the same memory, and up to a fifth more time.

## What's proved
These hold under both methods, for every ledger that gets a report. The numbers are those of the rules in [NOTES.md](NOTES.md). The proofs start after the CSV is read, and stop before the tables are laid out.

1. **Nothing is lost.** Purchases, less refunds, plus charges equal COGS plus remaining stock, to the cent. Each month and each correction balances too.
2. **An item with no units has no value,** at the ledger's end or in a month's list. It has the units that came in less those that went out, and never a negative quantity or value. Units taken from a batch get their share of its value, to the nearest cent.
3. **Closed months stay closed.** They're booked and listed from the rows that counted above their `close`, whatever is added, replaced or voided below it. A bill among them may have to wait for its goods. Every correction is booked in a month that a `close` left as the first open one.
4. **A charge falls on its own shipment.** In the final costs, only that shipment's purchases bear it, by their weights or prices. Each purchase's price and share are booked to its own item, in the month of its date.
5. **A late bill is costed like any other.** The final costs are worked out from all the goods and bills, taking no notice of closes. For each item and month, what was booked plus its corrections comes to those costs.
6. **No rounding is dropped.** The `roundings` table has the amount of each share that was rounded, in the final costs or for a `close`, and nothing else.
7. **What a close recorded still holds.** Its figures are checked against the `months` table on every run. Only a `close` that differs is refused, and the first is named.
8. **An amended row stops counting.** The final costs come from just the rows that aren't replaced or voided, in date order.
9. **Every amendment is listed,** in order, with the old amount and the new.
10. **Adding up the entries for `months` and `totals` can't overflow** if the sum itself fits, however many entries there are.

It's also proved that the amounts in `stock`, `totals`, `months` and `corrections` are the ones that were worked out, and that the items' values add up to the closing stock. Each month opens where the one before it closed, and its late costs and COGS correction are the sums of the corrections booked in it. A month's list has each item that had come by then, once, valued at that month's end. An open month's is costed from all the rows that still count, and there's no list unless the whole ledger, with its later months, passes its checks.

Python's `decimal` module works out every share, and signals where it rounded. Nothing is proved of it, so **each of its answers is checked on every call.** A share for a sale or a return has to be the nearest cent. A charge's shares have to add up to it, and each be within a cent of exact, so a line with many charges can be several cents out. A share has to be marked as rounded exactly when it was.

## What's only tested
**The proofs show that the money adds up, and not that it's split correctly between stock and COGS.** It's only tested that a purchase's price and charges go into its stock's value, which units each method takes, what a return comes back at, and which item and month a sale's cost goes to. The same goes for:

- reading the CSV and the options, the checks for slips, giving a report for every valid ledger, and refusing the others
- that no ledger within the size limits overflows anywhere else
- that separate runs print a closed month alike, that moving a bill changes no final cost, and that the booked cells change no figure
- that `replaces` picks out the right row, that a replacement takes that row's place within a day, and that the result is that of a ledger typed right in the first place
- that a month's list adds up to its Closing, and that `roundings` covers that list's roundings
- which way half a cent goes, which lines get a charge's spare cents, and that both methods use the same shares of a charge, which are listed once
- the cells of `roundings` and `amendments` other than their amounts, and the order and repeats of a close's roundings
- the stock table's quantities, and its list of items without `--month`
- titles, headings, the full report's counts, the layout as text or CSV, messages and exit codes

For generated ledgers, every cell of every table is compared with an independent model, which starts in src/model.tests. The scripts in test/ run the built program on three years of trade, and check that its time grows in step with the ledger. `stet prove --thorough` and `stet test --thorough --scripts` run all the checks.
