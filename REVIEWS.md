# Reviews

## 2027-01-07, of commit d0f3ee4
Two small bugs, both on unusual input. No ordinary ledger gave a wrong figure.

### What was tried
- 1,000 generated ledgers of up to 120 rows, against a new model of README.md's and NOTES.md's rules. They had ties, credits, free goods, missing weights, back-dated rows, closes of several months, and chains of replacements and voids. The stock, months and corrections tables agreed, as did which shares were rounded, and three `--month` lists for each. Both refused the same 41 ledgers.
- Odd text: line endings, encodings, quotes, cells of several lines, headings, numbers, dates, months, and items with formulas or control characters. A file cut short, joined to itself, piped in, or reached through a link. A full disk, and no `main.foreign`.
- Size: a shipment of 300,000 lines (3 s), 1,000 bills on 1,000 lines (6 s), 200,000 returns (3 s), a chain of 100,000 replacements (under 1 s), ten years with 97,000 rows and 120 closes (7 s, with or without `--month`), and amounts at the limit.

### Bugs
**1. A no-break space beside a heading drops that column, with no warning.** Here `<NBSP>` is U+00A0, which comes with text pasted from a web page, and can't be seen in a spreadsheet:

    date,kind,ref,item,quantity,amount,weight,basis,id,replaces<NBSP>
    2026-01-05,purchase,S1,tea,3,5000,,,P1,
    2026-01-05,purchase,S1,tea,3,500,,,,P1

- Right: 3 tea worth 500.00 (rule 8), or a refusal. That's the answer with a plain space after the heading, or with a no-break space after `purchase`, `tea` or `P1`.
- Seen: `--table stock` exits with 0 and shows 6 tea worth 5500.00. Likewise, with one after each of the three `booked_` headings, a close that recorded stock of 100.00 gets a report that says 120.00 (rule 7).

**2. A ledger within the size limit can overflow.** It takes amounts far beyond any real business's: the same ledger with 10^13 works.

    echo date,kind,ref,item,quantity,amount,id,replaces
    echo 2010-01-01,purchase,S,tea,1,10000000000000000,,
    for y in $(seq 2010 2021); do
      echo $y-01-05,sale,I$y,tea,1,,s$y,
      echo $y-02-01,purchase,F$y,tea,1,0,,
      echo $y-02-02,sale,G$y,tea,1,,,
      echo $y-02-05,customer_return,I$y,tea,1,,r$y,
    done
    echo 2025-12-31,close,,,,,,
    for y in $(seq 2010 2021); do
      echo 2026-01-01,void,,,,,,s$y
      echo 2026-01-01,void,,,,,,r$y
    done

- Right: a report, since NOTES.md lets amounts add up to 10^16 "so that no total can overflow". By rule 8, its closing stock is that of the ledger without the voided rows: 0.00 oldest first, and 2441406250000.00 by moving average.
- Seen: exit 101, with `stopped: Overflow at src/flows.stet:38` and a stack trace. It also happens with 10^15 and 100 rounds of those rows.

### For the owner to decide
Each of these was seen, and follows README.md or NOTES.md, but could hurt.

1. **Should a closed month's list take in late bills?** Buy 10 tea for 100.00, close January, and add a 20.00 bill dated 28 January. `--month 2026-01` says 100.00, as booked, where the ticket's "whatever the bill's date" could mean 120.00. Nothing on the list says which it is. This is the open question in NOTES.md.
2. **Should a heading that's nearly right be refused?** It's ignored like a column of notes. With `replace` for `replaces`, both rows count, as in bug 1. With `booked method`, `booked cogs` and `booked stock`, no close is checked.
3. **Should a credit wait at a close, as a free sample's bill does?** A shipment's first 10.00 arrives in January, with a credit of 50.00 for all of it. January is closed, and the other 990.00 is added at the bottom. The ledger is refused, for a cost of -40.00, until the credit is moved below the close. Without the close it's accepted.
4. **Should a ref that's used again be questioned?** If S1 names a shipment in January 2026 and another in January 2027, each of 100.00, then half of the new one's freight is booked as a correction to 2026.
5. **Should a close guard more than two totals?** With no booked figures, sorting the bill in 1 above the close turns January's 100.00 into 120.00. With them, edits that move cost between items still pass, and now change that month's list too.
6. **Should a replacement that's dated in another month be questioned?** Replace a closed January sale with a row dated on the day of typing, in March. The sale is reversed in February and booked in March, so February's closing stock has goods that were gone.
7. **Should ditto marks be caught?** A lone `"` typed by hand in the notes of two rows, one below the other, makes one quoted cell. The second row's purchase is then lost, with exit 0. That's valid CSV, and a spreadsheet doesn't write it.

## 2027-01-07, of commit 9c8712c
No new bug. The code hasn't changed since the review above, so its two bugs are still open.

### What was tried
- 400 generated ledgers, each kept for seven months as an accountant would: add rows, close, fill in the booked cells by README.md's four steps, and run again. Over 1,695 closes, those figures were always accepted, and adding a close changed no amount. A closed month's statement, corrections and list were the same in the last run as at its close.
- On those ledgers, every cell of `roundings` and `amendments`, their order and the full report's counts, against a new model. The columns were shuffled, and some notes had two lines. Each `--month` list added up to its Closing, and `roundings` covered it.
- While it runs: the ledger replaced, eight runs at once, Python paused for 35 s, and either process killed. No wrong or partial report came out. Killing Python gives a stack trace and exit 101, a code that README.md doesn't list.
- An empty environment, a wrong `PYTHONHOME`, a stray `decimal.py` on `PYTHONPATH`, the program reached through a link, and closed standard streams.
- Odd and repeated options, the years 0000 and 9999, 1,200 closes (1 s), and a ledger inside another's notes. Its own tables piped back in: `stock` is refused, and `amendments` is read as a ledger, since it has the columns.

### For the owner to decide
These go on from the seven above, worst first. Each was seen, with exit 0 and no warning, and breaks no rule in NOTES.md.

8. **Should an item or ref with an exponent be refused, as an amount is?** A spreadsheet can save the barcodes 4006381333931 and 4006381333948 both as `4.00638E+12`, and they're then one item. Buy 10 of the first for 10.00 and 10 of the second for 1000.00, and sell all of the second. The stock is given as 1000.00 oldest first and 505.00 by moving average. With the barcodes in full it's 10.00.
9. **Should a customer's return be able to go back to its supplier at its own cost?** Buy 1 tea for 10.00 as S1, sell it, and buy 1 for 100.00 as S2. The customer returns it, and it goes back on S1 for 10.00. Oldest first sends back S2's unit instead, so the stock is 10.00 and the cost of goods sold is 90.00, though nothing stayed sold.
10. **Should one ref for a standing order be this slow?** Each bill is spread over all of its ref's lines again at each close. Take two years under one ref, with 5 purchases, 5 sales and a bill on each of 21 days a month, and a close each month. Those 5,568 rows take about 100 s and 3 GB, even for `--table stock`, and have 10.7 million roundings. One year takes 14 s, so README.md's "Time grows with rows times closes" doesn't hold here. With a ref for each day, the two years take 0.2 s.
11. **Should `1.500` be refused as an amount?** Someone who writes thousands with a point gets 1.50. README.md allows two decimal places, and `1.501` is refused.
12. **Should a bill for a part-delivered shipment wait for the rest?** In January, 1 tea arrives for 10.00 and is sold, and the whole shipment's 500.00 freight is entered. Close January, and add the other 99 for 990.00. January's cost of goods sold stays at 510.00, and February has a correction of -495.00.
13. **Should likely slips of typing be questioned?**
    - A purchase with the ref `s1` for `S1` bears none of the freight, and the other lines bear it all.
    - A refund of 1000.00 on a shipment that cost 100.00 gives purchases of -900.00.
    - A sale dated 2062 for 2026 is in the closing stock table, but in none of 2026's months.
    - The same bill entered twice counts twice.
14. **Should a credit that cancels several bills leave no cent behind?** Three lines of 10.00 get two bills of 10.00 and a credit of 20.00. They end at 10.01, 9.99 and 10.00. README.md allows a cent for each charge, but SPEC.md says "without leaving stray cents behind".
