#!/usr/bin/env python3
"""Runs the built program on three years of trade, in which every freight bill is a month late."""
import calendar
import csv
import os
import random
import resource
import subprocess
from decimal import Decimal

MONTHS, SHIPMENTS_A_MONTH, ITEMS = 36, 60, 1000
FREIGHT = Decimal("77.77")


def write_ledger(file):
    """Writes over 100,000 rows that end with everything sold, and returns what was spent."""
    random.seed(1)
    spent, on_hand = Decimal(0), [0] * ITEMS
    print("date,kind,ref,item,quantity,amount,weight,basis", file=file)
    for count in range(MONTHS):
        year, month = 2024 + count // 12, count % 12 + 1
        date = f"{year}-{month:02}-{calendar.monthrange(year, month)[1]}"
        for shipment in range(SHIPMENTS_A_MONTH):
            ref = f"{count}-{shipment}"
            for item in random.sample(range(ITEMS), 8):
                price, weight = Decimal(random.randrange(100_000)) / 100, random.randrange(1, 99)
                print(f"{date},purchase,S{ref},item{item},50,{price},{weight},", file=file)
                spent += price
                sales = [random.randrange(7, 10) for _ in range(5)]
                on_hand[item] += 50 - sum(sales)
                for number, units in enumerate(sales):
                    print(f"{date},sale,I{ref}-{number},item{item},{units},,,", file=file)
            if count > 0:
                print(f"{date},charge,S{count - 1}-{shipment},,,{FREIGHT},,weight", file=file)
                spent += FREIGHT
        print(f"{date},close,,,,,,", file=file)

    for item, units in enumerate(on_hand):
        if units > 0:
            print(f"2027-01-01,sale,last,item{item},{units},,,", file=file)
    return spent


def table(ledger, name, *options):
    command = [os.environ["PROGRAM"], ledger, "--table", name, "--csv", *options]
    return list(csv.DictReader(subprocess.check_output(command, text=True).splitlines()))


with open("ledger.csv", "w") as ledger:
    spent = write_ledger(ledger)

# Each month's row adds up, and all of the month before's freight is a late cost in it.
months = table("ledger.csv", "months")
assert len(months) == 2 * (MONTHS + 1), len(months)
closing = Decimal(0)
for row in months:
    came_in = sum(Decimal(row[name]) for name in ["Purchases", "Charges", "Late costs"])
    assert Decimal(row["Opening"]) == closing, row
    closing += came_in - Decimal(row["COGS"]) - Decimal(row["COGS correction"])
    assert Decimal(row["Closing"]) == closing, row
    has_bills = "2024-01" < row["Month"] < "2027-01"
    assert Decimal(row["Late costs"]) == (FREIGHT * SHIPMENTS_A_MONTH if has_bills else 0), row

# With its figures recorded on every close, under each method in turn, it gets its report.
with open("ledger.csv") as ledger, open("booked.csv", "w") as booked:
    print(next(ledger).strip(), "booked_method,booked_cogs,booked_stock", sep=",", file=booked)
    rows = iter(months[count + count % 2 * (MONTHS + 1)] for count in range(MONTHS))
    for line in ledger:
        cells = ["", "", ""]
        if ",close," in line:
            row = next(rows)
            cogs = Decimal(row["COGS"]) + Decimal(row["COGS correction"])
            cells = [row["Method"], cogs, row["Closing"]]
        print(line.strip(), *cells, sep=",", file=booked)

totals = table("booked.csv", "totals")
assert len(totals) == 2, totals
for row in totals:
    assert Decimal(row["Purchases"]) + Decimal(row["Charges"]) == spent, row
    assert Decimal(row["Cost of goods sold"]) == spent and row["Closing stock"] == "0.00", row

# The first year is still as it was printed on the day that it closed.
with open("ledger.csv") as ledger, open("first_year.csv", "w") as first_year:
    first_year.write("".join(ledger.read().partition("2024-12-31,close,,,,,,\n")[:2]))

assert table("first_year.csv", "months") == [row for row in months if row["Month"] < "2025"]


def write_mistyped(lines, file):
    """Mistypes or doubles a fifth of the purchases, and puts each right after its month's close.

    Returns the lines of each amendment's named row and its own."""
    print(lines[0], "id,replaces", sep=",", file=file)
    rows, waiting, amended = [], [], []
    for line in lines[1:]:
        cells = line.split(",")
        luck = random.random() if cells[1] == "purchase" else 1
        if luck < 0.15:
            waiting.append((len(rows) + 2, line))
            cells[5] = str(10 * Decimal(cells[5]))
        elif luck < 0.2:
            rows.append(f"{line},,")
            waiting.append((len(rows) + 2, f"{cells[0]},void,,,,,,"))
        rows.append(f"{','.join(cells)},{len(rows) + 2},")
        while cells[1] == "close" and waiting:
            named, right = waiting.pop()
            amended += [named, len(rows) + 2]
            rows.append(f"{right},,{named}")
    print(*rows, sep="\n", file=file)
    return amended


def timed_stock(ledger, *options):
    before = resource.getrusage(resource.RUSAGE_CHILDREN).ru_utime
    rows = table(ledger, "stock", *options)
    return rows, resource.getrusage(resource.RUSAGE_CHILDREN).ru_utime - before


# Thousands of amendments give the stock of the ledger that was typed right, in about its time.
with open("ledger.csv") as ledger, open("right.csv", "w") as right, open("typed.csv", "w") as typed:
    lines = [line.strip() for line in ledger if ",sale,last," not in line]
    print(*lines, sep="\n", file=right)
    amended = write_mistyped(lines, typed)

assert len(amended) > 2 * 3000, len(amended)
assert [int(row["Line"]) for row in table("typed.csv", "amendments")] == amended
right_stock, right_seconds = timed_stock("right.csv")
stock, seconds = timed_stock("typed.csv")
assert stock == right_stock

# This leaves room for a busy machine.
assert seconds < 3 * right_seconds, (seconds, right_seconds)

# The last closed month's list adds up to its Closing, and takes about as long as the stock table.
december, december_seconds = timed_stock("ledger.csv", "--month", "2026-12")
assert len(december) == ITEMS, len(december)
sums = [sum(Decimal(row[name]) for row in december) for name in ["Oldest first", "Moving average"]]
assert sums == [Decimal(row["Closing"]) for row in months if row["Month"] == "2026-12"], sums
assert december_seconds < 3 * right_seconds, (december_seconds, right_seconds)
