#!/usr/bin/env python3
"""Runs the built program on three years of trade, in which every freight bill is a month late."""
import calendar
import csv
import os
import random
import resource
import subprocess
from decimal import Decimal

MONTHS, SHIPMENTS_A_MONTH, ITEMS = 36, 60, 1000
FREIGHT = Decimal("77.77")
MOST_SLOWDOWN = 3  # This leaves room for a busy machine.


def write_ledger(file):
    """Writes over 100,000 rows that end with everything sold, and returns what was spent."""
    random.seed(1)
    spent, on_hand = Decimal(0), [0] * ITEMS
    print("date,kind,ref,item,quantity,amount,weight,basis", file=file)
    for count in range(MONTHS):
        year, month = 2024 + count // 12, count % 12 + 1
        date = f"{year}-{month:02}-{calendar.monthrange(year, month)[1]}"
        for shipment in range(SHIPMENTS_A_MONTH):
            ref = f"{count}-{shipment}"
            for item in random.sample(range(ITEMS), 8):
                price, weight = Decimal(random.randrange(100_000)) / 100, random.randrange(1, 99)
                print(f"{date},purchase,S{ref},item{item},50,{price},{weight},", file=file)
                spent += price
                sales = [random.randrange(7, 10) for _ in range(5)]
                on_hand[item] += 50 - sum(sales)
                for number, units in enumerate(sales):
                    print(f"{date},sale,I{ref}-{number},item{item},{units},,,", file=file)
            if count > 0:
                print(f"{date},charge,S{count - 1}-{shipment},,,{FREIGHT},,weight", file=file)
                spent += FREIGHT
        print(f"{date},close,,,,,,", file=file)

    for item, units in enumerate(on_hand):
        if units > 0:
            print(f"2027-01-01,sale,last,item{item},{units},,,", file=file)
    return spent


def write_mistyped(lines, file):
    """Mistypes or doubles a fifth of the purchases, and puts each right after its month's close.

    Returns the lines of each amendment's named row and its own."""
    print(lines[0], "id,replaces", sep=",", file=file)
    rows, waiting, amended = [], [], []
    for line in lines[1:]:
        cells = line.split(",")
        luck = random.random() if cells[1] == "purchase" else 1
        if luck < 0.15:
            waiting.append((len(rows) + 2, line))
            cells[5] = str(10 * Decimal(cells[5]))
        elif luck < 0.2:
            rows.append(f"{line},,")
            waiting.append((len(rows) + 2, f"{cells[0]},void,,,,,,"))
        rows.append(f"{','.join(cells)},{len(rows) + 2},")
        while cells[1] == "close" and waiting:
            named, right = waiting.pop()
            amended += [named, len(rows) + 2]
            rows.append(f"{right},,{named}")
    print(*rows, sep="\n", file=file)
    return amended


def table(ledger, name, *options):
    command = [os.environ["PROGRAM"], ledger, "--table", name, "--csv", *options]
    return list(csv.DictReader(subprocess.check_output(command, text=True).splitlines()))


def timed_stock(ledger, *options):
    before = resource.getrusage(resource.RUSAGE_CHILDREN).ru_utime
    rows = table(ledger, "stock", *options)
    return rows, resource.getrusage(resource.RUSAGE_CHILDREN).ru_utime - before


def read_lines(name):
    with open(name) as file:
        return file.read().splitlines()


def write_lines(name, lines):
    with open(name, "w") as file:
        print(*lines, sep="\n", file=file)


def check_months_add_up(months):
    """Each month's row adds up, and all of the month before's freight is a late cost in it."""
    assert len(months) == 2 * (MONTHS + 1), len(months)
    closing = Decimal(0)
    for row in months:
        came_in = sum(Decimal(row[name]) for name in ["Purchases", "Charges", "Late costs"])
        assert Decimal(row["Opening"]) == closing, row
        closing += came_in - Decimal(row["COGS"]) - Decimal(row["COGS correction"])
        assert Decimal(row["Closing"]) == closing, row
        has_bills = "2024-01" < row["Month"] < "2027-01"
        assert Decimal(row["Late costs"]) == (FREIGHT * SHIPMENTS_A_MONTH if has_bills else 0), row


def check_booked_figures_hold(ledger, months, spent):
    """With its figures recorded on every close, under each method in turn, it gets its report."""
    header, *lines = read_lines(ledger)
    closed = iter(months[count + count % 2 * (MONTHS + 1)] for count in range(MONTHS))
    with open("booked.csv", "w") as booked:
        print(header, "booked_method,booked_cogs,booked_stock", sep=",", file=booked)
        for line in lines:
            cells = ["", "", ""]
            if ",close," in line:
                row = next(closed)
                cogs = Decimal(row["COGS"]) + Decimal(row["COGS correction"])
                cells = [row["Method"], cogs, row["Closing"]]
            print(line, *cells, sep=",", file=booked)

    totals = table("booked.csv", "totals")
    assert len(totals) == 2, totals
    for row in totals:
        assert Decimal(row["Purchases"]) + Decimal(row["Charges"]) == spent, row
        assert Decimal(row["Cost of goods sold"]) == spent and row["Closing stock"] == "0.00", row


def check_first_year_is_unchanged(ledger, months):
    """The first year is still as it was printed on the day that it closed."""
    lines = read_lines(ledger)
    write_lines("first_year.csv", lines[:lines.index("2024-12-31,close,,,,,,") + 1])
    assert table("first_year.csv", "months") == [row for row in months if row["Month"] < "2025"]


def check_amendments(right, right_stock, right_seconds):
    """Thousands of amendments give the stock of the ledger typed right, in about its time."""
    with open("typed.csv", "w") as typed:
        amended = write_mistyped(read_lines(right), typed)

    assert len(amended) > 2 * 3000, len(amended)
    assert [int(row["Line"]) for row in table("typed.csv", "amendments")] == amended
    stock, seconds = timed_stock("typed.csv")
    assert stock == right_stock
    assert seconds < MOST_SLOWDOWN * right_seconds, (seconds, right_seconds)


def check_last_closed_list(ledger, months, plain_seconds):
    """December's list adds up to its Closing, and takes about as long as the plain stock table."""
    stock, seconds = timed_stock(ledger, "--month", "2026-12")
    assert len(stock) == ITEMS, len(stock)
    sums = [sum(Decimal(row[name]) for row in stock) for name in ["Oldest first", "Moving average"]]
    assert sums == [Decimal(row["Closing"]) for row in months if row["Month"] == "2026-12"], sums
    assert seconds < MOST_SLOWDOWN * plain_seconds, (seconds, plain_seconds)


def main():
    # Each run takes seconds, so one that several checks need is made once, here.
    with open("ledger.csv", "w") as ledger:
        spent = write_ledger(ledger)
    months = table("ledger.csv", "months")
    check_months_add_up(months)
    check_booked_figures_hold("ledger.csv", months, spent)
    check_first_year_is_unchanged("ledger.csv", months)

    # Without the last sales, there's stock left to compare.
    lines = read_lines("ledger.csv")
    write_lines("unsold.csv", [line for line in lines if ",sale,last," not in line])
    stock, seconds = timed_stock("unsold.csv")
    check_amendments("unsold.csv", stock, seconds)
    check_last_closed_list("ledger.csv", months, seconds)


if __name__ == "__main__":
    main()
