#!/usr/bin/env python3
"""Checks that the built program's time grows in step with the ledger, and not with its square."""
import itertools
import os
import resource
import subprocess

SMALL, LARGE = 10_000, 80_000
COLUMNS = "date,kind,ref,item,quantity,amount,weight,basis"

# A square would be 8 times in step. This leaves room for caches and a busy machine.
MOST_GROWTH = 3 * LARGE / SMALL


def returned_to_suppliers(count):
    for n in range(count):
        yield f"2026-01-01,purchase,S{n},tea,2,10,,"
    for n in range(count):
        yield f"2026-01-02,supplier_return,S{n},tea,1,5,,"


def every_kind(count, refs, items):
    """Piles up each kind of row in turn, on `refs` shipments and sales of `items` items."""
    goods = [f"R{n % refs},item{n % items}" for n in range(count)]
    yield from (f"2026-01-01,purchase,{each},3,9,1," for each in goods)
    yield from (f"2026-01-02,sale,{each},1,,," for each in goods)
    yield from (f"2026-01-03,customer_return,{each},1,,," for each in goods)
    yield from (f"2026-01-04,supplier_return,{each},2,5,," for each in reversed(goods))
    yield "2026-01-31,close,,,,,,"
    yield from (f"2026-02-01,charge,R{n},,,{3 * count // refs},,weight" for n in range(refs))
    yield from (f"2026-02-02,sale,{each},1,,," for each in goods)


def amended(count):
    """Replaces one row over and over, and voids or replaces many others, across a close."""
    purchase = "2026-01-01,purchase,S,tea,2,10,,"
    yield from (f"{purchase},P{n}," for n in range(count))
    yield f"{purchase},C0,"
    yield from (f"{purchase},C{n + 1},C{n}" for n in range(count))
    yield from (f"2026-01-02,void,,,,,,,,P{n}" for n in range(0, count, 2))
    yield "2026-01-31,close,,,,,,,,"
    yield from (f"{purchase},,P{n}" for n in range(1, count, 2))


def cpu_seconds(columns, rows):
    with open("ledger.csv", "w") as ledger:
        print(columns, *rows, sep="\n", file=ledger)
    before = resource.getrusage(resource.RUSAGE_CHILDREN)
    subprocess.run([os.environ["PROGRAM"], "ledger.csv"], stdout=subprocess.DEVNULL, check=True)
    after = resource.getrusage(resource.RUSAGE_CHILDREN)
    return after.ru_utime - before.ru_utime


def grows_in_step(name, rows_for, columns=COLUMNS):
    small, large = cpu_seconds(columns, rows_for(SMALL)), cpu_seconds(columns, rows_for(LARGE))
    print(f"{name}: {small:.2f} s, then {large:.2f} s")
    return large <= MOST_GROWTH * small


in_step = [grows_in_step("returns to suppliers", returned_to_suppliers)]
in_step.append(grows_in_step("amendments", amended, f"{COLUMNS},id,replaces"))
for refs, items in itertools.product(["one", "many"], repeat=2):
    in_step.append(grows_in_step(
        f"{refs} ref(s), {items} item(s)",
        lambda count: every_kind(count, *(1 if how == "one" else count for how in [refs, items])),
    ))

assert all(in_step), f"{LARGE // SMALL} times the rows took over {MOST_GROWTH:.0f} times as long"
