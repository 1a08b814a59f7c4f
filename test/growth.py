#!/usr/bin/env python3
"""Checks that the built program's time grows in step with the ledger, and not with its square."""
import os
import resource
import subprocess

SMALL, LARGE = 10_000, 80_000

# A square would be 8 times in step. This leaves room for caches and a busy machine.
MOST_GROWTH = 3 * LARGE / SMALL


def returned_to_suppliers(count):
    for n in range(count):
        yield f"2026-01-01,purchase,S{n},tea,2,10,,"
    for n in range(count):
        yield f"2026-01-02,supplier_return,S{n},tea,1,5,,"


def cpu_seconds(rows):
    with open("ledger.csv", "w") as ledger:
        print("date,kind,ref,item,quantity,amount,weight,basis", *rows, sep="\n", file=ledger)
    before = resource.getrusage(resource.RUSAGE_CHILDREN)
    subprocess.run([os.environ["PROGRAM"], "ledger.csv"], stdout=subprocess.DEVNULL, check=True)
    after = resource.getrusage(resource.RUSAGE_CHILDREN)
    return after.ru_utime - before.ru_utime


def check_growth(name, rows_for):
    small, large = cpu_seconds(rows_for(SMALL)), cpu_seconds(rows_for(LARGE))
    print(f"{name}: {small:.2f} s, then {large:.2f} s")
    assert large <= MOST_GROWTH * small, f"{name}: {large / small:.0f} times as long"


check_growth("returns to suppliers", returned_to_suppliers)
