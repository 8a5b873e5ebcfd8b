#!/usr/bin/env python3
"""Runs each command of $PROGRAM on a large made-up shop, and checks the rules on what it writes.

The one optional argument is the number of customers.
"""
import csv
import os
import random
import re
import shutil
import sys

sys.dont_write_bytecode = True
import shop
from program import run

CUTOFF = "2026-06-30"
DATES = ["--cutoff", CUTOFF, "--as-of", "2026-12-31"]


def is_near(found, expected, tolerance):
    return abs(float(found) / float(expected) - 1) < tolerance


customers = int(sys.argv[1]) if len(sys.argv) > 1 else 150_000
shop.write(customers, "orders.csv", "contacts.csv")
days = {}
with open("orders.csv") as orders, open("earlier.csv", "w") as earlier:
    earlier.write(next(orders))
    for line in orders:
        name, date, _ = line.split(",")
        days.setdefault(name, set()).add(date)
        if date <= CUTOFF:
            earlier.write(line)

# The fit finds the shop's own parameters, and forecasts the held-back months. Counting each day
# once hides a few purchases, which moves the parameters by up to a tenth.
report = run("check", "orders.csv", *DATES).printed
fitted = re.findall(r"\b(?:r|alpha|a|b) ([\d.]+)", "\n".join(report[:5]))
for found, true in zip(fitted, [shop.R, shop.ALPHA, shop.A, shop.B], strict=True):
    assert is_near(found, true, 0.15), report
total = next(line for line in report if line.startswith("all ")).split()
assert is_near(total[2], total[1], 0.02) and is_near(total[4], total[3], 0.02), total
assert run("check", "earlier.csv", *DATES).printed[:5] == report[:5]

# Every history is right, and nobody's chance is higher after another day of silence.
scores = list(csv.reader(run("score", "orders.csv", *DATES).printed[1:]))
assert [row[:4] for row in scores] == [
    [name, str(len(own)), min(own), max(own)] for name, own in sorted(days.items())
]
next_day = run("score", "orders.csv", "--cutoff", CUTOFF, "--as-of", "2027-01-01").printed[1:]
for before, after in zip(scores, csv.reader(next_day), strict=True):
    assert float(after[5]) <= float(before[5]), (before, after)

# The budget is a cent short of one more reminder.
wanted = customers // 10
cents = (wanted + 1) * 85 - 1
money = ["--cost", "0.85", "--budget", f"{cents // 100}.{cents % 100:02}"]
run("remind", "orders.csv", *DATES, "--contacts", "contacts.csv", "--out", "list.csv", *money)
with open("list.csv") as saved, open("contacts.csv") as contacts:
    listed = [row["customer"] for row in csv.DictReader(saved)]
    barred = {
        row["customer"]
        for row in csv.DictReader(contacts)
        if row["opted_out"] == "yes" or row["last_contacted"] > "2026-12-01"
    }
assert len(listed) == len(set(listed)) == wanted
assert barred.isdisjoint(listed)

# Some of them come back under another spelling, and some opt out under one. The rest move up.
ample = ["--cost", "0.85", "--budget", str(customers)]
ranking = run("remind", "orders.csv", *DATES, "--contacts", "contacts.csv", *ample).printed
came_back, opted_out = listed[::20], listed[1::20]
shutil.copy("orders.csv", "respelled.csv")
shutil.copy("contacts.csv", "pasted.csv")
with open("respelled.csv", "a", encoding="utf-8") as orders:
    orders.writelines(f"{name.lower()},2026-12-30,5.00\n" for name in came_back)
with open("pasted.csv", "a", encoding="utf-8") as contacts:
    contacts.writelines(f"\u200e{name}\u00a0\u200b,yes,\n" for name in opted_out)
left_off = {*came_back, *opted_out}
rest = [row for row in ranking if row.split(",")[0] not in left_off]
moved_up = run("remind", "respelled.csv", *DATES, "--contacts", "pasted.csv", *money).printed
assert moved_up == rest[: 1 + wanted]


# Every answer is the same on one core or many, from a pipe, and with the rows in any order.
def answers(orders, **process):
    return [
        run("check", orders, *DATES, **process).printed,
        run("score", orders, *DATES, **process).printed,
        run("remind", orders, *DATES, "--contacts", "contacts.csv", *money, **process).printed,
    ]


usual = answers("orders.csv")
for cores in ["1", "7"]:
    assert answers("orders.csv", env={**os.environ, "STET_CORES": cores}) == usual

with open("orders.csv") as orders:
    header, *rows = orders
assert answers("/dev/stdin", input=header + "".join(rows)) == usual

# In the first of these, the only order that's out of place is in the very last row.
regular = next(row for row in rows if len(days[row.split(",")[0]]) > 1)
one_late = [row for row in rows if row is not regular] + [regular]
for moved in [one_late, rows[::-1], random.Random(1).sample(rows, len(rows))]:
    with open("moved.csv", "w") as orders:
        orders.writelines([header, *moved])
    assert answers("moved.csv") == usual
