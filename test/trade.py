#!/usr/bin/env python3
"""Compares --trade-over, on a large made-up shop, with taking those orders out of the file."""
import collections
import fractions
import sys

sys.dont_write_bytecode = True
import shop
from program import run

CUTOFF, AS_OF, LIMIT = "2026-06-30", "2026-12-31", "60.00"
DATES = ["--cutoff", CUTOFF, "--as-of", AS_OF]
CHECK, SCORE = ["check", *DATES], ["score", *DATES]
REMIND = ["remind", *DATES, "--contacts", "contacts.csv", "--cost", "0.85", "--budget", "5000"]
COMMANDS = [CHECK, SCORE, REMIND]


def run_with_limit(command, orders, **process):
    return run(*command, orders, "--trade-over", LIMIT, **process)


def trade_accounts(through):
    spent, days = collections.Counter(), collections.defaultdict(set)
    for name, date, amount in (row.split(",") for row in rows):
        if date <= through:
            spent[name] += int(amount.replace(".", ""))
            days[name].add(date)
    limit = 100 * fractions.Fraction(LIMIT)
    return {name for name in days if fractions.Fraction(spent[name], len(days[name])) > limit}


def without(names):
    return [row for row in rows if row.split(",")[0] not in names]


def saved(path, kept):
    with open(path, "w") as file:
        file.writelines([header, *kept])
    return path


shop.write(100_000, "orders.csv", "contacts.csv")
with open("orders.csv") as orders:
    header, *rows = orders
then, now = trade_accounts(CUTOFF), trade_accounts(AS_OF)
crossed = then ^ now
assert then - now and now - then

# If nobody crosses the limit after the cutoff, it's as though their orders weren't in the file.
steady, others = saved("steady.csv", without(crossed)), saved("others.csv", without(then | now))
for command in COMMANDS:
    (printed, said), (expected, summary) = run_with_limit(command, steady), run(*command, others)
    assert printed == expected
    assert said[0] == f"drift: warning: left out {len(then & now):,} trade accounts"
    assert command != REMIND or said[-1] == summary[-1]

# Those who do cross it change who is compared, scored and listed, but never the fit.
answers = [run_with_limit(command, "orders.csv") for command in COMMANDS]
report, scores, listed = (printed for printed, _ in answers)
earlier = saved("earlier.csv", [row for row in without(then) if row.split(",")[1] <= CUTOFF])
assert report[:5] == run(*CHECK, earlier).printed[:5]

rest = saved("rest.csv", without(now))
for found, row in zip(scores, run(*SCORE, rest).printed, strict=True):
    assert found.split(",")[:4] == row.split(",")[:4]
assert set(listed) < set(scores) and len(listed) == 1 + 5000_00 // 85

# The held-back purchases and spending are facts, so they don't depend on the fit.
expected = run(*CHECK, rest).printed
for found, month in zip(report[7:14], expected[7:14], strict=True):
    assert found.split()[-4::2] == month.split()[-4::2]
assert report[-1] == expected[-1]

# A pipe can only be read once, and here its rows are out of order too.
piped = header + "".join(reversed(rows))
assert [run_with_limit(command, "/dev/stdin", input=piped) for command in COMMANDS] == answers
