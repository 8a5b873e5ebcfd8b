#!/usr/bin/env python3
"""Records campaigns with $PROGRAM on top of a million logged rows, and works out their results."""
import collections
import csv
import datetime
import decimal
import fractions
import random
import statistics
import sys

sys.dont_write_bytecode = True
import shop
from program import run

CUSTOMERS, EARLIER_CAMPAIGNS, CAMPAIGN_SIZE = 60_000, 25, 40_000
TRIES, HOLD_OUT, REMINDERS = 4, 5, 2000


def remind(as_of, cents, *options):
    campaign = ["--contacts", "contacts.csv", "--cost", "0.85", "--budget", money(cents)]
    dates = ["--cutoff", "2026-06-30", "--as-of", as_of]
    return list(csv.reader(run("remind", "orders.csv", *dates, *campaign, *options).printed[1:]))


def days_after(date, days):
    return str(datetime.date.fromisoformat(date) + datetime.timedelta(days))


def money(cents):
    """Rounds a half away from zero."""
    whole = int(abs(fractions.Fraction(cents)) + fractions.Fraction(1, 2))
    return f"{'-' if cents < 0 < whole else ''}{whole // 100}.{whole % 100:02}"


def rows_of(path):
    with open(path) as file:
        return list(csv.reader(file))[1:]


def read(path):
    with open(path) as file:
        return file.read()


shop.write(CUSTOMERS, "orders.csv", "contacts.csv")
orders = collections.defaultdict(list)
for name, date, amount in rows_of("orders.csv"):
    orders[name].append((date, int(amount.replace(".", ""))))

# The earlier campaigns spell everyone in lower case, and aren't in date order.
rng, names = random.Random(1), list(orders)
reminded_on, last_logged = collections.defaultdict(list), {}
with open("log.csv", "w") as log:
    log.write("customer,date,group,cost\n")
    for date in rng.sample(shop.DATES[:620], EARLIER_CAMPAIGNS):
        for name in rng.sample(names, CAMPAIGN_SIZE):
            is_held_out = rng.random() < 0.2
            log.write(f"{name.lower()},{date},{'held_out,0' if is_held_out else 'reminded,0.50'}\n")
            last_logged[name] = max(last_logged.get(name, date), date)
            if not is_held_out:
                reminded_on[name].append(date)

# Each campaign is the ranking that there'd be with no log, less those whom the log keeps off.
for as_of in ["2026-10-31", "2026-11-29", "2026-11-30"]:
    listed, added, rested_by = [], [], days_after(as_of, -30)
    for row in remind(as_of, 85 * CUSTOMERS):
        name, latest = row[0], row[3]
        if len(listed) == REMINDERS:
            break
        ignored = sum(date >= latest for date in reminded_on[name])
        if ignored >= TRIES or last_logged.get(name, "") > rested_by:
            continue
        last_logged[name] = as_of
        if (len(added) + 1) % HOLD_OUT == 0:
            added.append(f"{name},{as_of},held_out,0.00\n")
        else:
            added.append(f"{name},{as_of},reminded,0.85\n")
            reminded_on[name].append(as_of)
            listed.append(row)

    before = read("log.csv")
    options = ["--log", "log.csv", "--tries", str(TRIES), "--hold-out", str(HOLD_OUT), "--record"]
    assert len(listed) == REMINDERS and remind(as_of, 85 * REMINDERS + 84, *options) == listed
    assert read("log.csv") == before + "".join(added)

# The last campaigns' days are cut short by --as-of.
AS_OF, DAYS = "2026-12-31", 45
campaigns = collections.defaultdict(list)
for name, date, group, cost in rows_of("log.csv"):
    campaigns[date].append((name.upper(), group, int(100 * decimal.Decimal(cost))))

expected, warnings = [], []
for date, rows in sorted(campaigns.items()):
    days = min(DAYS, shop.DATES.index(AS_OF) - shop.DATES.index(date))
    last, bought = days_after(date, days), {"reminded": [], "held_out": []}
    for name, group, _ in rows:
        bought[group].append([cents for day, cents in orders[name] if date < day <= last])

    cells = [date, days]
    for people in bought.values():
        cells += [len(people), sum(map(bool, people)), money(sum(map(sum, people)))]
    reminded, held = ([sum(own) for own in people] for people in bought.values())
    extra = sum(reminded) - fractions.Fraction(sum(held) * len(reminded), len(held))
    deviation = statistics.stdev(reminded + held)
    margin = 1.96 * len(reminded) * deviation * (1 / len(reminded) + 1 / len(held)) ** 0.5
    cells += [money(sum(cost for _, _, cost in rows)), money(extra), money(margin)]
    expected.append([str(cell) for cell in cells])

    control = [name for name, group, _ in rows if group == "held_out"]
    if reached := sum(any(date < day < last for day in reminded_on[name]) for name in control):
        warnings.append(
            f"drift: warning: the control group of {date} had {reached:,} of its {len(control):,} "
            "reminded within the days counted"
        )

assert warnings
found = run("results", "orders.csv", "--as-of", AS_OF, "--log", "log.csv", "--days", str(DAYS))
assert list(csv.reader(found.printed[1:])) == expected and found.said == warnings
