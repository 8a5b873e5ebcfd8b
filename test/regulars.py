#!/usr/bin/env python3
"""Runs $PROGRAM on a shop of 50,000, where one in five buys once and leaves, and the rest stay."""
import datetime
import random
import sys

sys.dont_write_bytecode = True
from program import run

DATES = ["--cutoff", "2026-10-02", "--as-of", "2026-12-31"]

rng, first_day = random.Random(1), datetime.date(2025, 10, 3)
with open("orders.csv", "w") as orders, open("contacts.csv", "w") as contacts:
    orders.write("customer,date,amount\n")
    contacts.write("customer,opted_out,last_contacted\n")
    for number in range(50_000):
        moment, rate, stays = rng.random() * 365, rng.gammavariate(0.5, 1 / 15), rng.random() >= 0.2
        while moment < 455:
            orders.write(f"c{number},{first_day + datetime.timedelta(int(moment))},40.00\n")
            moment += rng.expovariate(rate) if stays else 455

report = run("check", "orders.csv", *DATES).printed
assert report[1:5] == [
    "  buying          r 0.5707, alpha 17.1907 days",
    "  dropping out    a 0.0007, b 0.0023",
    "  mean purchase   41.73",
    "  log-likelihood  -925346.38",
], report[:5]
campaign = ["--contacts", "contacts.csv", "--budget", "1000.00", "--cost", "0.85"]
listed = run("remind", "orders.csv", *DATES, *campaign).printed[1:]
assert len(listed) == 1176, len(listed)
