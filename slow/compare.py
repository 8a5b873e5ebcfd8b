#!/usr/bin/env python3
"""Times each command of several builds on a large shop, and checks that they print the same.

Run it as `slow/compare.py FOLDER PROGRAM...`. The shop is made in FOLDER, if it isn't there yet.
"""
import filecmp
import os
import subprocess
import sys
import time

ROUNDS = 5
DATES = ["--cutoff", "2025-12-31", "--as-of", "2026-12-31"]


def measure(words, saved_as):
    """Returns the seconds and the peak megabytes of one run."""
    with open(f"{saved_as}.out", "w") as out, open(f"{saved_as}.err", "w") as err:
        start = time.monotonic()
        _, status, usage = os.wait4(subprocess.Popen(words, stdout=out, stderr=err).pid, 0)
        assert status == 0, words
        return time.monotonic() - start, usage.ru_maxrss / 1024


folder, *programs = sys.argv[1:]
if not os.path.exists(f"{folder}/contacts.csv"):
    os.makedirs(folder, exist_ok=True)
    maker = os.path.join(os.path.dirname(__file__), "large_shop.py")
    subprocess.run([sys.executable, maker, folder], check=True)

campaign = ["--contacts", f"{folder}/contacts.csv", "--budget", "51000", "--cost", "0.85"]
for command, options in [("check", []), ("score", []), ("remind", campaign)]:
    for number, program in enumerate(programs):
        words = [program, command, f"{folder}/orders.csv", *DATES, *options]
        runs = sorted(measure(words, f"{folder}/{number}") for _ in range(ROUNDS))
        seconds, megabytes = runs[ROUNDS // 2]
        print(f"{command:7}{seconds:7.3f} s{megabytes:6.0f} MB  {program}")
        for stream in ["out", "err"]:
            assert filecmp.cmp(f"{folder}/0.{stream}", f"{folder}/{number}.{stream}", shallow=False)
