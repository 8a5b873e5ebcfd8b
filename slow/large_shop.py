"""Makes up a large shop's five-year export: about 22 million orders from 1.5 million customers.

Run it as `python3 large_shop.py FOLDER [CUSTOMERS]`. It writes orders.csv and contacts.csv there.
"""
import datetime
import random
import sys

R, ALPHA, A, B = 0.85, 9.0, 0.45, 1.02
DATES = [str(datetime.date(2022, 1, 1) + datetime.timedelta(day)) for day in range(1826)]
DOMAINS = ["example.com"] * 4 + ["example.org", "example.net", "mail.example", "post.example.org"]
CHANNELS = ["web", "web", "app", "store", "phone"]


def words(rng, count, syllables):
    sounds = [start + end for start in "bcdfghjklmnprstvwz" for end in ["a", "e", "i", "o", "an"]]
    return ["".join(rng.choices(sounds, k=rng.choice(syllables))) for _ in range(count)]


def addresses(rng, count):
    given, family, found = words(rng, 600, [2, 2, 3]), words(rng, 8000, [2, 3, 3, 4]), {}
    while len(found) < count:
        first, last = (names[int(len(names) * rng.random() ** 2)] for names in (given, family))
        local = rng.choice([f"{first}.{last}", f"{first}{last}", f"{first[0]}{last}"])
        local += rng.choice(["", str(rng.randrange(100)), str(rng.randrange(1950, 2005))])
        found[f"{local.title() if rng.random() < 0.03 else local}@{rng.choice(DOMAINS)}"] = None
    return list(found)


def write(folder, customers):
    rng = random.Random(1)
    names = addresses(rng, customers)
    by_day = [[] for _ in DATES]
    for name in names:
        rate, dropout = rng.gammavariate(R, 1 / ALPHA), rng.betavariate(A, B)
        basket, moment = rng.lognormvariate(3.6, 0.6), rng.randrange(len(DATES)) + 0.5
        while moment < len(DATES):
            day, amount = int(moment), basket * (0.5 + rng.random())
            by_day[day].append(f"{name},{DATES[day]},{amount:.2f},{rng.choice(CHANNELS)}\n")
            if rng.random() < dropout:
                break
            moment += rng.expovariate(min(rate, 0.5))

    with open(f"{folder}/orders.csv", "w") as orders:
        orders.write("order,customer,date,amount,channel\n")
        number = 10_000_000
        for rows in by_day:
            rng.shuffle(rows)
            orders.writelines(f"{number + i},{row}" for i, row in enumerate(rows))
            number += len(rows)

    with open(f"{folder}/contacts.csv", "w") as contacts:
        contacts.write("customer,opted_out,last_contacted\n")
        days = DATES[-365:] + [""] * 60
        for name in rng.choices(names, k=customers * 2 // 5):
            spelling = rng.choices([name, name.upper(), f"x{name}"], [97, 2, 1])[0]
            opted_out = "yes" if rng.random() < 0.2 else "no"
            contacts.write(f"{spelling},{opted_out},{rng.choice(days)}\n")


if __name__ == "__main__":
    write(sys.argv[1], int(sys.argv[2]) if len(sys.argv) > 2 else 1_500_000)
