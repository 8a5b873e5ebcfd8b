"""Makes up a shop whose customers follow the model, with orders in 2025 and 2026."""
import datetime
import random

R, ALPHA, A, B = 1.5, 45.0, 0.8, 7.0
DATES = [str(datetime.date(2025, 1, 1) + datetime.timedelta(day)) for day in range(730)]


def write(customers, orders_path, contacts_path, seed=1):
    rng = random.Random(seed)
    by_day = [[] for _ in DATES]
    with open(contacts_path, "w") as contacts:
        contacts.write("customer,opted_out,last_contacted\n")
        for number in range(customers):
            name = f"C{number + 1:04}"
            rate, dropout = rng.gammavariate(R, 1 / ALPHA), rng.betavariate(A, B)
            basket, moment = rng.lognormvariate(3.4, 0.5), rng.randrange(600) + 0.5
            while moment < len(DATES):
                day = int(moment)
                by_day[day].append(f"{name},{DATES[day]},{basket * (0.5 + rng.random()):.2f}\n")
                if rng.random() < dropout:
                    break
                moment += rng.expovariate(rate)
            if rng.random() < 0.4:
                opted_out = "yes" if rng.random() < 0.25 else "no"
                contacts.write(f"{name},{opted_out},{rng.choice(DATES[-120:] + [''] * 30)}\n")
    with open(orders_path, "w") as orders:
        orders.write("customer,date,amount\n")
        for rows in by_day:
            orders.writelines(rows)
