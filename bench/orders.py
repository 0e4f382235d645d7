"""Prints the export that coltype is timed on: python3 bench/orders.py 20000000 > tmp/orders.csv"""
import random
import sys

rng = random.Random(1)
customers = [str(n) for n in rng.sample(range(10**7, 10**8), 400_000)]
serials = [f"89{rng.randrange(10**18):018}" for _ in range(400_000)]
notes = [""] * 7 + ["gift", "leave at door", "call first", "fragile", "rush"]
notes += ['"ring twice, then wait"', '"said ""thanks"""']

print("order_id,customer_id,date,quantity,price,rate,latitude,score,zip,sim,tokens,note")
order = 1_541_815_603_606_036_480
for _ in range(int(sys.argv[1])):
    order += rng.randint(1, 4000)
    date = f"{rng.randint(2019, 2026)}-{rng.randint(1, 12):02}-{rng.randint(1, 28):02}"
    tokens = "" if rng.randrange(5) else f"{rng.randint(1000, 9999)}.{rng.randrange(10**18):018}"
    sys.stdout.write(
        f"{order},{rng.choice(customers)},{date},{rng.randint(1, 40)},{rng.uniform(0, 2000):.2f},"
        f"{rng.uniform(0.5, 2):.6f},{rng.uniform(-90, 90):.7f},{rng.random()},"
        f"{rng.randrange(100_000):05},{rng.choice(serials)},{tokens},{rng.choice(notes)}\n"
    )
