#!/usr/bin/env python3
"""Times the built program, $PROGRAM, on a large family office: twenty reports on 1,000 holdings
and one on 4,000, each with ten years of daily returns. Then it times one within limits.

The files are made in the working folder, and kept for the next run.
"""
import datetime
import math
import os
import random
import subprocess
import time

DAYS, SECTORS = 2520, 10
OPTIONS = ["--cash", "250000", "--fee", "9.95", "--fee-percent", "0.05"]


def any_kind(rng):
    """Returns how far a holding moves with the market, its sector, interest rates and by itself."""
    draw = rng.random()
    if draw < 0.75:
        return 0.01 * rng.gauss(1, 0.3), rng.uniform(0.003, 0.009), 0, rng.uniform(0.006, 0.02)
    if draw < 0.95:
        return rng.gauss(0, 0.0004), 0, rng.uniform(0.001, 0.005), rng.uniform(0.0005, 0.002)
    return rng.gauss(0.001, 0.002), 0, 0, rng.uniform(0.005, 0.02)


def write_holdings(path, size, rng):
    with open(path, "w") as out:
        print("name,quantity,price,lot,target,locked", file=out)
        for i in range(size):
            price = rng.uniform(5, 400)
            quantity = round(rng.lognormvariate(math.log(150_000), 1) / price)
            is_locked = rng.random() < 0.05
            target = "" if is_locked and rng.random() < 0.8 else rng.randint(1, 3)
            lot, locked = rng.choice([1, 10, 100]), "yes" if is_locked else "no"
            print(f"Holding {i},{quantity},{price:.2f},{lot},{target},{locked}", file=out)


def write_returns(path, size, rng):
    starts = [rng.randrange(1, DAYS - 3) if rng.random() < 0.1 else 0 for _ in range(size)]
    kinds = [(start, rng.randrange(SECTORS), *any_kind(rng)) for start in starts]
    with open(path, "w") as out:
        print("date", *(f"Holding {i}" for i in range(size)), sep=",", file=out)
        for day in range(DAYS):
            market, rates = rng.gauss(0.03, 1), rng.gauss(0.03, 1)
            sectors = [rng.gauss(0, 1) for _ in range(SECTORS)]
            cells = [
                f"{a * market + b * sectors[sector] + c * rates + rng.gauss(0, own):.6f}"
                if day >= start else ""
                for start, sector, a, b, c, own in kinds
            ]
            date = datetime.date(2017, 1, 2) + datetime.timedelta(days=day * 365 // 252)
            print(date, ",".join(cells), sep=",", file=out)


def time_reports(size, runs, *limits):
    files = [f"holdings-{size}.csv", f"returns-{size}.csv"]
    if not all(map(os.path.exists, files)):
        rng = random.Random(size)
        write_holdings(files[0], size, rng)
        write_returns(files[1], size, rng)

    started, peak = time.monotonic(), 0
    for _ in range(runs):
        with open(f"report-{size}.txt", "w") as out:
            child = subprocess.Popen([os.environ["PROGRAM"], *files, *OPTIONS, *limits], stdout=out)
            _, status, usage = os.wait4(child.pid, 0)
        assert status == 0
        peak = max(peak, usage.ru_maxrss)

    seconds = time.monotonic() - started
    print(f"{size} holdings: {1000 * seconds / runs:.1f} ms each, {peak / 1024:.0f} MB", *limits)
    return seconds


if __name__ == "__main__":
    print(f"in all: {time_reports(1000, 20) + time_reports(4000, 1):.3f} s")
    assert time_reports(1000, 1, "--max-weight", "0.3", "--max-sales", "5") < 2
