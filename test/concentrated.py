#!/usr/bin/env python3
"""Runs the built program, $PROGRAM, on 4,000 holdings, with and without a large locked stake that
the bonds hedge, and checks that the stake doesn't make it far slower.
"""
import os
import random
import resource
import subprocess

SIZE, MONTHS = 4000, 60


def write_returns():
    rng = random.Random(1)
    kinds = [
        (rng.gauss(-0.001, 0.002), 0, rng.uniform(0.005, 0.02), rng.uniform(0.002, 0.01))
        if i % 5 == 4 else (rng.gauss(0.04, 0.01), rng.uniform(0.01, 0.04), 0, 0.05)
        for i in range(SIZE)
    ]
    with open("returns.csv", "w") as out:
        print("date", *(f"H{i}" for i in range(SIZE)), sep=",", file=out)
        for month in range(MONTHS):
            market, rates, *sectors = (rng.gauss(0, 1) for _ in range(11))
            cells = (
                f"{a * market + b * sectors[i % 9] + c * rates + rng.gauss(0, own):.6f}"
                for i, (a, b, c, own) in enumerate(kinds)
            )
            print(f"{2020 + month // 12}-{month % 12 + 1:02}-28", *cells, sep=",", file=out)


def run(stake):
    """Returns the report, and the processor time that it took, which other work hardly changes."""
    with open("holdings.csv", "w") as out:
        print("name,quantity,price,lot,target,locked", f"H0,{stake},100,1,,yes", sep="\n", file=out)
        for i in range(1, SIZE):
            print(f"H{i},1000,100,1,1,no", file=out)

    before = resource.getrusage(resource.RUSAGE_CHILDREN).ru_utime
    command = [os.environ["PROGRAM"], "holdings.csv", "returns.csv"]
    report = subprocess.run(command, check=True, stdout=subprocess.PIPE, text=True).stdout
    return report, resource.getrusage(resource.RUSAGE_CHILDREN).ru_utime - before


write_returns()
_, usual = run(0)
report, seconds = run(10 * 1000 * SIZE)
print(f"{usual:.2f} s without the stake, and {seconds:.2f} s with it")
assert "No mix was found" in report and "Risk after the trades" in report
assert seconds < 150 * usual
