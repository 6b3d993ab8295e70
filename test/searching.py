#!/usr/bin/env python3
"""Runs the built program, $PROGRAM, on a thousand holdings whose lists call for the longest search,
and checks what it gains and how long it takes.
"""
import os
import random
import re
import resource
import subprocess

SIZE, MONTHS = 1000, 120

# Three seconds on four cores. It's processor time, which other work hardly changes.
MAX_SECONDS = 12


def write_inputs(extra):
    """Writes holdings in lots of 50,000, a fifth of them hedges, and the extra one that's named."""
    rng = random.Random(1)
    with open("holdings.csv", "w") as out:
        print("name,quantity,price,lot,target,locked", extra, sep="\n", file=out)
        for i in range(SIZE):
            lots = round(rng.lognormvariate(1, 0.9))
            print(f"H{i},{500 * lots},100,500,{rng.randint(1, 3)},no", file=out)

    kinds = [
        (-rng.uniform(0.002, 0.02), 0.02) if i % 5 == 4 else (rng.uniform(0.01, 0.06), 0.04)
        for i in range(SIZE)
    ]
    with open("returns.csv", "w") as out:
        print("date,Stake,Building,Deposit", *(f"H{i}" for i in range(SIZE)), sep=",", file=out)
        for month in range(MONTHS):
            market = rng.gauss(0, 1)
            cells = [beta * market + rng.gauss(0, own) for beta, own in [(0.05, 0.04)] * 2 + kinds]
            cells.insert(2, 0.003 if month < MONTHS / 2 else 0.0031)
            date = f"{2015 + month // 12}-{month % 12 + 1:02}-28"
            print(date, *(f"{cell:.5f}" for cell in cells), sep=",", file=out)


def run(*limits):
    """Returns the distances before and after the trades."""
    before = resource.getrusage(resource.RUSAGE_CHILDREN).ru_utime
    command = [os.environ["PROGRAM"], "holdings.csv", "returns.csv", *limits]
    report = subprocess.run(command, check=True, stdout=subprocess.PIPE, text=True).stdout
    seconds = resource.getrusage(resource.RUSAGE_CHILDREN).ru_utime - before

    distances = [float(one) for one in re.findall(r"Distance from the targets: (\S+) ", report)]
    print(f"  {distances[0]:.2f} to {distances[-1]:.2f} points in {seconds:.2f} s", *limits)
    assert seconds < MAX_SECONDS
    return distances[0], distances[-1]


def check(extra, limits, tighter):
    print(extra)
    write_inputs(extra)
    (now, reached), (_, closer) = run(*limits), run(*tighter)
    assert reached <= closer + 1 or now - reached >= 0.8 * (now - closer)


check("Stake,300000,100,1,,yes", [], ["--max-sales", "30"])
check("Deposit,1000000,1,1,4,no", [], ["--max-sales", "30"])
check("Building,1,100000000,1,10,no", ["--max-sales", "30"], ["--max-sales", "10"])
run("--max-sales", "30", "--max-weight", "0.3", "--fee", "5")
