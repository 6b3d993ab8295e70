#!/usr/bin/env python3
"""Blanks the start of some columns in ten years of days for 200 holdings, and checks that the built
program, $PROGRAM, keeps their correlations within the limits in README.md.
"""
import csv
import datetime
import os
import random
import statistics
import subprocess

SIZE, DAYS = 200, 2520


def sectors_with_twins(rng):
    """Returns each holding's sector, and a function that draws one day's returns."""
    sectors = [i % 10 for i in range(SIZE)]
    loadings = [(rng.gauss(0.8, 0.25), rng.gauss(0.9, 0.25)) for _ in sectors]

    def draw():
        market, moves = rng.gauss(0, 1), [rng.gauss(0, 1) for _ in range(10)]
        day = [a * market + b * moves[s] + rng.gauss(0, 1) for s, (a, b) in zip(sectors, loadings)]
        day[0], day[11] = day[10] + rng.gauss(0, 0.3), rng.gauss(0, 0.1) - day[1]
        return day

    return sectors, draw


def one_small_sector(rng):
    """The rest are unrelated, so the correlations are shrunk most of the way."""
    def draw():
        move = rng.gauss(0, 1.5)
        return [rng.gauss(0, 1) + move * (i < 4) for i in range(SIZE)]

    return [max(i, 3) for i in range(SIZE)], draw


def correlations(rows, starts):
    with open("returns.csv", "w") as out:
        print("date", *(f"H{i}" for i in range(SIZE)), sep=",", file=out)
        for day, row in enumerate(rows):
            date = datetime.date(2017, 1, 2) + datetime.timedelta(days=day * 365 // 252)
            cells = (cell if day >= start else "" for cell, start in zip(row, starts))
            print(date, ",".join(cells), sep=",", file=out)

    command = [os.environ["PROGRAM"], "holdings.csv", "returns.csv", "--csv", "covariance"]
    shown = subprocess.run(command, check=True, stdout=subprocess.PIPE, text=True).stdout
    cells = [list(map(float, row[1:])) for row in list(csv.reader(shown.splitlines()))[1:]]
    roots = [row[i] ** 0.5 for i, row in enumerate(cells)]
    return [[cell / (a * b) for cell, b in zip(row, roots)] for row, a in zip(cells, roots)]


def check(market, close_links):
    inside, outside = [], []
    late = range(0, SIZE, 11)
    for seed in range(4):
        sectors, draw = market(random.Random(seed))
        rows = [[f"{0.007 * move:.6f}" for move in draw()] for _ in range(DAYS)]
        whole = correlations(rows, [0] * SIZE)
        pairs = [(a, b) for a in late for b in range(SIZE) if a != b]
        close = [(a, b) for a, b in pairs if abs(whole[a][b]) >= 0.9]
        assert len(close) == close_links, close

        for left in (100, 250):
            cut = correlations(rows, [DAYS - left if i in late else 0 for i in range(SIZE)])
            assert all(abs(cut[a][b] - whole[a][b]) <= 0.1 for a, b in close), (seed, left)

        for a, b in pairs:
            (inside if sectors[a] == sectors[b] else outside).append(cut[a][b] - whole[a][b])

    changes = statistics.fmean(inside), statistics.fmean(outside)
    assert all(abs(change) <= 0.05 for change in changes), changes
    print("{}: {:+.3f} within sectors, {:+.3f} outside".format(market.__name__, *changes))


with open("holdings.csv", "w") as out:
    print("name,quantity,price,lot,target,locked", file=out)
    for i in range(SIZE):
        print(f"H{i},100,10,1,1,no", file=out)

check(sectors_with_twins, 2)
check(one_small_sector, 0)
