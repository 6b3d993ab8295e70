#!/usr/bin/env python3
"""Runs the built program, $PROGRAM, on large made-up portfolios, and audits what it prints.

The audit uses Python's exact decimals, and none of the program's own sums.
To try another size, pass the numbers of holdings and of days.
"""
import csv
import datetime
import math
import os
import random
import re
import subprocess
import sys
import time
from decimal import ROUND_HALF_UP, Decimal

CASH, FEE, FEE_PERCENT = Decimal("250000.00"), Decimal("4.95"), Decimal("0.03")


def write_inputs(size, days):
    rng = random.Random(size + days)
    holdings, kinds = [], []
    for i in range(size):
        price = Decimal(rng.randint(50_000, 4_000_000)) / 10_000
        locked = i % 50 == 7
        holdings.append({
            "name": f"H{i}",
            "quantity": int(rng.lognormvariate(12.5, 1) / float(price)),
            "price": price,
            "lot": rng.choice([1, 1, 10, 100]),
            "target": "" if locked else rng.choice([1, 1, 2, 5]) * (i % 97 != 3),
            "locked": "yes" if locked else "no",
        })
        start = rng.randrange(days - 3) if i % 10 == 9 else 0
        beta = rng.gauss(-0.1, 0.2) if i % 6 == 0 else rng.gauss(1, 0.3)
        kinds.append((start, rng.uniform(0.003, 0.012), beta, i % 12))

    with open("holdings.csv", "w") as out:
        writer = csv.DictWriter(out, holdings[0].keys())
        writer.writeheader()
        writer.writerows(holdings)

    with open("returns.csv", "w") as out:
        print("date", *(holding["name"] for holding in holdings), sep=",", file=out)
        for day in range(days):
            market, sectors = rng.gauss(0, 1), [rng.gauss(0, 0.7) for _ in range(12)]
            cells = [
                f"{scale * (beta * market + sectors[sector] + rng.gauss(0, 0.8)):.6f}"
                if day >= start else ""
                for start, scale, beta, sector in kinds
            ]
            date = datetime.date(2010, 1, 1) + datetime.timedelta(days=day * 365 // 252)
            print(date, ",".join(cells), sep=",", file=out)

    return holdings


def run(*options):
    terms = ["--cash", str(CASH), "--fee", str(FEE), "--fee-percent", str(FEE_PERCENT)]
    command = [os.environ["PROGRAM"], "holdings.csv", "returns.csv", *terms, *options]
    return subprocess.run(command, check=True, stdout=subprocess.PIPE, text=True).stdout


def to_cents(amount):
    return amount.quantize(Decimal("0.01"), ROUND_HALF_UP)


def audit_trades(holdings, report, *options):
    """Checks each trade and the cash, and returns the holdings that the trades would leave."""
    after = {holding["name"]: dict(holding) for holding in holdings}
    cash = CASH
    for trade in csv.DictReader(run("--csv", "trades", *options).splitlines()):
        holding, quantity = after[trade["name"]], int(trade["quantity"])
        amount = to_cents(quantity * holding["price"])
        fee = FEE + to_cents(abs(amount) * FEE_PERCENT / 100)
        assert (Decimal(trade["amount"]), Decimal(trade["fee"])) == (amount, fee), trade
        assert holding["locked"] == "no" and quantity % holding["lot"] == 0, trade
        holding["quantity"] += quantity
        assert holding["quantity"] >= 0, trade
        cash -= amount + fee

    assert cash >= 0 and re.search(f"= Cash after +{cash:,}\n", report), cash
    return list(after.values())


def audit_risk(holdings, covariance, section):
    """Checks a table of contributions, and returns the distance from the targets, in points."""
    values = [float(to_cents(holding["quantity"] * holding["price"])) for holding in holdings]
    parts = [
        value * math.fsum(cell * other for cell, other in zip(row, values))
        for value, row in zip(values, covariance)
    ]
    variance = math.fsum(parts)
    shown = dict(re.findall(r"^(H\d+|Total) .*% +\S+ +(\S+)%", section, re.MULTILINE)[::-1])
    assert shown["Total"] == "100.00"
    for holding, part in zip(holdings, parts):
        assert abs(float(shown[holding["name"]]) - 100 * part / variance) < 0.00501, holding

    pairs = [(part, h["target"]) for part, h in zip(parts, holdings) if h["target"] != ""]
    shared, wanted = map(math.fsum, zip(*pairs))
    distance = 100 * math.hypot(*(part / shared - target / wanted for part, target in pairs))
    assert f"Distance from the targets: {distance:.2f} points" in section, distance
    return distance


def sections_of(report):
    return dict(part.split(" ==\n", 1) for part in report.split("== ")[1:])


def audit_limits(holdings, covariance, max_weight, max_sales):
    """Checks a run with both limits, and returns the distance, the holdings over and the time."""
    limits = ["--max-weight", str(max_weight), "--max-sales", str(max_sales)]
    started = time.monotonic()
    report = run(*limits)
    seconds = time.monotonic() - started

    after = audit_trades(holdings, report, *limits)
    cash = Decimal(re.search(r"= Cash after +(\S+)", report)[1].replace(",", ""))
    today = CASH + sum(to_cents(h["quantity"] * h["price"]) for h in holdings)
    total = cash + sum(to_cents(h["quantity"] * h["price"]) for h in after)
    sales, over = 0, []
    for old, new in zip(holdings, after):
        sales += to_cents(max(old["quantity"] - new["quantity"], 0) * old["price"])
        if 100 * to_cents(new["quantity"] * new["price"]) > max_weight * total:
            assert new["quantity"] <= old["quantity"], new
            over.append(new)

    assert 100 * sales <= max_sales * today and cash < 1000, (sales, cash)
    assert f"Sales are {100 * sales / today:.2f}% of the portfolio" in report
    assert re.findall(r"^(H\d+) is at ", report, re.MULTILINE) == [h["name"] for h in over]

    # Without its last column, the table is as it is with no limits.
    table = re.sub(r"(?m)^(H\d+ .*?) +\S+%$", r"\1", sections_of(report)["Risk after the trades"])
    return audit_risk(after, covariance, table), [h for h in over if h["locked"] == "no"], seconds


def check(size, days):
    holdings = write_inputs(size, days)
    started = time.monotonic()
    report = run()
    seconds = time.monotonic() - started

    sections = sections_of(report)
    rows = list(csv.reader(run("--csv", "covariance").splitlines()))
    covariance = [[float(cell) for cell in row[1:]] for row in rows[1:]]
    now = audit_risk(holdings, covariance, sections["Risk now"])
    after = audit_risk(audit_trades(holdings, report), covariance, sections["Risk after the trades"])
    assert after < now / 10, (now, after)
    assert "Traded" in sections["Test on later data"]
    print(f"{size} holdings, {days} days: {now:.2f} to {after:.2f} points in {seconds:.2f} s")

    # Selling down to four times an equal weight takes more than the first allowance.
    for max_sales, can_sell_down in (2, False), (25, True):
        max_weight = round(Decimal(400) / size, 4)
        limited, over, seconds = audit_limits(holdings, covariance, max_weight, max_sales)
        assert limited < now and can_sell_down == (not over), (limited, over)
        print(f"  selling at most {max_sales}%: {limited:.2f} points in {seconds:.2f} s")


def make_gaps(holdings):
    """Blanks up to a tenth of each history, scattered or at its end.

    Returns each holding's count of gaps, and the variance that it should have once they're filled.
    """
    rng = random.Random(len(holdings))
    with open("returns.csv") as file:
        rows = list(csv.reader(file))

    counts, variances = [], []
    for column in range(1, len(holdings) + 1):
        history = [row for row in rows[1:] if row[column]]
        count = rng.choice([len(history) // 10, rng.randint(0, len(history) // 10)])
        for row in rng.sample(history[1:], count) if column % 7 else history[len(history) - count:]:
            row[column] = ""

        known = [float(row[column]) for row in history if row[column]]
        mean = math.fsum(known) / len(known)
        counts.append(count)
        variances.append(math.fsum((one - mean) ** 2 for one in known) / (len(history) - 1))

    with open("returns.csv", "w") as out:
        csv.writer(out).writerows(rows)

    return counts, variances


def check_gaps(size, days):
    holdings = write_inputs(size, days)
    counts, variances = make_gaps(holdings)
    started = time.monotonic()
    report = run("--fill-gaps")
    seconds = time.monotonic() - started

    sections, most = sections_of(report), max(counts)
    line = f"{sum(counts):,}, the most in H{counts.index(most)} ({most:,})"
    assert sections["Estimate"].endswith(f"\nGaps filled with average returns: {line}.\n\n")
    rows = list(csv.reader(run("--fill-gaps", "--csv", "covariance").splitlines()))
    covariance = [[float(cell) for cell in row[1:]] for row in rows[1:]]
    for i, variance in enumerate(variances):
        assert math.isclose(covariance[i][i], variance, rel_tol=1e-9), holdings[i]

    now = audit_risk(holdings, covariance, sections["Risk now"])
    traded = audit_trades(holdings, report, "--fill-gaps")
    after = audit_risk(traded, covariance, sections["Risk after the trades"])
    assert after < now / 10, (now, after)
    print(f"  with {sum(counts):,} gaps: {now:.2f} to {after:.2f} points in {seconds:.2f} s")


if len(sys.argv) == 3:
    check(int(sys.argv[1]), int(sys.argv[2]))
    check_gaps(int(sys.argv[1]), int(sys.argv[2]))
else:
    check(1000, 2520)
    check_gaps(1000, 2520)
    check(500, 60)
    check(1000, 48)  # So few periods that close links are multiplied by the shortcut.
