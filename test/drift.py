#!/usr/bin/env python3
"""Runs the built program on the example as its rates drift, and audits each report and price list.

The audit reads only the files, and calculates with exact fractions.
"""
import csv
import json
import os
import random
import subprocess
from fractions import Fraction
from math import floor
from pathlib import Path

EXAMPLE = Path(__file__).resolve().parent.parent / "example"
DECIMALS = {"CLP": 0, "JPY": 0, "KRW": 0, "VND": 0, "KWD": 3}
SETUP = json.loads((EXAMPLE / "setup.json").read_bytes(), parse_float=Fraction)
WEEKS = 52


def read_rows(path):
    with open(path, encoding="utf-8", newline="") as file:
        return list(csv.DictReader(file))


def decimals(country):
    return DECIMALS.get(country["currency"], 2)


def kept(price, country, rate):
    def to_coins(amount):
        scale = 10 ** decimals(country)
        return Fraction(floor(amount * scale + Fraction(1, 2)), scale)

    tax = country["tax_percent"] if country.get("tax_in_price", True) else 0
    fee = country.get("store_fee_percent", SETUP["store_fee_percent"])
    net = price - to_coins(price * tax / (100 + tax))
    return Fraction(floor((net - to_coins(net * fee / 100)) / rate * 10_000), 10_000)


def has_ending(text, ending):
    if "." in ending:
        return text.endswith(ending)
    return Fraction(text).denominator == 1 and str(Fraction(text)).endswith(ending)


def real_saving(prices, plan, saving):
    full = saving["times"] * Fraction(prices[saving["versus"]])
    return 100 * (1 - Fraction(prices[plan["name"]]) / full)


def meets_constraints(prices, country, rate):
    tolerance = SETUP["tolerance"]
    for plan in SETUP["plans"]:
        text = prices[plan["name"]]
        gain = 100 * (kept(Fraction(text), country, rate) / plan["keep"] - 1)
        if not (
            any(has_ending(text, ending) for ending in SETUP["endings"][country["currency"]])
            and -tolerance["below_percent"] <= gain <= tolerance["above_percent"]
            and all(real_saving(prices, plan, s) >= s["percent"] for s in plan.get("savings", []))
        ):
            return False
    return True


def audit(rows, country, rate, previous):
    """Checks one country's part of the price list, and returns its prices by plan."""
    by_plan = {row["plan"]: row for row in rows if row["country"] == country["name"]}
    prices = {name: row["price"] for name, row in by_plan.items()}
    assert meets_constraints(prices, country, rate), by_plan
    if previous and meets_constraints(previous, country, rate):
        assert prices == previous, by_plan

    for plan in SETUP["plans"]:
        row = by_plan[plan["name"]]
        assert len(row["price"].partition(".")[2]) == decimals(country), row
        assert row["claims"] == "; ".join(
            f"Save {floor(real_saving(prices, plan, s))}% compared with {s['times']} × {s['versus']}"
            for s in plan.get("savings", [])
        ), row
    return prices


def audit_report(section, rows, country, rate, previous):
    """Checks that a country's part of the report agrees with the saved list and the one before."""
    heading, *lines = (" ".join(line.split()) for line in section.splitlines())
    assert heading == f"{country['name']} ({country['currency']})", section
    prices, claims = [], []
    for row in rows:
        if row["country"] == country["name"]:
            plan, price, was = row["plan"], row["price"], previous.get(row["plan"])
            amount = float(kept(Fraction(price), country, rate))
            label = "new" if was is None else "unchanged" if was == price else f"was {was}"
            prices.append(f"{plan} {price} keeps {amount:.4f} {SETUP['home_currency']} {label}")
            claims += [f"Claim for {plan}: {claim}" for claim in row["claims"].split("; ") if claim]
    assert [line for line in lines if not line.startswith("Why ")] == prices + claims, section


def main():
    rng = random.Random(1)
    rates = {row["currency"]: row["rate"] for row in read_rows(EXAMPLE / "rates.csv")}
    on_sale, total_changes = {}, 0
    for week in range(WEEKS):
        Path("rates.csv").write_text("currency,rate\n" + "".join(f"{c},{r}\n" for c, r in rates.items()))
        command = [os.environ["PROGRAM"], EXAMPLE / "setup.json", "rates.csv", "--out", "prices.csv"]
        if week > 0:
            command += ["--current", "prices.csv"]
        *sections, _summary = subprocess.check_output(command, encoding="utf-8").split("\n\n")

        rows = read_rows("prices.csv")
        for country, section in zip(SETUP["countries"], sections, strict=True):
            previous = on_sale.get(country["name"], {})
            rate = Fraction(rates[country["currency"]])
            prices = audit(rows, country, rate, previous)
            audit_report(section, rows, country, rate, previous)
            for plan, old_price in previous.items():
                changed = prices[plan] != old_price
                assert changed == (f"Why {plan} changed" in section), section
                total_changes += changed
            on_sale[country["name"]] = prices

        for code, rate in rates.items():
            if code != SETUP["home_currency"]:
                rates[code] = f"{float(rate) * rng.uniform(0.97, 1.03):.6f}"

    # Some prices have to move, or the audit saw little. On average each moves under twice a year.
    assert 30 <= total_changes < 2 * len(rows), total_changes


main()
