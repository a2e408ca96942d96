#!/usr/bin/env python3
"""Runs the built program on each example as its rates drift, and audits each report and price list.

The audit reads only the files, and calculates with exact fractions.
"""
import csv
import json
import os
import random
import subprocess
from fractions import Fraction
from math import ceil, floor
from pathlib import Path

EXAMPLE = Path(__file__).resolve().parent.parent / "example"
DECIMALS = {"CLP": 0, "JPY": 0, "KRW": 0, "VND": 0, "KWD": 3}
WEEKS = 52


def read_rows(path):
    with open(path, encoding="utf-8", newline="") as file:
        return list(csv.DictReader(file))


def decimals(country):
    return DECIMALS.get(country["currency"], 2)


def kept(setup, price, country, rate):
    def to_coins(amount):
        scale = 10 ** decimals(country)
        return Fraction(floor(amount * scale + Fraction(1, 2)), scale)

    tax = country["tax_percent"] if country.get("tax_in_price", True) else 0
    fee = country.get("store_fee_percent", setup["store_fee_percent"])
    net = price - to_coins(price * tax / (100 + tax))
    return Fraction(floor((net - to_coins(net * fee / 100)) / rate * 10_000), 10_000)


def has_ending(text, ending):
    if "." in ending:
        return text.endswith(ending)
    return Fraction(text).denominator == 1 and str(Fraction(text)).endswith(ending)


def real_saving(prices, plan, saving):
    full = saving["times"] * Fraction(prices[saving["versus"]])
    return 100 * (1 - Fraction(prices[plan["name"]]) / full)


def figure(setup, saving, advertised):
    """Returns the nearest multiple of any step that's true and isn't 0, or else the whole percent.

    The advertised percent takes the place of a multiple that's under it.
    """
    whole, step = floor(saving), setup.get("claim_step_percent")
    multiples = [m for m in range(step, 100, step) if m <= saving] if step else []
    nearest = min(multiples, key=lambda multiple: abs(multiple - whole), default=whole)
    return advertised if nearest < advertised else nearest


def region_of(setup, country):
    return next((r for r in setup.get("regions", []) if r["name"] == country.get("region")), {})


def target(plan, level):
    return Fraction(ceil(plan["keep"] * level * 100), 10_000)


def level_of(setup, region):
    level = region.get("level_percent", 100)
    while level < 100 and any(10 * target(p, level) < 11 * p.get("floor", 0) for p in setup["plans"]):
        level += 1
    return level


def heading_of(setup, country):
    heading = f"{country['name']} ({country['currency']})"
    if region := region_of(setup, country):
        level, asked = level_of(setup, region), region["level_percent"]
        heading += f", {region['name']} at {level}%"
        if level != asked:
            heading += f" (raised from {asked}%)"
    return heading


def meets_constraints(setup, prices, country, rate):
    region = region_of(setup, country)
    tolerance = region.get("tolerance", setup["tolerance"])
    for plan in setup["plans"]:
        text = prices[plan["name"]]
        amount = kept(setup, Fraction(text), country, rate)
        if fixed := country.get("fixed", {}).get(plan["name"]):
            suits = Fraction(text) == Fraction(fixed)
        else:
            gain = 100 * (amount / target(plan, level_of(setup, region)) - 1)
            suits = -tolerance["below_percent"] <= gain <= tolerance["above_percent"]
        if not (
            any(has_ending(text, ending) for ending in setup["endings"][country["currency"]])
            and suits
            and amount >= plan.get("floor", 0)
            and all(real_saving(prices, plan, s) >= s["percent"] for s in plan.get("savings", []))
        ):
            return False
    return True


def audit(setup, rows, country, rate, previous):
    """Checks one country's part of the price list, and returns its prices by plan."""
    by_plan = {row["plan"]: row for row in rows if row["country"] == country["name"]}
    prices = {name: row["price"] for name, row in by_plan.items()}
    assert meets_constraints(setup, prices, country, rate), by_plan
    if previous and meets_constraints(setup, previous, country, rate):
        assert prices == previous, by_plan

    for plan in setup["plans"]:
        row = by_plan[plan["name"]]
        assert len(row["price"].partition(".")[2]) == decimals(country), row
        assert row["claims"] == "; ".join(
            f"Save {figure(setup, real_saving(prices, plan, s), s['percent'])}%"
            f" compared with {s['times']} × {s['versus']}"
            for s in plan.get("savings", [])
        ), row
    return prices


def audit_report(setup, section, rows, country, rate, previous):
    """Checks that a country's part of the report agrees with the saved list and the one before."""
    heading, *lines = (" ".join(line.split()) for line in section.splitlines())
    assert heading == heading_of(setup, country), section
    prices, claims = [], []
    for row in rows:
        if row["country"] == country["name"]:
            plan, price, was = row["plan"], row["price"], previous.get(row["plan"])
            amount = float(kept(setup, Fraction(price), country, rate))
            label = "new" if was is None else "unchanged" if was == price else f"was {was}"
            if plan in country.get("fixed", {}):
                label += ", fixed"
            prices.append(f"{plan} {price} keeps {amount:.4f} {setup['home_currency']} {label}")
            claims += [f"Claim for {plan}: {claim}" for claim in row["claims"].split("; ") if claim]
    assert [line for line in lines if not line.startswith("Why ")] == prices + claims, section


def drift(path, fewest_changes):
    """Returns the lines of the year's reports, apart from their claims."""
    setup = json.loads(path.read_bytes(), parse_float=Fraction)
    Path("prices.csv").unlink(missing_ok=True)
    rng = random.Random(1)
    rates = {row["currency"]: row["rate"] for row in read_rows(EXAMPLE / "rates.csv")}
    on_sale, total_changes, lines = {}, 0, []
    for week in range(WEEKS):
        Path("rates.csv").write_text("currency,rate\n" + "".join(f"{c},{r}\n" for c, r in rates.items()))
        command = [os.environ["PROGRAM"], path, "rates.csv", "--out", "prices.csv"]
        if week > 0:
            command += ["--current", "prices.csv"]
        report = subprocess.check_output(command, encoding="utf-8")
        *sections, _summary = report.split("\n\n")
        lines += [line for line in report.splitlines() if not line.startswith("  Claim for ")]

        rows = read_rows("prices.csv")
        for country, section in zip(setup["countries"], sections, strict=True):
            previous = on_sale.get(country["name"], {})
            rate = Fraction(rates[country["currency"]])
            prices = audit(setup, rows, country, rate, previous)
            audit_report(setup, section, rows, country, rate, previous)
            for plan, old_price in previous.items():
                changed = prices[plan] != old_price
                assert changed == (f"Why {plan} changed" in section), section
                total_changes += changed
            on_sale[country["name"]] = prices

        for code, rate in rates.items():
            if code != setup["home_currency"]:
                rates[code] = f"{float(rate) * rng.uniform(0.97, 1.03):.6f}"

    # Some prices have to move, or the audit saw little. On average each moves under twice a year.
    assert fewest_changes <= total_changes < 2 * len(rows), total_changes
    return lines


def drift_with_and_without_step(name, step, fewest_changes):
    plain, stepped = EXAMPLE / name, Path("stepped.json")
    stepped.write_text(json.dumps({**json.loads(plain.read_bytes()), "claim_step_percent": step}))
    assert drift(plain, fewest_changes) == drift(stepped, fewest_changes), name


drift_with_and_without_step("setup.json", step=5, fewest_changes=30)
drift_with_and_without_step("markets.json", step=20, fewest_changes=5)
