#!/usr/bin/env python3
"""Runs each command on a building far larger than any real one, and adds up what it prints."""

import json
import os
import random
import subprocess
from decimal import Decimal

APARTMENTS = 10_000
BILL = Decimal("123456789.01")
KINDS = ["living_room", "bedroom", "kitchen", "bathroom", "hall"]
rng = random.Random(1)


def room(apartment, kind):
    reading = "failed" if rng.random() < 0.1 else {"count": rng.randrange(3000)}
    radiator = {"device": f"{apartment}-{kind}", "watts": rng.randrange(300, 2500), "reading": reading}
    return {"name": kind, "kind": kind, "outside_walls": rng.randrange(4), "radiators": [radiator]}


def meters():
    working = {"start": 10, "end": rng.randrange(10, 90)}
    return rng.choices([[working], [working, "failed"], ["failed"]], [18, 1, 1])[0]


def apartment(number):
    return {
        "name": f"No.{number}",
        "floor_area": rng.randrange(30, 150),
        "advance_payments": 12000,
        "hot_water_meters": meters(),
        "rooms": [room(number, kind) for kind in KINDS],
    }


def run(command):
    return subprocess.check_output([os.environ["PROGRAM"], command, "building.json"], encoding="utf-8")


def amounts(text, start, column):
    lines = [line for line in text.splitlines() if line.startswith(start)]
    assert len(lines) == APARTMENTS
    return [Decimal(line.split()[column].replace(",", "")) for line in lines]


source = json.dumps({
    "name": "Large",
    "period": "2026",
    "bill": float(BILL),
    "rules": {"fixed_percent": 33.33, "hot_water_percent": 17.5},
    "apartments": [apartment(number) for number in range(APARTMENTS)],
})
with open("building.json", "w") as file:
    file.write(source)
failed = source.count('"reading": "failed"')
failed_meters = source.count('"failed"]')

output = run("json")
totals = [statement["total"] for statement in json.loads(output, parse_float=Decimal)["statements"]]
assert sum(totals) == BILL
assert output.count('"source": "estimated"') == failed
assert output.count('"meter_failure"') == failed_meters > 0

assert amounts(run("summary"), "No.", 4) == totals

pages = run("statements")
assert amounts(pages, "Total", 2) == totals
assert pages.count("ESTIMATED") == failed + failed_meters
