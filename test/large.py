#!/usr/bin/env python3
"""Runs each command on a building far larger than any real one, and adds up what it prints."""

import datetime
import json
import os
import random
import subprocess
from decimal import Decimal

APARTMENTS = 10_000
BILL = Decimal("123456789.01")
KINDS = ["living_room", "bedroom", "kitchen", "bathroom", "hall"]
rng = random.Random(1)


def room(apartment, kind):
    reading = "failed" if rng.random() < 0.1 else {"count": rng.randrange(3000)}
    radiator = {"device": f"{apartment}-{kind}", "watts": rng.randrange(300, 2500), "reading": reading}
    return {"name": kind, "kind": kind, "outside_walls": rng.randrange(4), "radiators": [radiator]}


def meters():
    working = {"start": 10, "end": rng.randrange(10, 90)}
    return rng.choices([[working], [working, "failed"], ["failed"]], [18, 1, 1])[0]


def apartment(number):
    return {
        "name": f"No.{number}",
        "floor_area": rng.randrange(30, 150),
        "advance_payments": 12000,
        "hot_water_meters": meters(),
        "rooms": [room(number, kind) for kind in KINDS],
    }


def run(command):
    return subprocess.check_output([os.environ["PROGRAM"], command, "building.json"], encoding="utf-8")


def amounts(text, start, column, expected=APARTMENTS):
    lines = [line for line in text.splitlines() if line.startswith(start)]
    assert len(lines) == expected
    return [Decimal(line.split()[column].replace(",", "")) for line in lines]


source = json.dumps({
    "name": "Large",
    "period": "2026",
    "bill": float(BILL),
    "rules": {"fixed_percent": 33.33, "hot_water_percent": 17.5},
    "apartments": [apartment(number) for number in range(APARTMENTS)],
})
with open("building.json", "w") as file:
    file.write(source)
failed = source.count('"reading": "failed"')
failed_meters = source.count('"failed"]')

output = run("json")
totals = [statement["total"] for statement in json.loads(output, parse_float=Decimal)["statements"]]
assert sum(totals) == BILL
assert output.count('"source": "estimated"') == failed
assert output.count('"meter_failure"') == failed_meters > 0

assert amounts(run("summary"), "No.", 4) == totals

pages = run("statements")
assert amounts(pages, "Total", 2) == totals
assert pages.count("ESTIMATED") == failed + failed_meters

# The same building over the longest period. People move once in every tenth apartment, and every
# day in ten others.
FIRST_DAY = datetime.date(2027, 1, 1)


def at_moves(low, high, moves):
    readings = sorted(rng.randint(low, high) for _ in range(moves))
    return [rng.choice([reading, "unread"]) for reading in readings]


def move(home, days):
    del home["advance_payments"]
    home["households"] = [{"name": "H0", "advance_payments": 10}] + [
        {"name": f"H{day}", "moved_in": str(FIRST_DAY + datetime.timedelta(day)), "advance_payments": 10}
        for day in days
    ]
    for meter in home["hot_water_meters"]:
        if meter != "failed":
            meter["at_moves"] = at_moves(meter["start"], meter["end"], len(days))
    for [radiator] in (space["radiators"] for space in home["rooms"]):
        if radiator["reading"] != "failed":
            radiator["at_moves"] = at_moves(0, radiator["reading"]["count"], len(days))


building = json.loads(source)
building.update(first_day=str(FIRST_DAY), last_day="2028-12-31", degree_days=[9999] * 6 + [0] * 6)
for home in building["apartments"][::10]:
    move(home, [rng.randint(1, 730)])
for home in building["apartments"][1::APARTMENTS // 10]:
    move(home, range(1, 731))
with open("building.json", "w") as file:
    json.dump(building, file)

statements = json.loads(run("json"), parse_float=Decimal)["statements"]
assert [statement["total"] for statement in statements] == totals
payers = [statement.get("households", [statement]) for statement in statements]
assert [sum(payer["total"] for payer in group) for group in payers] == totals

paid = [payer["total"] for group in payers for payer in group]
assert len(paid) == APARTMENTS + APARTMENTS // 10 + 10 * 730
assert amounts(run("summary").replace(" (", "("), "No.", 4, len(paid)) == paid
own_parts = [page.split("The rest of this page")[0] for page in run("statements").split("=" * 80)]
assert amounts("".join(own_parts), "Total", 2, len(paid)) == paid

# The first building again, with no access wherever a device failed. No amount changes.
building = json.loads(source)
for home in building["apartments"]:
    for [radiator] in (space["radiators"] for space in home["rooms"]):
        if radiator["reading"] == "failed":
            del radiator["reading"]
            home["no_access"] = True
with open("building.json", "w") as file:
    json.dump(building, file)
shut = [home["name"] for home in building["apartments"] if "no_access" in home]

statements = json.loads(run("json"), parse_float=Decimal)["statements"]
assert [statement["total"] for statement in statements] == totals
assert [statement["apartment"] for statement in statements if "no_access" in statement] == shut
counted = {home["name"] for home in building["apartments"] if '"count"' in json.dumps(home)}
checks = [
    f"Check {name}: it's listed as no access, but has counts.\n"
    if name in counted
    else f"Check {name}: there was no access to read its devices.\n"
    for name in shut
]
assert run("summary").endswith("".join(checks))
pages = run("statements")
assert pages.count("There was no access") == len(shut) > 0
assert pages.count("no access to read some of") == len(counted.intersection(shut)) > 0
assert pages.count("  no access  ") == failed
