// The owner's own cases of what the summary asks to have checked.

import ./building { Apartment, Building, Count, CubicMeters, Meter, Radiator }
import ./report { summary_text }
import ./settlement { settle }
import ./helpers/samples {
  apartment, building_of, dated, household, lived_in, living_room, radiator,
}
import ./helpers/sources { example, example_with_moves }

// Returns the summary's lines from its first check on.
fn checks(building: Building) -> List<Text> {
  summary = summary_text(settle(building))
  rest = summary.cut_text("\nCheck ").1 else return []
  "Check {rest}".lines().map(line => copy line)
}

test "an apartment whose counts are 0, or that has no rooms, pays no heating and is checked" {
  var building = Building.from_json(example)
  edit cold = building.apartments[2]
  if each(true, false) { cold.rooms = [] }
  for edit room in cold.rooms {
    for edit radiator in room.radiators { radiator.reading = :count(0) }
  }

  expect settle(building).statements[2].shares.heating == 0
  expect checks(building) == ["Check 1. tv.: no heat was measured."]
}

test "a household whose meter stuck as it moved in pays for no hot water, and is checked" {
  building = Building.from_json(example_with_moves.replace(`"end": 243.15`, `"end": 224.9`))
  expect settle(building).statements[0].households[1].shares.hot_water == 0
  expect checks(building) == ["Check st. tv. (Holm): no hot water was measured."]
}

test "a name can't add a line to either of those checks" {
  stuck = example_with_moves.replace(`"end": 243.15`, `"end": 224.9`)
  var building = Building.from_json(stuck.replace("Holm", `A\nB`).replace("1. tv.", `C\nD`))
  building.apartments[2].rooms = []
  expect checks(building) == [
    "Check st. tv. (A\u{fffd}B): no hot water was measured.",
    "Check C\u{fffd}D: no heat was measured.",
  ]
}

fn with_radiators(name: Str, take radiators: List<Radiator>) -> Apartment {
  apartment(name, [living_room(0, radiators)], advance_payments: 10_000)
}

// Holm took over from Jensen. The meter is given as it started, at the move and as it ended.
fn moved(name: Str, shown: [CubicMeters; 3], at_move: Count, count: Count) -> Apartment {
  device = Radiator { ..radiator("{name}1", 1000, :count(count)), at_moves: [:read(at_move)] }
  households = [household("Jensen", 5000), household("Holm", 5000, "2026-07-01")]
  meter = Meter { start: shown[0], end: shown[2], at_moves: [:read(shown[1])] }
  Apartment {
    ..lived_in(with_radiators(name, [device]), households),
    hot_water_meters: [:working(meter)],
  }
}

// Its apartments get every kind of check between them, unless the bill goes by floor area.
fn with_every_check() -> Building {
  var apartments: List<Apartment> = [
    Apartment {
      ..with_radiators("A", [radiator("A1", 1000, :count(1000)), radiator("A2", 1000, none)]),
      no_access: true,
    },
    apartment("B", [], advance_payments: 10_000),
    moved("C", [0, 0, 10], 2000, 2000),
    moved("D", [5, 5, 5], 0, 0),
    moved("E", [0, 10, 10], 600, 1000),
    Apartment { ..with_radiators("F", [radiator("F1", 1000, none)]), no_access: true },
  ]
  apartments[4].hot_water_meters.push(:failed)
  Building { ..dated(building_of(apartments), "2026-01-01", "2026-12-31"), bill: 60_000 }
}

// C's Holm used no heat and E's no hot water, but neither is checked.
test "the checks are of hot water, then heat, then no access" {
  var building = with_every_check()
  building.rules.max_estimated_percent = 40
  expect checks(building) == [
    "Check C (Jensen): no hot water was measured.",
    "Check D: no hot water was measured.",
    "Check B: no heat was measured.",
    "Check D: no heat was measured.",
    "Check A: it's listed as no access, but has counts.",
    "Check F: there was no access to read its devices.",
  ]
}

test "when the bill goes by floor area, only no access is checked" {
  var building = with_every_check()
  building.rules.max_estimated_percent = 10
  expect checks(building) == [
    "Check A: it's listed as no access, but has counts.",
    "Check F: there was no access to read its devices.",
  ]
}

test "a count of 0 is a count, where there was no access" {
  var building = with_every_check()
  building.apartments[5].rooms[0].radiators[0].reading = :count(0)
  expect checks(building).last() == "Check F: it's listed as no access, but has counts."
}
