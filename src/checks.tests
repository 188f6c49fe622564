// What the summary asks to have checked. pages.tests also works the checks out for random
// buildings.

import ./building { Apartment, Building, Count, CubicMeters, Meter, Radiator }
import ./settle { settle }
import ./summary { summary_text }
import ./helpers/fixtures { nobody_home, number_14, two_apartments, with_count_and_meters }
import ./helpers/outcomes { page }
import ./helpers/samples {
  apartment, birkevej, building_of, dated, household, lived_in, living_room, metered, radiator,
  studio, working,
}
import ./helpers/sources { example, example_with_moves }

// Returns the summary's lines from its first check on.
fn checks(building: Building) -> List<Text> {
  summary = summary_text(settle(building))
  rest = summary.cut_text("\nCheck ").1 else return []
  "Check {rest}".lines().map(line => copy line)
}

// No hot water.

test "the summary asks to check each apartment that measured no hot water" {
  building = birkevej(40_000, [
    with_count_and_meters("A", 1000, [:failed]),
    with_count_and_meters("B", 1000, []),
    with_count_and_meters("C", 1500, [working(0)]),
    with_count_and_meters("D", 500, [working(40)]),
  ])
  expect summary_text(settle(building)) == """
    Heating summary
    Birkevej 4, 2026. Amounts are in kroner.

    Apartment      Fixed  Hot water    Heating      Total  Paid in advance    Balance
    A           3,000.00   2,666.67   5,000.00  10,666.67        10,000.00     666.67  includes an estimate
    B           3,000.00       0.00   5,000.00   8,000.00        10,000.00  -2,000.00
    C           3,000.00       0.00   7,500.00  10,500.00        10,000.00     500.00
    D           3,000.00   5,333.33   2,500.00  10,833.33        10,000.00     833.33
    Building   12,000.00   8,000.00  20,000.00  40,000.00        40,000.00       0.00

    A negative balance is a refund.
    The bill is 30% fixed and 20% hot water, and the rest is heating.
    Hot water meters failed in 25% of the building, by floor area. Up to 25% may be estimated.
    The building's hot water includes those estimates.
    Check B: no hot water was measured.
    Check C: no hot water was measured.

    """
}

test "the summary ends by asking to check an apartment without hot water, and no page does" {
  var building = two_apartments()
  building.apartments[1].hot_water_meters = []
  building.apartments[1].name = "B\nCheck A"
  expect summary_text(settle(building))
    .ends_with("those estimates.\nCheck B\u{fffd}Check A: no hot water was measured.\n")
  expect not page(settle(building), each("A", "B\nCheck A")).contains("no hot water")
}

test "hot water isn't checked where a meter failed, or when it goes by floor area" {
  var building = building_of([
    metered("estimated at 0", 0.01, [:failed]),
    metered("measured none", 50, [working(0)]),
    metered("C", 50, [working(0.001)]),
  ])
  expect summary_text(settle(building))
    .ends_with("by floor area.\nCheck measured none: no hot water was measured.\n")
  building.rules.max_estimated_percent = 0
  expect not summary_text(settle(building)).contains("Check")
}

test "a household whose meter stuck as it moved in pays for no hot water, and is checked" {
  building = Building.from_json(example_with_moves.replace(`"end": 243.15`, `"end": 224.9`))
  expect settle(building).statements[0].households[1].shares.hot_water == 0
  expect checks(building) == ["Check st. tv. (Holm): no hot water was measured."]
}

test "an empty spell is checked for its hot water, and not for its heat" {
  households = [
    household("Jensen", 2000),
    household("Empty", 0, "2026-07-01"),
    household("Holm", 3000, "2026-09-01"),
  ]
  rooms = studio("A1", 1000, :count(1000), [:read(600), :read(600)])
  var a = lived_in(apartment("A", rooms), households)
  a.hot_water_meters = [:working(Meter { start: 0, end: 10, at_moves: [:read(4), :read(4)] })]
  b = apartment("B", studio("B1", 1000, :count(1000)), advance_payments: 5000)
  building = dated(birkevej(10_000, [a, b]), "2026-01-01", "2026-12-31")
  expect summary_text(settle(building)) == """
    Heating summary
    Birkevej 4, 2026. Amounts are in kroner.

    Apartment      Fixed  Hot water   Heating      Total  Paid in advance  Balance
    A (Jensen)    743.84     400.00  1,500.00   2,643.84         2,000.00   643.84
    A (Empty)     254.79       0.00      0.00     254.79             0.00   254.79
    A (Holm)      501.37     600.00  1,000.00   2,101.37         3,000.00  -898.63
    B           1,500.00   1,000.00  2,500.00   5,000.00         5,000.00     0.00
    Building    3,000.00   2,000.00  5,000.00  10,000.00        10,000.00     0.00

    A negative balance is a refund.
    The bill is 30% fixed and 20% hot water, and the rest is heating.
    Check A (Empty): no hot water was measured.

    """
}

test "an apartment with no hot water gets one check, and not one for each household" {
  households = [household("Jensen", 100), household("Holm", 100, "2026-07-02")]
  var building =
    dated(number_14(households, 100, [:read(100)], 1000, [:read(500)]), "2026-07-01", "2026-07-02")
  building.period = "two days"
  building.bill = 100.2
  building.apartments[0].floor_area = 50
  building.apartments[1] = apartment("B", building.apartments[1].rooms, 50, 1)
  expect summary_text(settle(building)) == """
    Heating summary
    Lærkevej 14, two days. Amounts are in kroner.

    Apartment   Fixed  Hot water  Heating   Total  Paid in advance  Balance
    A (Jensen)   7.52       0.00    12.53   20.05           100.00   -79.95
    A (Holm)     7.51       0.00    12.52   20.03           100.00   -79.97
    B           15.03      20.04    25.05   60.12             0.00    60.12
    Building    30.06      20.04    50.10  100.20           200.00   -99.80

    A negative balance is a refund.
    The bill is 30% fixed and 20% hot water, and the rest is heating.
    Check A: no hot water was measured.

    """
}

// No heat.

test "an apartment whose counts are 0, or that has no rooms, pays no heating and is checked" {
  var building = Building.from_json(example)
  edit cold = building.apartments[2]
  if each(true, false) { cold.rooms = [] }
  for edit room in cold.rooms {
    for edit radiator in room.radiators { radiator.reading = :count(0) }
  }

  expect settle(building).statements[2].shares.heating == 0
  expect checks(building) == ["Check 1. tv.: no heat was measured."]
}

// No access.

test "the summary ends with whom to visit again, after the checks of hot water" {
  expect summary_text(settle(nobody_home())) == """
    Heating summary
    Lærkevej 12, 2026. Amounts are in kroner.

    Apartment      Fixed  Hot water    Heating      Total  Paid in advance  Balance
    st. tv.     3,000.00   2,000.00   5,000.00  10,000.00        10,000.00     0.00  includes an estimate
    st. th.     3,000.00   3,000.00   4,324.65  10,324.65        10,000.00   324.65
    1. tv.      3,000.00       0.00   6,824.64   9,824.64        10,000.00  -175.36
    1. th.      3,000.00   3,000.00   3,850.71   9,850.71        10,000.00  -149.29
    Building   12,000.00   8,000.00  20,000.00  40,000.00        40,000.00     0.00

    A negative balance is a refund.
    The bill is 30% fixed and 20% hot water, and the rest is heating.
    Devices failed on 25% of the building's radiators, by size. Up to 25% may be estimated.
    The building's units include those estimates.
    Check 1. tv.: no hot water was measured.
    Check st. tv.: there was no access to read its devices.

    """
}

test "the summary asks for a missed visit even when heating goes by floor area" {
  var building = nobody_home()
  building.apartments[3].rooms[1].radiators[0].reading = :failed
  expect summary_text(settle(building)) == """
    Heating summary
    Lærkevej 12, 2026. Amounts are in kroner.

    Apartment      Fixed  Hot water    Heating      Total  Paid in advance    Balance
    st. tv.     3,000.00   2,000.00   5,000.00  10,000.00        10,000.00       0.00
    st. th.     3,000.00   3,000.00   5,000.00  11,000.00        10,000.00   1,000.00
    1. tv.      3,000.00       0.00   5,000.00   8,000.00        10,000.00  -2,000.00
    1. th.      3,000.00   3,000.00   5,000.00  11,000.00        10,000.00   1,000.00
    Building   12,000.00   8,000.00  20,000.00  40,000.00        40,000.00       0.00

    A negative balance is a refund.
    The bill is 30% fixed and 20% hot water, and the rest is heating.
    Devices failed on 31.25% of the building's radiators, by size. Up to 25% may be estimated.
    That is too much, so heating is divided by floor area, and not by the units.
    Check 1. tv.: no hot water was measured.
    Check st. tv.: there was no access to read its devices.

    """
}

test "the summary doubts the counts of an apartment that's listed as no access" {
  var building = Building.from_json(example)
  building.apartments[0].no_access = true
  usual = Building.from_json(example)
  expect summary_text(settle(building))
    == summary_text(settle(usual)) + "Check st. tv.: it's listed as no access, but has counts.\n"
}

test "a count of 0 is a count, where there was no access" {
  var building = with_every_check()
  building.apartments[5].rooms[0].radiators[0].reading = :count(0)
  expect checks(building).last() == "Check F: it's listed as no access, but has counts."
}

// All three kinds.

fn with_radiators(name: Str, take radiators: List<Radiator>) -> Apartment {
  apartment(name, [living_room(0, radiators)], advance_payments: 10_000)
}

// Holm took over from Jensen. The meter is given as it started, at the move and as it ended.
fn moved(name: Str, shown: [CubicMeters; 3], at_move: Count, count: Count) -> Apartment {
  device = Radiator { ..radiator("{name}1", 1000, :count(count)), at_moves: [:read(at_move)] }
  households = [household("Jensen", 5000), household("Holm", 5000, "2026-07-01")]
  meter = Meter { start: shown[0], end: shown[2], at_moves: [:read(shown[1])] }
  Apartment {
    ..lived_in(with_radiators(name, [device]), households),
    hot_water_meters: [:working(meter)],
  }
}

// Its apartments get every kind of check between them, unless the bill goes by floor area.
fn with_every_check() -> Building {
  var apartments: List<Apartment> = [
    Apartment {
      ..with_radiators("A", [radiator("A1", 1000, :count(1000)), radiator("A2", 1000, none)]),
      no_access: true,
    },
    apartment("B", [], advance_payments: 10_000),
    moved("C", [0, 0, 10], 2000, 2000),
    moved("D", [5, 5, 5], 0, 0),
    moved("E", [0, 10, 10], 600, 1000),
    Apartment { ..with_radiators("F", [radiator("F1", 1000, none)]), no_access: true },
  ]
  apartments[4].hot_water_meters.push(:failed)
  Building { ..dated(building_of(apartments), "2026-01-01", "2026-12-31"), bill: 60_000 }
}

// C's Holm used no heat and E's no hot water, but neither is checked.
test "the checks are of hot water, then heat, then no access" {
  var building = with_every_check()
  building.rules.max_estimated_percent = 40
  expect checks(building) == [
    "Check C (Jensen): no hot water was measured.",
    "Check D: no hot water was measured.",
    "Check B: no heat was measured.",
    "Check D: no heat was measured.",
    "Check A: it's listed as no access, but has counts.",
    "Check F: there was no access to read its devices.",
  ]
}

test "when the bill goes by floor area, only no access is checked" {
  var building = with_every_check()
  building.rules.max_estimated_percent = 10
  expect checks(building) == [
    "Check A: it's listed as no access, but has counts.",
    "Check F: there was no access to read its devices.",
  ]
}

test "if the whole building measured nothing, the summary says so and asks for no check" {
  var a = apartment("A", studio("A1", 1000, :count(0)), 25, advance_payments: 5000)
  a.hot_water_meters = [:working(Meter { start: 7, end: 7 })]
  var b = apartment("B", studio("B1", 1000, :count(0)), 75, advance_payments: 5000)
  b.hot_water_meters = []
  expect summary_text(settle(birkevej(10_000, [a, b]))) == """
    Heating summary
    Birkevej 4, 2026. Amounts are in kroner.

    Apartment     Fixed  Hot water   Heating      Total  Paid in advance    Balance
    A            750.00     500.00  1,250.00   2,500.00         5,000.00  -2,500.00
    B          2,250.00   1,500.00  3,750.00   7,500.00         5,000.00   2,500.00
    Building   3,000.00   2,000.00  5,000.00  10,000.00        10,000.00       0.00

    A negative balance is a refund.
    The bill is 30% fixed and 20% hot water, and the rest is heating.
    No hot water was measured, so its cost is divided by floor area.
    No heat was measured, so heating is divided by floor area.

    """
}

test "a name can't add a line to a check of hot water or of heat" {
  stuck = example_with_moves.replace(`"end": 243.15`, `"end": 224.9`)
  var building = Building.from_json(stuck.replace("Holm", `A\nB`).replace("1. tv.", `C\nD`))
  building.apartments[2].rooms = []
  expect checks(building) == [
    "Check st. tv. (A\u{fffd}B): no hot water was measured.",
    "Check C\u{fffd}D: no heat was measured.",
  ]
}

test "a name can't add a line to a check of no access" {
  var building = two_apartments()
  building.apartments[0].name = "x\nCheck B"
  building.apartments[0].no_access = true
  expect not summary_text(settle(building)).contains("\nCheck B")
}
