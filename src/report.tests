import ./building { Building, MeterEntry }
import ./settlement { settle }
import ./helpers/fixtures { several_failures, two_apartments }
import ./helpers/outcomes { line_with, page }
import ./helpers/samples { apartment, building_of, metered, radiator, room, working }

test "a statement shows how each figure came about, and marks its estimate" {
  expect page(settle(two_apartments()), "A") == """
    Heating statement for A
    Lærkevej 12, 2026. Amounts are in kroner.

                      Building                     Your part  Your share
    Fixed             3,000.00            60.00 of 100.00 m²    1,800.00
    Hot water         2,000.00           30.000 of 40.000 m³    1,500.00
    Heating           5,000.00  2,730.000 of 3,630.000 units    3,760.33  includes an estimate
    Total            10,000.00                                  7,060.33
    Paid in advance                                             7,000.00
    Left to pay                                                    60.33

    The bill is 30% fixed and 20% hot water, and the rest is heating.
    Devices failed on 20% of the building's radiators, by size. Up to 25% may be estimated.
    The building's units include those estimates.

    Room     Device   Count  Watts  Outside walls  Discount      Units
    kitchen  A1       1,200  2,000              1        5%  2,280.000
    bedroom  A2      failed  1,000              2              450.000  ESTIMATED

    Units are the count × watts / 1,000, less the discount for outside walls.

    Device A2 is estimated from 2 working devices in bedrooms with 2 outside walls:
      900.000 units after discounts × 1,000 W / 2,000 W.

    """
}

test "an estimate says when its rooms are less alike" {
  var building = two_apartments()
  building.apartments[1].rooms[0].outside_walls = 0
  expect page(settle(building), "A")
    .contains("2 working devices in bedrooms with any number of outside walls:")
  building.apartments[1].rooms[0].kind = :hall
  expect page(settle(building), "A")
    .contains("3 working devices in rooms of any kind, since too few counted heat in bedrooms:")
}

test "a statement says why heating is divided by floor area, and still marks its estimate" {
  var building = two_apartments()
  building.rules.max_estimated_percent = 12.5
  text = page(settle(building), "A")
  expect line_with(text, "Heating  ") == "Heating 5,000.00 60.00 of 100.00 m² 3,000.00"
  expect text.contains(
    "Up to 12.5% may be estimated.\nThat is too much, so heating is divided by floor area"
  )
  expect line_with(text, "bedroom") == "bedroom A2 failed 1,000 2 450.000 ESTIMATED"
}

test "a statement says when there's nothing to divide by or to estimate from" {
  empty = page(settle(building_of([apartment("A", [], hot_water: 0)])), "A")
  expect line_with(empty, "Hot water") == "Hot water 2,000.00 50.00 of 50.00 m² 2,000.00"
  expect empty.contains("No hot water was measured") and empty.contains("No heat was measured")
  expect empty.ends_with("The apartment has no radiators.\n")

  failed = page(
    settle(building_of([apartment("A", [room(:hall, 0, [radiator("1", 500, :failed)])])])),
    "A",
  )
  expect line_with(failed, "hall") == "hall 1 failed 500 0 unknown"
  expect failed.contains("Device 1 failed, and there is no working device to estimate it from.")
}

test "a building without hot water meters isn't told that it used no hot water" {
  var building = two_apartments()
  for edit home in building.apartments { home.hot_water_meters = [] }
  expect line_with(page(settle(building), "A"), "No hot water")
    == "No hot water was measured, so its cost is divided by floor area."
}

test "the summary and the pages say how many meters failed, and what follows from it" {
  cases: List<(Building, Text)> = [
    (beside_failed_meter([working(8)], 25), "The building's hot water includes those estimates."),
    (
      beside_failed_meter([working(8)], 12.5),
      "That is too much, so hot water is divided by floor area.",
    ),
    (
      beside_failed_meter([], 25),
      "There is no apartment to estimate from, so hot water is divided by floor area.",
    ),
    (
      beside_failed_meter([working(0)], 25),
      "No hot water was measured, so its cost is divided by floor area.",
    ),
  ]

  for (building, outcome) in cases {
    limit = percent(building.rules.max_estimated_percent)
    notes = "\nHot water meters failed in 20% of the building, by floor area. Up to {limit} may be estimated.\n{outcome}\n"
    expect page(settle(building), each("A", "B")).contains(notes)
      and summary_text(settle(building)).contains(notes)
  }
}

// A's meter failed, in a fifth of the floor area, and B has these meters.
fn beside_failed_meter(take meters: List<MeterEntry>, limit: Percent) -> Building {
  var building = building_of([metered("A", 20, [:failed]), metered("B", 80, meters)])
  building.rules.max_estimated_percent = limit
  building
}

test "a page ends with its hot water estimate even when hot water goes by floor area" {
  text = page(settle(beside_failed_meter([working(8000)], 12.5)), "A")
  expect line_with(text, "Hot water  ") == "Hot water 2,000.00 20.00 of 100.00 m² 400.00"
  expect text.ends_with("""
    The apartment has no radiators.

    A hot water meter failed. Your hot water is 0.000 m³ measured and 2,000.000 m³ ESTIMATED.
    The estimate is from 1 apartment whose meters all work:
      8,000.000 m³ × 20.00 m² / 80.00 m², less what was measured, and never below 0.

    """)
}

test "a page says when its failed meter can't be estimated" {
  expect page(settle(beside_failed_meter([], 25)), "A").ends_with("""
    A hot water meter failed. Your hot water is 0.000 m³ measured.
    There is no apartment whose meters all work to estimate the rest from.

    """)
}

test "a household is told where each of its estimates came from" {
  expect page(settle(several_failures()), "A").ends_with("""
    outside walls.

    Device A3 is estimated from 4 working devices in rooms of any kind, since too few counted heat in kitchens:
      2,720.000 units after discounts × 500 W / 8,000 W.
    Device A5 is estimated from 2 working devices in bedrooms with 0 outside walls:
      400.000 units after discounts × 600 W / 2,000 W.
    Device A6 is estimated from 2 working devices in bedrooms with 0 outside walls:
      400.000 units after discounts × 700 W / 2,000 W.

    """)
}

test "a statement says how much failed when no heat was measured" {
  var building = two_apartments()
  building.apartments[0].rooms[0].radiators[0].reading = :count(0)
  for edit own in building.apartments[1].rooms[0].radiators { own.reading = :count(0) }
  expect settle(building).heating_basis == :nothing_used

  notes = """
    Devices failed on 20% of the building's radiators, by size. Up to 25% may be estimated.
    No heat was measured, so heating is divided by floor area.
    """
  expect page(settle(building), "A").contains(notes)
    and summary_text(settle(building)).contains(notes)
  expect line_with(page(settle(building), "A"), "bedroom")
    == "bedroom A2 failed 1,000 2 0.000 ESTIMATED"
}

test "the smallest estimate is still reported to the neighbors" {
  var building = two_apartments()
  building.apartments[0].rooms[1].radiators[0].watts = 1
  building.apartments[1].rooms[0].radiators[0].watts = 1_000_000
  expect page(settle(building), "B").contains("Devices failed on 0.01% of the building's radiators")
  expect page(settle(building), "B").contains("The building's units include those estimates.")
}

test "an apartment's name is printed in full" {
  var building = two_apartments()
  name = "Lærkevej 12 B, baghuset, 3. sal til venstre"
  building.apartments[0].name = name
  expect page(settle(building), name).starts_with("Heating statement for {name}\n")
  expect line_with(summary_text(settle(building)), name).starts_with("{name} 1,800.00 ")
}

test "a name can't add a line to a statement" {
  var building = two_apartments()
  forged = "x\nTo be refunded"
  building.name = forged
  building.apartments[0].name = forged
  building.apartments[0].rooms[1].name = forged
  building.apartments[0].rooms[1].radiators[0].device = forged
  expect not page(settle(building), forged).contains("\nTo be refunded")
}
