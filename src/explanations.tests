// What a page says about how the bill was divided, and about where each estimate came from.

import ./building { Apartment, Building, Count, MeterEntry, Percent, Reading, Room }
import ./settle { settle }
import ./summary { summary_text }
import ./helpers/fixtures { several_failures, two_apartments, with_count_and_meters }
import ./helpers/outcomes { line_with, page }
import ./helpers/samples {
  apartment, birkevej, building_of, living_room, metered, radiator, room, studio, working,
}
import ./helpers/sources { changed_example }

// How the bill was divided.

test "a statement says why heating is divided by floor area, and still marks its estimate" {
  var building = two_apartments()
  building.rules.max_estimated_percent = 12.5
  text = page(settle(building), "A")
  expect line_with(text, "Heating  ") == "Heating 5,000.00 60.00 of 100.00 m² 3,000.00"
  expect text.contains(
    "Up to 12.5% may be estimated.\nThat is too much, so heating is divided by floor area"
  )
  expect line_with(text, "bedroom") == "bedroom A2 failed 1,000 2 450.000 ESTIMATED"
}

test "a statement says when there's nothing to divide by or to estimate from" {
  empty = page(settle(building_of([apartment("A", [], hot_water: 0)])), "A")
  expect line_with(empty, "Hot water") == "Hot water 2,000.00 50.00 of 50.00 m² 2,000.00"
  expect empty.contains("No hot water was measured") and empty.contains("No heat was measured")
  expect empty.ends_with("The apartment has no radiators.\n")

  failed = page(
    settle(building_of([apartment("A", [room(:hall, 0, [radiator("1", 500, :failed)])])])),
    "A",
  )
  expect line_with(failed, "hall") == "hall 1 failed 500 0 unknown"
  expect failed.contains("Device 1 failed, and there is no working device to estimate it from.")
}

test "with nothing to estimate from, a failed meter and a failed device both go by floor area" {
  var a = apartment("A", studio("A1", 1000, :failed), 20, 5, 5000)
  a.hot_water_meters.push(:failed)
  b = Apartment { ..metered("B", 80, []), advance_payments: 5000 }
  settlement = settle(birkevej(10_000, [a, b]))
  expect page(settlement, "A") == """
    Heating statement for A
    Birkevej 4, 2026. Amounts are in kroner.

                      Building           Your part  Your share
    Fixed             3,000.00  20.00 of 100.00 m²      600.00
    Hot water         2,000.00  20.00 of 100.00 m²      400.00
    Heating           5,000.00  20.00 of 100.00 m²    1,000.00
    Total            10,000.00                        2,000.00
    Paid in advance                                   5,000.00
    To be refunded                                    3,000.00

    The bill is 30% fixed and 20% hot water, and the rest is heating.
    Hot water meters failed in 20% of the building, by floor area. Up to 25% may be estimated.
    There is no apartment to estimate from, so hot water is divided by floor area.
    Devices failed on 100% of the building's radiators, by size. Up to 25% may be estimated.
    That is too much, so heating is divided by floor area, and not by the units.

    Room  Device   Count  Watts  Outside walls  Discount    Units
    Stue  A1      failed  1,000              0            unknown

    Units are the count × watts / 1,000, less the discount for outside walls.

    Device A1 failed, and there is no working device to estimate it from.

    A hot water meter failed. Your hot water is 5.000 m³ measured.
    There is no apartment whose meters all work to estimate the rest from.

    """

  expect page(settlement, "B") == """
    Heating statement for B
    Birkevej 4, 2026. Amounts are in kroner.

                      Building           Your part  Your share
    Fixed             3,000.00  80.00 of 100.00 m²    2,400.00
    Hot water         2,000.00  80.00 of 100.00 m²    1,600.00
    Heating           5,000.00  80.00 of 100.00 m²    4,000.00
    Total            10,000.00                        8,000.00
    Paid in advance                                   5,000.00
    Left to pay                                       3,000.00

    The bill is 30% fixed and 20% hot water, and the rest is heating.
    Hot water meters failed in 20% of the building, by floor area. Up to 25% may be estimated.
    There is no apartment to estimate from, so hot water is divided by floor area.
    Devices failed on 100% of the building's radiators, by size. Up to 25% may be estimated.
    That is too much, so heating is divided by floor area, and not by the units.

    The apartment has no radiators.

    """
}

test "a statement says how much failed when no heat was measured" {
  var building = two_apartments()
  building.apartments[0].rooms[0].radiators[0].reading = :count(0)
  for edit own in building.apartments[1].rooms[0].radiators { own.reading = :count(0) }
  expect settle(building).heating_basis == :nothing_used

  notes = """
    Devices failed on 20% of the building's radiators, by size. Up to 25% may be estimated.
    No heat was measured, so heating is divided by floor area.
    """
  expect page(settle(building), "A").contains(notes)
    and summary_text(settle(building)).contains(notes)
  expect line_with(page(settle(building), "A"), "bedroom")
    == "bedroom A2 failed 1,000 2 0.000 ESTIMATED"
}

test "the smallest estimate is still reported to the neighbors" {
  var building = two_apartments()
  building.apartments[0].rooms[1].radiators[0].watts = 1
  building.apartments[1].rooms[0].radiators[0].watts = 1_000_000
  expect page(settle(building), "B").contains("Devices failed on 0.01% of the building's radiators")
  expect page(settle(building), "B").contains("The building's units include those estimates.")
}

test "a building without hot water meters isn't told that it used no hot water" {
  var building = two_apartments()
  for edit home in building.apartments { home.hot_water_meters = [] }
  expect line_with(page(settle(building), "A"), "No hot water")
    == "No hot water was measured, so its cost is divided by floor area."
}

// A's meter failed, in a fifth of the floor area, and B has these meters.
fn beside_failed_meter(take meters: List<MeterEntry>, limit: Percent) -> Building {
  var building = building_of([metered("A", 20, [:failed]), metered("B", 80, meters)])
  building.rules.max_estimated_percent = limit
  building
}

test "the summary and the pages say how many meters failed, and what follows from it" {
  cases: List<(Building, Text)> = [
    (beside_failed_meter([working(8)], 25), "The building's hot water includes those estimates."),
    (
      beside_failed_meter([working(8)], 12.5),
      "That is too much, so hot water is divided by floor area.",
    ),
    (
      beside_failed_meter([], 25),
      "There is no apartment to estimate from, so hot water is divided by floor area.",
    ),
    (
      beside_failed_meter([working(0)], 25),
      "No hot water was measured, so its cost is divided by floor area.",
    ),
  ]

  for (building, outcome) in cases {
    limit = building.rules.max_estimated_percent.text().without_trailing_zeros()
    notes = "\nHot water meters failed in 20% of the building, by floor area. Up to {limit}% may be estimated.\n{outcome}\n"
    expect page(settle(building), each("A", "B")).contains(notes)
      and summary_text(settle(building)).contains(notes)
  }
}

// Failed devices.

test "an estimate says when its rooms are less alike" {
  var building = two_apartments()
  building.apartments[1].rooms[0].outside_walls = 0
  expect page(settle(building), "A")
    .contains("2 working devices in bedrooms with any number of outside walls:")
  building.apartments[1].rooms[0].kind = :hall
  expect page(settle(building), "A")
    .contains("3 working devices in rooms of any kind, since too few counted heat in bedrooms:")
}

test "a bathroom's device isn't estimated from the one bathroom like it, which counted 0" {
  expect page(settle(changed_example(`{ "count": 2480 }`, `"failed"`)), "1. tv.") == """
    Heating statement for 1. tv.
    Lærkevej 12, 2026. Amounts are in kroner.

                      Building                      Your part  Your share
    Fixed            15,370.37             72.50 of 261.00 m²    4,269.54
    Hot water        10,246.91           40.730 of 100.485 m³    4,153.42
    Heating          25,617.29  5,514.669 of 15,704.331 units    8,995.66  includes an estimate
    Total            51,234.57                                  17,418.62
    Paid in advance                                             14,400.00
    Left to pay                                                  3,018.62

    The bill is 30% fixed and 20% hot water, and the rest is heating.
    Devices failed on 9.63% of the building's radiators, by size. Up to 25% may be estimated.
    The building's units include those estimates.

    Room         Device   Count  Watts  Outside walls  Discount      Units
    Stue         1111     2,050  1,600              3       15%  2,788.000
    Stue         1112     1,660    900              3       15%  1,269.900
    Soveværelse  1113       940  1,000              2       10%    846.000
    Bad          1114    failed    500              1              610.769  ESTIMATED

    Units are the count × watts / 1,000, less the discount for outside walls.

    Device 1114 is estimated from 3 working devices in bathrooms with any number of outside walls:
      1,588.000 units after discounts × 500 W / 1,300 W.

    """
}

fn with_kitchen(name: Str, count: Count, kitchen_reading: Reading) -> Apartment {
  radiators = [radiator("{name}2", 500, kitchen_reading)]
  kitchen = Room { name: "Køkken", kind: :kitchen, outside_walls: 1, radiators }
  living = living_room(1, [radiator("{name}1", 1500, :count(count))])
  apartment(name, [living, kitchen], 70, 20, 10_000)
}

test "an estimate is from all rooms when only one kitchen counted heat" {
  building = birkevej(40_000, [
    with_kitchen("A", 1000, :failed),
    with_kitchen("B", 1200, :count(600)),
    with_kitchen("C", 800, :count(0)),
    with_kitchen("D", 0, :count(0)),
  ])
  expect page(settle(building), "A") == """
    Heating statement for A
    Birkevej 4, 2026. Amounts are in kroner.

                      Building                     Your part  Your share
    Fixed            12,000.00            70.00 of 280.00 m²    3,000.00
    Hot water         8,000.00           20.000 of 80.000 m³    2,000.00
    Heating          20,000.00  1,729.000 of 4,864.000 units    7,109.38  includes an estimate
    Total            40,000.00                                 12,109.38
    Paid in advance                                            10,000.00
    Left to pay                                                 2,109.38

    The bill is 30% fixed and 20% hot water, and the rest is heating.
    Devices failed on 6.25% of the building's radiators, by size. Up to 25% may be estimated.
    The building's units include those estimates.

    Room    Device   Count  Watts  Outside walls  Discount      Units
    Stue    A1       1,000  1,500              1        5%  1,425.000
    Køkken  A2      failed    500              1              304.000  ESTIMATED

    Units are the count × watts / 1,000, less the discount for outside walls.

    Device A2 is estimated from 7 working devices in rooms of any kind, since too few counted heat in kitchens:
      4,560.000 units after discounts × 500 W / 7,500 W.

    """
}

test "a page says where each of its devices' estimates came from" {
  expect page(settle(several_failures()), "A").ends_with("""
    outside walls.

    Device A3 is estimated from 4 working devices in rooms of any kind, since too few counted heat in kitchens:
      2,720.000 units after discounts × 500 W / 8,000 W.
    Device A5 is estimated from 2 working devices in bedrooms with 0 outside walls:
      400.000 units after discounts × 600 W / 2,000 W.
    Device A6 is estimated from 2 working devices in bedrooms with 0 outside walls:
      400.000 units after discounts × 700 W / 2,000 W.

    """)
}

// Failed meters.

test "a page gives what was measured before a meter failed, and the estimate for the rest" {
  building = changed_example(`"end": 114.9 }`, `"end": 103.02 }, "failed"`)
  expect page(settle(building), "st. th.") == """
    Heating statement for st. th.
    Lærkevej 12, 2026. Amounts are in kroner.

                      Building                      Your part  Your share
    Fixed            15,370.37             58.00 of 261.00 m²    3,415.64
    Hot water        10,246.91           23.887 of 107.492 m³    2,277.08  includes an estimate
    Heating          25,617.29  3,175.412 of 16,271.562 units    4,999.24  includes an estimate
    Total            51,234.57                                  10,691.96
    Paid in advance                                             10,800.00
    To be refunded                                                 108.04

    The bill is 30% fixed and 20% hot water, and the rest is heating.
    Hot water meters failed in 22.23% of the building, by floor area. Up to 25% may be estimated.
    The building's hot water includes those estimates.
    Devices failed on 5.93% of the building's radiators, by size. Up to 25% may be estimated.
    The building's units include those estimates.

    Room         Device   Count  Watts  Outside walls  Discount      Units
    Stue         1021     1,390  1,600              1        5%  2,112.800
    Soveværelse  1022    failed    800              1              370.612  ESTIMATED
    Bad          1023     1,730    400              0        0%    692.000

    Units are the count × watts / 1,000, less the discount for outside walls.

    Device 1022 is estimated from 2 working devices in bedrooms with 1 outside wall:
      787.550 units after discounts × 800 W / 1,700 W.

    A hot water meter failed. Your hot water is 5.000 m³ measured and 18.887 m³ ESTIMATED.
    The estimate is from 3 apartments whose meters all work:
      83.605 m³ × 58.00 m² / 203.00 m², less what was measured, and never below 0.

    """
}

test "a hot water estimate of 0 is still marked and explained" {
  building = birkevej(40_000, [
    with_count_and_meters("A", 1000, [working(30), :failed]),
    with_count_and_meters("B", 1000, [working(20)]),
    with_count_and_meters("C", 1500, [working(25)]),
    with_count_and_meters("D", 500, [working(5)]),
  ])
  expect page(settle(building), "A") == """
    Heating statement for A
    Birkevej 4, 2026. Amounts are in kroner.

                      Building                   Your part  Your share
    Fixed            12,000.00          70.00 of 280.00 m²    3,000.00
    Hot water         8,000.00         30.000 of 80.000 m³    3,000.00  includes an estimate
    Heating          20,000.00  950.000 of 3,800.000 units    5,000.00
    Total            40,000.00                               11,000.00
    Paid in advance                                          10,000.00
    Left to pay                                               1,000.00

    The bill is 30% fixed and 20% hot water, and the rest is heating.
    Hot water meters failed in 25% of the building, by floor area. Up to 25% may be estimated.
    The building's hot water includes those estimates.

    Room  Device  Count  Watts  Outside walls  Discount    Units
    Stue  A1      1,000  1,000              1        5%  950.000

    Units are the count × watts / 1,000, less the discount for outside walls.

    A hot water meter failed. Your hot water is 30.000 m³ measured and 0.000 m³ ESTIMATED.
    The estimate is from 3 apartments whose meters all work:
      50.000 m³ × 70.00 m² / 210.00 m², less what was measured, and never below 0.

    """
}

test "a page ends with its hot water estimate even when hot water goes by floor area" {
  text = page(settle(beside_failed_meter([working(8000)], 12.5)), "A")
  expect line_with(text, "Hot water  ") == "Hot water 2,000.00 20.00 of 100.00 m² 400.00"
  expect text.ends_with("""
    The apartment has no radiators.

    A hot water meter failed. Your hot water is 0.000 m³ measured and 2,000.000 m³ ESTIMATED.
    The estimate is from 1 apartment whose meters all work:
      8,000.000 m³ × 20.00 m² / 80.00 m², less what was measured, and never below 0.

    """)
}

test "a page says when its failed meter can't be estimated" {
  expect page(settle(beside_failed_meter([], 25)), "A").ends_with("""
    A hot water meter failed. Your hot water is 0.000 m³ measured.
    There is no apartment whose meters all work to estimate the rest from.

    """)
}
