// An apartment where nobody could get in: how it's read, how it's billed and what its pages say.
// Its line in the summary is tested in checks.tests, and random buildings' pages in pages.tests.

import ./building { Apartment, Building, Meter }
import ./settle { settle }
import ./settlement { Basis }
import ./helpers/drawn { Drawn }
import ./helpers/drawn_moves { Moves }
import ./helpers/fixtures { nobody_home }
import ./helpers/outcomes { heating_shares, household_page, page }
import ./helpers/samples {
  apartment, building_of, dated, household, listed_as_failed, lived_in, radiator, room, studio,
}
import ./helpers/sources { example, example_with_moves, in_a, source, source_with_moves, verdict }

// Reading the building.

// The source's apartment, with that value for `no_access`.
fn with_no_access(value: Str) -> Text {
  source.replace(`"name": "A"`, "\"name\": \"A\", \"no_access\": {value}")
}

test "a radiator needs no reading where there was no access" {
  building = Building.from_json(with_no_access("true").replace(`, "reading": "failed"`, ""))
  expect building.apartments[0].no_access and building.problem() is none
  expect building.apartments[0].rooms[0].radiators.map(own => own.reading) == [:count(412), none]
}

test "no_access false is the same as leaving it out" {
  expect Building.from_json(with_no_access("false")) == Building.from_json(source)
  expect verdict(with_no_access("false").replace(`, "reading": "failed"`, ""))
    == `"apartments[0].rooms[0].radiators[1].reading": is needed`
}

test "no_access is refused by its field's name unless it's true or false" {
  expect verdict(with_no_access(each(`"yes"`, `"true"`, "1", "0", "[]")))
    == `"apartments[0].no_access": must be true or false`
  expect verdict(with_no_access("null")) == `"apartments[0].no_access": is null`
}

test "null isn't a reading, even where there was no access" {
  expect verdict(with_no_access(each("true", "false")).replace(`"failed"`, "null"))
    .starts_with(`"apartments[0].rooms[0].radiators[1].reading": `)
}

test "a building that's written in code needs its readings, whatever a neighbor's access" {
  var building = building_of([
    Apartment { ..apartment("A", [room(:hall, 0, [radiator("1", 500, none)])]), no_access: true },
    apartment("B", [room(:hall, 0, [radiator("2", 500, :count(1)), radiator("3", 500, none)])]),
  ])
  expect building.problem() == :no_reading("3")
  building.apartments[1].no_access = true
  expect building.problem() is none
}

test "counts from a move are refused, and not ignored, on a device that has no reading" {
  unread = source_with_moves.replace(`"name": "A"`, `"name": "A", "no_access": true`)
  expect verdict(unread.replace(`"reading": "failed"`, `"at_moves": [20, 30]`))
    == in_a(`at_moves of device "2" can't be given, since the device has no reading`)
}

// Dividing the bill.

test "a radiator that wasn't read is estimated, and counts toward the limit" {
  (watts, basis, share) = each((1000, Basis.readings, 1250), (1001, Basis.too_much_estimated, 2500))
  settlement = settle(building_of([
    Apartment { ..apartment("A", studio("1", watts, none)), no_access: true },
    apartment("B", studio("2", 3000, :count(100))),
  ]))

  expect settlement.statements[0].has_estimate() and settlement.heating_basis == basis
  expect settlement.statements[0].shares.heating.units == share * 100
}

test "a count is billed, and never estimated, even if there was no access" {
  settlement = settle(building_of([
    Apartment { ..apartment("A", studio("1", 1000, :count(600))), no_access: true },
    apartment("B", studio("2", 4000, :count(100))),
  ]))

  expect settlement.estimated_percent == 0 and heating_shares(settlement) == [3000, 2000]
}

test "no access is billed exactly as if its devices were listed as failed" (
  drawn: Drawn,
  moves: Moves,
) {
  building = moves.added_to(drawn.building())
  var settlement = settle(building)
  for a, edit statement in settlement.statements {
    expect statement.no_access == building.apartments[a].no_access
    statement.no_access = false
  }

  expect settlement == settle(listed_as_failed(building))
}

// The pages.

test "an apartment's own page says that there was no access" {
  expect page(settle(nobody_home()), "st. tv.") == """
    Heating statement for st. tv.
    Lærkevej 12, 2026. Amounts are in kroner.

                      Building                     Your part  Your share
    Fixed            12,000.00            60.00 of 240.00 m²    3,000.00
    Hot water         8,000.00           20.000 of 80.000 m³    2,000.00
    Heating          20,000.00  2,110.000 of 8,440.000 units    5,000.00  includes an estimate
    Total            40,000.00                                 10,000.00
    Paid in advance                                            10,000.00
    Left to pay                                                     0.00

    The bill is 30% fixed and 20% hot water, and the rest is heating.
    Devices failed on 25% of the building's radiators, by size. Up to 25% may be estimated.
    The building's units include those estimates.

    Room  Device      Count  Watts  Outside walls  Discount      Units
    Stue  101     no access  1,500              1            1,710.000  ESTIMATED
    Bad   102     no access    500              0              400.000  ESTIMATED

    Units are the count × watts / 1,000, less the discount for outside walls.

    There was no access to read the apartment's devices, so they count as failed.
    Device 101 is estimated from 3 working devices in living rooms with 1 outside wall:
      5,130.000 units after discounts × 1,500 W / 4,500 W.
    Device 102 is estimated from 3 working devices in bathrooms with 0 outside walls:
      1,200.000 units after discounts × 500 W / 1,500 W.

    """
}

test "a neighbor's page doesn't say that there was no access" {
  expect page(settle(nobody_home()), "st. th.") == """
    Heating statement for st. th.
    Lærkevej 12, 2026. Amounts are in kroner.

                      Building                     Your part  Your share
    Fixed            12,000.00            60.00 of 240.00 m²    3,000.00
    Hot water         8,000.00           30.000 of 80.000 m³    3,000.00
    Heating          20,000.00  1,825.000 of 8,440.000 units    4,324.65
    Total            40,000.00                                 10,324.65
    Paid in advance                                            10,000.00
    Left to pay                                                   324.65

    The bill is 30% fixed and 20% hot water, and the rest is heating.
    Devices failed on 25% of the building's radiators, by size. Up to 25% may be estimated.
    The building's units include those estimates.

    Room  Device  Count  Watts  Outside walls  Discount      Units
    Stue  111     1,000  1,500              1        5%  1,425.000
    Bad   112       800    500              0        0%    400.000

    Units are the count × watts / 1,000, less the discount for outside walls.

    """
}

test "a household's page says that there was no access, even of a device that's listed as failed" {
  var building = dated(nobody_home(), "2026-01-01", "2026-12-31")
  edit shut = building.apartments[0]
  shut = lived_in(shut, [household("Jensen", 3400), household("Holm", 6600, "2026-05-01")])
  shut.hot_water_meters = [:working(Meter { start: 100, end: 120, at_moves: [:read(108)] })]
  shut.rooms[1].radiators[0].reading = :failed

  expect household_page(settle(building), "st. tv.", "Holm") == """
    Heating statement for st. tv. (Holm)
    Lærkevej 12, 2026. Amounts are in kroner.
    Your days are 2026-05-01 to 2026-12-31.

                     Apartment                   Your part  Your share
    Fixed             3,000.00             245 of 365 days    2,013.70
    Hot water         2,000.00         12.000 of 20.000 m³    1,200.00
    Heating           5,000.00  879.167 of 2,110.000 units    2,083.33  includes an estimate
    Total            10,000.00                                5,297.03
    Paid in advance                                           6,600.00
    To be refunded                                            1,302.97

                      To divide                         Your part       Your use
    Meter 1           20.000 m³           from 108.000 to 120.000      12.000 m³
    Device 101  1,710.000 units  1,250.00 of 3,000.00 degree days  712.500 units  ESTIMATED
    Device 102    400.000 units  1,250.00 of 3,000.00 degree days  166.667 units  ESTIMATED

    The rest of this page is about the whole apartment, for the whole period.

                Building              Apartment's part  Its share
    Fixed      12,000.00            60.00 of 240.00 m²   3,000.00
    Hot water   8,000.00           20.000 of 80.000 m³   2,000.00
    Heating    20,000.00  2,110.000 of 8,440.000 units   5,000.00  includes an estimate
    Total      40,000.00                                10,000.00

    The bill is 30% fixed and 20% hot water, and the rest is heating.
    Devices failed on 25% of the building's radiators, by size. Up to 25% may be estimated.
    The building's units include those estimates.

    Room  Device      Count  Watts  Outside walls  Discount      Units
    Stue  101     no access  1,500              1            1,710.000  ESTIMATED
    Bad   102     no access    500              0              400.000  ESTIMATED

    Units are the count × watts / 1,000, less the discount for outside walls.

    There was no access to read the apartment's devices, so they count as failed.
    Device 101 is estimated from 3 working devices in living rooms with 1 outside wall:
      5,130.000 units after discounts × 1,500 W / 4,500 W.
    Device 102 is estimated from 3 working devices in bathrooms with 0 outside walls:
      1,200.000 units after discounts × 500 W / 1,500 W.

    """
}

test "where there was no access but every radiator has a count, the page is as usual" {
  var building = Building.from_json(example)
  building.apartments[0].no_access = true
  usual = Building.from_json(example)
  expect page(settle(building), "st. tv.") == page(settle(usual), "st. tv.")
}

test "where only some radiators have a count, the page says that the others count as failed" {
  var building = Building.from_json(example_with_moves)
  building.apartments[0].no_access = true
  building.apartments[0].rooms[1].radiators[0] = radiator("1013", 900, none)

  expect household_page(settle(building), "st. tv.", "Holm").ends_with("""
    Room         Device      Count  Watts  Outside walls  Discount      Units
    Stue         1011        1,820  1,400              2       10%  2,293.200
    Stue         1012        1,510    900              2       10%  1,223.100
    Soveværelse  1013    no access    900              1              556.000  ESTIMATED
    Bad          1014        2,240    400              0        0%    896.000

    Units are the count × watts / 1,000, less the discount for outside walls.

    There was no access to read some of the apartment's devices, so those count as failed.
    Device 1013 is estimated from 2 working devices in bedrooms with any number of outside walls:
      1,112.000 units after discounts × 900 W / 1,800 W.

    """)
}

test "a page can say both that there was no access and that no device works" {
  unread = apartment("A", [room(:hall, 0, [radiator("A1", 500, none)])])
  expect page(settle(building_of([Apartment { ..unread, no_access: true }])), "A").ends_with("""
    hall  A1      no access    500              0            unknown

    Units are the count × watts / 1,000, less the discount for outside walls.

    There was no access to read the apartment's devices, so they count as failed.
    Device A1 failed, and there is no working device to estimate it from.

    """)
}
