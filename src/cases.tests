// The owner's own cases, each with the exact text that it must give.

import ./building { Apartment, Count, Reading, Room }
import ./settlement { settle }
import ./helpers/fixtures { with_count_and_meters }
import ./helpers/outcomes { page }
import ./helpers/samples { apartment, birkevej, living_room, radiator, working }
import ./helpers/sources { changed_example }

fn with_kitchen(name: Str, count: Count, kitchen_reading: Reading) -> Apartment {
  radiators = [radiator("{name}2", 500, kitchen_reading)]
  kitchen = Room { name: "Køkken", kind: :kitchen, outside_walls: 1, radiators }
  living = living_room(1, [radiator("{name}1", 1500, :count(count))])
  apartment(name, [living, kitchen], 70, 20, 10_000)
}

test "device 1114 isn't estimated from the one bathroom that counted 0" {
  expect page(settle(changed_example(`{ "count": 2480 }`, `"failed"`)), "1. tv.") == """
    Heating statement for 1. tv.
    Lærkevej 12, 2026. Amounts are in kroner.

                      Building                      Your part  Your share
    Fixed            15,370.37             72.50 of 261.00 m²    4,269.54
    Hot water        10,246.91           40.730 of 100.485 m³    4,153.42
    Heating          25,617.29  5,514.669 of 15,704.331 units    8,995.66  includes an estimate
    Total            51,234.57                                  17,418.62
    Paid in advance                                             14,400.00
    Left to pay                                                  3,018.62

    The bill is 30% fixed and 20% hot water, and the rest is heating.
    Devices failed on 9.63% of the building's radiators, by size. Up to 25% may be estimated.
    The building's units include those estimates.

    Room         Device   Count  Watts  Outside walls  Discount      Units
    Stue         1111     2,050  1,600              3       15%  2,788.000
    Stue         1112     1,660    900              3       15%  1,269.900
    Soveværelse  1113       940  1,000              2       10%    846.000
    Bad          1114    failed    500              1              610.769  ESTIMATED

    Units are the count × watts / 1,000, less the discount for outside walls.

    Device 1114 is estimated from 3 working devices in bathrooms with any number of outside walls:
      1,588.000 units after discounts × 500 W / 1,300 W.

    """
}

test "an estimate is from all rooms when only one kitchen counted heat" {
  building = birkevej(40_000, [
    with_kitchen("A", 1000, :failed),
    with_kitchen("B", 1200, :count(600)),
    with_kitchen("C", 800, :count(0)),
    with_kitchen("D", 0, :count(0)),
  ])
  expect page(settle(building), "A") == """
    Heating statement for A
    Birkevej 4, 2026. Amounts are in kroner.

                      Building                     Your part  Your share
    Fixed            12,000.00            70.00 of 280.00 m²    3,000.00
    Hot water         8,000.00           20.000 of 80.000 m³    2,000.00
    Heating          20,000.00  1,729.000 of 4,864.000 units    7,109.38  includes an estimate
    Total            40,000.00                                 12,109.38
    Paid in advance                                            10,000.00
    Left to pay                                                 2,109.38

    The bill is 30% fixed and 20% hot water, and the rest is heating.
    Devices failed on 6.25% of the building's radiators, by size. Up to 25% may be estimated.
    The building's units include those estimates.

    Room    Device   Count  Watts  Outside walls  Discount      Units
    Stue    A1       1,000  1,500              1        5%  1,425.000
    Køkken  A2      failed    500              1              304.000  ESTIMATED

    Units are the count × watts / 1,000, less the discount for outside walls.

    Device A2 is estimated from 7 working devices in rooms of any kind, since too few counted heat in kitchens:
      4,560.000 units after discounts × 500 W / 7,500 W.

    """
}

test "a page gives what was measured before a meter failed, and the estimate for the rest" {
  building = changed_example(`"end": 114.9 }`, `"end": 103.02 }, "failed"`)
  expect page(settle(building), "st. th.") == """
    Heating statement for st. th.
    Lærkevej 12, 2026. Amounts are in kroner.

                      Building                      Your part  Your share
    Fixed            15,370.37             58.00 of 261.00 m²    3,415.64
    Hot water        10,246.91           23.887 of 107.492 m³    2,277.08  includes an estimate
    Heating          25,617.29  3,175.412 of 16,271.562 units    4,999.24  includes an estimate
    Total            51,234.57                                  10,691.96
    Paid in advance                                             10,800.00
    To be refunded                                                 108.04

    The bill is 30% fixed and 20% hot water, and the rest is heating.
    Hot water meters failed in 22.23% of the building, by floor area. Up to 25% may be estimated.
    The building's hot water includes those estimates.
    Devices failed on 5.93% of the building's radiators, by size. Up to 25% may be estimated.
    The building's units include those estimates.

    Room         Device   Count  Watts  Outside walls  Discount      Units
    Stue         1021     1,390  1,600              1        5%  2,112.800
    Soveværelse  1022    failed    800              1              370.612  ESTIMATED
    Bad          1023     1,730    400              0        0%    692.000

    Units are the count × watts / 1,000, less the discount for outside walls.

    Device 1022 is estimated from 2 working devices in bedrooms with 1 outside wall:
      787.550 units after discounts × 800 W / 1,700 W.

    A hot water meter failed. Your hot water is 5.000 m³ measured and 18.887 m³ ESTIMATED.
    The estimate is from 3 apartments whose meters all work:
      83.605 m³ × 58.00 m² / 203.00 m², less what was measured, and never below 0.

    """
}

test "a hot water estimate of 0 is still marked and explained" {
  building = birkevej(40_000, [
    with_count_and_meters("A", 1000, [working(30), :failed]),
    with_count_and_meters("B", 1000, [working(20)]),
    with_count_and_meters("C", 1500, [working(25)]),
    with_count_and_meters("D", 500, [working(5)]),
  ])
  expect page(settle(building), "A") == """
    Heating statement for A
    Birkevej 4, 2026. Amounts are in kroner.

                      Building                   Your part  Your share
    Fixed            12,000.00          70.00 of 280.00 m²    3,000.00
    Hot water         8,000.00         30.000 of 80.000 m³    3,000.00  includes an estimate
    Heating          20,000.00  950.000 of 3,800.000 units    5,000.00
    Total            40,000.00                               11,000.00
    Paid in advance                                          10,000.00
    Left to pay                                               1,000.00

    The bill is 30% fixed and 20% hot water, and the rest is heating.
    Hot water meters failed in 25% of the building, by floor area. Up to 25% may be estimated.
    The building's hot water includes those estimates.

    Room  Device  Count  Watts  Outside walls  Discount    Units
    Stue  A1      1,000  1,000              1        5%  950.000

    Units are the count × watts / 1,000, less the discount for outside walls.

    A hot water meter failed. Your hot water is 30.000 m³ measured and 0.000 m³ ESTIMATED.
    The estimate is from 3 apartments whose meters all work:
      50.000 m³ × 70.00 m² / 210.00 m², less what was measured, and never below 0.

    """
}
