// An apartment's page as a whole. The pages after a move are tested in household_pages.tests.

import ./settle { settle }
import ./summary { summary_text }
import ./helpers/fixtures { two_apartments }
import ./helpers/outcomes { line_with, page }

test "a statement shows how each figure came about, and marks its estimate" {
  expect page(settle(two_apartments()), "A") == """
    Heating statement for A
    Lærkevej 12, 2026. Amounts are in kroner.

                      Building                     Your part  Your share
    Fixed             3,000.00            60.00 of 100.00 m²    1,800.00
    Hot water         2,000.00           30.000 of 40.000 m³    1,500.00
    Heating           5,000.00  2,730.000 of 3,630.000 units    3,760.33  includes an estimate
    Total            10,000.00                                  7,060.33
    Paid in advance                                             7,000.00
    Left to pay                                                    60.33

    The bill is 30% fixed and 20% hot water, and the rest is heating.
    Devices failed on 20% of the building's radiators, by size. Up to 25% may be estimated.
    The building's units include those estimates.

    Room     Device   Count  Watts  Outside walls  Discount      Units
    kitchen  A1       1,200  2,000              1        5%  2,280.000
    bedroom  A2      failed  1,000              2              450.000  ESTIMATED

    Units are the count × watts / 1,000, less the discount for outside walls.

    Device A2 is estimated from 2 working devices in bedrooms with 2 outside walls:
      900.000 units after discounts × 1,000 W / 2,000 W.

    """
}

test "an apartment's name is printed in full" {
  var building = two_apartments()
  name = "Lærkevej 12 B, baghuset, 3. sal til venstre"
  building.apartments[0].name = name
  expect page(settle(building), name).starts_with("Heating statement for {name}\n")
  expect line_with(summary_text(settle(building)), name).starts_with("{name} 1,800.00 ")
}

test "a name can't add a line to a statement" {
  var building = two_apartments()
  forged = "x\nTo be refunded"
  building.name = forged
  building.apartments[0].name = forged
  building.apartments[0].rooms[1].name = forged
  building.apartments[0].rooms[1].radiators[0].device = forged
  expect not page(settle(building), forged).contains("\nTo be refunded")
}
