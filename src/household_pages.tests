// The pages of an apartment where people moved, each with the exact text that it must have.

import ./building { Building }
import ./settle { settle }
import ./helpers/fixtures { beside_failures, number_14 }
import ./helpers/outcomes { household_page, page }
import ./helpers/samples { dated, household }
import ./helpers/sources { example_with_moves }

test "each household's page has its own readings, and then the same figures for the apartment" {
  building = Building.from_json(example_with_moves)
  rest = """
    The rest of this page is about the whole apartment, for the whole period.

                Building               Apartment's part  Its share
    Fixed      15,370.37             72.50 of 261.00 m²   4,269.55
    Hot water  10,246.91           30.750 of 107.492 m³   2,931.31
    Heating    25,617.29  4,933.850 of 16,271.562 units   7,767.65
    Total      51,234.57                                 14,968.51

    The bill is 30% fixed and 20% hot water, and the rest is heating.
    Hot water meters failed in 22.23% of the building, by floor area. Up to 25% may be estimated.
    The building's hot water includes those estimates.
    Devices failed on 5.93% of the building's radiators, by size. Up to 25% may be estimated.
    The building's units include those estimates.

    Room         Device  Count  Watts  Outside walls  Discount      Units
    Stue         1011    1,820  1,400              2       10%  2,293.200
    Stue         1012    1,510    900              2       10%  1,223.100
    Soveværelse  1013      610    900              1        5%    521.550
    Bad          1014    2,240    400              0        0%    896.000

    Units are the count × watts / 1,000, less the discount for outside walls.

    """

  expect household_page(settle(building), "st. tv.", "Jensen")
    == """
      Heating statement for st. tv. (Jensen)
      Lærkevej 12, 2026. Amounts are in kroner.
      Your days are 2026-01-01 to 2026-04-30.

                       Apartment                     Your part  Your share
      Fixed             4,269.55               120 of 365 days    1,403.69
      Hot water         2,931.31           12.500 of 30.750 m³    1,191.59
      Heating           7,767.65  2,869.600 of 4,933.850 units    4,517.78
      Total            14,968.51                                  7,113.06
      Paid in advance                                             4,800.00
      Left to pay                                                 2,313.06

                         To divide                Your part         Your use
      Meter 1            30.750 m³  from 212.400 to 224.900        12.500 m³
      Device 1011  2,293.200 units   1,100 of 1,820 counted  1,386.000 units
      Device 1012  1,223.100 units     905 of 1,510 counted    733.050 units
      Device 1013    521.550 units       410 of 610 counted    350.550 units
      Device 1014    896.000 units   1,000 of 2,240 counted    400.000 units


      """
      + rest

  expect household_page(settle(building), "st. tv.", "Holm")
    == """
      Heating statement for st. tv. (Holm)
      Lærkevej 12, 2026. Amounts are in kroner.
      Your days are 2026-05-01 to 2026-12-31.

                       Apartment                     Your part  Your share
      Fixed             4,269.55               245 of 365 days    2,865.86
      Hot water         2,931.31           18.250 of 30.750 m³    1,739.72
      Heating           7,767.65  2,064.250 of 4,933.850 units    3,249.87
      Total            14,968.51                                  7,855.45
      Paid in advance                                             9,600.00
      To be refunded                                              1,744.55

                         To divide                Your part       Your use
      Meter 1            30.750 m³  from 224.900 to 243.150      18.250 m³
      Device 1011  2,293.200 units     720 of 1,820 counted  907.200 units
      Device 1012  1,223.100 units     605 of 1,510 counted  490.050 units
      Device 1013    521.550 units       200 of 610 counted  171.000 units
      Device 1014    896.000 units   1,240 of 2,240 counted  496.000 units


      """
      + rest
}

test "failed and unread meters and devices are shared, and marked" {
  expect household_page(settle(Building.from_json(example_with_moves)), "st. th.", "lund") == """
    Heating statement for st. th. (Lund)
    Lærkevej 12, 2026. Amounts are in kroner.
    Your days are 2026-10-16 to 2026-12-31.

                     Apartment                   Your part  Your share
    Fixed             3,415.64              77 of 365 days      720.56
    Hot water         2,277.08          5.039 of 23.887 m³      480.35  includes an estimate
    Heating           4,999.24  927.008 of 3,175.412 units    1,459.44  includes an estimate
    Total            10,691.96                                2,660.35
    Paid in advance                                           2,250.00
    Left to pay                                                 410.35

                        To divide                       Your part       Your use
    Meter 1             16.880 m³                  77 of 365 days       3.561 m³  ESTIMATED
    Failed meter         7.007 m³                  77 of 365 days       1.478 m³  ESTIMATED
    Device 1021   2,112.800 units            390 of 1,390 counted  592.800 units
    Device 1022     370.612 units  943.55 of 3,000.00 degree days  116.563 units  ESTIMATED
    Device 1023     692.000 units  943.55 of 3,000.00 degree days  217.645 units  ESTIMATED

    The rest of this page is about the whole apartment, for the whole period.

                Building               Apartment's part  Its share
    Fixed      15,370.37             58.00 of 261.00 m²   3,415.64
    Hot water  10,246.91           23.887 of 107.492 m³   2,277.08  includes an estimate
    Heating    25,617.29  3,175.412 of 16,271.562 units   4,999.24  includes an estimate
    Total      51,234.57                                 10,691.96

    The bill is 30% fixed and 20% hot water, and the rest is heating.
    Hot water meters failed in 22.23% of the building, by floor area. Up to 25% may be estimated.
    The building's hot water includes those estimates.
    Devices failed on 5.93% of the building's radiators, by size. Up to 25% may be estimated.
    The building's units include those estimates.

    Room         Device   Count  Watts  Outside walls  Discount      Units
    Stue         1021     1,390  1,600              1        5%  2,112.800
    Soveværelse  1022    failed    800              1              370.612  ESTIMATED
    Bad          1023     1,730    400              0        0%    692.000

    Units are the count × watts / 1,000, less the discount for outside walls.

    Device 1022 is estimated from 2 working devices in bedrooms with 1 outside wall:
      787.550 units after discounts × 800 W / 1,700 W.

    A hot water meter failed. The apartment's hot water is 16.880 m³ measured and 7.007 m³ ESTIMATED.
    The estimate is from 3 apartments whose meters all work:
      83.605 m³ × 58.00 m² / 203.00 m², less what was measured, and never below 0.

    """
}

test "four households share different stretches, in a summer and over a leap day" {
  households = [
    household("Jensen", 400),
    household("Empty", 0, "2027-07-21"),
    household("Holm", 9000, "2027-09-01"),
    household("Berg", 3000, "2028-02-15"),
  ]
  var building = dated(
    number_14(households, 130, [:read(102), :read(102), :unread], 3000, [
      :unread,
      :read(31),
      :unread,
    ]),
    "2027-07-01",
    "2028-06-30",
  )
  building.period = "2027/28"
  rest = """
    The rest of this page is about the whole apartment, for the whole period.

                Building              Apartment's part  Its share
    Fixed       6,000.00            60.00 of 100.00 m²   3,600.00
    Hot water   4,000.00           30.000 of 40.000 m³   3,000.00
    Heating    10,000.00  3,000.000 of 4,000.000 units   7,500.00
    Total      20,000.00                                14,100.00

    The bill is 30% fixed and 20% hot water, and the rest is heating.

    Room  Device  Count  Watts  Outside walls  Discount      Units
    Stue  A1      3,000  1,000              0        0%  3,000.000

    Units are the count × watts / 1,000, less the discount for outside walls.

    """

  expect household_page(settle(building), "A", "Jensen")
    == """
      Heating statement for A (Jensen)
      Lærkevej 14, 2027/28. Amounts are in kroner.
      Your days are 2027-07-01 to 2027-07-20.

                       Apartment                  Your part  Your share
      Fixed             3,600.00             20 of 366 days      196.72
      Hot water         3,000.00         2.000 of 30.000 m³      200.00
      Heating           7,500.00  10.000 of 3,000.000 units       25.00  includes an estimate
      Total            14,100.00                                 421.72
      Paid in advance                                            400.00
      Left to pay                                                 21.72

                    To divide                Your part      Your use
      Meter 1       30.000 m³  from 100.000 to 102.000      2.000 m³
      Device A1  31.000 units            20 of 62 days  10.000 units  ESTIMATED


      """
      + rest

  expect household_page(settle(building), "A", "Empty")
    == """
      Heating statement for A (Empty)
      Lærkevej 14, 2027/28. Amounts are in kroner.
      Your days are 2027-07-21 to 2027-08-31.

                       Apartment                  Your part  Your share
      Fixed             3,600.00             42 of 366 days      413.12
      Hot water         3,000.00         0.000 of 30.000 m³        0.00
      Heating           7,500.00  21.000 of 3,000.000 units       52.50  includes an estimate
      Total            14,100.00                                 465.62
      Paid in advance                                              0.00
      Left to pay                                                465.62

                    To divide                Your part      Your use
      Meter 1       30.000 m³  from 102.000 to 102.000      0.000 m³
      Device A1  31.000 units            42 of 62 days  21.000 units  ESTIMATED


      """
      + rest

  expect household_page(settle(building), "A", "Holm")
    == """
      Heating statement for A (Holm)
      Lærkevej 14, 2027/28. Amounts are in kroner.
      Your days are 2027-09-01 to 2028-02-14.

                       Apartment                     Your part  Your share
      Fixed             3,600.00               167 of 366 days    1,642.62
      Hot water         3,000.00           15.382 of 30.000 m³    1,538.20  includes an estimate
      Heating           7,500.00  1,842.486 of 3,000.000 units    4,606.22  includes an estimate
      Total            14,100.00                                  7,787.04
      Paid in advance                                             9,000.00
      To be refunded                                              1,212.96

                       To divide                         Your part         Your use
      Meter 1          28.000 m³                   167 of 304 days        15.382 m³  ESTIMATED
      Device A1  2,969.000 units  1,861.72 of 3,000.00 degree days  1,842.486 units  ESTIMATED


      """
      + rest

  expect household_page(settle(building), "A", "Berg")
    == """
      Heating statement for A (Berg)
      Lærkevej 14, 2027/28. Amounts are in kroner.
      Your days are 2028-02-15 to 2028-06-30.

                       Apartment                     Your part  Your share
      Fixed             3,600.00               137 of 366 days    1,347.54
      Hot water         3,000.00           12.618 of 30.000 m³    1,261.80  includes an estimate
      Heating           7,500.00  1,126.514 of 3,000.000 units    2,816.28  includes an estimate
      Total            14,100.00                                  5,425.62
      Paid in advance                                             3,000.00
      Left to pay                                                 2,425.62

                       To divide                         Your part         Your use
      Meter 1          28.000 m³                   137 of 304 days        12.618 m³  ESTIMATED
      Device A1  2,969.000 units  1,138.28 of 3,000.00 degree days  1,126.514 units  ESTIMATED


      """
      + rest
}

test "shares that came from floor area go by days and degree days" {
  expect household_page(settle(beside_failures("2026-05-01", 2500)), "A", "Jensen") == """
    Heating statement for A (Jensen)
    Lærkevej 14, 2026. Amounts are in kroner.
    Your days are 2026-01-01 to 2026-04-30.

                     Apartment                         Your part  Your share
    Fixed             3,600.00                   120 of 365 days    1,183.56
    Hot water         2,400.00                   120 of 365 days      789.04
    Heating           6,000.00  1,750.00 of 3,000.00 degree days    3,500.00
    Total            12,000.00                                      5,472.60
    Paid in advance                                                 4,000.00
    Left to pay                                                     1,472.60

                     To divide                Your part         Your use
    Meter 1          30.000 m³  from 100.000 to 105.000         5.000 m³
    Device A1  3,000.000 units   2,500 of 3,000 counted  2,500.000 units

    The rest of this page is about the whole apartment, for the whole period.

                Building    Apartment's part  Its share
    Fixed       6,000.00  60.00 of 100.00 m²   3,600.00
    Hot water   4,000.00  60.00 of 100.00 m²   2,400.00
    Heating    10,000.00  60.00 of 100.00 m²   6,000.00
    Total      20,000.00                      12,000.00

    The bill is 30% fixed and 20% hot water, and the rest is heating.
    Hot water meters failed in 40% of the building, by floor area. Up to 25% may be estimated.
    That is too much, so hot water is divided by floor area.
    Devices failed on 50% of the building's radiators, by size. Up to 25% may be estimated.
    That is too much, so heating is divided by floor area, and not by the units.

    Room  Device  Count  Watts  Outside walls  Discount      Units
    Stue  A1      3,000  1,000              0        0%  3,000.000

    Units are the count × watts / 1,000, less the discount for outside walls.

    """
}

test "the page for a whole apartment has none of its households' names or payments" {
  settlement = settle(Building.from_json(example_with_moves))
  rest = household_page(settlement, "st. th.", "Lund").cut_text("for the whole period.\n").1
    else panic("no rest")
  expect page(settlement, "st. th.")
    == """
      Heating statement for st. th.
      Lærkevej 12, 2026. Amounts are in kroner.

      People moved, and each household has its own page. This one is about the whole apartment.

      """
      + rest
}
