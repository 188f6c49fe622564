// The summary's table and its notes. What it asks to have checked is tested in checks.tests.

import ./building { Building }
import ./settle { settle }
import ./helpers/fixtures { two_apartments }
import ./helpers/sources { changed_example, example_with_moves }

test "the summary has every apartment, and marks the one with an estimate" {
  expect summary_text(settle(two_apartments())) == """
    Heating summary
    Lærkevej 12, 2026. Amounts are in kroner.

    Apartment     Fixed  Hot water   Heating      Total  Paid in advance   Balance
    A          1,800.00   1,500.00  3,760.33   7,060.33         7,000.00     60.33  includes an estimate
    B          1,200.00     500.00  1,239.67   2,939.67         2,000.00    939.67
    Building   3,000.00   2,000.00  5,000.00  10,000.00         9,000.00  1,000.00

    A negative balance is a refund.
    The bill is 30% fixed and 20% hot water, and the rest is heating.
    Devices failed on 20% of the building's radiators, by size. Up to 25% may be estimated.
    The building's units include those estimates.

    """
}

test "the summary has a line for each household" {
  expect summary_text(settle(Building.from_json(example_with_moves))) == """
    Heating summary
    Lærkevej 12, 2026. Amounts are in kroner.

    Apartment             Fixed  Hot water    Heating      Total  Paid in advance    Balance
    st. tv. (Jensen)   1,403.69   1,191.59   4,517.78   7,113.06         4,800.00   2,313.06
    st. tv. (Holm)     2,865.86   1,739.72   3,249.87   7,855.45         9,600.00  -1,744.55
    st. th. (Berg)     2,695.08   1,796.73   3,539.80   8,031.61         8,550.00    -518.39  includes an estimate
    st. th. (Lund)       720.56     480.35   1,459.44   2,660.35         2,250.00     410.35  includes an estimate
    1. tv.             4,269.54   3,882.68   9,575.10  17,727.32        14,400.00   3,327.32
    1. th.             3,415.64   1,155.84   3,275.30   7,846.78        10,800.00  -2,953.22
    Building          15,370.37  10,246.91  25,617.29  51,234.57        50,400.00     834.57

    A negative balance is a refund.
    The bill is 30% fixed and 20% hot water, and the rest is heating.
    Hot water meters failed in 22.23% of the building, by floor area. Up to 25% may be estimated.
    The building's hot water includes those estimates.
    Devices failed on 5.93% of the building's radiators, by size. Up to 25% may be estimated.
    The building's units include those estimates.

    """
}

test "the summary says when failed meters are in too much of the floor area" {
  building = changed_example(`{ "start": 212.4, "end": 243.15 }`, `"failed"`)
  expect summary_text(settle(building)) == """
    Heating summary
    Lærkevej 12, 2026. Amounts are in kroner.

    Apartment      Fixed  Hot water    Heating      Total  Paid in advance    Balance
    st. tv.     4,269.55   2,846.37   7,767.65  14,883.57        14,400.00     483.57
    st. th.     3,415.64   2,277.09   4,999.24  10,691.97        10,800.00    -108.03  includes an estimate
    1. tv.      4,269.54   2,846.36   9,575.10  16,691.00        14,400.00   2,291.00
    1. th.      3,415.64   2,277.09   3,275.30   8,968.03        10,800.00  -1,831.97
    Building   15,370.37  10,246.91  25,617.29  51,234.57        50,400.00     834.57

    A negative balance is a refund.
    The bill is 30% fixed and 20% hot water, and the rest is heating.
    Hot water meters failed in 27.78% of the building, by floor area. Up to 25% may be estimated.
    That is too much, so hot water is divided by floor area.
    Devices failed on 5.93% of the building's radiators, by size. Up to 25% may be estimated.
    The building's units include those estimates.

    """
}
