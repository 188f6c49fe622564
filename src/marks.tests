// Which shares say "includes an estimate". pages.tests also checks that for random buildings, and
// after random moves.

import ./settle { settle }
import ./summary { summary_text }
import ./helpers/fixtures { several_failures, two_apartments }
import ./helpers/outcomes { line_with, page }
import ./helpers/sources { changed_example }

test "an apartment whose devices work has no mark, and a refund is called one" {
  var building = two_apartments()
  building.apartments[1].advance_payments = 3000
  text = page(settle(building), "B")
  expect not text.contains("ESTIMATED")
  expect line_with(text, "Heating  ") == "Heating 5,000.00 900.000 of 3,630.000 units 1,239.67"
  expect line_with(text, "To be refunded") == "To be refunded 60.33"
}

test "a heating share is marked when the failed device isn't its room's first" {
  expect line_with(page(settle(several_failures()), "A"), "Heating  ")
    .ends_with(" includes an estimate")
  expect line_with(summary_text(settle(several_failures())), "A  ")
    .ends_with(" includes an estimate")
}

test "the summary marks the apartment whose meter failed" {
  building = changed_example(`{ "start": 55.5, "end": 67.625 }`, `"failed"`)
  expect summary_text(settle(building)) == """
    Heating summary
    Lærkevej 12, 2026. Amounts are in kroner.

    Apartment      Fixed  Hot water    Heating      Total  Paid in advance    Balance
    st. tv.     4,269.55   2,773.56   7,767.65  14,810.76        14,400.00     410.76
    st. th.     3,415.64   1,522.52   4,999.24   9,937.40        10,800.00    -862.60  includes an estimate
    1. tv.      4,269.54   3,673.72   9,575.10  17,518.36        14,400.00   3,118.36
    1. th.      3,415.64   2,277.11   3,275.30   8,968.05        10,800.00  -1,831.95  includes an estimate
    Building   15,370.37  10,246.91  25,617.29  51,234.57        50,400.00     834.57

    A negative balance is a refund.
    The bill is 30% fixed and 20% hot water, and the rest is heating.
    Hot water meters failed in 22.23% of the building, by floor area. Up to 25% may be estimated.
    The building's hot water includes those estimates.
    Devices failed on 5.93% of the building's radiators, by size. Up to 25% may be estimated.
    The building's units include those estimates.

    """
}

test "an apartment with an estimate of each kind is marked once in the summary" {
  var building = two_apartments()
  building.rules.max_estimated_percent = 60
  building.apartments[0].hot_water_meters = [:failed]
  expect page(settle(building), "A").count("includes an estimate") == 2
  expect summary_text(settle(building)).count("includes an estimate") == 1
}
