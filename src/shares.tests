test "a spare øre goes to whoever lost most by rounding, and in a tie to the earlier" {
  expect divide(1, [1, 2]) == [0.33, 0.67]
  expect divide(100, [1, 1, 1]) == [33.34, 33.33, 33.33]
}

test "whoever used nothing never gets the spare øre" {
  expect divide(0.01, [0, 1, 1]) == [0, 0.01, 0]
}

test "the largest amount can be divided by the largest weights" {
  shares = divide(Amount.units(Int.max_value()), [Int.max_value(), Int.max_value()])
  expect shares.map(share => share.units) == [1 << 62, (1 << 62) - 1]
}

test "nothing can be divided among those who used nothing" {
  expect divide_units(0, [0, 0]) == [0, 0]
}

test "heating is what's left of the bill" {
  expect parts_of(1000.01, Rules { fixed_percent: 30, hot_water_percent: 12.5 })
    == Parts { fixed: 300, hot_water: 125, heating: 575.01 }
  expect parts_of(0.01, Rules { fixed_percent: 50, hot_water_percent: 50 })
    == Parts { fixed: 0.01, hot_water: 0, heating: 0 }
}
