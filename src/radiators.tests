import ./samples { radiator, room }

const rules = Rules { fixed_percent: 30, hot_water_percent: 20 }

test "a count is scaled by the radiator's size" {
  expect corrected_units(100, 1000, 0) == 100
  expect corrected_units(100, 2500, 0) == 250
  expect corrected_units(7, 333, 0) == 2.331
}

test "a discount is rounded to the nearest thousandth of a unit" {
  expect corrected_units(7, 333, 10) == 2.098  // 2.0979
  expect corrected_units(1, 333, 5) == 0.316   // 0.31635
  expect corrected_units(1, 1, 50) == 0.001    // 0.0005
}

test "each outside wall adds to a room's discount" {
  for (walls, units) in [(0, 200), (1, 190), (3, 170)] {
    usage = room_usage(room(:bedroom, u8(walls), [radiator("1", 2000, :count(100))]), rules)
    expect usage.radiators[0].usage == :measured(Measurement { count: 100, units: Units(units) })
  }
}

test "a count of zero is a reading, and a failure isn't" {
  bedroom = room(:bedroom, 0, [radiator("1", 900, :count(0)), radiator("2", 900, :failed)])
  usage = room_usage(bedroom, rules)
  expect usage.radiators[0].usage == :measured(Measurement { count: 0, units: 0 })
  expect usage.radiators[1].usage == :unknown
}
