import ./helpers/samples { apartment, building_of, radiator, room }

// Returns the usage of the first radiator in the first room, in a building that has these rooms.
fn first_usage(take rooms: List<Room>) -> Usage {
  building = building_of([apartment("A", rooms)])
  Survey(building).room_usage(building.apartments[0].rooms[0], building.rules).radiators[0].usage
}

test "a count is scaled by the radiator's size" {
  expect corrected_units(100, 1000, 0) == 100
  expect corrected_units(100, 2500, 0) == 250
  expect corrected_units(7, 333, 0) == 2.331
}

test "a discount is rounded to the nearest thousandth of a unit" {
  expect corrected_units(7, 333, 10) == 2.098  // 2.0979
  expect corrected_units(1, 333, 5) == 0.316   // 0.31635
  expect corrected_units(1, 1, 50) == 0.001    // 0.0005
}

test "each outside wall adds to a room's discount" {
  for (walls, units) in [(0, 200), (1, 190), (3, 170)] {
    expect first_usage([room(:bedroom, u8(walls), [radiator("1", 2000, :count(100))])])
      == :measured(Measurement { count: 100, units: Units(units) })
  }
}

test "a count of zero is a reading, however much the neighbors used" {
  bedroom = room(:bedroom, 0, [radiator("1", 900, :count(0)), radiator("2", 900, :count(700))])
  expect first_usage([bedroom]) == :measured(Measurement { count: 0, units: 0 })
}

test "a failed device is estimated from the closest group of rooms where two counted something" {
  failed = room(:bedroom, 2, [radiator("1", 500, :failed)])
  corner = room(:bedroom, 2, [radiator("2", 1000, :count(100)), radiator("3", 3000, :count(300))])
  sheltered = room(:bedroom, 0, [radiator("4", 600, :count(80)), radiator("6", 400, :count(80))])
  kitchen = room(:kitchen, 2, [radiator("5", 2000, :count(10))])

  expect first_usage([failed, kitchen, sheltered, corner]) == :estimated(Estimate {
    units: 112.5,
    compared_with: :same_kind_and_walls,
    sample: Sample { devices: 2, watts: 4000, units: 900 },
  })

  // The corner room's discount isn't taken off what the sheltered room measured.
  expect first_usage([failed, kitchen, sheltered]) == :estimated(Estimate {
    units: 40,
    compared_with: :same_kind,
    sample: Sample { devices: 2, watts: 1000, units: 80 },
  })

  expect first_usage([failed, kitchen]) == :estimated(Estimate {
    units: 4.5,
    compared_with: :any_room,
    sample: Sample { devices: 1, watts: 2000, units: 18 },
  })
}

test "one failed device is never estimated from another" {
  hall = room(:hall, 0, [
    radiator("1", 1000, :failed),
    radiator("2", 9000, :failed),
    radiator("3", 1000, :count(60)),
  ])
  expect first_usage([hall]) is :estimated(Estimate { units, .. }) and units == 60
}

// Returns the estimate for a hall's device, beside a kitchen that counted 600 and halls with these
// counts. Every radiator is 1,000 W.
fn estimate_beside_halls(counts: [Count]) -> Estimate {
  halls = List.filled_by(counts.size, i => radiator("H{i}", 1000, :count(counts[i])))
  :estimated(estimate) = first_usage([
    room(:hall, 0, [radiator("1", 1000, :failed)]),
    room(:hall, 0, halls),
    room(:kitchen, 0, [radiator("2", 1000, :count(600))]),
  ]) else panic("the kitchen's device works")
  estimate
}

test "a group isn't used unless two of its devices counted something" {
  cases: List<(List<Count>, Units)> = [([0], 300), ([200], 400), ([0, 0], 200), ([0, 200, 0], 200)]
  for (counts, units) in cases {
    estimate = estimate_beside_halls(counts)
    expect estimate.compared_with == :any_room and estimate.units == units
  }
}

test "devices that counted 0 stay in the totals that an estimate is made from" {
  expect estimate_beside_halls([100, 0, 200]) == Estimate {
    units: 100,
    compared_with: :same_kind_and_walls,
    sample: Sample { devices: 3, watts: 3000, units: 300 },
  }
}

test "all rooms is the last resort, even if they counted nothing" {
  hall = room(:hall, 0, [radiator("1", 900, :failed), radiator("2", 900, :count(0))])
  expect first_usage([hall]) == :estimated(Estimate {
    units: 0,
    compared_with: :any_room,
    sample: Sample { devices: 1, watts: 900, units: 0 },
  })
}

test "a device counted something even if its units round to 0" {
  hall = room(:hall, 12, [
    radiator("1", 900, :failed),
    radiator("2", 1, :count(1)),
    radiator("3", 1, :count(1)),
  ])
  expect first_usage([hall]) == :estimated(Estimate {
    units: 0,
    compared_with: :same_kind_and_walls,
    sample: Sample { devices: 2, watts: 2, units: 0 },
  })
}

test "nothing is made up when no device works" {
  expect first_usage([room(:hall, 0, [radiator("1", 900, :failed)])]) == :unknown
}

test "an estimate is rounded to the nearest thousandth of a unit" {
  for (watts, thousandths) in [(1, 1), (2, 3)] {  // 1.33 and 2.67
    hall = room(:hall, 0, [
      radiator("1", watts, :failed),
      radiator("2", 1, :count(2)),
      radiator("3", 2, :count(1)),
    ])
    expect first_usage([hall]).units().units == thousandths
  }
}
