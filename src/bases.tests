import ./building { SquareMeters, Watts }
import ./settle { settle }
import ./shares { Parts }
import ./helpers/outcomes { heating_shares, hot_water_shares }
import ./helpers/samples { apartment, building_of, metered, studio, working }

test "a part that nobody used is divided by floor area" {
  settlement = settle(building_of([
    apartment("A", studio("1", 1000, :count(0)), 25, hot_water: 0),
    apartment("B", [], 75, hot_water: 0),
  ]))

  expect settlement.hot_water_basis == :nothing_used and settlement.heating_basis == :nothing_used
  expect settlement.statements[0].shares == Parts { fixed: 750, hot_water: 500, heating: 1250 }
}

// A's device failed and B's works. They have the same floor area.
fn partly_failed(failed: Watts, working_watts: Watts) -> Building {
  building_of([
    apartment("A", studio("1", failed, :failed)),
    apartment("B", studio("2", working_watts, :count(100))),
  ])
}

test "failed devices on exactly the limit of the watts aren't too much to estimate" {
  settlement = settle(partly_failed(1000, 3000))
  expect settlement.estimated_percent == 25 and settlement.heating_basis == :readings
  expect heating_shares(settlement) == [1250, 3750]
}

test "one watt over the limit, heating is divided by floor area" {
  settlement = settle(partly_failed(100_001, 300_000))
  expect settlement.estimated_percent == 25.01 and settlement.heating_basis == :too_much_estimated
  expect heating_shares(settlement) == [2500, 2500]

  // Hot water is still divided by its readings, and the working device still shows its own.
  expect settlement.hot_water_basis == :readings
  expect settlement.statements[1].rooms[0].radiators[0].usage is :measured(_)
}

test "a building can set its own limit on estimates" {
  var building = partly_failed(1000, 9000)
  building.rules.max_estimated_percent = 9.99
  expect settle(building).heating_basis == :too_much_estimated
}

test "heating is divided by floor area when no device works, whatever the limit" {
  var building =
    building_of([apartment("A", studio("1", 900, :failed), 20), apartment("B", [], 80)])
  building.rules.max_estimated_percent = each(0, 25, 100)
  expect heating_shares(settle(building)) == [1000, 4000]
}

// A's meter failed. B and C have 1,500 m² each.
fn failed_meter_in(area: SquareMeters) -> Building {
  building_of([
    metered("A", area, [:failed]),
    metered("B", 1500, [working(10)]),
    metered("C", 1500, [working(20)]),
  ])
}

test "failed meters in exactly the limit of the floor area aren't too much" {
  settlement = settle(failed_meter_in(1000))
  expect settlement.failed_meters_percent == 25 and settlement.hot_water_basis == :readings
  expect hot_water_shares(settlement) == [500, 500, 1000]
}

test "a hundredth of a m² over the limit, hot water is divided by floor area" {
  settlement = settle(failed_meter_in(1000.01))
  expect settlement.failed_meters_percent == 25.01
    and settlement.hot_water_basis == :too_much_estimated
  expect hot_water_shares(settlement) == [500, 750, 750]
}

test "hot water and heating meet the limit separately" {
  (area, hot_water_basis) = each((1000, WaterBasis.readings), (1001, WaterBasis.too_much_estimated))
  (watts, heating_basis) = each((1000, Basis.readings), (1001, Basis.too_much_estimated))
  var building = failed_meter_in(SquareMeters(area))
  building.apartments[0].rooms = studio("1", watts, :failed)
  building.apartments[1].rooms = studio("2", 3000, :count(100))
  settlement = settle(building)
  expect settlement.hot_water_basis == hot_water_basis and settlement.heating_basis == heating_basis
}

test "hot water is divided by floor area when there's no apartment to estimate from" {
  var building = building_of([metered("A", 20, [working(5), :failed]), metered("B", 80, [])])
  (limit, basis) = each(
    (19, WaterBasis.too_much_estimated),
    (20, WaterBasis.nothing_to_estimate_from),
    (100, WaterBasis.nothing_to_estimate_from),
  )
  building.rules.max_estimated_percent = Percent(limit)
  expect settle(building).hot_water_basis == basis
  expect hot_water_shares(settle(building)) == [400, 1600]
}
