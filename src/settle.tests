import ./building { Meter, Total, Watts }
import ./helpers/outcomes { heating_shares, hot_water_shares }
import ./helpers/samples {
  apartment, building_of, metered, radiator, room, studio, without_moves, working,
}

test "each part is divided by its own quantity, and advance payments are taken off" {
  settlement = settle(building_of([
    apartment("A", studio("1", 1000, :count(100)), 40, 30, advance_payments: 3000),
    apartment("B", studio("2", 2000, :count(200)), 60, 10, advance_payments: 7000),
  ]))

  expect settlement.costs == Parts { fixed: 3000, hot_water: 2000, heating: 5000 }
  expect settlement.totals == Quantities { floor_area: 100, hot_water: 40, units: 500 }
  expect settlement.statements.map(statement => statement.shares) == [
    Parts { fixed: 1200, hot_water: 1500, heating: 1000 },
    Parts { fixed: 1800, hot_water: 500, heating: 4000 },
  ]
  expect settlement.statements.map(statement => statement.total) == [3700, 6300]
  expect settlement.statements.map(statement => statement.balance) == [700, -700]
}

test "an exposed room pays less than a sheltered one with the same count" {
  corner = room(:living_room, 4, [radiator("1", 1000, :count(100))])
  building = building_of([apartment("A", [corner]), apartment("B", studio("2", 1000, :count(100)))])
  expect heating_shares(settle(building)) == [2222.22, 2777.78]  // 80 units and 100
}

test "an estimate is billed like a reading" {
  settlement = settle(building_of([
    apartment("A", studio("1", 1000, :failed)),
    apartment("B", studio("2", 4000, :count(100))),
  ]))

  expect heating_shares(settlement) == [1000, 4000]
}

test "an apartment's hot water meters are added up" {
  var building = building_of([apartment("A", [], hot_water: 4), apartment("B", [], hot_water: 10)])
  building.apartments[0].hot_water_meters.push(:working(Meter { start: 100.5, end: 126.5 }))
  expect settle(building).statements.map(statement => statement.shares.hot_water) == [1500, 500]
}

test "a part that nobody used is divided by floor area" {
  settlement = settle(building_of([
    apartment("A", studio("1", 1000, :count(0)), 25, hot_water: 0),
    apartment("B", [], 75, hot_water: 0),
  ]))

  expect settlement.hot_water_basis == :nothing_used and settlement.heating_basis == :nothing_used
  expect settlement.statements[0].shares == Parts { fixed: 750, hot_water: 500, heating: 1250 }
}

test "a building with a problem isn't settled" {
  expect settle(building_of([])) fails :no_apartments
}

// A's device failed and B's works. They have the same floor area.
fn partly_failed(failed: Watts, working_watts: Watts) -> Building {
  building_of([
    apartment("A", studio("1", failed, :failed)),
    apartment("B", studio("2", working_watts, :count(100))),
  ])
}

test "failed devices on exactly the limit of the watts aren't too much to estimate" {
  settlement = settle(partly_failed(1000, 3000))
  expect settlement.estimated_percent == 25 and settlement.heating_basis == :readings
  expect heating_shares(settlement) == [1250, 3750]
}

test "one watt over the limit, heating is divided by floor area" {
  settlement = settle(partly_failed(100_001, 300_000))
  expect settlement.estimated_percent == 25.01 and settlement.heating_basis == :too_much_estimated
  expect heating_shares(settlement) == [2500, 2500]

  // Hot water is still divided by its readings, and the working device still shows its own.
  expect settlement.hot_water_basis == :readings
  expect settlement.statements[1].rooms[0].radiators[0].usage is :measured(_)
}

test "a building can set its own limit on estimates" {
  var building = partly_failed(1000, 9000)
  building.rules.max_estimated_percent = 9.99
  expect settle(building).heating_basis == :too_much_estimated
}

test "heating is divided by floor area when no device works, whatever the limit" {
  var building =
    building_of([apartment("A", studio("1", 900, :failed), 20), apartment("B", [], 80)])
  building.rules.max_estimated_percent = each(0, 25, 100)
  expect heating_shares(settle(building)) == [1000, 4000]
}

// A's meter failed. B and C have 1,500 m² each.
fn failed_meter_in(area: SquareMeters) -> Building {
  building_of([
    metered("A", area, [:failed]),
    metered("B", 1500, [working(10)]),
    metered("C", 1500, [working(20)]),
  ])
}

test "failed meters in exactly the limit of the floor area aren't too much" {
  settlement = settle(failed_meter_in(1000))
  expect settlement.failed_meters_percent == 25 and settlement.hot_water_basis == :readings
  expect hot_water_shares(settlement) == [500, 500, 1000]
}

test "a hundredth of a m² over the limit, hot water is divided by floor area" {
  settlement = settle(failed_meter_in(1000.01))
  expect settlement.failed_meters_percent == 25.01
    and settlement.hot_water_basis == :too_much_estimated
  expect hot_water_shares(settlement) == [500, 750, 750]
}

test "hot water and heating meet the limit separately" {
  (area, hot_water_basis) = each((1000, WaterBasis.readings), (1001, WaterBasis.too_much_estimated))
  (watts, heating_basis) = each((1000, Basis.readings), (1001, Basis.too_much_estimated))
  var building = failed_meter_in(SquareMeters(area))
  building.apartments[0].rooms = studio("1", watts, :failed)
  building.apartments[1].rooms = studio("2", 3000, :count(100))
  settlement = settle(building)
  expect settlement.hot_water_basis == hot_water_basis and settlement.heating_basis == heating_basis
}

test "hot water is divided by floor area when there's no apartment to estimate from" {
  var building = building_of([metered("A", 20, [working(5), :failed]), metered("B", 80, [])])
  (limit, basis) = each(
    (19, WaterBasis.too_much_estimated),
    (20, WaterBasis.nothing_to_estimate_from),
    (100, WaterBasis.nothing_to_estimate_from),
  )
  building.rules.max_estimated_percent = Percent(limit)
  expect settle(building).hot_water_basis == basis
  expect hot_water_shares(settle(building)) == [400, 1600]
}

const most = Int.max_value()

test "the largest figures that add up are settled" {
  var building = building_of([
    apartment("A", studio("1", 6, :failed), SquareMeters.units(most - 1), CubicMeters.units(most)),
    apartment("B", studio("2", 1, :count(most / 7)), 0.01, 0, Amount.units(most)),
  ])
  building.bill = Amount.units(most)
  building.rules.max_estimated_percent = 100

  settlement = settle(building)
  expect settlement.totals.units.units == most
  expect settlement.statements.sum(statement => statement.total.units) == most
}

test "figures that are too large to add up are refused" {
  small = apartment("B", studio("2", 1, :failed), 0.01, 0.001, 0.01)
  cases: List<(Apartment, Total)> = [
    (apartment("A", [], floor_area: SquareMeters.units(most)), :floor_area),
    (apartment("A", [], hot_water: CubicMeters.units(most)), :hot_water),
    (apartment("A", [], advance_payments: Amount.units(most)), :advance_payments),
    (apartment("A", studio("1", most, :count(0))), :radiators),
    (apartment("A", studio("1", 1, :count(most))), :radiators),  // B's estimate would double it.
  ]

  for (large, total) in cases {
    expect settle(building_of([large, small])) fails :too_large(found) and found == total
  }
}

test "any building is either settled in full or refused" (generated: Building) {
  // Generated moves are nearly always mistakes, so each building is also tried without them.
  building = if each(true, false) { generated } else { without_moves(generated) }
  settlement = settle(building) catch problem {
    expect building.problem() == problem
    return
  }

  expect settlement.statements.sum(statement => statement.total.units) == building.bill.units
}
