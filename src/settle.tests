import ./building { Meter, Total }
import ./helpers/outcomes { heating_shares }
import ./helpers/samples { apartment, building_of, radiator, room, studio, without_moves }

test "each part is divided by its own quantity, and advance payments are taken off" {
  settlement = settle(building_of([
    apartment("A", studio("1", 1000, :count(100)), 40, 30, advance_payments: 3000),
    apartment("B", studio("2", 2000, :count(200)), 60, 10, advance_payments: 7000),
  ]))

  expect settlement.costs == Parts { fixed: 3000, hot_water: 2000, heating: 5000 }
  expect settlement.totals == Quantities { floor_area: 100, hot_water: 40, units: 500 }
  expect settlement.statements.map(statement => statement.shares) == [
    Parts { fixed: 1200, hot_water: 1500, heating: 1000 },
    Parts { fixed: 1800, hot_water: 500, heating: 4000 },
  ]
  expect settlement.statements.map(statement => statement.total) == [3700, 6300]
  expect settlement.statements.map(statement => statement.balance) == [700, -700]
}

test "an exposed room pays less than a sheltered one with the same count" {
  corner = room(:living_room, 4, [radiator("1", 1000, :count(100))])
  building = building_of([apartment("A", [corner]), apartment("B", studio("2", 1000, :count(100)))])
  expect heating_shares(settle(building)) == [2222.22, 2777.78]  // 80 units and 100
}

test "an estimate is billed like a reading" {
  settlement = settle(building_of([
    apartment("A", studio("1", 1000, :failed)),
    apartment("B", studio("2", 4000, :count(100))),
  ]))

  expect heating_shares(settlement) == [1000, 4000]
}

test "an apartment's hot water meters are added up" {
  var building = building_of([apartment("A", [], hot_water: 4), apartment("B", [], hot_water: 10)])
  building.apartments[0].hot_water_meters.push(:working(Meter { start: 100.5, end: 126.5 }))
  expect settle(building).statements.map(statement => statement.shares.hot_water) == [1500, 500]
}

test "a building with a problem isn't settled" {
  expect settle(building_of([])) fails :no_apartments
}

const most = Int.max_value()

test "the largest figures that add up are settled" {
  var building = building_of([
    apartment("A", studio("1", 6, :failed), SquareMeters.units(most - 1), CubicMeters.units(most)),
    apartment("B", studio("2", 1, :count(most / 7)), 0.01, 0, Amount.units(most)),
  ])
  building.bill = Amount.units(most)
  building.rules.max_estimated_percent = 100

  settlement = settle(building)
  expect settlement.totals.units.units == most
  expect settlement.statements.sum(statement => statement.total.units) == most
}

test "figures that are too large to add up are refused" {
  small = apartment("B", studio("2", 1, :failed), 0.01, 0.001, 0.01)
  cases: List<(Apartment, Total)> = [
    (apartment("A", [], floor_area: SquareMeters.units(most)), :floor_area),
    (apartment("A", [], hot_water: CubicMeters.units(most)), :hot_water),
    (apartment("A", [], advance_payments: Amount.units(most)), :advance_payments),
    (apartment("A", studio("1", most, :count(0))), :radiators),
    (apartment("A", studio("1", 1, :count(most))), :radiators),  // B's estimate would double it.
  ]

  for (large, total) in cases {
    expect settle(building_of([large, small])) fails :too_large(found) and found == total
  }
}

test "any building is either settled in full or refused" (generated: Building) {
  // Generated moves are nearly always mistakes, so each building is also tried without them.
  building = if each(true, false) { generated } else { without_moves(generated) }
  settlement = settle(building) catch problem {
    expect building.problem() == problem
    return
  }

  expect settlement.statements.sum(statement => statement.total.units) == building.bill.units
}
