import ./building { Building, MeterEntry }
import ./settle { settle }
import ./helpers/samples { building_of, metered, working }

// Returns what becomes of the first apartment's hot water.
fn first_failure(take apartments: List<Apartment>) -> MeterFailure? {
  settle(building_of(apartments)).statements[0].meter_failure
}

test "an apartment with failed meters gets one estimate, less what it measured" {
  failures = each(1, 3)
  meters = [working(4)] + List.filled(failures, MeterEntry.failed) + [working(1)]
  settlement = settle(building_of([
    metered("A", 50, meters),
    metered("B", 60, [working(10), working(20)]),
    metered("C", 90, [working(15)]),
  ]))

  sample = WaterSample { apartments: 2, floor_area: 150, hot_water: 45 }
  expect settlement.statements.map(statement => statement.meter_failure)
    == [MeterFailure { measured: 5, estimate: WaterEstimate { hot_water: 10, sample } }, none, none]
  expect settlement.statements.map(statement => statement.quantities.hot_water) == [15, 30, 15]
  expect settlement.statements.map(statement => statement.shares.hot_water) == [500, 1000, 500]
}

test "an estimate never lowers what was measured" {
  settlement = settle(building_of([
    metered("A", 50, [working(30), :failed]),
    metered("B", 150, [working(10)]),
  ]))
  expect settlement.statements[0].meter_failure?.estimate?.hot_water == 0
  expect settlement.statements[0].quantities.hot_water == 30
}

test "an estimate is from the apartments that list meters, none of them failed" {
  failure = first_failure([
    metered("A", 50, [:failed]),
    metered("partly failed", 10, [working(900), :failed]),
    metered("no meters", 20, []),
    metered("measured none", 40, [working(0)]),
    metered("B", 60, [working(8)]),
  ])
  sample = WaterSample { apartments: 2, floor_area: 100, hot_water: 8 }
  expect failure?.estimate == WaterEstimate { hot_water: 4, sample }
}

test "an estimate is rounded to the nearest liter, a half up" {
  for (area, liters) in [(49_99, 0), (50_00, 1), (149_99, 1), (250_00, 3)] {
    failure = first_failure([
      metered("A", SquareMeters.units(area), [:failed]),
      metered("B", 100, [working(0.001)]),
    ])
    expect failure?.estimate?.hot_water == CubicMeters.units(liters)
  }
}

test "nothing is made up when there's no apartment to estimate from" {
  expect first_failure([metered("A", 50, [working(5), :failed]), metered("B", 50, [])])
    == MeterFailure { measured: 5, estimate: none }
}

// A's meter failed, and B has 1 m².
fn estimated_from(liters: Int, area: SquareMeters) -> Building {
  building_of([
    metered("A", area, [:failed]),
    metered("B", 1, [working(CubicMeters.units(liters))]),
  ])
}

test "hot water is refused only if it's too large to add up with its estimates" {
  most = Int.max_value()
  expect settle(estimated_from(most / 7, 6)).totals.hot_water.units == most
  expect settle(estimated_from(most / 7 + 1, 6)) fails :too_large(:hot_water)
  expect settle(estimated_from(most, SquareMeters.units(most - 1_00))) fails :too_large(:hot_water)
}
