import ./building { AtMove }
import ./helpers/samples { date }

// Stays of these days and degree days. Their dates don't matter here.
fn three_stays() -> List<Stay> {
  day = date("2026-01-01")
  [(10, 0), (20, 300), (10, 100)].map(((days, steps)) => Stay {
    first_day: day,
    last_day: day,
    days,
    degree_day_steps: steps,
  })
}

// Returns each household's m³ of a meter that went from 100 to 140, and whether they're estimated.
fn water(take at_moves: List<AtMove<CubicMeters>>?) -> List<(CubicMeters, Bool)> {
  parts = meter_parts(1, Meter { start: 100, end: 140, at_moves }, three_stays())
  parts.map(part => (part.hot_water, part.basis is :estimated(_)))
}

fn heat(count: Count, units: Units, take at_moves: List<AtMove<Count>>?) -> List<(Units, Bool)> {
  radiator = Radiator { device: "1", watts: 1000, reading: :count(count), at_moves }
  radiator_parts(radiator, units, three_stays())
    .map(part => (part.units, part.basis is :estimated(_)))
}

test "a household whose meter was read at both ends has the m³ between" {
  parts = meter_parts(
    2,
    Meter { start: 100, end: 140, at_moves: [:read(100.001), :read(139)] },
    three_stays(),
  )
  expect parts.map(part => part.hot_water) == [0.001, 38.999, 1]
  expect parts[1] == MeterPart {
    meter: 2,
    to_divide: 40,
    hot_water: 38.999,
    basis: :measured(MeterReadings { from: 100.001, to: 139 }),
  }
}

test "households that share a stretch divide its m³ by days" {
  expect water([:unread, :read(103)]) == [(1, true), (2, true), (37, false)]
  expect water([:read(137), :unread]) == [(37, false), (2, true), (1, true)]
  expect water(none) == [(10, true), (20, true), (10, true)]
  expect water([:unread, :unread]) == water(none)
}

test "a radiator's units go by what was counted, and within a stretch by degree days" {
  expect heat(100, 50, [:read(10), :read(40)]) == [(5, false), (15, false), (30, false)]
  expect heat(100, 50, [:read(20), :unread]) == [(10, false), (30, true), (10, true)]
}

test "a part of a shared stretch is an estimate even if it's 0" {
  expect water([:unread, :read(100)]) == [(0, true), (0, true), (40, false)]
  expect heat(100, 50, none) == [(0, true), (37.5, true), (12.5, true)]
  expect heat(0, 0, [:read(0), :unread]) == [(0, false), (0, true), (0, true)]
}

test "a spare thousandth goes to the stretch that lost most, and in a tie to the earlier" {
  expect heat(3, 0.002, [:read(1), :read(2)]) == [(0.001, false), (0.001, false), (0, false)]
  expect heat(3, 0.001, [:read(1), :read(1)]) == [(0, false), (0, false), (0.001, false)]
  expect estimate_parts(0.002, three_stays()).map(part => part.hot_water) == [0.001, 0.001, 0]
}

test "an estimate for a failed meter or device is one stretch that all share" {
  expect estimate_parts(8, three_stays())[1] == MeterPart {
    meter: none,
    to_divide: 8,
    hot_water: 4,
    basis: :estimated(Portion { measure: :days, own: 20, all: 40 }),
  }

  parts = radiator_parts(Radiator { device: "1", watts: 1, reading: :failed }, 8, three_stays())
  expect parts.map(part => part.units) == [0, 6, 2]
  expect parts.all(part => part.basis is :estimated(_))
}
