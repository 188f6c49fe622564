// Compares the households' figures with a slow and obvious version of the rules for moves. It
// starts from the apartment's own statement, which model.tests checks, and goes through the period
// day by day.

import time { Date }
import ./building { Apartment, Building }
import ./model { split }
import ./settle { settle }
import ./settlement { Statement }
import ./helpers/drawn { Drawn }
import ./helpers/drawn_moves { Moves }

// Each household's days, and its degree days times 28 × 29 × 30 × 31.
type MoveModel { dates: List<List<Date>>, days: List<Int>, degree_days: List<Int> }

fn MoveModel.new(building: Building, apartment: Apartment) -> MoveModel {
  (some(first), some(last), some(months), some(households)) = (
    building.first_day,
    building.last_day,
    building.degree_days,
    apartment.households,
  ) else panic("nobody moved")
  var dates = List.filled(households.size, List<Date>())
  var degree_days = List.filled(households.size, 0)
  for day in first.through(last) {
    who = households.count(household => household.moved_in is some(moved) and moved <= day)
    dates[who].push(day)
    degree_days[who] += months[day.month - 1] * 28 * 29 * 30 * 31
      / time.days_in_month(day.year, day.month)
  }

  MoveModel { days: dates.map(own => own.size), dates, degree_days }
}

fn shares_of(amount: Int, weights: [Int]) -> List<Int> {
  if amount == 0 { weights.map(_ => 0) } else { split(amount, weights) }
}

// One household's thousandths of a m³ or of a unit, and whether they're an estimate.
type Part = (Int, Bool)

fn MoveModel.by_time(self, amount: Int, who: [Int], is_heat: Bool) -> List<Int> {
  degree_days = who.map(i => @degree_days[i])
  shares_of(
    amount,
    if is_heat and degree_days.sum() > 0 { degree_days } else { who.map(i => @days[i]) },
  )
}

fn MoveModel.everyone(self) -> List<Int> { List.filled_by(@days.size, i => i) }

fn MoveModel.shared(self, amount: Int, is_heat: Bool) -> List<Part> {
  @by_time(amount, @everyone(), is_heat).map(own => (own, true))
}

// A household is in the stretch whose number is how many readings were made up to its own move.
fn MoveModel.stretched(self, amounts: [Int], at_moves: [Int?], is_heat: Bool) -> List<Part> {
  var parts = List<Part>()
  for stretch, amount in amounts {
    who = @everyone()
      .filter(i => at_moves.first_items(i).count(reading => reading is not none) == stretch)
    parts.append(@by_time(amount, who, is_heat).map(own => (own, who.size > 1)))
  }

  parts
}

fn rises(start: Int, at_moves: [Int?], end: Int) -> List<Int> {
  read = [start] + at_moves.filter_map(reading => reading) + [end]
  List.filled_by(read.size - 1, i => read[i + 1] - read[i])
}

fn MoveModel.water(self, apartment: Apartment, statement: Statement) -> List<List<Part>> {
  var rows = List<List<Part>>()
  for entry in apartment.hot_water_meters {
    :working(meter) = entry else continue
    shown = (meter.at_moves else []).map(at => if at is :read(figure) {
      some(figure.units)
    } else {
      none
    })

    rows.push(@stretched(rises(meter.start.units, shown, meter.end.units), shown, false))
  }

  if statement.meter_failure?.estimate is some(estimate) {
    rows.push(@shared(estimate.hot_water.units, false))
  }

  rows
}

fn MoveModel.heat(self, apartment: Apartment, statement: Statement) -> List<List<Part>> {
  lines = statement.rooms.flat_map(room => room.radiators)
  var rows = List<List<Part>>()
  for i, radiator in apartment.rooms.flat_map(room => room.radiators) {
    counts = (radiator.at_moves else []).map(at => if at is :read(count) {
      some(Int(count))
    } else {
      none
    })

    match lines[i].usage {
      :measured(own) =>
        rows.push(@stretched(shares_of(own.units.units, rises(0, counts, own.count)), counts, true))
      :estimated(own) => rows.push(@shared(own.units.units, true))
      :unknown => {}
    }
  }

  rows
}

fn expect_to_match_model(building: Building) {
  settlement = settle(building)
  for a, apartment in building.apartments {
    statement = settlement.statements[a]
    households = apartment.households else []
    expect statement.households.map(own => own.name) == households.map(listed => listed.name)
    if households.is_empty() { continue }

    model = MoveModel(building, apartment)
    (water, heat) = (model.water(apartment, statement), model.heat(apartment, statement))
    liters = model.everyone().map(i => water.sum(row => row[i].0))
    units = model.everyone().map(i => heat.sum(row => row[i].0))
    expect liters.sum() == statement.quantities.hot_water.units
      and units.sum() == statement.quantities.units.units

    whole = statement.shares
    fixed = shares_of(whole.fixed.units, model.days)
    hot_water = shares_of(
      whole.hot_water.units,
      if settlement.hot_water_basis is :readings { liters } else { model.days },
    )
    heating = if settlement.heating_basis is :readings {
      shares_of(whole.heating.units, units)
    } else {
      model.by_time(whole.heating.units, model.everyone(), true)
    }

    for i, own in statement.households {
      expect own.first_day.through(own.last_day) == model.dates[i]
      expect own.meters.map(part => (part.hot_water.units, part.basis is :estimated(_)))
        == water.map(row => row[i])
      expect own.radiators.map(part => (part.units.units, part.basis is :estimated(_)))
        == heat.map(row => row[i])
      expect [own.hot_water.units, own.units.units] == [liters[i], units[i]]
      expect [own.shares.fixed, own.shares.hot_water, own.shares.heating].map(share => share.units)
        == [fixed[i], hot_water[i], heating[i]]
      expect own.balance.units
        == fixed[i] + hot_water[i] + heating[i] - households[i].advance_payments.units
    }
  }
}

test "each household matches the model to the øre and the thousandth" (drawn: Drawn, moves: Moves) {
  expect_to_match_model(moves.added_to(drawn.building()))
}

test "moves match the model with figures near the largest" (
  drawn: Drawn,
  watts_bits: u8,
  moves: Moves,
) {
  expect_to_match_model(moves.added_to(drawn.huge_building(watts_bits)))
}

test "moves change nothing about any apartment or the building" (drawn: Drawn, moves: Moves) {
  var moved = settle(moves.added_to(drawn.building()))
  for edit statement in moved.statements { statement.households = [] }
  expect moved == settle(drawn.building())
}
