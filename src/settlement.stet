// The library's entry point. `settle` divides a building's bill among its households.

import ./building {
  Amount, Apartment, Building, CubicMeters, Kroner, Name, Percent, Rules, SquareMeters,
}
import ./radiators { RoomUsage, Survey, Units, is_true_to_room }
import ./shares { Parts, are_parts_of, divide, is_proportion, parts_of }

pub data Settlement {
  building: Name,
  period: Name,
  bill: Amount,
  rules: Rules,
  costs: Parts,
  totals: Quantities,
  estimated_percent: Percent,  // of the building's radiator size, rounded up
  hot_water_basis: Basis,
  heating_basis: Basis,
  statements: List<Statement>,  // in the order of the building's apartments
}

// What the parts of the bill are divided by, for one apartment or for the whole building.
pub data Quantities { floor_area: SquareMeters, hot_water: CubicMeters, units: Units }

// Whether a part was divided by its readings, or else why it was divided by floor area.
pub type Basis = readings | nothing_used | too_much_estimated

pub data Statement {
  apartment: Name,
  quantities: Quantities,
  shares: Parts,
  total: Amount,
  advance_payments: Amount,
  balance: Kroner,  // what's left to pay, or a refund if it's negative
  rooms: List<RoomUsage>,
}

// Builds every household's statement, or fails with the building's problem.
pub fn settle(building: Building) -> Settlement {
  if building.problem() is some(problem) { fail problem }

  survey = Survey(building)
  households = building.apartments.map(apartment => household_of(apartment, survey, building.rules))
  areas = households.map(household => household.quantities.floor_area.units)
  volumes = households.map(household => household.quantities.hot_water.units)
  units = households.map(household => household.quantities.units.units)
  totals = Quantities {
    floor_area: SquareMeters.units(areas.sum()),
    hot_water: CubicMeters.units(volumes.sum()),
    units: Units.units(units.sum()),
  }

  hot_water_basis: Basis = if totals.hot_water > 0 { :readings } else { :nothing_used }
  estimated_percent = estimated_percent_of(building)
  heating_basis = heating_basis_for(totals.units, estimated_percent, building.rules)

  costs = parts_of(building.bill, building.rules)
  fixed = divide(costs.fixed, areas)
  hot_water = divide(costs.hot_water, if hot_water_basis is :readings { volumes } else { areas })
  heating = divide(costs.heating, if heating_basis is :readings { units } else { areas })

  statements = List.filled_by(households.size, i => {
    shares = Parts { fixed: fixed[i], hot_water: hot_water[i], heating: heating[i] }
    statement_of(building.apartments[i], households[i], shares)
  })

  Settlement {
    building: building.name,
    period: building.period,
    bill: building.bill,
    rules: building.rules,
    costs,
    totals,
    estimated_percent,
    hot_water_basis,
    heating_basis,
    statements,
  }
}

// Returns how much of the building's radiator size has a failed device. It's rounded up, so that
// it's over a limit exactly when the true figure is.
fn estimated_percent_of(building: Building) -> Percent {
  watts = building.watts()
  failed = building.failed_watts()
  if failed == 0 { return 0 }
  Percent.units(
    failed.mul_div(100_00, watts, :ceiling) else panic("a part is no more than the whole")
  )
}

fn heating_basis_for(units: Units, estimated_percent: Percent, rules: Rules) -> Basis {
  if estimated_percent > rules.max_estimated_percent { return :too_much_estimated }
  if units > 0 { :readings } else { :nothing_used }
}

// What an apartment used, before any money is divided.
type Household { quantities: Quantities, rooms: List<RoomUsage> }

fn household_of(apartment: Apartment, survey: Survey, rules: Rules) -> Household {
  rooms = apartment.rooms.map(room => survey.room_usage(room, rules))
  quantities = Quantities {
    floor_area: apartment.floor_area,
    hot_water: CubicMeters.units(
      apartment.hot_water_meters.sum(meter => meter.end.units - meter.start.units)
    ),
    units: Units.units(rooms.sum(room => room.radiators.sum(line => line.usage.units().units))),
  }

  Household { quantities, rooms }
}

fn statement_of(apartment: Apartment, household: Household, shares: Parts) -> Statement {
  total = shares.fixed + shares.hot_water + shares.heating
  Statement {
    apartment: apartment.name,
    quantities: household.quantities,
    shares,
    total,
    advance_payments: apartment.advance_payments,
    balance: total - apartment.advance_payments,
    rooms: household.rooms,
  }
}
