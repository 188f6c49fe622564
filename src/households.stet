// Divides a settled apartment's shares among the households that lived in it, one after another.

import time { Date }
import ./building { Amount, Apartment, CubicMeters, Kroner, Name }
import ./radiators { Units }
import ./settlement { Basis, Statement, WaterBasis }
import ./shares { Parts, divide_units }
import ./stays { Calendar, Portion, Stay, weigh }
import ./stretches { MeterPart, RadiatorPart, estimate_parts, meter_parts, radiator_parts }

pub data HouseholdStatement {
  name: Name,
  first_day: Date,
  last_day: Date,
  days: Portion,           // of the whole period
  degree_days: Portion,    // the same, but in days if the period has no degree days
  hot_water: CubicMeters,  // its parts of `meters`, added up
  units: Units,            // its parts of `radiators`, added up
  shares: Parts,
  total: Amount,
  advance_payments: Amount,
  balance: Kroner,  // what's left to pay, or a refund if it's negative
  meters: List<MeterPart>,
  radiators: List<RadiatorPart>,
}

pub fn HouseholdStatement.has_water_estimate(self) -> Bool {
  @meters.any(part => part.basis is :estimated(_))
}

pub fn HouseholdStatement.has_heat_estimate(self) -> Bool {
  @radiators.any(part => part.basis is :estimated(_))
}

// Returns a statement for each household that the apartment lists. `whole` is the apartment's own.
pub fn household_statements(
  apartment: Apartment,
  whole: Statement,
  calendar: Calendar?,
  hot_water_basis: WaterBasis,
  heating_basis: Basis,
) -> List<HouseholdStatement> {
  households = apartment.households else return []
  stays = (calendar else panic("a building with moves has its dates")).stays_of(households)
  days = weigh(stays, :days)
  degree_days = weigh(stays, :degree_days)

  meters = divided_meters(apartment, whole, stays)
  radiators = divided_radiators(apartment, whole, stays)
  liters = List.filled_by(stays.size, i => meters.sum(parts => parts[i].hot_water.units))
  units = List.filled_by(stays.size, i => radiators.sum(parts => parts[i].units.units))

  // An apartment that used nothing has no share by use, so there's always something to divide by.
  fixed = divide_units(whole.shares.fixed.units, days.each_stay)
  hot_water = divide_units(
    whole.shares.hot_water.units,
    if hot_water_basis is :readings { liters } else { days.each_stay },
  )
  heating = divide_units(
    whole.shares.heating.units,
    if heating_basis is :readings { units } else { degree_days.each_stay },
  )

  List.filled_by(households.size, i => {
    shares = Parts {
      fixed: Amount.units(fixed[i]),
      hot_water: Amount.units(hot_water[i]),
      heating: Amount.units(heating[i]),
    }

    total = shares.fixed + shares.hot_water + shares.heating
    HouseholdStatement {
      name: households[i].name,
      first_day: stays[i].first_day,
      last_day: stays[i].last_day,
      days: days.portion(i),
      degree_days: degree_days.portion(i),
      hot_water: CubicMeters.units(liters[i]),
      units: Units.units(units[i]),
      shares,
      total,
      advance_payments: households[i].advance_payments,
      balance: total - households[i].advance_payments,
      meters: meters.map(parts => parts[i]),
      radiators: radiators.map(parts => parts[i]),
    }
  })
}

// Returns the households' parts of each working meter, and then of any estimate for failed ones.
fn divided_meters(apartment: Apartment, whole: Statement, stays: [Stay]) -> List<List<MeterPart>> {
  var divided = List<List<MeterPart>>()
  for m, entry in apartment.hot_water_meters {
    if entry is :working(meter) { divided.push(meter_parts(m + 1, meter, stays)) }
  }

  if whole.meter_failure?.estimate is some(estimate) {
    divided.push(estimate_parts(estimate.hot_water, stays))
  }

  divided
}

// The same for each radiator, except one that failed and couldn't be estimated.
fn divided_radiators(
  apartment: Apartment,
  whole: Statement,
  stays: [Stay],
) -> List<List<RadiatorPart>> {
  var divided = List<List<RadiatorPart>>()
  for r, room in apartment.rooms {
    for i, radiator in room.radiators {
      usage = whole.rooms[r].radiators[i].usage
      if usage is not :unknown { divided.push(radiator_parts(radiator, usage.units(), stays)) }
    }
  }

  divided
}
