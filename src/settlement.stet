// What `settle` returns, and how to find a statement in it.

part settlement_json

import json { Json }
import time { Date }
import unicode
import ./building { Amount, CubicMeters, Kroner, Name, Percent, Rules, SquareMeters }
import ./meters { MeterFailure }
import ./radiators { RoomUsage, Units }
import ./shares { Parts }
import ./stays { Portion }
import ./stretches { MeterPart, RadiatorPart }

// A new field must also go in `WrittenSettlement`, in settlement_json.stet, or it's never written.
pub data Settlement {
  building: Name,
  period: Name,
  bill: Amount,
  rules: Rules,
  costs: Parts,
  totals: Quantities,
  estimated_percent: Percent,          // failed or unread, of the radiator size, rounded up
  failed_meters_percent: Percent = 0,  // of the floor area, rounded up
  hot_water_basis: WaterBasis,
  heating_basis: Basis,
  statements: List<Statement>,  // in the order of the building's apartments
}

// What the parts of the bill are divided by, for one apartment or for the whole building. Hot
// water and units include any estimates.
pub data Quantities { floor_area: SquareMeters, hot_water: CubicMeters, units: Units }

// Whether heating was divided by its readings, or else why it was divided by floor area.
pub type Basis = readings | nothing_used | too_much_estimated

// The same for hot water, which has one more reason.
pub type WaterBasis = readings | nothing_used | too_much_estimated | nothing_to_estimate_from

// One apartment's statement, for the whole period.
pub data Statement {
  apartment: Name,
  quantities: Quantities,
  shares: Parts,
  total: Amount,
  advance_payments: Amount,  // of all its households
  balance: Kroner,           // what's left to pay, or a refund if it's negative
  rooms: List<RoomUsage>,
  meter_failure: MeterFailure?,               // none unless one of its hot water meters failed
  households: List<HouseholdStatement> = [],  // in order, and empty unless people moved
  no_access: Bool = false,                    // to read its devices
}

// One household's part of its apartment's statement, after a move.
pub data HouseholdStatement {
  name: Name,
  first_day: Date,
  last_day: Date,
  days: Portion,           // of the whole period
  degree_days: Portion,    // the same, but in days if the period has no degree days
  hot_water: CubicMeters,  // its parts of `meters`, added up
  units: Units,            // its parts of `radiators`, added up
  shares: Parts,
  total: Amount,
  advance_payments: Amount,
  balance: Kroner,  // what's left to pay, or a refund if it's negative
  meters: List<MeterPart>,
  radiators: List<RadiatorPart>,
}

// Finds an apartment's statement, ignoring case and spaces around the name.
pub fn Settlement.statement_for(self, apartment: Str) -> read Statement? {
  // It never finds another apartment's statement, and an apartment's own name always finds one.
  claim if result is some(found) {
    @statements.has(found) and unicode.name_key(found.apartment) == unicode.name_key(apartment)
  }

  claim if any statement in @statements { statement.apartment == apartment } { result is not none }

  key = unicode.name_key(apartment)
  @statements.first_where(statement => unicode.name_key(statement.apartment) == key)
}

// Finds the statement of one of the households that the apartment lists, in the same way.
pub fn Statement.household_named(self, name: Str) -> read HouseholdStatement? {
  claim if result is some(found) {
    @households.has(found) and unicode.name_key(found.name) == unicode.name_key(name)
  }

  claim if any household in @households { household.name == name } { result is not none }

  key = unicode.name_key(name)
  @households.first_where(household => unicode.name_key(household.name) == key)
}

// Returns whether any of the apartment's devices is estimated.
pub fn Statement.has_estimate(self) -> Bool {
  claim result == any room in @rooms {
    any line in room.radiators { line.usage is :estimated(_) }
  }

  @rooms.any(room => room.radiators.any(line => line.usage is :estimated(_)))
}

pub fn HouseholdStatement.has_water_estimate(self) -> Bool {
  claim result == any part in @meters { part.basis is :estimated(_) }

  @meters.any(part => part.basis is :estimated(_))
}

pub fn HouseholdStatement.has_heat_estimate(self) -> Bool {
  claim result == any part in @radiators { part.basis is :estimated(_) }

  @radiators.any(part => part.basis is :estimated(_))
}
