// The library's entry point. `settle` divides a building's bill among its households.

import json { Json }
import unicode
import ./building {
  Amount, Apartment, Building, CubicMeters, Kroner, Name, Percent, Room, Rules, SquareMeters,
  paid_for,
}
import ./households {
  HouseholdStatement, are_households_of, are_shares_by_use, are_uses_of, household_statements,
  shares_add_up,
}
import ./meters {
  MeterFailure, WaterSample, has_failed_meter, is_meter_failed, is_water_of, liters_billed,
  liters_measured, meter_failure_of, sources_among, total_liters, water_sample_of,
}
import ./radiators {
  RoomUsage, Survey, Units, Usage, Working, are_between, are_failures_between, failures_are_between,
  is_true_to_room, working_devices,
}
import ./shares { Parts, are_parts_of, divide, is_proportion, parts_of }
import ./stays { calendar_of }

pub data Settlement {
  building: Name,
  period: Name,
  bill: Amount,
  rules: Rules,
  costs: Parts,
  totals: Quantities,
  estimated_percent: Percent,          // of the building's radiator size, rounded up
  failed_meters_percent: Percent = 0,  // of its floor area, rounded up
  hot_water_basis: WaterBasis,
  heating_basis: Basis,
  statements: List<Statement>,  // in the order of the building's apartments
}

// What the parts of the bill are divided by, for one apartment or for the whole building. Hot
// water and units include any estimates.
pub data Quantities { floor_area: SquareMeters, hot_water: CubicMeters, units: Units }

// Whether heating was divided by its readings, or else why it was divided by floor area.
pub type Basis = readings | nothing_used | too_much_estimated

// The same for hot water, which has one more reason.
pub type WaterBasis = readings | nothing_used | too_much_estimated | nothing_to_estimate_from

pub data Statement {
  apartment: Name,
  quantities: Quantities,
  shares: Parts,
  total: Amount,
  advance_payments: Amount,  // of all its households
  balance: Kroner,           // what's left to pay, or a refund if it's negative
  rooms: List<RoomUsage>,
  meter_failure: MeterFailure?,               // none unless one of its hot water meters failed
  households: List<HouseholdStatement> = [],  // in order, and empty unless people moved
  no_access: Bool = false,                    // to read its devices
}

// Where no meter failed, nobody moved or there was access, the JSON says nothing about that.
pub Statement is Json { omits_defaults = true }
pub WrittenSettlement is Json { null_is_none = false }

// `omits_defaults` doesn't work on a Percent, which has a reader of its own. So a settlement is
// written as this, where a `failed_meters_percent` of 0 is none.
pub data WrittenSettlement {
  building: Name,
  period: Name,
  bill: Amount,
  rules: Rules,
  costs: Parts,
  totals: Quantities,
  estimated_percent: Percent,
  failed_meters_percent: Percent?,
  hot_water_basis: WaterBasis,
  heating_basis: Basis,
  statements: List<Statement>,
}

pub Settlement is StandIn {
  fn stand_in(self) -> WrittenSettlement {
    WrittenSettlement {
      building: @building,
      period: @period,
      bill: @bill,
      rules: @rules,
      costs: @costs,
      totals: @totals,
      estimated_percent: @estimated_percent,
      failed_meters_percent: if @failed_meters_percent > 0 { @failed_meters_percent } else { none },
      hot_water_basis: @hot_water_basis,
      heating_basis: @heating_basis,
      statements: @statements,
    }
  }

  fn from_stand_in(take written: WrittenSettlement) -> Settlement? {
    Settlement {
      building: written.building,
      period: written.period,
      bill: written.bill,
      rules: written.rules,
      costs: written.costs,
      totals: written.totals,
      estimated_percent: written.estimated_percent,
      failed_meters_percent: written.failed_meters_percent else 0,
      hot_water_basis: written.hot_water_basis,
      heating_basis: written.heating_basis,
      statements: written.statements,
    }
  }
}

// Finds an apartment's statement, ignoring case and spaces around the name.
pub fn Settlement.statement_for(self, apartment: Str) -> read Statement? {
  // A household is never handed a neighbor's statement, and can always find its own.
  claim if result is some(found) {
    @statements.has(found) and unicode.name_key(found.apartment) == unicode.name_key(apartment)
  }

  claim if any statement in @statements { statement.apartment == apartment } { result is not none }

  key = unicode.name_key(apartment)
  @statements.first_where(statement => unicode.name_key(statement.apartment) == key)
}

// Finds the statement of one of the households that the apartment lists, in the same way.
pub fn Statement.household_named(self, name: Str) -> read HouseholdStatement? {
  claim if result is some(found) {
    @households.has(found) and unicode.name_key(found.name) == unicode.name_key(name)
  }

  claim if any household in @households { household.name == name } { result is not none }

  key = unicode.name_key(name)
  @households.first_where(household => unicode.name_key(household.name) == key)
}

// Returns whether any of the apartment's devices is estimated.
pub fn Statement.has_estimate(self) -> Bool {
  claim result == any room in @rooms {
    any line in room.radiators { line.usage is :estimated(_) }
  }

  @rooms.any(room => room.radiators.any(line => line.usage is :estimated(_)))
}

// Builds every household's statement, or fails with the building's problem.
pub fn settle(building: Building) -> Settlement {
  claim fails == (building.problem() is not none)

  // The shares equal the bill to the øre.
  claim if succeeds {
    result.statements.sum(statement => statement.total.units) == building.bill.units
  }

  // Each apartment gets one statement, which is true to its readings and its payments.
  claim if succeeds {
    result.statements.size == building.apartments.size
      and every i, apartment in building.apartments {
        is_true_to_apartment(
          result.statements[i],
          apartment,
          building.rules,
          working_devices(building),
        )
      }
  }

  // Its hot water is what its meters measured, plus one estimate if any of them failed.
  claim if succeeds {
    every i, apartment in building.apartments {
      is_water_of(
        result.statements[i].quantities.hot_water,
        result.statements[i].meter_failure,
        apartment,
        building.apartments,
      )
    }
  }

  // Each household pays its proportion of each part.
  claim if succeeds { are_parts_of(result.costs, building.bill, building.rules) }
  claim if succeeds { are_totals_of(result.totals, result.statements) }
  claim if succeeds {
    every statement in result.statements { is_fair(statement, result) }
  }

  // Readings are only set aside for the stated reasons, and always for those.
  claim if succeeds {
    (result.heating_basis is :too_much_estimated) == is_too_much_estimated(building)
  }

  claim if succeeds {
    (result.heating_basis is :readings)
      == (result.totals.units > 0 and not is_too_much_estimated(building))
  }

  claim if succeeds {
    is_water_basis_of(result.hot_water_basis, result.totals.hot_water, building)
  }

  // The other figures that the pages print are the building's own.
  claim if succeeds {
    is_percent_of(result.estimated_percent, watts_failed(building), watts_in(building))
  }

  claim if succeeds {
    is_percent_of(result.failed_meters_percent, area_failed(building), area_of(building))
  }

  claim if succeeds {
    result.building == building.name
      and result.period == building.period
      and result.bill == building.bill
      and result.rules == building.rules
  }

  // Whatever the rules say, nobody is charged more than the whole bill, or for hot water that only
  // the neighbors used, unless failed meters have set the readings aside.
  claim if succeeds {
    every statement in result.statements { statement.total <= building.bill }
  }

  claim if succeeds and result.totals.hot_water > 0 and not are_meters_set_aside(building) {
    every statement in result.statements {
      if statement.quantities.hot_water == 0 { statement.shares.hot_water == 0 }
    }
  }

  // Nor is anything taken from what a household's meters measured, or added to it unmarked.
  claim if succeeds {
    every i, apartment in building.apartments {
      result.statements[i].quantities.hot_water.units
          == liters_measured(apartment) + liters_marked(result.statements[i])
        and liters_marked(result.statements[i]) >= 0
    }
  }

  // After a move, each household has a statement, and their shares add up to each of the
  // apartment's.
  claim if succeeds {
    every i, apartment in building.apartments {
      are_households_of(result.statements[i].households, apartment)
    }
  }

  claim if succeeds {
    every statement in result.statements {
      shares_add_up(statement.households, statement.shares)
        and are_shares_by_use(
          statement.households, statement.shares, result.hot_water_basis, result.heating_basis,
        )
    }
  }

  // What was read as a household came and left is its use, and any other part is an estimate.
  claim if succeeds {
    every i, statement in result.statements {
      are_uses_of(
        statement.households,
        building.apartments[i],
        statement.rooms,
        statement.meter_failure,
      )
    }
  }

  if building.problem() is some(problem) { fail problem }

  survey = Survey(building)
  water_sample = water_sample_of(building.apartments)
  used =
    building.apartments.map(apartment => use_of(apartment, survey, water_sample, building.rules))
  areas = used.map(own => own.quantities.floor_area.units)
  volumes = used.map(own => own.quantities.hot_water.units)
  units = used.map(own => own.quantities.units.units)
  totals = Quantities {
    floor_area: SquareMeters.units(areas.sum()),
    hot_water: CubicMeters.units(volumes.sum()),
    units: Units.units(units.sum()),
  }

  failed_meters_percent = failed_meters_percent_of(building)
  hot_water_basis =
    water_basis_for(totals.hot_water, failed_meters_percent, water_sample, building.rules)
  estimated_percent = estimated_percent_of(building)
  heating_basis = heating_basis_for(totals.units, estimated_percent, building.rules)

  costs = parts_of(building.bill, building.rules)
  fixed = divide(costs.fixed, areas)
  hot_water = divide(costs.hot_water, if hot_water_basis is :readings { volumes } else { areas })
  heating = divide(costs.heating, if heating_basis is :readings { units } else { areas })

  calendar = calendar_of(building)
  statements = List.filled_by(used.size, i => {
    shares = Parts { fixed: fixed[i], hot_water: hot_water[i], heating: heating[i] }
    var statement = statement_of(building.apartments[i], used[i], shares)
    statement.households = household_statements(
      building.apartments[i],
      statement,
      calendar,
      hot_water_basis,
      heating_basis,
    )
    statement
  })

  // The totals were added up before there were statements. These steps keep their proof quick.
  prove statements.map(statement => statement.quantities.floor_area.units) == areas
  prove statements.map(statement => statement.quantities.hot_water.units) == volumes
  prove statements.map(statement => statement.quantities.units.units) == units

  // Each part's shares add up to that part, and so the households' totals add up to the bill.
  proof totals_add_up(statements, fixed, hot_water, heating)

  Settlement {
    building: building.name,
    period: building.period,
    bill: building.bill,
    rules: building.rules,
    costs,
    totals,
    estimated_percent,
    failed_meters_percent,
    hot_water_basis,
    heating_basis,
    statements,
  }
}

// Returns how much of the building's radiator size has a failed device.
fn estimated_percent_of(building: Building) -> Percent {
  claim is_percent_of(result, watts_failed(building), watts_in(building))
  claim (result > building.rules.max_estimated_percent) == is_too_much_estimated(building)

  watts = building.watts()
  failed = building.failed_watts()
  prove watts == watts_in(building) and failed == watts_failed(building)
  prove 0 <= failed <= watts
  percent_of(failed, watts)
}

// Returns how much of the building's floor area is in apartments with a failed meter.
fn failed_meters_percent_of(building: Building) -> Percent {
  claim is_percent_of(result, area_failed(building), area_of(building))
  claim (result > building.rules.max_estimated_percent) == have_too_many_meters_failed(building)

  area = building.apartments.sum(apartment => apartment.floor_area.units)
  failed = building.apartments.sum(apartment => if has_failed_meter(apartment) {
    apartment.floor_area.units
  } else {
    0
  })

  percent_of(failed, area)
}

// It's rounded up, so that it's over a limit exactly when the true figure is.
fn percent_of(part: Int, whole: Int) -> Percent {
  if part == 0 { return 0 }
  Percent.units(
    part.mul_div(100_00, whole, :ceiling) else panic("a part is no more than the whole")
  )
}

fn water_basis_for(
  hot_water: CubicMeters,
  failed_percent: Percent,
  sample: WaterSample?,
  rules: Rules,
) -> WaterBasis {
  if failed_percent > rules.max_estimated_percent { return :too_much_estimated }
  if failed_percent > 0 and sample is none { return :nothing_to_estimate_from }
  if hot_water > 0 { :readings } else { :nothing_used }
}

fn heating_basis_for(units: Units, estimated_percent: Percent, rules: Rules) -> Basis {
  if estimated_percent > rules.max_estimated_percent { return :too_much_estimated }
  if units > 0 { :readings } else { :nothing_used }
}

// What an apartment used, before any money is divided.
type ApartmentUse { quantities: Quantities, rooms: List<RoomUsage>, meter_failure: MeterFailure? }

fn use_of(
  apartment: Apartment,
  survey: Survey,
  water_sample: WaterSample?,
  rules: Rules,
) -> ApartmentUse {
  claim is_use_of(result.quantities, result.rooms, apartment, rules, survey.devices)

  rooms = apartment.rooms.map(room => survey.room_usage(room, rules))
  quantities = Quantities {
    floor_area: apartment.floor_area,
    hot_water: CubicMeters.units(Int(total_liters(apartment, water_sample))),
    units: Units.units(rooms.sum(room => room.radiators.sum(line => line.usage.units().units))),
  }

  ApartmentUse { quantities, rooms, meter_failure: meter_failure_of(apartment, water_sample) }
}

fn statement_of(apartment: Apartment, used: ApartmentUse, shares: Parts) -> Statement {
  total = shares.fixed + shares.hot_water + shares.heating
  advance_payments = Amount.units(Int(apartment.paid()))
  Statement {
    apartment: apartment.name,
    quantities: used.quantities,
    shares,
    total,
    advance_payments,
    balance: total - advance_payments,
    rooms: used.rooms,
    meter_failure: used.meter_failure,
    no_access: apartment.no_access,
  }
}

// Whatever rooms are compared, a failure is neither a bargain nor a penalty. If every working
// device measured from `lowest` to `highest` for each watt, so is every failed one billed.
pub proof fn failed_devices_are_billed_like_working_ones(
  building: Building,
  lowest: Int,
  highest: Int,
) {
  spec devices = working_devices(building)

  require devices.size > 0, are_between(devices, lowest, highest)

  claim if settle(building) returns settlement {
    every a, apartment in building.apartments {
      every r, room in apartment.rooms {
        are_failures_between(settlement.statements[a].rooms[r], room, lowest, highest)
      }
    }
  }

  prove every usage: RoomUsage, room: Room {
    if is_true_to_room(usage, room, building.rules, devices) {
      are_failures_between(usage, room, lowest, highest)
    }
  } by {
    failures_are_between(usage, room, building.rules, devices, lowest, highest)
  }
}

// A failed meter isn't a bargain. Its household has at least as much hot water for each m² as
// those whose meters work, to within half a liter.
pub proof fn failed_meters_give_no_free_water(building: Building, index: Int) {
  spec sources = sources_among(building.apartments)

  require 0 <= index < building.apartments.size, is_meter_failed(building.apartments[index])

  claim if settle(building) returns settlement {
    (2 * settlement.statements[index].quantities.hot_water.units + 1)
        * sources.sum(source => source.floor_area.units)
      >= 2 * sources.sum(source => liters_measured(source))
        * building.apartments[index].floor_area.units
  }
}

// The terms of `settle`'s claims.

spec fn is_true_to_apartment(
  statement: Statement,
  apartment: Apartment,
  rules: Rules,
  devices: [Working],
) -> Bool {
  shares = statement.shares
  statement.apartment == apartment.name
    and statement.no_access == apartment.no_access
    and is_use_of(statement.quantities, statement.rooms, apartment, rules, devices)
    and statement.total.units == shares.fixed.units + shares.hot_water.units + shares.heating.units
    and statement.advance_payments.units == paid_for(apartment)
    and statement.balance.units == statement.total.units - paid_for(apartment)
}

spec fn is_use_of(
  quantities: Quantities,
  rooms: [RoomUsage],
  apartment: Apartment,
  rules: Rules,
  devices: [Working],
) -> Bool {
  quantities.floor_area == apartment.floor_area
    and quantities.units.units
      == rooms.sum(room => room.radiators.sum(line => billed_units(line.usage)))
    and rooms.size == apartment.rooms.size
    and every i, room in apartment.rooms { is_true_to_room(rooms[i], room, rules, devices) }
}

spec fn billed_units(usage: Usage) -> Int {
  match usage {
    :measured(measured) => measured.units.units
    :estimated(estimate) => estimate.units.units
    :unknown => 0
  }
}

spec fn liters_marked(statement: Statement) -> Int {
  statement.meter_failure?.estimate?.hot_water.units else 0
}

spec fn are_totals_of(totals: Quantities, statements: [Statement]) -> Bool {
  totals.floor_area.units == statements.sum(statement => statement.quantities.floor_area.units)
    and totals.hot_water.units == statements.sum(statement => statement.quantities.hot_water.units)
    and totals.units.units == statements.sum(statement => statement.quantities.units.units)
}

spec fn is_fair(statement: Statement, settlement: Settlement) -> Bool {
  shares = statement.shares
  costs = settlement.costs
  own = statement.quantities
  totals = settlement.totals
  is_proportion(shares.fixed, costs.fixed, own.floor_area.units, totals.floor_area.units)
    and (if settlement.hot_water_basis is :readings {
      is_proportion(shares.hot_water, costs.hot_water, own.hot_water.units, totals.hot_water.units)
    } else {
      is_proportion(
        shares.hot_water, costs.hot_water, own.floor_area.units, totals.floor_area.units,
      )
    })
    and (if settlement.heating_basis is :readings {
      is_proportion(shares.heating, costs.heating, own.units.units, totals.units.units)
    } else {
      is_proportion(shares.heating, costs.heating, own.floor_area.units, totals.floor_area.units)
    })
}

spec fn is_too_much_estimated(building: Building) -> Bool {
  watts_failed(building) * 100_00 > building.rules.max_estimated_percent.units * watts_in(building)
}

spec fn is_water_basis_of(basis: WaterBasis, hot_water: CubicMeters, building: Building) -> Bool {
  if have_too_many_meters_failed(building) { return basis is :too_much_estimated }
  if are_meters_set_aside(building) { return basis is :nothing_to_estimate_from }
  if hot_water > 0 { basis is :readings } else { basis is :nothing_used }
}

spec fn are_meters_set_aside(building: Building) -> Bool {
  have_too_many_meters_failed(building)
    or (area_failed(building) > 0 and sources_among(building.apartments).size == 0)
}

spec fn have_too_many_meters_failed(building: Building) -> Bool {
  area_failed(building) * 100_00 > building.rules.max_estimated_percent.units * area_of(building)
}

// Says that `percent` is that part of the whole, rounded up to a hundredth.
spec fn is_percent_of(percent: Percent, part: Int, whole: Int) -> Bool {
  if part == 0 { return percent == 0 }
  (percent.units - 1) * whole < part * 100_00 <= percent.units * whole
}

spec fn area_of(building: Building) -> Int {
  building.apartments.sum(apartment => apartment.floor_area.units)
}

spec fn area_failed(building: Building) -> Int {
  building.apartments.sum(apartment => if is_meter_failed(apartment) {
    apartment.floor_area.units
  } else {
    0
  })
}

spec fn watts_in(building: Building) -> Int {
  building.apartments.sum(
    apartment => apartment.rooms.sum(room => room.radiators.sum(radiator => radiator.watts))
  )
}

spec fn watts_failed(building: Building) -> Int {
  building.apartments.sum(
    apartment => apartment.rooms.sum(
      room => room.radiators.sum(radiator => if radiator.reading is some(:failed) | none {
        radiator.watts
      } else {
        0
      })
    )
  )
}

proof fn totals_add_up(
  statements: [Statement],
  fixed: [Amount],
  hot_water: [Amount],
  heating: [Amount],
) {
  require statements.size == fixed.size,
    statements.size == hot_water.size,
    statements.size == heating.size
  require every i, statement in statements {
    statement.total.units == fixed[i].units + hot_water[i].units + heating[i].units
  }

  claim statements.sum(statement => statement.total.units)
    == fixed.sum(share => share.units)
      + hot_water.sum(share => share.units)
      + heating.sum(share => share.units)

  if statements.size > 0 {
    last = statements.size - 1
    totals_add_up(statements[..last], fixed[..last], hot_water[..last], heating[..last])
  }
}
