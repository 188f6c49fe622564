// The library's entry point. `settle` divides a building's bill among its apartments, and
// then each apartment's shares among any households that it lists.

part settle_proofs

import ./apartments { ApartmentUse, is_use_of, use_of }
import ./bases {
  are_meters_set_aside, area_failed, area_of, estimated_percent_of, failed_meters_percent_of,
  heating_basis_for, is_percent_of, is_too_much_estimated, is_water_basis_of, spec_uncounted_watts,
  spec_watts, water_basis_for,
}
import ./building { Amount, Apartment, Building, CubicMeters, Room, Rules, SquareMeters, paid_for }
import ./households {
  are_households_of, are_shares_by_use, are_uses_of, household_statements, shares_add_up,
}
import ./meters {
  is_water_of, sources_among, spec_has_failed_meter, spec_measured_liters, water_sample_of,
}
import ./radiators {
  RoomUsage, Survey, Units, Working, are_between, are_failures_between, failures_are_between,
  is_true_to_room, working_devices,
}
import ./settlement { HouseholdStatement, Quantities, Settlement, Statement }
import ./shares { Parts, are_parts_of, divide, is_proportion, parts_of }
import ./stays { calendar_of }

// Builds every apartment's statement, or fails with the building's problem.
pub fn settle(building: Building) -> Settlement {
  claim fails == (building.problem() is not none)

  // The shares equal the bill to the øre.
  claim if succeeds {
    result.statements.sum(statement => statement.total.units) == building.bill.units
  }

  // Each apartment gets one statement, which is true to its readings and its payments.
  claim if succeeds {
    result.statements.size == building.apartments.size
      and every i, apartment in building.apartments {
        is_true_to_apartment(
          result.statements[i],
          apartment,
          building.rules,
          working_devices(building),
        )
      }
  }

  // Its hot water is what its meters measured, plus one estimate if any of them failed.
  claim if succeeds {
    every i, apartment in building.apartments {
      is_water_of(
        result.statements[i].quantities.hot_water,
        result.statements[i].meter_failure,
        apartment,
        building.apartments,
      )
    }
  }

  // Each apartment pays its proportion of each part.
  claim if succeeds { are_parts_of(result.costs, building.bill, building.rules) }
  claim if succeeds { are_totals_of(result.totals, result.statements) }
  claim if succeeds {
    every statement in result.statements { is_fair(statement, result) }
  }

  // Readings are only set aside for the stated reasons, and always for those.
  claim if succeeds {
    (result.heating_basis is :too_much_estimated) == is_too_much_estimated(building)
  }

  claim if succeeds {
    (result.heating_basis is :readings)
      == (result.totals.units > 0 and not is_too_much_estimated(building))
  }

  claim if succeeds {
    is_water_basis_of(result.hot_water_basis, result.totals.hot_water, building)
  }

  // The other figures that the pages print are the building's own.
  claim if succeeds {
    is_percent_of(result.estimated_percent, spec_uncounted_watts(building), spec_watts(building))
  }

  claim if succeeds {
    is_percent_of(result.failed_meters_percent, area_failed(building), area_of(building))
  }

  claim if succeeds {
    result.building == building.name
      and result.period == building.period
      and result.bill == building.bill
      and result.rules == building.rules
  }

  // Whatever the rules say, nobody is charged more than the whole bill, or for hot water that only
  // the neighbors used, unless failed meters have set the readings aside.
  claim if succeeds {
    every statement in result.statements { statement.total <= building.bill }
  }

  claim if succeeds and result.totals.hot_water > 0 and not are_meters_set_aside(building) {
    every statement in result.statements {
      if statement.quantities.hot_water == 0 { statement.shares.hot_water == 0 }
    }
  }

  // Nor is anything taken from what an apartment's meters measured, or added to it unmarked.
  claim if succeeds {
    every i, apartment in building.apartments {
      result.statements[i].quantities.hot_water.units
          == spec_measured_liters(apartment) + liters_marked(result.statements[i])
        and liters_marked(result.statements[i]) >= 0
    }
  }

  // After a move, each household has a statement, and their shares add up to each of the
  // apartment's.
  claim if succeeds {
    every i, apartment in building.apartments {
      are_households_of(result.statements[i].households, apartment)
    }
  }

  claim if succeeds {
    every statement in result.statements {
      shares_add_up(statement.households, statement.shares)
        and are_shares_by_use(
          statement.households, statement.shares, result.hot_water_basis, result.heating_basis,
        )
    }
  }

  // What was read as a household came and left is its use, and any other part is an estimate.
  claim if succeeds {
    every i, statement in result.statements {
      are_uses_of(
        statement.households,
        building.apartments[i],
        statement.rooms,
        statement.meter_failure,
      )
    }
  }

  if building.problem() is some(problem) { fail problem }

  survey = Survey(building)
  water_sample = water_sample_of(building.apartments)
  used =
    building.apartments.map(apartment => use_of(apartment, survey, water_sample, building.rules))
  areas = used.map(own => own.quantities.floor_area.units)
  volumes = used.map(own => own.quantities.hot_water.units)
  units = used.map(own => own.quantities.units.units)
  totals = Quantities {
    floor_area: SquareMeters.units(areas.sum()),
    hot_water: CubicMeters.units(volumes.sum()),
    units: Units.units(units.sum()),
  }

  failed_meters_percent = failed_meters_percent_of(building)
  hot_water_basis =
    water_basis_for(totals.hot_water, failed_meters_percent, water_sample, building.rules)
  estimated_percent = estimated_percent_of(building)
  heating_basis = heating_basis_for(totals.units, estimated_percent, building.rules)

  costs = parts_of(building.bill, building.rules)
  fixed = divide(costs.fixed, areas)
  hot_water = divide(costs.hot_water, if hot_water_basis is :readings { volumes } else { areas })
  heating = divide(costs.heating, if heating_basis is :readings { units } else { areas })

  calendar = calendar_of(building)
  statements = List.filled_by(used.size, i => {
    apartment = building.apartments[i]
    shares = Parts { fixed: fixed[i], hot_water: hot_water[i], heating: heating[i] }
    households =
      household_statements(apartment, used[i], shares, calendar, hot_water_basis, heating_basis)
    statement_of(apartment, used[i], shares, households)
  })

  // The totals were added up before there were statements. These steps keep their proof quick.
  prove statements.map(statement => statement.quantities.floor_area.units) == areas
  prove statements.map(statement => statement.quantities.hot_water.units) == volumes
  prove statements.map(statement => statement.quantities.units.units) == units

  // Each part's shares add up to that part, and so the apartments' totals add up to the bill.
  proof totals_add_up(statements, fixed, hot_water, heating)

  Settlement {
    building: building.name,
    period: building.period,
    bill: building.bill,
    rules: building.rules,
    costs,
    totals,
    estimated_percent,
    failed_meters_percent,
    hot_water_basis,
    heating_basis,
    statements,
  }
}

fn statement_of(
  apartment: Apartment,
  used: ApartmentUse,
  shares: Parts,
  take households: List<HouseholdStatement>,
) -> Statement {
  total = shares.fixed + shares.hot_water + shares.heating
  advance_payments = Amount.units(Int(apartment.paid()))
  Statement {
    apartment: apartment.name,
    quantities: used.quantities,
    shares,
    total,
    advance_payments,
    balance: total - advance_payments,
    rooms: used.rooms,
    meter_failure: used.meter_failure,
    households,
    no_access: apartment.no_access,
  }
}
