// What follows from `settle`'s claims, and the terms that they're written in.

part of settle

// Whatever rooms are compared, a failure is neither a bargain nor a penalty. If every working
// device measured from `lowest` to `highest` for each watt, so is every failed one billed.
pub proof fn failed_devices_are_billed_like_working_ones(
  building: Building,
  lowest: Int,
  highest: Int,
) {
  spec devices = working_devices(building)

  require devices.size > 0, are_between(devices, lowest, highest)

  claim if settle(building) returns settlement {
    every a, apartment in building.apartments {
      every r, room in apartment.rooms {
        are_failures_between(settlement.statements[a].rooms[r], room, lowest, highest)
      }
    }
  }

  prove every usage: RoomUsage, room: Room {
    if is_true_to_room(usage, room, building.rules, devices) {
      are_failures_between(usage, room, lowest, highest)
    }
  } by {
    failures_are_between(usage, room, building.rules, devices, lowest, highest)
  }
}

// A failed meter isn't a bargain. Its apartment has at least as much hot water for each m² as
// those whose meters work, to within half a liter.
pub proof fn failed_meters_give_no_free_water(building: Building, index: Int) {
  spec sources = sources_among(building.apartments)

  require 0 <= index < building.apartments.size, spec_has_failed_meter(building.apartments[index])

  claim if settle(building) returns settlement {
    (2 * settlement.statements[index].quantities.hot_water.units + 1)
        * sources.sum(source => source.floor_area.units)
      >= 2 * sources.sum(source => spec_measured_liters(source))
        * building.apartments[index].floor_area.units
  }
}

// The terms of `settle`'s claims.

spec fn is_true_to_apartment(
  statement: Statement,
  apartment: Apartment,
  rules: Rules,
  devices: [Working],
) -> Bool {
  shares = statement.shares
  statement.apartment == apartment.name
    and statement.no_access == apartment.no_access
    and is_use_of(statement.quantities, statement.rooms, apartment, rules, devices)
    and statement.total.units == shares.fixed.units + shares.hot_water.units + shares.heating.units
    and statement.advance_payments.units == paid_for(apartment)
    and statement.balance.units == statement.total.units - paid_for(apartment)
}

spec fn liters_marked(statement: Statement) -> Int {
  statement.meter_failure?.estimate?.hot_water.units else 0
}

spec fn are_totals_of(totals: Quantities, statements: [Statement]) -> Bool {
  totals.floor_area.units == statements.sum(statement => statement.quantities.floor_area.units)
    and totals.hot_water.units == statements.sum(statement => statement.quantities.hot_water.units)
    and totals.units.units == statements.sum(statement => statement.quantities.units.units)
}

spec fn is_fair(statement: Statement, settlement: Settlement) -> Bool {
  shares = statement.shares
  costs = settlement.costs
  own = statement.quantities
  totals = settlement.totals
  is_proportion(shares.fixed, costs.fixed, own.floor_area.units, totals.floor_area.units)
    and (if settlement.hot_water_basis is :readings {
      is_proportion(shares.hot_water, costs.hot_water, own.hot_water.units, totals.hot_water.units)
    } else {
      is_proportion(
        shares.hot_water, costs.hot_water, own.floor_area.units, totals.floor_area.units,
      )
    })
    and (if settlement.heating_basis is :readings {
      is_proportion(shares.heating, costs.heating, own.units.units, totals.units.units)
    } else {
      is_proportion(shares.heating, costs.heating, own.floor_area.units, totals.floor_area.units)
    })
}

proof fn totals_add_up(
  statements: [Statement],
  fixed: [Amount],
  hot_water: [Amount],
  heating: [Amount],
) {
  require statements.size == fixed.size,
    statements.size == hot_water.size,
    statements.size == heating.size
  require every i, statement in statements {
    statement.total.units == fixed[i].units + hot_water[i].units + heating[i].units
  }

  claim statements.sum(statement => statement.total.units)
    == fixed.sum(share => share.units)
      + hot_water.sum(share => share.units)
      + heating.sum(share => share.units)

  if statements.size > 0 {
    last = statements.size - 1
    totals_add_up(statements[..last], fixed[..last], hot_water[..last], heating[..last])
  }
}
