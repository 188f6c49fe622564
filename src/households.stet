// Divides a settled apartment's shares among the households that lived in it, one after another.

import ./apartments { ApartmentUse }
import ./building { Amount, Apartment, CubicMeters, Meter, MeterEntry, Radiator, Room }
import ./meters { MeterFailure }
import ./radiators { RoomUsage, Units }
import ./settlement { Basis, HouseholdStatement, WaterBasis }
import ./shares { Parts, divide_units, is_part }
import ./stays { Calendar, Stay, weigh }
import ./stretches {
  MeterPart, RadiatorPart, estimate_parts, is_part_of_meter, is_part_of_radiator, meter_parts,
  radiator_parts,
}

// Returns a statement for each household that the apartment lists. `whole` is the apartment's
// shares.
pub fn household_statements(
  apartment: Apartment,
  used: ApartmentUse,
  whole: Parts,
  calendar: Calendar?,
  hot_water_basis: WaterBasis,
  heating_basis: Basis,
) -> List<HouseholdStatement> {
  claim are_households_of(result, apartment)
  claim shares_add_up(result, whole)
  claim are_shares_by_use(result, whole, hot_water_basis, heating_basis)
  claim are_uses_of(result, apartment, used.rooms, used.meter_failure)

  households = apartment.households else return []
  stays = (calendar else panic("a building with moves has its dates")).stays_of(households)
  days = weigh(stays, :days)
  degree_days = weigh(stays, :degree_days)

  by_meter = divided_meters(apartment, used, stays)
  by_radiator = divided_radiators(apartment, used, stays)
  meters = List.filled_by(stays.size, i => by_meter.map(parts => parts[i]))
  radiators = List.filled_by(stays.size, i => by_radiator.map(parts => parts[i]))
  liters = meters.map(own => own.sum(part => part.hot_water.units))
  units = radiators.map(own => own.sum(part => part.units.units))

  // An apartment that used nothing has no share by use, so there's always something to divide by.
  fixed = divide_units(whole.fixed.units, days.each_stay)
  hot_water = divide_units(
    whole.hot_water.units,
    if hot_water_basis is :readings { liters } else { days.each_stay },
  )
  heating = divide_units(
    whole.heating.units,
    if heating_basis is :readings { units } else { degree_days.each_stay },
  )

  List.filled_by(households.size, i => {
    shares = Parts {
      fixed: Amount.units(fixed[i]),
      hot_water: Amount.units(hot_water[i]),
      heating: Amount.units(heating[i]),
    }

    total = shares.fixed + shares.hot_water + shares.heating
    HouseholdStatement {
      name: households[i].name,
      first_day: stays[i].first_day,
      last_day: stays[i].last_day,
      days: days.portion(i),
      degree_days: degree_days.portion(i),
      hot_water: CubicMeters.units(liters[i]),
      units: Units.units(units[i]),
      shares,
      total,
      advance_payments: households[i].advance_payments,
      balance: total - households[i].advance_payments,
      meters: meters[i],
      radiators: radiators[i],
    }
  })
}

// Returns the households' parts of each working meter, and then of any estimate for failed ones.
fn divided_meters(
  apartment: Apartment,
  used: ApartmentUse,
  stays: [Stay],
) -> List<List<MeterPart>> {
  claim every parts in result { parts.size == stays.size }
  claim every h in 0..stays.size {
    are_meter_parts_of(
      result.map(parts => parts[h]),
      apartment,
      used.meter_failure,
      h,
      stays.size - 1,
    )
  }

  var divided = List<List<MeterPart>>()
  for m, entry in apartment.hot_water_meters {
    invariant divided.size == working_meters(apartment.hot_water_meters[..m]).size
    invariant every d, listed in working_meters(apartment.hot_water_meters[..m]) {
      divided[d].size == stays.size and every h, part in divided[d] {
        part.meter == listed.number and is_part_of_meter(part, listed.meter, h, stays.size - 1)
      }
    }

    if entry is :working(meter) { divided.push(meter_parts(m + 1, meter, stays)) }
  }

  if used.meter_failure?.estimate is some(estimate) {
    divided.push(estimate_parts(estimate.hot_water, stays))
  }

  divided
}

// The same for each radiator, except one that failed and couldn't be estimated.
fn divided_radiators(
  apartment: Apartment,
  used: ApartmentUse,
  stays: [Stay],
) -> List<List<RadiatorPart>> {
  claim every parts in result { parts.size == stays.size }
  claim every h in 0..stays.size {
    are_radiator_parts_of(result.map(parts => parts[h]), apartment, used.rooms, h, stays.size - 1)
  }

  var divided = List<List<RadiatorPart>>()
  for r, room in apartment.rooms {
    invariant are_divided(divided, known_in(apartment.rooms[..r], used.rooms), stays.size)

    for i, radiator in room.radiators {
      usage = used.rooms[r].radiators[i].usage
      if usage is not :unknown { divided.push(radiator_parts(radiator, usage.units(), stays)) }
    }
  }

  divided
}

// The terms of the claims about households.

// Says that each listed household has a statement, whose balance is its shares less its own
// payments.
pub spec fn are_households_of(statements: [HouseholdStatement], apartment: Apartment) -> Bool {
  households = apartment.households else return statements.size == 0
  statements.size == households.size and every h, own in statements {
    own.name == households[h].name
      and own.total.units
        == own.shares.fixed.units + own.shares.hot_water.units + own.shares.heating.units
      and own.advance_payments == households[h].advance_payments
      and own.balance.units == own.total.units - own.advance_payments.units
  }
}

pub spec fn shares_add_up(statements: [HouseholdStatement], whole: Parts) -> Bool {
  statements.size == 0
    or (statements.sum(own => own.shares.fixed.units) == whole.fixed.units
      and statements.sum(own => own.shares.hot_water.units) == whole.hot_water.units
      and statements.sum(own => own.shares.heating.units) == whole.heating.units)
}

// Says that a share which came from readings is divided in proportion to the households' use.
pub spec fn are_shares_by_use(
  statements: [HouseholdStatement],
  whole: Parts,
  hot_water_basis: WaterBasis,
  heating_basis: Basis,
) -> Bool {
  liters = statements.sum(own => own.hot_water.units)
  units = statements.sum(own => own.units.units)
  every own in statements {
    (if hot_water_basis is :readings {
      is_part(own.shares.hot_water.units, whole.hot_water.units, own.hot_water.units, liters)
    })
      and if heating_basis is :readings {
        is_part(own.shares.heating.units, whole.heating.units, own.units.units, units)
      }
  }
}

// Says that each household's use is its parts of the apartment's meters and radiators.
pub spec fn are_uses_of(
  statements: [HouseholdStatement],
  apartment: Apartment,
  rooms: [RoomUsage],
  failure: MeterFailure?,
) -> Bool {
  every h, own in statements {
    are_meter_parts_of(own.meters, apartment, failure, h, statements.size - 1)
      and are_radiator_parts_of(own.radiators, apartment, rooms, h, statements.size - 1)
      and own.hot_water.units == own.meters.sum(part => part.hot_water.units)
      and own.units.units == own.radiators.sum(part => part.units.units)
  }
}

spec fn are_meter_parts_of(
  parts: [MeterPart],
  apartment: Apartment,
  failure: MeterFailure?,
  household: Int,
  moves: Int,
) -> Bool {
  meters = working_meters(apartment.hot_water_meters)
  parts.size == meters.size + (if failure?.estimate is none { 0 } else { 1 })
    and every p, part in parts {
      if meters.get(p) is some(listed) {
        part.meter == listed.number and is_part_of_meter(part, listed.meter, household, moves)
      } else {
        part.meter is none and part.basis is :estimated(_)
      }
    }
}

spec data Numbered { number: Int, meter: Meter }

spec fn working_meters(entries: [MeterEntry]) -> [Numbered] {
  last = entries.last() else return []
  earlier = working_meters(entries[..entries.size - 1])
  if last is :working(meter) {
    earlier + [Numbered { number: entries.size, meter }]
  } else {
    earlier
  }
}

spec fn are_radiator_parts_of(
  parts: [RadiatorPart],
  apartment: Apartment,
  rooms: [RoomUsage],
  household: Int,
  moves: Int,
) -> Bool {
  known = known_in(apartment.rooms, rooms)
  parts.size == known.size and every p, part in parts {
    is_part_of_radiator(part, known[p].radiator, known[p].thousandths, household, moves)
  }
}

spec fn are_divided(divided: [List<RadiatorPart>], known: [Known], households: Int) -> Bool {
  divided.size == known.size and every p, parts in divided {
    parts.size == households and every h, part in parts {
      is_part_of_radiator(part, known[p].radiator, known[p].thousandths, h, households - 1)
    }
  }
}

// A radiator, with the units that the apartment's statement gives it.
spec data Known { radiator: Radiator, thousandths: Int }

spec fn known_in(rooms: [Room], usages: [RoomUsage]) -> [Known] {
  last = rooms.last() else return []
  known_in(rooms[..rooms.size - 1], usages)
    + known_among(last.radiators, usages.get(rooms.size - 1))
}

spec fn known_among(radiators: [Radiator], room: RoomUsage?) -> [Known] {
  radiator = radiators.last() else return []
  earlier = known_among(radiators[..radiators.size - 1], room)
  match room?.radiators.get(radiators.size - 1)?.usage {
    some(:measured(measured)) => earlier + [Known { radiator, thousandths: measured.units.units }]
    some(:estimated(estimate)) => earlier + [Known { radiator, thousandths: estimate.units.units }]
    some(:unknown) | none => earlier
  }
}
