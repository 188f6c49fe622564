// Works out what each apartment used, before any money is divided.

import ./building { Apartment, CubicMeters, Rules }
import ./meters { MeterFailure, WaterSample, meter_failure_of, total_liters }
import ./radiators { RoomUsage, Survey, Units, Usage, Working, is_true_to_room }
import ./settlement { Quantities }

pub data ApartmentUse {
  quantities: Quantities,
  rooms: List<RoomUsage>,
  meter_failure: MeterFailure?,
}

pub fn use_of(
  apartment: Apartment,
  survey: Survey,
  water_sample: WaterSample?,
  rules: Rules,
) -> ApartmentUse {
  claim is_use_of(result.quantities, result.rooms, apartment, rules, survey.devices)

  rooms = apartment.rooms.map(room => survey.room_usage(room, rules))
  quantities = Quantities {
    floor_area: apartment.floor_area,
    hot_water: CubicMeters.units(Int(total_liters(apartment, water_sample))),
    units: Units.units(rooms.sum(room => room.radiators.sum(line => line.usage.units().units))),
  }

  ApartmentUse { quantities, rooms, meter_failure: meter_failure_of(apartment, water_sample) }
}

// The terms of the claims about that, here and in `settle`.

pub spec fn is_use_of(
  quantities: Quantities,
  rooms: [RoomUsage],
  apartment: Apartment,
  rules: Rules,
  devices: [Working],
) -> Bool {
  quantities.floor_area == apartment.floor_area
    and quantities.units.units
      == rooms.sum(room => room.radiators.sum(line => billed_units(line.usage)))
    and rooms.size == apartment.rooms.size
    and every i, room in apartment.rooms { is_true_to_room(rooms[i], room, rules, devices) }
}

spec fn billed_units(usage: Usage) -> Int {
  match usage {
    :measured(measured) => measured.units.units
    :estimated(estimate) => estimate.units.units
    :unknown => 0
  }
}
