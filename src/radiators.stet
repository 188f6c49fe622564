// Turns the radiators' counts into units of heat that can be compared across the building.

import ./building { Count, Name, Percent, Radiator, Room, RoomKind, Rules, Watts }

// One unit is one count on a 1,000 W radiator in a room with no discount.
pub type Units = Decimal(3) where it >= 0

pub data RoomUsage {
  name: Name,
  kind: RoomKind,
  outside_walls: u8,
  discount_percent: Percent,
  radiators: List<RadiatorUsage>,
}

pub data RadiatorUsage { device: Name, watts: Watts, usage: Usage }

pub type Usage =
  | measured(Measurement)
  | unknown  // The device failed.

pub data Measurement { count: Count, units: Units }

// Scales a count by its radiator's size, and takes off its room's discount.
pub fn corrected_units(count: Count, watts: Watts, discount: Percent) -> Units {
  claim is_corrected(result, count, watts, discount)

  thousandths = (count * watts).mul_div(100_00 - discount.units, 100_00, :half_up) else never
  Units.units(thousandths)
}

// Says that `units` is count × watts / 1,000 × (100% - discount), to the nearest thousandth.
pub spec fn is_corrected(units: Units, count: Count, watts: Watts, discount: Percent) -> Bool {
  exact = count * watts * (100_00 - discount.units)
  -50_00 < units.units * 100_00 - exact <= 50_00
}

// Says that a working device is billed on its own count, and that a failed one is never shown as
// measured.
pub spec fn is_true_to_radiator(
  line: RadiatorUsage,
  radiator: Radiator,
  discount: Percent,
) -> Bool {
  line.device == radiator.device and line.watts == radiator.watts and match radiator.reading {
    :count(count) => line.usage is :measured(measured)
      and measured.count == count
      and is_corrected(measured.units, count, radiator.watts, discount)
    :failed => line.usage is not :measured(_)
  }
}

pub spec fn is_true_to_room(usage: RoomUsage, room: Room, rules: Rules) -> Bool {
  usage.name == room.name
    and usage.discount_percent.units == rules.discount_percent_per_wall.units * room.outside_walls
    and usage.radiators.size == room.radiators.size
    and every i, radiator in room.radiators {
      is_true_to_radiator(usage.radiators[i], radiator, usage.discount_percent)
    }
}

// Works out the usage of each radiator in a room, whose building must have no problem.
pub fn room_usage(room: Room, rules: Rules) -> RoomUsage {
  claim is_true_to_room(result, room, rules)

  discount_percent = rules.discount_for(room) else panic("the building's discounts were checked")
  radiators = room.radiators.map(radiator => {
    usage: Usage = match radiator.reading {
      :count(count) => :measured(Measurement {
        count,
        units: corrected_units(count, radiator.watts, discount_percent),
      })
      :failed => :unknown
    }

    RadiatorUsage { device: radiator.device, watts: radiator.watts, usage }
  })

  RoomUsage {
    name: room.name,
    kind: room.kind,
    outside_walls: room.outside_walls,
    discount_percent,
    radiators,
  }
}
