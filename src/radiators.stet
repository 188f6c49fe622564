// Turns the radiators' counts into units of heat that can be compared across the building, and
// estimates the units of devices that failed.

import json { Json }
import ./building { Building, Count, Name, Percent, Radiator, Room, RoomKind, Rules, Watts }

// One unit is one count on a 1,000 W radiator in a room with no discount.
pub type Units = Decimal(3) where it >= 0

pub data RoomUsage {
  name: Name,
  kind: RoomKind,
  outside_walls: u8,
  discount_percent: Percent,
  radiators: List<RadiatorUsage>,
}

pub data RadiatorUsage { device: Name, watts: Watts, usage: Usage }

pub type Usage =
  | measured(Measurement)
  | estimated(Estimate)
  | unknown  // The device failed, and the building has no working one to estimate it from.

pub Usage is Json { tag = :member("source") }

pub data Measurement { count: Count, units: Units }
pub data Estimate { units: Units, compared_with: Likeness, sample: Sample }

// How the rooms behind an estimate are like the room of the failed device. The closest is first.
pub type Likeness = same_kind_and_walls | same_kind | any_room

// The totals of the working devices in a group of rooms.
pub data Sample { devices: Int, watts: Watts, units: Units }

// Returns the units that a radiator adds to its apartment's.
pub fn Usage.units(self) -> Units {
  match self {
    :measured(measured) => measured.units
    :estimated(estimate) => estimate.units
    :unknown => 0
  }
}

// Scales a count by its radiator's size, and takes off its room's discount.
pub fn corrected_units(count: Count, watts: Watts, discount: Percent) -> Units {
  claim is_corrected(result, count, watts, discount)

  thousandths = (count * watts).mul_div(100_00 - discount.units, 100_00, :half_up) else never
  Units.units(thousandths)
}

// Says that `units` is count × watts / 1,000 × (100% - discount), to the nearest thousandth.
pub spec fn is_corrected(units: Units, count: Count, watts: Watts, discount: Percent) -> Bool {
  exact = count * watts * (100_00 - discount.units)
  -50_00 < units.units * 100_00 - exact <= 50_00
}

// Says that a working device is billed on its own count, and that a failed one is never shown as
// measured.
pub spec fn is_true_to_radiator(
  line: RadiatorUsage,
  radiator: Radiator,
  discount: Percent,
) -> Bool {
  line.device == radiator.device and line.watts == radiator.watts and match radiator.reading {
    :count(count) => line.usage is :measured(measured)
      and measured.count == count
      and is_corrected(measured.units, count, radiator.watts, discount)
    :failed => line.usage is not :measured(_)
  }
}

pub spec fn is_true_to_room(usage: RoomUsage, room: Room, rules: Rules) -> Bool {
  usage.name == room.name
    and usage.kind == room.kind
    and usage.outside_walls == room.outside_walls
    and usage.discount_percent.units == rules.discount_percent_per_wall.units * room.outside_walls
    and usage.radiators.size == room.radiators.size
    and every i, radiator in room.radiators {
      is_true_to_radiator(usage.radiators[i], radiator, usage.discount_percent)
    }
}

// The rooms that are alike in some way. A none matches every room.
type Group { kind: RoomKind?, outside_walls: u8? }

fn group_of(room: Room, likeness: Likeness) -> Group {
  match likeness {
    :same_kind_and_walls => Group { kind: room.kind, outside_walls: room.outside_walls }
    :same_kind => Group { kind: room.kind, outside_walls: none }
    :any_room => Group { kind: none, outside_walls: none }
  }
}

// What a building's working devices measured. No estimate is ever based on another.
pub type Survey { samples: Map<Group, Sample> }

// The building must have no problem.
pub fn Survey.new(building: Building) -> Survey {
  var survey = Survey { samples: Map() }
  for apartment in building.apartments {
    for room in apartment.rooms {
      discount = checked_discount(room, building.rules)
      for radiator in room.radiators {
        :count(count) = radiator.reading else continue
        survey.add(room, radiator.watts, corrected_units(count, radiator.watts, discount))
      }
    }
  }

  survey
}

fn Survey.add(edit self, room: Room, watts: Watts, units: Units) {
  for likeness in Likeness.all {
    group = group_of(room, likeness)
    @samples[group] = if @samples.get(group) is some(had) {
      Sample { devices: had.devices + 1, watts: had.watts + watts, units: had.units + units }
    } else {
      Sample { devices: 1, watts, units }
    }
  }
}

// Gives a failed device as many units for each watt as the closest group of rooms measured. Those
// units are already corrected for exposure, so the room's own discount isn't taken off again.
fn Survey.estimate(self, room: Room, watts: Watts) -> Estimate? {
  for likeness in Likeness.all {
    sample = @samples.get(group_of(room, likeness)) else continue
    units = sample.units.mul_div(watts, sample.watts, :half_up)
      else panic("an estimate is at most the highest count times the radiator's size")
    return Estimate { units, compared_with: likeness, sample }
  }

  none
}

// Works out the usage of each radiator in one of the surveyed building's rooms.
pub fn Survey.room_usage(self, room: Room, rules: Rules) -> RoomUsage {
  claim is_true_to_room(result, room, rules)

  discount = checked_discount(room, rules)
  RoomUsage {
    name: room.name,
    kind: room.kind,
    outside_walls: room.outside_walls,
    discount_percent: discount,
    radiators: room.radiators.map(radiator => @radiator_usage(radiator, room, discount)),
  }
}

fn Survey.radiator_usage(self, radiator: Radiator, room: Room, discount: Percent) -> RadiatorUsage {
  claim is_true_to_radiator(result, radiator, discount)

  watts = radiator.watts
  usage: Usage = match radiator.reading {
    :count(count) =>
      :measured(Measurement { count, units: corrected_units(count, watts, discount) })
    :failed => if @estimate(room, watts) is some(estimate) {
      :estimated(estimate)
    } else {
      :unknown
    }
  }

  RadiatorUsage { device: radiator.device, watts, usage }
}

fn checked_discount(room: Room, rules: Rules) -> Percent {
  rules.discount_for(room) else panic("the building's discounts were checked")
}
