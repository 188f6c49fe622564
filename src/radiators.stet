// Turns the radiators' counts into units of heat that can be compared across the building, and
// estimates the units of devices that failed. One that has no reading counts as failed.

import json { Json }
import ./building {
  Apartment, Building, Count, Name, Percent, Radiator, Room, RoomKind, Rules, Watts,
}

// One unit is one count on a 1,000 W radiator in a room with no discount.
pub type Units = Decimal(3) where it >= 0

pub data RoomUsage {
  name: Name,
  kind: RoomKind,
  outside_walls: u8,
  discount_percent: Percent,
  radiators: List<RadiatorUsage>,
}

pub data RadiatorUsage { device: Name, watts: Watts, usage: Usage }

pub type Usage =
  | measured(Measurement)
  | estimated(Estimate)
  | unknown  // The device failed, and the building has no working one to estimate it from.

pub Usage is Json { tag = :member("source") }

pub data Measurement { count: Count, units: Units }
pub data Estimate { units: Units, compared_with: Likeness, sample: Sample }

// How the rooms behind an estimate are like the room of the failed device. The closest is first.
pub type Likeness = same_kind_and_walls | same_kind | any_room

// The totals of the working devices in a group of rooms.
pub data Sample { devices: Int, watts: Watts, units: Units }

// Returns the units that a radiator adds to its apartment's.
pub fn Usage.units(self) -> Units {
  match self {
    :measured(measured) => measured.units
    :estimated(estimate) => estimate.units
    :unknown => 0
  }
}

pub fn has_any_count(rooms: [RoomUsage]) -> Bool {
  rooms.any(room => room.radiators.any(radiator => radiator.usage is :measured(_)))
}

pub fn has_every_count(rooms: [RoomUsage]) -> Bool {
  rooms.all(room => room.radiators.all(radiator => radiator.usage is :measured(_)))
}

// Scales a count by its radiator's size, and takes off its room's discount.
pub fn corrected_units(count: Count, watts: Watts, discount: Percent) -> Units {
  claim is_corrected(result, count, watts, discount)

  thousandths = (count * watts).mul_div(100_00 - discount.units, 100_00, :half_up) else never
  Units.units(thousandths)
}

// The rooms that are alike in some way. A none matches every room.
type Group { kind: RoomKind?, outside_walls: u8? }

fn group_of(room: Room, likeness: Likeness) -> Group {
  match likeness {
    :same_kind_and_walls => Group { kind: room.kind, outside_walls: room.outside_walls }
    :same_kind => Group { kind: room.kind, outside_walls: none }
    :any_room => Group { kind: none, outside_walls: none }
  }
}

// A group's sample, and how many of its devices counted more than 0.
type Tally { sample: Sample, counting: Int }

// What a building's working devices measured. No estimate is ever based on another.
// Only proofs can read `devices`, so it takes no time or memory.
pub type Survey { tallies: Map<Group, Tally>, pub readonly devices: ProofOnly<List<Working>> }
  // Each group's tally adds up the devices that are in it.
  claim every group: Group { is_tally_of(@tallies.get(group), members(@devices, group)) }

// The building must have no problem.
pub fn Survey.new(building: Building) -> Survey {
  claim result.devices == working_devices(building)

  rules = building.rules
  var survey = Survey { tallies: Map(), devices: proof_only([]) }
  for a, apartment in building.apartments {
    // The survey has every working device so far, and nothing else.
    invariant survey.devices == working_in_apartments(building.apartments[..a], rules)

    spec before_apartment = survey.devices
    for r, room in apartment.rooms {
      invariant survey.devices == before_apartment + working_in_rooms(apartment.rooms[..r], rules)

      spec before_room = survey.devices
      discount = checked_discount(room, rules)
      for i, radiator in room.radiators {
        invariant survey.devices == before_room + working_among(room.radiators[..i], room, rules)

        count = radiator.count() else continue
        survey.add(room, radiator.watts, count, corrected_units(count, radiator.watts, discount))
      }
    }
  }

  survey
}

fn Survey.add(edit self, room: Room, watts: Watts, count: Count, units: Units) {
  spec device = Working {
    kind: room.kind,
    outside_walls: room.outside_walls,
    watts,
    count,
    thousandths: units.units,
  }

  claim @devices == old @devices + [device]

  @devices = proof_only(@devices + [device])
  own = Tally {
    sample: Sample { devices: 1, watts, units },
    counting: if count > 0 { 1 } else { 0 },
  }

  for likeness in Likeness.all {
    group = group_of(room, likeness)
    @tallies[group] = if @tallies.get(group) is some(had) { had.plus(own) } else { own }
  }

  // The device's three groups have gained it, and the others are as they were.
  prove every group: Group { is_tally_of(@tallies.get(group), members(@devices, group)) } by {
    before = (old self).tallies.get(group)
    had = members(old @devices, group)
    prove is_tally_of(before, had)
    if is_member(device, group) {
      prove members(@devices, group) == had + [device]
      prove @tallies.get(group) == if before is some(tally) { tally.plus(own) } else { own }
    } else {
      prove members(@devices, group) == had
      prove @tallies.get(group) == before
    }
  }
}

fn Tally.plus(self, other: Tally) -> Tally {
  sample = Sample {
    devices: @sample.devices + other.sample.devices,
    watts: @sample.watts + other.sample.watts,
    units: @sample.units + other.sample.units,
  }

  Tally { sample, counting: @counting + other.counting }
}

// Gives a failed device as many units for each watt as the closest group of rooms measured. Those
// units are already corrected for exposure, so the room's own discount isn't taken off again.
fn Survey.estimate(self, room: Room, watts: Watts) -> Estimate? {
  claim (result is none) == (@devices.size == 0)
  claim if result is some(estimate) { is_estimated_from(estimate, watts, room, @devices) }

  // No room speaks alone for a group that's narrower than all rooms.
  claim if result is some(estimate) and estimate.compared_with is not :any_room {
    counting_among(comparable(@devices, room, estimate.compared_with)) >= 2
  }

  prove members(@devices, group_of(room, :same_kind_and_walls))
    == comparable(@devices, room, :same_kind_and_walls)
  prove members(@devices, group_of(room, :same_kind)) == comparable(@devices, room, :same_kind)
  prove members(@devices, group_of(room, :any_room)) == comparable(@devices, room, :any_room)
  prove comparable(@devices, room, :any_room) == @devices
  for likeness in Likeness.all {
    tally = @tallies.get(group_of(room, likeness)) else continue

    // One room may have stood empty, so it takes two to speak for a group. All rooms is the last
    // resort, whatever they counted.
    if tally.counting < 2 and likeness is not :any_room { continue }
    sample = tally.sample
    units = sample.units.mul_div(watts, sample.watts, :half_up)
      else panic("an estimate is at most the highest count times the radiator's size")
    return Estimate { units, compared_with: likeness, sample }
  }

  none
}

// Works out the usage of each radiator in one of the surveyed building's rooms.
pub fn Survey.room_usage(self, room: Room, rules: Rules) -> RoomUsage {
  claim is_true_to_room(result, room, rules, @devices)

  discount = checked_discount(room, rules)
  RoomUsage {
    name: room.name,
    kind: room.kind,
    outside_walls: room.outside_walls,
    discount_percent: discount,
    radiators: room.radiators.map(radiator => @radiator_usage(radiator, room, discount)),
  }
}

fn Survey.radiator_usage(self, radiator: Radiator, room: Room, discount: Percent) -> RadiatorUsage {
  claim is_true_to_radiator(result, radiator, room, discount, @devices)

  watts = radiator.watts
  usage: Usage = match radiator.count() {
    some(count) => :measured(Measurement { count, units: corrected_units(count, watts, discount) })
    none => if @estimate(room, watts) is some(estimate) { :estimated(estimate) } else { :unknown }
  }

  RadiatorUsage { device: radiator.device, watts, usage }
}

fn checked_discount(room: Room, rules: Rules) -> Percent {
  rules.discount_for(room) else panic("the building's discounts were checked")
}

// The terms of this module's claims.

// Says that `units` is count × watts / 1,000 × (100% - discount), to the nearest thousandth.
pub spec fn is_corrected(units: Units, count: Count, watts: Watts, discount: Percent) -> Bool {
  exact = count * watts * (100_00 - discount.units)
  -50_00 < units.units * 100_00 - exact <= 50_00
}

// A working device, with its count and the thousandths of a unit that it measured.
pub spec data Working {
  kind: RoomKind,
  outside_walls: u8,
  watts: Int,
  count: Int,
  thousandths: Int,
}

pub spec fn working_devices(building: Building) -> [Working] {
  working_in_apartments(building.apartments, building.rules)
}

spec fn working_in_apartments(apartments: [Apartment], rules: Rules) -> [Working] {
  apartments.flat_map(apartment => working_in_rooms(apartment.rooms, rules))
}

spec fn working_in_rooms(rooms: [Room], rules: Rules) -> [Working] {
  rooms.flat_map(room => working_among(room.radiators, room, rules))
}

spec fn working_among(radiators: [Radiator], room: Room, rules: Rules) -> [Working] {
  radiators.flat_map(radiator => as_working(radiator, room, rules))
}

spec fn as_working(radiator: Radiator, room: Room, rules: Rules) -> [Working] {
  some(:count(count)) = radiator.reading else return []
  kept = 100_00 - rules.discount_percent_per_wall.units * room.outside_walls
  thousandths = (count * radiator.watts * kept + 50_00) / 100_00
  [
    Working {
      kind: room.kind,
      outside_walls: room.outside_walls,
      watts: radiator.watts,
      count,
      thousandths,
    },
  ]
}

// The working devices in rooms that are like `room` in that way.
spec fn comparable(devices: [Working], room: Room, likeness: Likeness) -> [Working] {
  devices.filter(device => match likeness {
    :same_kind_and_walls => device.kind == room.kind and device.outside_walls == room.outside_walls
    :same_kind => device.kind == room.kind
    :any_room => true
  })
}

spec fn counting_among(devices: [Working]) -> Int { devices.count(device => device.count > 0) }

spec fn closest_likeness(devices: [Working], room: Room) -> Likeness {
  if counting_among(comparable(devices, room, :same_kind_and_walls)) >= 2 {
    return :same_kind_and_walls
  }

  if counting_among(comparable(devices, room, :same_kind)) >= 2 { :same_kind } else { :any_room }
}

spec fn is_sample_of(sample: Sample, devices: [Working]) -> Bool {
  sample.devices == devices.size
    and sample.watts == devices.sum(device => device.watts)
    and sample.units.units == devices.sum(device => device.thousandths)
}

spec fn is_tally_of(found: Tally?, devices: [Working]) -> Bool {
  tally = found else return devices.size == 0
  is_sample_of(tally.sample, devices) and tally.counting == counting_among(devices)
}

// Says that an estimate comes from all the working devices in the closest group of rooms where two
// counted something, or else in all rooms, and has as many units for each watt as they do, to the
// nearest thousandth.
spec fn is_estimated_from(
  estimate: Estimate,
  watts: Watts,
  room: Room,
  devices: [Working],
) -> Bool {
  sample = estimate.sample
  error = estimate.units.units * sample.watts - sample.units.units * watts
  estimate.compared_with == closest_likeness(devices, room)
    and is_sample_of(sample, comparable(devices, room, estimate.compared_with))
    and -sample.watts < 2 * error <= sample.watts
}

// Says that a working device is billed on its own count, and that a failed or unread one is
// estimated unless no device works.
pub spec fn is_true_to_radiator(
  line: RadiatorUsage,
  radiator: Radiator,
  room: Room,
  discount: Percent,
  devices: [Working],
) -> Bool {
  line.device == radiator.device and line.watts == radiator.watts and match radiator.reading {
    some(:count(count)) => line.usage is :measured(measured)
      and measured.count == count
      and is_corrected(measured.units, count, radiator.watts, discount)
    some(:failed) | none => if devices.size == 0 {
      line.usage is :unknown
    } else {
      line.usage is :estimated(estimate)
        and is_estimated_from(estimate, radiator.watts, room, devices)
    }
  }
}

pub spec fn is_true_to_room(
  usage: RoomUsage,
  room: Room,
  rules: Rules,
  devices: [Working],
) -> Bool {
  usage.name == room.name
    and usage.kind == room.kind
    and usage.outside_walls == room.outside_walls
    and usage.discount_percent.units == rules.discount_percent_per_wall.units * room.outside_walls
    and usage.radiators.size == room.radiators.size
    and every i, radiator in room.radiators {
      is_true_to_radiator(usage.radiators[i], radiator, room, usage.discount_percent, devices)
    }
}

spec fn members(devices: [Working], group: Group) -> [Working] {
  devices.filter(device => is_member(device, group))
}

spec fn is_member(device: Working, group: Group) -> Bool {
  match (group.kind, group.outside_walls) {
    (some(kind), some(walls)) => device.kind == kind and device.outside_walls == walls
    (some(kind), none) => device.kind == kind
    (none, some(_)) => false
    (none, none) => true
  }
}

// Says that every device measured from `lowest` to `highest` thousandths for each of its watts.
pub spec fn are_between(devices: [Working], lowest: Int, highest: Int) -> Bool {
  every device in devices {
    lowest * device.watts <= device.thousandths <= highest * device.watts
  }
}

// Says the same of what each of a room's failed devices is billed.
pub spec fn are_failures_between(usage: RoomUsage, room: Room, lowest: Int, highest: Int) -> Bool {
  usage.radiators.size == room.radiators.size and every i, radiator in room.radiators {
    if radiator.reading is some(:failed) | none {
      usage.radiators[i].usage is :estimated(estimate)
        and lowest * radiator.watts <= estimate.units.units <= highest * radiator.watts
    }
  }
}

pub proof fn failures_are_between(
  usage: RoomUsage,
  room: Room,
  rules: Rules,
  devices: [Working],
  lowest: Int,
  highest: Int,
) {
  require is_true_to_room(usage, room, rules, devices)
  require devices.size > 0, are_between(devices, lowest, highest)
  claim are_failures_between(usage, room, lowest, highest)

  prove every i, radiator in room.radiators {
    if radiator.reading is some(:failed) | none
        and usage.radiators[i].usage is :estimated(estimate) {
      lowest * radiator.watts <= estimate.units.units <= highest * radiator.watts
    }
  } by {
    if usage.radiators[i].usage is :estimated(estimate) {
      estimate_is_between(estimate, radiator.watts, room, devices, lowest, highest)
    }
  }
}

// An average is between its extremes.
proof fn estimate_is_between(
  estimate: Estimate,
  watts: Watts,
  room: Room,
  devices: [Working],
  lowest: Int,
  highest: Int,
) {
  require is_estimated_from(estimate, watts, room, devices), are_between(devices, lowest, highest)
  claim lowest * watts <= estimate.units.units <= highest * watts

  alike = comparable(devices, room, estimate.compared_with)
  sums_are_between(alike, lowest, highest)
  sample = estimate.sample
  prove lowest * sample.watts <= sample.units.units <= highest * sample.watts
}

proof fn sums_are_between(devices: [Working], lowest: Int, highest: Int) {
  require are_between(devices, lowest, highest)

  spec watts = devices.sum(device => device.watts)
  claim lowest * watts <= devices.sum(device => device.thousandths) <= highest * watts
}
