// Compares `settle` with a slow and obvious version of the rules in README.md. The model only reads
// a building's fields, and calls none of the library's functions.

import ./building { Apartment, Building, RoomKind }
import ./settle { settle }
import ./settlement { Settlement }
import ./helpers/drawn { Drawn }

// A radiator, with what the rules need to know of its room. It has no count if its device failed,
// or if it has no reading because there was no access.
type Device { kind: RoomKind, walls: Int, watts: Int, count: Int? }
type Model { building: Building, devices: List<Device> }

fn Model.new(building: Building) -> Model {
  Model { building, devices: building.apartments.flat_map(devices_in) }
}

fn devices_in(apartment: Apartment) -> List<Device> {
  apartment.rooms.flat_map(room => room.radiators.map(radiator => Device {
    kind: room.kind,
    walls: room.outside_walls,
    watts: radiator.watts,
    count: if radiator.reading is some(:count(count)) { count } else { none },
  }))
}

fn nearest(numerator: i128, denominator: i128) -> Int {
  Int((2 * numerator + denominator) / (2 * denominator))
}

fn Model.measured(self, device: Device) -> Int {
  count = device.count else panic("only a working device is measured")
  discount = @building.rules.discount_percent_per_wall.units * device.walls
  nearest(count * device.watts * (100_00 - discount), 100_00)
}

fn Model.thousandths(self, device: Device) -> Int {
  if device.count is not none { return @measured(device) }

  working = @devices.filter(other => other.count is not none)
  same_kind = working.filter(other => other.kind == device.kind)
  same_walls = same_kind.filter(other => other.walls == device.walls)
  others = if two_counted(same_walls) {
    same_walls
  } else if two_counted(same_kind) {
    same_kind
  } else {
    working
  }

  if others.is_empty() { return 0 }
  nearest(others.sum(other => @measured(other)) * device.watts, others.sum(other => other.watts))
}

fn two_counted(working: [Device]) -> Bool { working.count(device => device.count != 0) >= 2 }

fn metered_liters(apartment: Apartment) -> Int {
  var liters = 0
  for entry in apartment.hot_water_meters {
    if entry is :working(meter) { liters += meter.end.units - meter.start.units }
  }

  liters
}

fn has_failed_meter(apartment: Apartment) -> Bool { apartment.hot_water_meters.has(:failed) }

fn Model.water_sources(self) -> List<Apartment> {
  @building.apartments.filter(
    other => other.hot_water_meters.size > 0 and not has_failed_meter(other)
  )
}

fn Model.estimated_liters(self, apartment: Apartment) -> Int {
  others = @water_sources()
  if not has_failed_meter(apartment) or others.is_empty() { return 0 }
  by_area = nearest(
    i128(others.sum(metered_liters)) * apartment.floor_area.units,
    others.sum(other => other.floor_area.units),
  )
  max(by_area - metered_liters(apartment), 0)
}

fn Model.is_water_by_area(self) -> Bool {
  apartments = @building.apartments
  failed = apartments.filter(has_failed_meter).sum(apartment => apartment.floor_area.units)
  area = apartments.sum(apartment => apartment.floor_area.units)
  i128(failed) * 100_00 > i128(area) * @building.rules.max_estimated_percent.units
    or (failed > 0 and @water_sources().is_empty())
    or apartments.sum(metered_liters) == 0
}

fn paid_for(apartment: Apartment) -> Int {
  households = apartment.households else []
  apartment.advance_payments?.units
    else households.sum(household => household.advance_payments.units)
}

// Rounds each share down, and then hands out the øre that are left, one at a time.
pub fn split(cost: Int, weights: [Int]) -> List<Int> {
  whole = weights.sum()
  var shares = weights.map(weight => Int(i128(cost) * weight / whole))
  var lost = weights.map(weight => Int(i128(cost) * weight % whole))
  while shares.sum() < cost {
    var next = 0
    for i in 0..lost.size {
      if lost[i] > lost[next] { next = i }
    }

    shares[next] += 1
    lost[next] = -1
  }

  shares
}

// Returns each apartment's fixed, hot water and heating shares, and its balance.
fn Model.expected(self) -> List<[Int; 4]> {
  apartments = @building.apartments
  rules = @building.rules
  areas = apartments.map(apartment => apartment.floor_area.units)
  liters = apartments.map(apartment => metered_liters(apartment) + @estimated_liters(apartment))
  units = apartments.map(apartment => devices_in(apartment).sum(device => @thousandths(device)))
  failed = @devices.filter(device => device.count is none).sum(device => device.watts)
  watts = @devices.sum(device => device.watts)
  is_too_much = i128(failed) * 100_00 > i128(watts) * rules.max_estimated_percent.units

  fixed_part = rules.fixed_percent.units
  water_part = rules.hot_water_percent.units
  costs = split(@building.bill.units, [fixed_part, water_part, 100_00 - fixed_part - water_part])
  fixed = split(costs[0], areas)
  water = split(costs[1], if @is_water_by_area() { areas } else { liters })
  heating = split(costs[2], if is_too_much or units.sum() == 0 { areas } else { units })
  List.filled_by(apartments.size, i => [
    fixed[i],
    water[i],
    heating[i],
    fixed[i] + water[i] + heating[i] - paid_for(apartments[i]),
  ])
}

fn amounts_of(settlement: Settlement) -> List<[Int; 4]> {
  settlement.statements.map(statement => {
    shares = statement.shares
    [shares.fixed.units, shares.hot_water.units, shares.heating.units, statement.balance.units]
  })
}

test "a settlement matches the model to the øre" (drawn: Drawn) {
  building = drawn.building()
  expect amounts_of(settle(building)) == Model(building).expected()
}

test "figures near the largest that are accepted match the model" (drawn: Drawn, watts_bits: u8) {
  building = drawn.huge_building(watts_bits)
  expect amounts_of(settle(building)) == Model(building).expected()
}

test "each radiator's units match the model" (drawn: Drawn) {
  building = drawn.building()
  model = Model(building)
  for i, statement in settle(building).statements {
    actual = statement.rooms.flat_map(room => room.radiators.map(line => line.usage.units().units))
    expect actual == devices_in(building.apartments[i]).map(device => model.thousandths(device))
  }
}

test "each apartment's measured and estimated hot water match the model" (drawn: Drawn) {
  building = drawn.building()
  model = Model(building)
  for i, statement in settle(building).statements {
    apartment = building.apartments[i]
    (measured, estimated) = (metered_liters(apartment), model.estimated_liters(apartment))
    expect statement.quantities.hot_water.units == measured + estimated
    expect (statement.meter_failure is not none) == has_failed_meter(apartment)
    failure = statement.meter_failure else continue
    expect failure.measured.units == measured
    expect failure.estimate?.hot_water.units
      == if model.water_sources().is_empty() { none } else { some(estimated) }
  }
}

test "a failed device is never billed as if it counted more than every working one" (drawn: Drawn) {
  building = drawn.building()
  highest = Model(building).devices.filter_map(device => device.count).max() else 0
  for statement in settle(building).statements {
    for line in statement.rooms.flat_map(room => room.radiators) {
      expect line.usage.units().units <= highest * line.watts
    }
  }
}

test "the order of the apartments moves at most an øre of each part" (drawn: Drawn) {
  var building = drawn.building()
  forward = settle(building).statements
  building.apartments.reverse()
  for i, statement in settle(building).statements.reversed() {
    expect statement.rooms == forward[i].rooms
    expect (statement.total.units - forward[i].total.units).abs() <= 3
  }
}
