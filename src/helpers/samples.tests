// Short ways for tests to write a building.

import time { Date }
import ../building {
  Amount, Apartment, AtMove, Building, Count, CubicMeters, Household, Meter, MeterEntry, Radiator,
  Reading, Room, RoomKind, Rules, SquareMeters, Watts,
}

// A bill of 10,000 kr: 3,000 fixed, 2,000 for hot water and 5,000 for heating.
pub fn building_of(take apartments: List<Apartment>) -> Building {
  Building {
    name: "Lærkevej 12",
    period: "2026",
    bill: 10_000,
    rules: Rules { fixed_percent: 30, hot_water_percent: 20 },
    apartments,
  }
}

// The same rules at another address, with a bill of its own.
pub fn birkevej(bill: Amount, take apartments: List<Apartment>) -> Building {
  Building { ..building_of(apartments), name: "Birkevej 4", bill }
}

pub fn apartment(
  name: Str,
  take rooms: List<Room>,
  floor_area: SquareMeters = 50,
  hot_water: CubicMeters = 10,
  advance_payments: Amount = 0,
) -> Apartment {
  Apartment { name, floor_area, advance_payments, hot_water_meters: [working(hot_water)], rooms }
}

// An apartment with these hot water meters, and no rooms.
pub fn metered(name: Str, floor_area: SquareMeters, take meters: List<MeterEntry>) -> Apartment {
  Apartment { name, floor_area, advance_payments: 0, hot_water_meters: meters, rooms: [] }
}

pub fn working(hot_water: CubicMeters) -> MeterEntry {
  :working(Meter { start: 0, end: hot_water })
}

pub fn room(kind: RoomKind, outside_walls: u8, take radiators: List<Radiator>) -> Room {
  Room { name: kind.name, kind, outside_walls, radiators }
}

pub fn living_room(outside_walls: u8, take radiators: List<Radiator>) -> Room {
  Room { name: "Stue", kind: :living_room, outside_walls, radiators }
}

// An apartment's only room, with one radiator and no discount.
pub fn studio(
  device: Str,
  watts: Watts,
  reading: Reading?,
  take at_moves: List<AtMove<Count>>? = none,
) -> List<Room> {
  [living_room(0, [Radiator { device, watts, reading, at_moves }])]
}

pub fn radiator(device: Str, watts: Watts, reading: Reading?) -> Radiator {
  Radiator { device, watts, reading }
}

pub fn date(text: Str) -> Date { Date.read(text) else panic("{text} isn't a date") }

// The same building for that period, with 3,000 degree days a year and none in July or August.
pub fn dated(take building: Building, first_day: Str, last_day: Str) -> Building {
  Building {
    ..building,
    first_day: date(first_day),
    last_day: date(last_day),
    degree_days: [520, 480, 450, 300, 120, 20, 0, 0, 60, 220, 360, 470],
  }
}

pub fn household(name: Str, advance_payments: Amount, moved_in: Str? = none) -> Household {
  Household { name, moved_in: moved_in.map(date), advance_payments }
}

// The same apartment, with these households in place of its advance payments.
pub fn lived_in(take home: Apartment, take households: List<Household>) -> Apartment {
  Apartment { ..home, advance_payments: none, households }
}

// Returns the building as if nobody had moved. A first household's payments stand for the rest.
pub fn without_moves(take building: Building) -> Building {
  var unmoved = Building { ..building, first_day: none, last_day: none, degree_days: none }
  for edit home in unmoved.apartments {
    home.advance_payments =
      home.advance_payments else home.households?.first()?.advance_payments else 0
    home.households = none
    for edit entry in home.hot_water_meters {
      if edit entry is :working(meter) { meter.at_moves = none }
    }

    for edit space in home.rooms {
      for edit device in space.radiators { device.at_moves = none }
    }
  }

  unmoved
}

// Returns the building without `no_access`, and with each unread device listed as failed.
pub fn listed_as_failed(take building: Building) -> Building {
  var listed = building
  for edit home in listed.apartments {
    home.no_access = false
    for edit space in home.rooms {
      for edit device in space.radiators { device.reading = device.reading else :failed }
    }
  }

  listed
}
