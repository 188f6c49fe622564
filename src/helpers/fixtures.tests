// Buildings that the tests of several subjects share.

import ../building {
  Apartment, AtMove, Building, Count, CubicMeters, Household, Meter, MeterEntry, Radiator, Reading,
  Room,
}
import ./samples {
  apartment, building_of, dated, household, lived_in, living_room, radiator, room, studio,
}

// A's bedroom device failed, which is a fifth of the building's radiator size.
pub fn two_apartments() -> Building {
  a_rooms = [
    room(:kitchen, 1, [radiator("A1", 2000, :count(1200))]),
    room(:bedroom, 2, [radiator("A2", 1000, :failed)]),
  ]
  b_rooms = [
    room(:bedroom, 2, [radiator("B1", 1000, :count(500)), radiator("B2", 1000, :count(500))]),
  ]
  building_of([apartment("A", a_rooms, 60, 30, 7000), apartment("B", b_rooms, 40, 10, 2000)])
}

// A has failed devices on the second radiator of one room, and the last two of another.
pub fn several_failures() -> Building {
  a_rooms = [
    room(:hall, 0, [radiator("A1", 4000, :count(10))]),
    room(:kitchen, 1, [radiator("A2", 2000, :count(1200)), radiator("A3", 500, :failed)]),
    room(:bedroom, 0, [
      radiator("A4", 1000, :count(300)),
      radiator("A5", 600, :failed),
      radiator("A6", 700, :failed),
    ]),
  ]
  b_rooms = [room(:bedroom, 0, [radiator("B1", 1000, :count(100))])]
  building_of([apartment("A", a_rooms), apartment("B", b_rooms)])
}

// An apartment of 70 m², whose one radiator has that count.
pub fn with_count_and_meters(name: Str, count: Count, take meters: List<MeterEntry>) -> Apartment {
  rooms = [living_room(1, [radiator("{name}1", 1000, :count(count))])]
  Apartment { name, floor_area: 70, advance_payments: 10_000, hot_water_meters: meters, rooms }
}

// There was no access to st. tv., and 1. tv. measured no hot water.
pub fn nobody_home() -> Building {
  apartments: List<Apartment> = [
    Apartment { ..with_bathroom("st. tv.", 101, 120, none, none), no_access: true },
    with_bathroom("st. th.", 111, 130, :count(1000), :count(800)),
    with_bathroom("1. tv.", 121, 100, :count(1600), :count(1200)),
    with_bathroom("1. th.", 131, 130, :count(1000), :count(400)),
  ]

  Building { ..building_of(apartments), bill: 40_000 }
}

// Its devices are `number` and the next, and its meter starts at 100.
fn with_bathroom(
  name: Str,
  number: Int,
  end: CubicMeters,
  living: Reading?,
  bath: Reading?,
) -> Apartment {
  rooms: List<Room> = [
    living_room(1, [radiator("{number}", 1500, living)]),
    Room {
      name: "Bad",
      kind: :bathroom,
      outside_walls: 0,
      radiators: [radiator("{number + 1}", 500, bath)],
    },
  ]

  Apartment {
    ..apartment(name, rooms, 60, advance_payments: 10_000),
    hot_water_meters: [:working(Meter { start: 100, end })],
  }
}

// Apartment A, whose meter starts at 100, and apartment B, where nobody moved.
pub fn number_14(
  take households: List<Household>,
  end: CubicMeters,
  take shown: List<AtMove<CubicMeters>>,
  count: Count,
  take counted: List<AtMove<Count>>,
) -> Building {
  var a = lived_in(apartment("A", studio("A1", 1000, :count(count), counted), 60), households)
  a.hot_water_meters = [:working(Meter { start: 100, end, at_moves: shown })]
  b = apartment("B", studio("B1", 1000, :count(1000)), 40, 10, 8000)
  Building { ..building_of([a, b]), name: "Lærkevej 14", bill: 20_000 }
}

// Holm took over from Jensen in A. B's meter and device have both failed, which is too much.
pub fn beside_failures(moved_in: Str, counted: Count) -> Building {
  households = [household("Jensen", 4000), household("Holm", 8000, moved_in)]
  var building = number_14(households, 130, [:read(105)], 3000, [:read(counted)])
  building.apartments[1].hot_water_meters = [:failed]
  building.apartments[1].rooms[0].radiators[0].reading = :failed
  dated(building, "2026-01-01", "2026-12-31")
}

// Jensen has 120 days and 1,750 degree days, and Holm the rest. A and B have equal shares, which
// are 1,500 fixed, 1,000 for hot water and 2,500 for heating.
pub fn one_move() -> Building {
  device = Radiator { device: "A1", watts: 1000, reading: :count(100), at_moves: [:read(80)] }
  var a = apartment("A", [room(:hall, 0, [device])])
  a.hot_water_meters = [:working(Meter { start: 5, end: 15, at_moves: [:read(6)] })]
  moved = lived_in(a, [household("Jensen", 3000), household("Holm", 2000, "2026-05-01")])
  b = apartment("B", [room(:hall, 0, [radiator("B1", 1000, :count(100))])])
  dated(building_of([moved, b]), "2026-01-01", "2026-12-31")
}
