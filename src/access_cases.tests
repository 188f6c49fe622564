// The owner's own cases of no access, each with the exact text that it must give.

import ./building { Apartment, Building, CubicMeters, Meter, Reading, Room }
import ./report { summary_text }
import ./samples { apartment, building_of, radiator }
import ./settlement { settle }

// Its devices are `number` and the next, and its meter starts at 100.
fn home(name: Str, number: Int, end: CubicMeters, living: Reading?, bath: Reading?) -> Apartment {
  rooms: List<Room> = [
    Room {
      name: "Stue",
      kind: :living_room,
      outside_walls: 1,
      radiators: [radiator("{number}", 1500, living)],
    },
    Room {
      name: "Bad",
      kind: :bathroom,
      outside_walls: 0,
      radiators: [radiator("{number + 1}", 500, bath)],
    },
  ]

  Apartment {
    ..apartment(name, rooms, 60, advance_payments: 10_000),
    hot_water_meters: [:working(Meter { start: 100, end })],
  }
}

// Nobody was home in st. tv.
fn number_12() -> Building {
  apartments: List<Apartment> = [
    Apartment { ..home("st. tv.", 101, 120, none, none), no_access: true },
    home("st. th.", 111, 130, :count(1000), :count(800)),
    home("1. tv.", 121, 100, :count(1600), :count(1200)),
    home("1. th.", 131, 130, :count(1000), :count(400)),
  ]

  Building { ..building_of(apartments), bill: 40_000 }
}

test "the summary ends with whom to visit again, after the checks of hot water" {
  expect summary_text(settle(number_12())) == """
    Heating summary
    Lærkevej 12, 2026. Amounts are in kroner.

    Apartment      Fixed  Hot water    Heating      Total  Paid in advance  Balance
    st. tv.     3,000.00   2,000.00   5,000.00  10,000.00        10,000.00     0.00  includes an estimate
    st. th.     3,000.00   3,000.00   4,324.65  10,324.65        10,000.00   324.65
    1. tv.      3,000.00       0.00   6,824.64   9,824.64        10,000.00  -175.36
    1. th.      3,000.00   3,000.00   3,850.71   9,850.71        10,000.00  -149.29
    Building   12,000.00   8,000.00  20,000.00  40,000.00        40,000.00     0.00

    A negative balance is a refund.
    The bill is 30% fixed and 20% hot water, and the rest is heating.
    Devices failed on 25% of the building's radiators, by size. Up to 25% may be estimated.
    The building's units include those estimates.
    Check 1. tv.: no hot water was measured.
    Check st. tv.: there was no access to read its devices.

    """
}

test "the summary asks for the visit when heating goes by floor area too" {
  var building = number_12()
  building.apartments[3].rooms[1].radiators[0].reading = :failed
  expect summary_text(settle(building)) == """
    Heating summary
    Lærkevej 12, 2026. Amounts are in kroner.

    Apartment      Fixed  Hot water    Heating      Total  Paid in advance    Balance
    st. tv.     3,000.00   2,000.00   5,000.00  10,000.00        10,000.00       0.00
    st. th.     3,000.00   3,000.00   5,000.00  11,000.00        10,000.00   1,000.00
    1. tv.      3,000.00       0.00   5,000.00   8,000.00        10,000.00  -2,000.00
    1. th.      3,000.00   3,000.00   5,000.00  11,000.00        10,000.00   1,000.00
    Building   12,000.00   8,000.00  20,000.00  40,000.00        40,000.00       0.00

    A negative balance is a refund.
    The bill is 30% fixed and 20% hot water, and the rest is heating.
    Devices failed on 31.25% of the building's radiators, by size. Up to 25% may be estimated.
    That is too much, so heating is divided by floor area, and not by the units.
    Check 1. tv.: no hot water was measured.
    Check st. tv.: there was no access to read its devices.

    """
}
