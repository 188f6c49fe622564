// Small buildings for tests to draw at random. Their rooms are often alike, and none is refused.

import ../building {
  Amount, Apartment, Building, CubicMeters, Meter, MeterEntry, Percent, Radiator, Reading, Room,
  RoomKind, Rules, SquareMeters,
}
import ./samples { building_of }

type Area = Int where 1 <= it <= 200_00
type Kind = Int where 0 <= it < 3
type Walls = u8 where it < 4
type WallDiscount = Percent where it <= 33.33
type RadiatorSize = Int where 1 <= it <= 3000

// A device has no count if it failed. Where there was no access, it may be left without a reading.
type DrawnDevice { watts: RadiatorSize, count: u16?, is_unread: Bool }
type Space { kind: Kind, walls: Walls, devices: List<DrawnDevice> }
type Die = Int where 1 <= it <= 6

// A meter failed if it rolled a 6, so that most buildings have others to estimate it from.
type Tap { start: u16, liters: u16, roll: Die }

// There was no access to a home that rolled a 6.
type Home { area: Area, advance: u32, taps: List<Tap>, spaces: List<Space>, roll: Die }

pub type Drawn {
  bill: u32,
  cuts: [Percent; 2],  // where the fixed part and hot water end, in either order
  wall_discount: WallDiscount,
  limit: Percent,
  first_kind: RoomKind,  // The rooms are of this kind and the next two.
  homes: [Home; 3],
  more_homes: List<Home>,
}

// Each apartment, room and device gets a name of its own, which is one word.
pub fn Drawn.building(self) -> Building {
  var building = building_of([])
  building.bill = Amount.units(@bill)
  fixed = min(@cuts[0], @cuts[1])
  building.rules = Rules {
    fixed_percent: fixed,
    hot_water_percent: max(@cuts[0], @cuts[1]) - fixed,
    discount_percent_per_wall: @wall_discount,
    max_estimated_percent: @limit,
  }

  for home in @homes[..] + @more_homes {
    name = "Flat{building.apartments.size}"
    no_access = home.roll == 6
    building.apartments.push(Apartment {
      name,
      floor_area: SquareMeters.units(home.area),
      advance_payments: Amount.units(home.advance),
      hot_water_meters: home.taps.map(entry_for),
      rooms: List.filled_by(home.spaces.size, i => @room("{name}/{i}", home.spaces[i], no_access)),
      no_access,
    })
  }

  building
}

// Returns the building with its figures blown up to near the most that's accepted. `watts_bits`
// says how much of that goes to the radiators' sizes, and their counts get the rest.
pub fn Drawn.huge_building(self, watts_bits: u8) -> Building {
  most = Int.max_value()
  var building = @building()
  building.bill = Amount.units(most - @bill)

  homes = @homes[..] + @more_homes
  devices = homes.flat_map(home => home.spaces.flat_map(space => space.devices))
  area_scale = scale_for(homes.sum(home => home.area))
  advance_scale = scale_for(homes.sum(home => Int(home.advance)))
  water_scale = scale_for(most_liters_in(homes))
  watts = devices.sum(device => device.watts)
  watts_scale = min(1 << (watts_bits % 63), scale_for(watts))
  highest_count = scale_for(watts * watts_scale)

  for edit apartment in building.apartments {
    apartment.floor_area = SquareMeters.units(apartment.floor_area.units * area_scale)
    apartment.advance_payments =
      apartment.advance_payments.map(paid => Amount.units(paid.units * advance_scale))
    for edit entry in apartment.hot_water_meters {
      :working(meter) = entry else continue
      used = (meter.end.units - meter.start.units) * water_scale
      entry =
        :working(Meter { start: CubicMeters.units(most - used), end: CubicMeters.units(most) })
    }

    for edit room in apartment.rooms {
      for edit radiator in room.radiators {
        radiator.watts *= watts_scale
        some(:count(count)) = radiator.reading else continue
        radiator.reading = :count(max(highest_count - count, 0))
      }
    }
  }

  building
}

fn Tap.is_failed(self) -> Bool { @roll == 6 }

fn entry_for(tap: Tap) -> MeterEntry {
  if tap.is_failed() { return :failed }
  :working(Meter {
    start: CubicMeters.units(tap.start),
    end: CubicMeters.units(Int(tap.start) + tap.liters),
  })
}

fn Home.liters(self) -> Int {
  @taps.sum(tap => if tap.is_failed() { 0 } else { Int(tap.liters) })
}

fn Home.has_failure(self) -> Bool { @taps.any(tap => tap.is_failed()) }

// Returns the homes' hot water with every estimate rounded up, so that it's still enough once
// scaled.
fn most_liters_in(homes: [Home]) -> Int {
  sources = homes.filter(home => not home.taps.is_empty() and not home.has_failure())
  homes.sum(home => {
    if sources.is_empty() or not home.has_failure() { return home.liters() }
    scaled = (sources.sum(source => source.liters()) * home.area).ceil_div(
      sources.sum(source => source.area)
    )
    max(home.liters(), scaled)
  })
}

// Returns the most that a total can be multiplied by.
fn scale_for(total: Int) -> Int { Int.max_value() / max(total, 1) }

fn Drawn.room(self, name: Str, space: Space, no_access: Bool) -> Room {
  radiators = List.filled_by(space.devices.size, i => {
    device = space.devices[i]
    reading: Reading = if device.count is some(count) { :count(count) } else { :failed }
    Radiator {
      device: "{name}/{i}",
      watts: device.watts,
      reading: if no_access and device.is_unread { none } else { reading },
    }
  })

  kind = RoomKind.all[(Int(@first_kind) + space.kind) % RoomKind.all.size]
  Room { name, kind, outside_walls: space.walls, radiators }
}
