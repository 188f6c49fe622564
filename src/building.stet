// What the housing association supplies: the bill, its rules, and each apartment's readings.

import json { Json }
import unicode

pub type Kroner = Decimal(2)
pub type Amount = Kroner where it >= 0
pub type Percent = Decimal(2) where 0 <= it <= 100
pub type SquareMeters = Decimal(2) where it > 0
pub type CubicMeters = Decimal(3) where it >= 0
pub type Watts = Int where it >= 1
pub type Count = Int where it >= 0
pub type Name = Text where not it.is_blank(), "can't be blank"

pub data Building {
  name: Name,
  period: Name,
  bill: Amount,
  rules: Rules,
  apartments: List<Apartment>,
}

// Heating is the part of the bill that's left after the fixed part and hot water.
pub data Rules {
  fixed_percent: Percent,
  hot_water_percent: Percent,
  discount_percent_per_wall: Percent = 5,
  max_estimated_percent: Percent = 25,  // of the building's radiator size
}
  where fixed_percent.units + hot_water_percent.units <= 100_00,
    "fixed_percent and hot_water_percent add up to more than 100"

pub data Apartment {
  name: Name,
  floor_area: SquareMeters,
  advance_payments: Amount,
  hot_water_meters: List<Meter>,
  rooms: List<Room>,
}

// What a meter showed at each end of the period. One that was replaced is listed as two.
pub data Meter { start: CubicMeters, end: CubicMeters } where start <= end, "end is below start"

pub data Room { name: Name, kind: RoomKind, outside_walls: u8, radiators: List<Radiator> }

pub table RoomKind | plural: Str {
  living_room      | "living rooms"
  bedroom          | "bedrooms"
  kitchen          | "kitchens"
  bathroom         | "bathrooms"
  hall             | "halls"
  other            | "other rooms"
}

// `watts` is the radiator's rated output, which stands for its size.
pub data Radiator { device: Name, watts: Watts, reading: Reading }

// A failure has to be stated, so that a count that was left out by mistake is never estimated.
pub type Reading = count(Count) | failed

pub Building is Json

// Reads a building from JSON. An unknown field is refused, since a misspelled rule would otherwise
// silently take its default.
pub fn Building.from_json(source: [u8]) -> Building { json.decode_strict<Building>(source) }

// Why a building can't be settled.
pub type Problem =
  | no_apartments
  | repeated_apartment(Text)
  | repeated_device(Text)
  | fully_discounted(apartment: Text, room: Text)
  | too_large(Total)

pub table Total    | description: Str {
  floor_area       | "floor areas"
  hot_water        | "hot water readings"
  advance_payments | "advance payments"
  radiators        | "radiator sizes and counts"
}

pub fn Problem.message(self) -> Text {
  match self {
    :no_apartments => "the building has no apartments"
    :repeated_apartment(name) => "apartment \"{name}\" is listed twice"
    :repeated_device(device) => "device \"{device}\" is listed twice"
    :fully_discounted(apartment, room) =>
      "room \"{room}\" in apartment \"{apartment}\" would get a discount of 100% or more"
    :too_large(total) => "the {total.description} are too large to add up"
  }
}

// Returns the first reason why this building can't be settled, if there is one.
pub fn Building.problem(self) -> Problem? {
  if @apartments.is_empty() { return :no_apartments }

  var names = Set<Text>(), devices = Set<Text>()
  for apartment in @apartments {
    if not names.add(unicode.name_key(apartment.name)) {
      return :repeated_apartment(apartment.name)
    }

    for room in apartment.rooms {
      if @rules.discount_for(room) is none { return :fully_discounted(apartment.name, room.name) }
      for radiator in room.radiators {
        if not devices.add(unicode.name_key(radiator.device)) {
          return :repeated_device(radiator.device)
        }
      }
    }
  }

  @overflowing_total().map(total => Problem.too_large(total))
}

// Returns a total that wouldn't fit in an Int. If they all fit, so does every step of a settlement.
fn Building.overflowing_total(self) -> Total? {
  var area: i128 = 0, water: i128 = 0, advances: i128 = 0, watts: i128 = 0, highest_count = 0
  for apartment in @apartments {
    area += apartment.floor_area.units
    advances += apartment.advance_payments.units
    for meter in apartment.hot_water_meters { water += meter.end.units - meter.start.units }
    for room in apartment.rooms {
      for radiator in room.radiators {
        watts += radiator.watts
        if radiator.reading is :count(count) { highest_count = max(highest_count, count) }
      }
    }
  }

  most = Int.max_value()
  if area > most { return :floor_area }
  if water > most { return :hot_water }
  if advances > most { return :advance_payments }

  // Any failed device may be estimated at the highest count.
  if watts > most or watts * highest_count > most { return :radiators }
  none
}

// Returns the discount for a room's outside walls, or none if that would make its heat free.
pub fn Rules.discount_for(self, room: Room) -> Percent? {
  hundredths = @discount_percent_per_wall.units * room.outside_walls
  if hundredths < 100_00 { Percent.units(hundredths) } else { none }
}

// Returns the size of all the building's radiators.
pub fn Building.watts(self) -> Int { @sum_radiators(radiator => radiator.watts) }

// Returns the size of the radiators whose devices failed.
pub fn Building.failed_watts(self) -> Int {
  @sum_radiators(radiator => if radiator.reading is :failed { radiator.watts } else { 0 })
}

fn Building.sum_radiators(self, amount: pure fn(Radiator) -> Int) -> Int {
  @apartments.sum(apartment => apartment.rooms.sum(room => room.radiators.sum(amount)))
}
